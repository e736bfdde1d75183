package crewsim

import (
	"fmt"
	"testing"
	"time"
)

// BenchmarkCosts plays the large portfolios whose times README.md gives. It takes a few minutes,
// and needs a library from `stet release`.
func BenchmarkCosts(b *testing.B) {
	play := func(name string, build func() Portfolio) {
		b.Run(name, func(b *testing.B) {
			portfolio := build()
			b.ResetTimer()
			for range b.N {
				if report, err := Simulate(portfolio); err != nil || !report.IsComplete {
					b.Fatal("it wasn't played to the end:", err)
				}
			}
		})
	}
	play("20,000 tasks", func() Portfolio { return ministry(200, 1) })
	play("20,000 tasks that queue", func() Portfolio { return withoutPrerequisites(ministry(200, 1)) })
	play("2,000 crews of one trade", func() Portfolio { return inOneTrade(ministry(200, 1), 2000) })
	play("80,000 tasks with no defects", func() Portfolio { return atOdds(ministry(800, 1), 0) })
	play("80,000 tasks at odds of 0.3", func() Portfolio { return atOdds(ministry(800, 1), 0.3) })
	play("500 live tasks", func() Portfolio { return ministry(5, 1) })
	play("500 live tasks and 49,500 accepted", func() Portfolio { return besideAccepted(ministry(5, 1), 495) })
	play("400 crews with 2,750 limits each", func() Portfolio { return withRotas(ministry(200, 1), 2750) })
	play("80,000 one-day tasks in 800 projects", func() Portfolio { return oneDayTasks(ministry(800, 1), 800) })
	play("80,000 one-day tasks in 80,000 projects", func() Portfolio { return oneDayTasks(ministry(800, 1), 80_000) })
}

func withoutPrerequisites(portfolio Portfolio) Portfolio {
	for i := range portfolio.Tasks {
		portfolio.Tasks[i].Prerequisites = nil
	}
	return portfolio
}

// inOneTrade also makes the tasks longer, so that the run still takes years.
func inOneTrade(portfolio Portfolio, crews int) Portfolio {
	portfolio.Crews = nil
	for i := range crews {
		portfolio.Crews = append(portfolio.Crews, Crew{ID: fmt.Sprint(i), Trade: "mason", Calendar: "standard"})
	}
	for i := range portfolio.Tasks {
		portfolio.Tasks[i].Trade = "mason"
		portfolio.Tasks[i].Hours *= 5
	}
	return portfolio
}

func atOdds(portfolio Portfolio, chance float64) Portfolio {
	for i := range portfolio.Tasks {
		portfolio.Tasks[i].DefectChance = chance
	}
	return portfolio
}

// besideAccepted adds so many projects to a ministry, all accepted before the run.
func besideAccepted(live Portfolio, projects int) Portfolio {
	portfolio := ministry(len(live.Projects)+projects, live.Seed)
	portfolio.Crews = live.Crews
	for i := len(live.Tasks); i < len(portfolio.Tasks); i++ {
		task := &portfolio.Tasks[i]
		task.Status = Status{HoursDone: task.Hours, FinishedOn: "2026-12-01", AcceptedOn: "2026-12-01"}
	}
	return portfolio
}

// withRotas gives each crew its own calendar, with a limit on every fourth day that takes no hours off.
func withRotas(portfolio Portfolio, limits int) Portfolio {
	standard := portfolio.Calendars[0]
	for i := range limits {
		day := DateOf(time.Date(2027, time.January, 3+4*i, 0, 0, 0, 0, time.UTC))
		standard.Limits = append(standard.Limits, Limit{First: day, Last: day, MaxHours: 8})
	}
	for i, crew := range portfolio.Crews {
		portfolio.Calendars = append(portfolio.Calendars, Calendar{ID: crew.ID, Week: standard.Week, Limits: standard.Limits})
		portfolio.Crews[i].Calendar = crew.ID
	}
	return portfolio
}

// oneDayTasks makes each task take a day and pass that evening, and shares them out among so many projects.
func oneDayTasks(portfolio Portfolio, projects int) Portfolio {
	portfolio.Projects = nil
	for i := range projects {
		portfolio.Projects = append(portfolio.Projects, Project{ID: fmt.Sprint(i), Calendar: "standard"})
	}
	for i, task := range portfolio.Tasks {
		project := fmt.Sprint(i * projects / len(portfolio.Tasks))
		portfolio.Tasks[i] = Task{ID: task.ID, Project: project, Trade: task.Trade, Hours: 8, Prerequisites: task.Prerequisites}
	}
	return portfolio
}
