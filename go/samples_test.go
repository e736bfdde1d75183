// The portfolios that the tests of several files start from.

package crewsim

import "fmt"

// school starts on Sunday 13 June, two days before the hot season, with one crew.
func school() Portfolio {
	return Portfolio{
		FirstDay:  "2027-06-13",
		LastDay:   "2027-12-31",
		Calendars: []Calendar{{ID: "standard", Week: Week{Sunday: 8, Monday: 8, Tuesday: 8, Wednesday: 8, Thursday: 8}}},
		Crews:     []Crew{{ID: "البناؤون", Trade: "mason", Calendar: "standard"}},
		Projects:  []Project{{ID: "school", Calendar: "standard"}},
		Tasks: []Task{
			{ID: "slab", Project: "school", Trade: "mason", Hours: 26, IsOutdoor: true},
			{ID: "walls", Project: "school", Trade: "mason", Hours: 16, Prerequisites: []string{"slab"}},
		},
	}
}

// masonry starts on Sunday 6 June, with a mason for each of the crews, and a wall for each of the hours.
func masonry(crews []string, hours ...int) Portfolio {
	portfolio := school()
	portfolio.FirstDay, portfolio.Crews, portfolio.Tasks = "2027-06-06", nil, nil
	for _, id := range crews {
		portfolio.Crews = append(portfolio.Crews, Crew{ID: id, Trade: "mason", Calendar: "standard"})
	}
	for i := range hours {
		portfolio.Tasks = append(portfolio.Tasks, Task{ID: fmt.Sprint("wall ", i), Project: "school", Trade: "mason", Hours: hours[i]})
	}
	return portfolio
}

// ministry makes projects of 100 tasks each, with one crew of each of 10 trades for every 5 projects.
func ministry(projects int, seed uint64) Portfolio {
	portfolio := Portfolio{Seed: seed, FirstDay: "2027-01-03", LastDay: "2056-12-31", Calendars: school().Calendars}
	for i := range max(10, 2*projects) {
		portfolio.Crews = append(portfolio.Crews, Crew{ID: fmt.Sprint(i), Trade: fmt.Sprint(i % 10), Calendar: "standard"})
	}
	for p := range projects {
		project := fmt.Sprint(p)
		portfolio.Projects = append(portfolio.Projects, Project{ID: project, Calendar: "standard", Priority: p % 3})
		for i := range 100 {
			task := Task{
				ID: fmt.Sprint(p, "/", i), Project: project, Trade: fmt.Sprint((i + p) % 10),
				Hours: 80 + (i*37+p*11)%240, IsOutdoor: i%2 == 0,
				InspectionDelayDays: 7 + i%21, DefectChance: 0.1, ReworkHours: 60,
			}
			for _, earlier := range []int{i - 3, i - 7} {
				if earlier >= 0 {
					task.Prerequisites = append(task.Prerequisites, fmt.Sprint(p, "/", earlier))
				}
			}
			portfolio.Tasks = append(portfolio.Tasks, task)
		}
	}
	return portfolio
}
