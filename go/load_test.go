package crewsim

import (
	"fmt"
	"testing"
	"time"
)

func TestTwentyThousandTasks(t *testing.T) {
	portfolio := ministry(200, 1)
	start := time.Now()
	report := mustSimulate(t, portfolio)
	t.Logf("played to %s in %s", report.LastDay, time.Since(start))

	expectEqual(t, report.IsComplete, true)
	hours := 0
	for i, task := range report.Tasks {
		hours += task.HoursWorked - portfolio.Tasks[i].Hours
	}
	for _, inspection := range report.Inspections {
		for _, task := range inspection.Reopened {
			hours -= task.HoursLost
		}
	}
	if hours != 0 {
		t.Errorf("%d hours were worked that were neither planned nor sent back", hours)
	}
}

func TestStuckTasksWaitThroughTheLongestRun(t *testing.T) {
	portfolio := school()
	portfolio.FirstDay, portfolio.LastDay = "2027-06-06", "2057-07-18"
	portfolio.Calendars = append(portfolio.Calendars, Calendar{ID: "fridays", Week: Week{Friday: 8}})
	portfolio.Crews[0].Calendar = "fridays"
	portfolio.Tasks = nil
	for i := range 100 {
		portfolio.Tasks = append(portfolio.Tasks, Task{ID: fmt.Sprint(i), Project: "school", Trade: "mason", Hours: 8})
	}
	report := mustSimulate(t, portfolio)
	expectEqual(t, report.LastDay, portfolio.LastDay)
	expectEqual(t, report.Tasks[99].WaitingDays, map[Cause]int{CrewsOff: 7859, SiteClosed: 3142})
}

// Nothing may recurse along prerequisites, since a call from Go has a small stack.
func TestDefectUnderALongChain(t *testing.T) {
	const length = 100_000
	portfolio := school()
	portfolio.LastDay = "2027-06-16"
	portfolio.Tasks = nil
	for i := range length {
		task := Task{ID: fmt.Sprint(i), Project: "school", Trade: "mason", Hours: 1}
		if i > 0 {
			task.Prerequisites = []string{fmt.Sprint(i - 1)}
		} else {
			task.DefectChance, task.InspectionDelayDays = 1, 3
		}
		portfolio.Tasks = append(portfolio.Tasks, task)
	}
	expectEqual(t, mustSimulate(t, portfolio).Projects[0].ReportedHours, []int{1, 2, 3, 0})
}

// backlog makes a year of 10,000 tasks that all want the same trade, and are too long to finish.
func backlog(crews int) Portfolio {
	week := Week{8, 8, 8, 8, 8, 8, 8}
	portfolio := Portfolio{
		FirstDay: "2027-01-01", LastDay: "2027-12-31",
		Calendars: []Calendar{{ID: "site", Week: week}, {ID: "crew", Week: week}},
		Projects:  []Project{{ID: "roads", Calendar: "site"}},
	}
	for i := range crews {
		portfolio.Crews = append(portfolio.Crews, Crew{ID: fmt.Sprint(i), Trade: "paver", Calendar: "crew"})
	}
	for i := range 10_000 {
		portfolio.Tasks = append(portfolio.Tasks, Task{ID: fmt.Sprint(i), Project: "roads", Trade: "paver", Hours: 4000})
	}
	return portfolio
}

// expectCheapWait compares two runs, and tries again, so that a slow or busy machine doesn't matter.
func expectCheapWait(t *testing.T, cause Cause, arrange func(*Portfolio)) {
	t.Helper()
	timeWith := func(crews int) time.Duration {
		portfolio := backlog(crews)
		arrange(&portfolio)
		start := time.Now()
		tasks := mustSimulate(t, portfolio).Tasks
		expectEqual(t, tasks[len(tasks)-1].WaitingDays, map[Cause]int{cause: 365})
		return time.Since(start)
	}
	var few, many time.Duration
	for range 3 {
		if few, many = timeWith(1), timeWith(500); many < 4*few {
			return
		}
	}
	t.Errorf("waiting for %s took %s with one crew, but %s with 500", cause, few, many)
}

func TestBusyCrewsDoNotSlowTheTasksThatWait(t *testing.T) {
	expectCheapWait(t, CrewsBusy, func(*Portfolio) {})
}

func TestIdleCrewsDoNotSlowTheTasksThatWait(t *testing.T) {
	laterTasks := func(change func(*Task)) func(*Portfolio) {
		return func(p *Portfolio) {
			for i := 1; i < len(p.Tasks); i++ {
				change(&p.Tasks[i])
			}
		}
	}
	expectCheapWait(t, CrewsOff, func(p *Portfolio) { p.Calendars[1].Week = Week{} })
	expectCheapWait(t, SiteClosed, func(p *Portfolio) { p.Calendars[0].Week = Week{} })
	expectCheapWait(t, EarliestStart, laterTasks(func(task *Task) { task.EarliestStart = "2028-01-01" }))
	expectCheapWait(t, Prerequisite, laterTasks(func(task *Task) { task.Prerequisites = []string{"0"} }))
	expectCheapWait(t, Heat, func(p *Portfolio) {
		p.HotSeason = &HotSeason{First: MonthDay{time.January, 1}, Last: MonthDay{time.December, 31}}
		laterTasks(func(task *Task) { task.IsOutdoor = true })(p)
	})
}
