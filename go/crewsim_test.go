package crewsim

import (
	"math"
	"testing"
	"time"
)

func TestReportReachesGo(t *testing.T) {
	report := mustSimulate(t, school())
	expectEqual(t, report.IsComplete, true)
	expectEqual(t, report.Projects[0].ReportedHours, []int{8, 16, 21, 26, 34, 34, 34, 42})
	expectEqual(t, report.Projects[0].ReportedFinish, "2027-06-20")
	expectEqual(t, report.Projects[0].TrueFinish, "2027-06-20")
	expectEqual(t, report.Projects[0].Accepted, "2027-06-20")
	expectEqual(t, report.Tasks[0].HoursLostToHeat, 3)
	expectEqual(t, report.Tasks[0].Status, Status{HoursDone: 26, Inspections: 1, FinishedOn: "2027-06-16", AcceptedOn: "2027-06-16", LastCrew: "البناؤون"})
	expectEqual(t, report.Tasks[1].WaitingDays, map[Cause]int{Prerequisite: 4, SiteClosed: 2})
	expectEqual(t, report.Tasks[1].Periods, []Period{
		{First: "2027-06-13", Last: "2027-06-16", State: Waiting, Cause: Prerequisite, Blocker: "slab"},
		{First: "2027-06-17", Last: "2027-06-17", State: Working, Crew: "البناؤون", HoursPerDay: 8},
		{First: "2027-06-18", Last: "2027-06-19", State: Waiting, Cause: SiteClosed},
		{First: "2027-06-20", Last: "2027-06-20", State: Working, Crew: "البناؤون", HoursPerDay: 8},
	})
}

func TestOptionalFieldsReachTheLibrary(t *testing.T) {
	portfolio := school()
	portfolio.HotSeason = &HotSeason{First: MonthDay{time.June, 15}, Last: MonthDay{time.June, 17}}
	portfolio.Calendars = append(portfolio.Calendars, portfolio.Calendars[0])
	portfolio.Calendars[1].ID = "leave"
	portfolio.Calendars[1].Limits = []Limit{{First: "2027-06-20", Last: "2027-06-21"}}
	portfolio.Crews[0].Calendar = "leave"
	portfolio.Tasks[0].EarliestStart = DateOf(time.Date(2027, time.June, 14, 23, 0, 0, 0, time.UTC))
	portfolio.Projects = append(portfolio.Projects, Project{ID: "clinic", Calendar: "standard", Priority: 1})
	portfolio.Tasks = append(portfolio.Tasks, Task{ID: "ward", Project: "clinic", Trade: "mason", Hours: 16})

	expectEqual(t, mustSimulate(t, portfolio).Tasks[0].WaitingDays,
		map[Cause]int{EarliestStart: 1, CrewsBusy: 1, Heat: 3, SiteClosed: 4, CrewsOff: 2})
}

func TestFailedInspectionReachesGo(t *testing.T) {
	portfolio := school()
	portfolio.Seed = math.MaxUint64
	portfolio.LastDay = "2027-06-22"
	portfolio.Tasks[0].DefectChance = 1
	portfolio.Tasks[0].InspectionDelayDays = 5
	portfolio.Tasks[0].ReworkHours = 6

	report := mustSimulate(t, portfolio)
	expectEqual(t, report.Inspections, []InspectionReport{
		{Date: "2027-06-20", Task: "walls", IsPassed: true, Reopened: []Reopened{}},
		{Date: "2027-06-21", Task: "slab", Reopened: []Reopened{{"slab", 6}, {"walls", 16}}},
	})
	expectEqual(t, report.Tasks[0].WaitingDays, map[Cause]int{Inspection: 5})
	expectEqual(t, report.Tasks[1].WaitingDays[Rework], 1)
	expectEqual(t, report.Tasks[0].Status, Status{HoursDone: 25, HoursToRedo: 1, Inspections: 1, LastCrew: "البناؤون"})
	expectEqual(t, report.Projects[0].ReportedFinish, "2027-06-20")
	expectEqual(t, report.Projects[0].TrueHours, []int{8, 16, 20, 20, 20, 20, 20, 20, 20, 20})
	expectEqual(t, report.Projects[0].TrueFinish, "")
	expectEqual(t, report.Projects[0].Accepted, "")
}

func TestPortfolioMayHaveNothingButItsDates(t *testing.T) {
	reply, err := SimulateJSON([]byte(`{"first_day":"2027-06-06","last_day":"2027-12-31"}`))
	expectEqual(t, err, nil)
	expectEqual(t, string(reply), `{"first_day":"2027-06-06","last_day":"2027-06-06","is_complete":true,`+
		`"projects":[],"tasks":[],"inspections":[],"unneeded_crews":[],"unknown_crews":[]}`)
}

func TestBadPortfolioIsRefused(t *testing.T) {
	for message, spoil := range map[string]func(*Portfolio){
		`two tasks have the id "slab"`:                           func(p *Portfolio) { p.Tasks[1].ID = "slab" },
		`task "slab" names project "mall", which doesn't exist`:  func(p *Portfolio) { p.Tasks[0].Project = "mall" },
		`task "slab" needs the trade "diver", which no crew has`: func(p *Portfolio) { p.Tasks[0].Trade = "diver" },
		`these tasks need each other in a circle: slab, walls`:   func(p *Portfolio) { p.Tasks[0].Prerequisites = []string{"walls"} },
		`"tasks[1].hours": must be at least 1`:                   func(p *Portfolio) { p.Tasks[1].Hours = 0 },
		`"calendars[0].week.friday": must be 0 to 24`:            func(p *Portfolio) { p.Calendars[0].Week.Friday = 25 },
		`"first_day": must be a date, such as 2026-01-02`:        func(p *Portfolio) { p.FirstDay = "2027-02-29" },
		`has a last_day before its first_day`:                    func(p *Portfolio) { p.LastDay = "2026-01-01" },
		`"tasks[1]": has more rework_hours than hours`:           func(p *Portfolio) { p.Tasks[1].ReworkHours = 17 },
		`"tasks[0].defect_chance": must be 0.0 to 1.0`:           func(p *Portfolio) { p.Tasks[0].DefectChance = 15 },
		`json: unsupported value: NaN`:                           func(p *Portfolio) { p.Tasks[0].DefectChance = math.NaN() },
		`"tasks[0].inspection_delay_days": must be at least 0`:   func(p *Portfolio) { p.Tasks[0].InspectionDelayDays = -1 },
		`"crews[0].id": can't be empty`:                          func(p *Portfolio) { p.Crews[0].ID = "" },
		`"hot_season.first": isn't a day of the year`: func(p *Portfolio) {
			p.HotSeason = &HotSeason{First: MonthDay{time.June, 31}, Last: MonthDay{time.July, 1}}
		},
		`"calendars[0].limits[0]": ends before it begins`: func(p *Portfolio) { p.Calendars[0].Limits = []Limit{{First: "2027-06-21", Last: "2027-06-20"}} },
	} {
		portfolio := school()
		spoil(&portfolio)
		_, err := Simulate(portfolio)
		expectRefusal(t, err, message)
	}
}

func TestFarOffLastDayIsRefused(t *testing.T) {
	portfolio := school()
	portfolio.LastDay = "9999-12-31"
	expectBothRefuse(t, portfolio, `last_day is 9999-12-31, but can be at most 11,000 days after first_day`)
}

// A Hijri date at the end of a range also puts it out of order, which isn't the fault to report.
func TestHijriDateIsRefused(t *testing.T) {
	closed := func(first, last Date) func(*Portfolio) {
		return func(p *Portfolio) {
			p.Calendars[0].Limits = []Limit{{First: "2027-05-15", Last: "2027-05-18"}, {First: first, Last: last}}
		}
	}
	for fault, spoil := range map[string]func(*Portfolio){
		`first_day is 1449-01-01`:                              func(p *Portfolio) { p.FirstDay = "1449-01-01" },
		`last_day is 1450-01-01`:                               func(p *Portfolio) { p.LastDay = "1450-01-01" },
		`earliest_start of task "walls" is 1449-02-01`:         func(p *Portfolio) { p.Tasks[1].EarliestStart = "1449-02-01" },
		`limits[1].first of calendar "standard" is 1449-01-01`: closed("1449-01-01", "1449-01-05"),
		`limits[1].last of calendar "standard" is 1449-01-05`:  closed("2027-06-06", "1449-01-05"),
	} {
		portfolio := school()
		spoil(&portfolio)
		expectBothRefuse(t, portfolio, fault+", but dates must be Gregorian, from 1900-01-01 on")
	}
}

func TestBadJSONIsRefused(t *testing.T) {
	_, err := SimulateJSON(nil)
	expectRefusal(t, err, `must be JSON, but is empty`)
	_, err = SimulateJSON([]byte(`{"first_day":"2027-01-01","last_day":"2027-01-01","task":[]}`))
	expectRefusal(t, err, `line 1: task isn't allowed here. Did you mean tasks?`)
}
