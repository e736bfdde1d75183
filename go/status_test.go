package crewsim

import (
	"strings"
	"testing"
)

func TestStatusesCanBeHandedStraightBack(t *testing.T) {
	portfolio := ministry(5, 1)
	whole := mustSimulate(t, portfolio)
	short := portfolio
	short.LastDay = "2029-07-01"
	first := mustSimulate(t, short)
	second := mustSimulate(t, resumed(t, portfolio, first))

	expectEqual(t, first.IsComplete, false)
	expectEqual(t, append(first.Inspections, second.Inspections...), whole.Inspections)
	for i, project := range whole.Projects {
		expectEqual(t, append(first.Projects[i].ReportedHours, second.Projects[i].ReportedHours...), project.ReportedHours)
		expectEqual(t, append(first.Projects[i].TrueHours, second.Projects[i].TrueHours...), project.TrueHours)
	}
	for i, task := range whole.Tasks {
		expectEqual(t, second.Tasks[i].Status, task.Status)
	}
}

func TestResumedTaskKeepsItsCrewUnlessThatHasLeft(t *testing.T) {
	for crews, want := range map[string]string{"A B": "B", "C A B": "B", "C A": "C"} {
		portfolio := school()
		hire := func(ids string) {
			portfolio.Crews = nil
			for _, id := range strings.Fields(ids) {
				portfolio.Crews = append(portfolio.Crews, Crew{ID: id, Trade: "mason", Calendar: "standard"})
			}
		}
		hire("B")
		portfolio.LastDay = portfolio.FirstDay
		portfolio = resumed(t, portfolio, mustSimulate(t, portfolio))

		hire(crews)
		portfolio.LastDay = portfolio.FirstDay
		expectEqual(t, mustSimulate(t, portfolio).Tasks[0].Periods[0].Crew, want)
	}
}

func TestBadStatusIsRefused(t *testing.T) {
	for message, status := range map[string]Status{
		`hours_done of task "slab" is -1, but must be from 0 to the task's 26 hours`:                {HoursDone: -1},
		`hours_to_redo of task "slab" is 7, but must be from 0 to the 6 that hours_done leaves`:     {HoursDone: 20, HoursToRedo: 7},
		`inspections of task "slab" is 1000001, but must be from 0 to 1,000,000`:                    {Inspections: 1_000_001},
		`finished_on of task "slab" is missing, but hours_done has all of the task's hours`:         {HoursDone: 26},
		`finished_on of task "slab" is given, but hours_done is only 25 of 26`:                      {HoursDone: 25, FinishedOn: "2027-06-01"},
		`finished_on of task "slab" is 2027-06-13, but must be before first_day`:                    {HoursDone: 26, FinishedOn: "2027-06-13"},
		`accepted_on of task "slab" is given without finished_on`:                                   {HoursDone: 26, AcceptedOn: "2027-06-01"},
		`accepted_on of task "slab" is 2027-05-31, but can't be before finished_on`:                 {HoursDone: 26, FinishedOn: "2027-06-01", AcceptedOn: "2027-05-31"},
		`accepted_on of task "slab" is 2027-06-13, but must be before first_day`:                    {HoursDone: 26, FinishedOn: "2027-06-01", AcceptedOn: "2027-06-13"},
		`accepted_on of task "slab" is 1449-01-20, but dates must be Gregorian, from 1900-01-01 on`: {HoursDone: 26, FinishedOn: "2027-06-01", AcceptedOn: "1449-01-20"},
	} {
		portfolio := school()
		portfolio.Tasks[0].Status = status
		expectBothRefuse(t, portfolio, "status."+message)
	}
}

func TestStatusInJSON(t *testing.T) {
	// The site is never open, so the task ends as it began.
	play := func(status string) ([]byte, error) {
		return SimulateJSON([]byte(`{"first_day":"2027-07-04","last_day":"2027-07-04",
			"calendars":[{"id":"shut","week":{}}],"crews":[{"id":"masons","trade":"mason","calendar":"shut"}],
			"projects":[{"id":"school","calendar":"shut"}],
			"tasks":[{"id":"slab","project":"school","trade":"mason","hours":80,"status":` + status + `}]}`))
	}
	const notBegun = `{"hours_done":0,"hours_to_redo":0,"inspections":0}`
	const accepted = `{"hours_done":80,"hours_to_redo":0,"inspections":2,"finished_on":"2027-06-21","accepted_on":"2027-06-25"}`
	const begun = `{"hours_done":8,"hours_to_redo":0,"inspections":0,"last_crew":"masons"}`
	for given, want := range map[string]string{`null`: notBegun, `{}`: notBegun, notBegun: notBegun, accepted: accepted, begun: begun} {
		if reply, err := play(given); !strings.Contains(string(reply), `"status":`+want) {
			t.Errorf("from %s: got %s and %v, want the status %s", given, reply, err, want)
		}
	}
	_, err := play(`{"hour_done":8}`)
	expectRefusal(t, err, `"tasks[0].status": line 4: hour_done isn't allowed here. Did you mean hours_done?`)
	_, err = play(`{"hours_done":80,"finished_on":"1449-02-30"}`)
	expectRefusal(t, err, `"tasks[0].status.finished_on": must be a date, such as 2026-01-02`)
	_, err = play(`{"last_crew":""}`)
	expectRefusal(t, err, `"tasks[0].status.last_crew": can't be empty`)
}
