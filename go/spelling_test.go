package crewsim

import (
	"bytes"
	"errors"
	"reflect"
	"testing"
)

func TestCrewWithAMisspelledTradeIsPointedOut(t *testing.T) {
	portfolio := masonry([]string{"A", "B"}, 80, 80)
	expectEqual(t, mustSimulate(t, portfolio).Projects[0].TrueFinish, "2027-06-17")
	expectList(t, portfolio, "unneeded_crews", `[]`)
	expectList(t, portfolio, "unknown_crews", `[]`)

	portfolio.Crews[1].Trade = "Mason"
	expectEqual(t, mustSimulate(t, portfolio).Projects[0].TrueFinish, "2027-07-01")
	expectList(t, portfolio, "unneeded_crews", `["B"]`)
	expectList(t, portfolio, "unknown_crews", `[]`)
}

// In wallAndRoad, the wall knows crew B, which leaves the road the longer days of crew A.
func wallAndRoad() Portfolio {
	portfolio := masonry([]string{"A", "B"}, 408)
	week := Week{Sunday: 10, Monday: 10, Tuesday: 10, Wednesday: 10, Thursday: 10}
	portfolio.Calendars = append(portfolio.Calendars, Calendar{ID: "long", Week: week})
	portfolio.Crews[0].Calendar = "long"
	portfolio.Projects[0].Priority = 1
	portfolio.Projects = append(portfolio.Projects, Project{ID: "road", Calendar: "long"})
	portfolio.Tasks[0].Status = Status{HoursDone: 8, LastCrew: "B"}
	portfolio.Tasks = append(portfolio.Tasks, Task{ID: "kerb", Project: "road", Trade: "mason", Hours: 400})
	return portfolio
}

func TestMisspelledLastCrewIsPointedOut(t *testing.T) {
	portfolio := wallAndRoad()
	expectEqual(t, mustSimulate(t, portfolio).Projects[1].TrueFinish, "2027-07-29")
	expectList(t, portfolio, "unneeded_crews", `[]`)
	expectList(t, portfolio, "unknown_crews", `[]`)

	portfolio.Tasks[0].Status.LastCrew = "b"
	expectEqual(t, mustSimulate(t, portfolio).Projects[1].TrueFinish, "2027-08-12")
	expectList(t, portfolio, "unneeded_crews", `[]`)
	expectList(t, portfolio, "unknown_crews", `["b"]`)
}

func TestCrewsArePointedOutOnceAndAsListed(t *testing.T) {
	portfolio := masonry([]string{"A", "R", "P"}, 8, 8, 8, 8)
	portfolio.Crews[1].Trade, portfolio.Crews[2].Trade = "roofer", "painter"
	for i, id := range []string{"Z", "P", "Y", "Z"} {
		portfolio.Tasks[i].Status.LastCrew = id
	}
	report := mustSimulate(t, portfolio)
	expectEqual(t, report.Projects[0].TrueFinish, "2027-06-09")
	for _, task := range report.Tasks {
		expectEqual(t, task.Status.LastCrew, "A")
	}
	expectList(t, portfolio, "unneeded_crews", `["R","P"]`)
	expectList(t, portfolio, "unknown_crews", `["Z","Y"]`)
}

// Each name in a portfolio is misspelled in turn, including those in fields that are added later.
// The samples have no defects, since a task's id decides its draws.
func TestNoMisspelledNameChangesAReportInSilence(t *testing.T) {
	const typo = "~"
	twoWalls := func() Portfolio { return masonry([]string{"A", "B"}, 80, 80) }
	for _, sample := range []func() Portfolio{school, twoWalls, wallAndRoad} {
		right := sample()
		want := toJSON(mustSimulate(t, right))
		for i, name := range namesIn(reflect.ValueOf(&right)) {
			portfolio := sample()
			*namesIn(reflect.ValueOf(&portfolio))[i] += typo
			report, err := Simulate(portfolio)
			if errors.As(err, new(*InputError)) {
				continue
			}
			got := toJSON(report)
			isPointedOut := bytes.Contains(got, []byte(`_crews":["`))
			if !isPointedOut && !bytes.Equal(bytes.ReplaceAll(got, []byte(typo), nil), want) {
				t.Errorf("misspelling name %d (%s) changes the report, and nothing says so", i, *name)
			}
		}
	}
}
