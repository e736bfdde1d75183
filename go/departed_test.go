package crewsim

import (
	"fmt"
	"slices"
	"testing"
)

const noDiggers = `task "dig" needs the trade "earthworks", which no crew has`

// In afterTheDig, the dig is accepted, the diggers have gone, and the walls are still to be built.
func afterTheDig() Portfolio {
	portfolio := masonry([]string{"A"}, 16, 16)
	dig, walls := &portfolio.Tasks[0], &portfolio.Tasks[1]
	dig.ID, dig.Trade = "dig", "earthworks"
	dig.Status = Status{HoursDone: 16, FinishedOn: "2027-05-03", AcceptedOn: "2027-05-03", LastCrew: "diggers"}
	walls.Prerequisites = []string{"dig"}
	return portfolio
}

func expectCurves(t *testing.T, portfolio Portfolio, want ...int) {
	t.Helper()
	project := mustSimulate(t, portfolio).Projects[0]
	if !slices.Equal(project.ReportedHours, want) || !slices.Equal(project.TrueHours, want) {
		t.Errorf("the curves are %v and %v, want %v", project.ReportedHours, project.TrueHours, want)
	}
	expectEqual(t, project.ReportedFinish, "2027-06-07")
	expectEqual(t, project.TrueFinish, "2027-06-07")
}

func TestLastCrewOfATradeCanLeaveOnceItsWorkIsAccepted(t *testing.T) {
	portfolio := afterTheDig()
	expectCurves(t, portfolio, 24, 32)
	expectList(t, portfolio, "unneeded_crews", `[]`)
	expectList(t, portfolio, "unknown_crews", `["diggers"]`)
	expectList(t, resumed(t, afterTheDig(), mustSimulate(t, portfolio)), "unknown_crews", `["diggers"]`)

	portfolio.Tasks[0].Status.AcceptedOn = ""
	expectBothRefuse(t, portfolio, noDiggers)
}

func TestLastCrewOfATradeCanNotLeaveWhileItsWorkCouldBeReopened(t *testing.T) {
	portfolio := afterTheDig()
	accepted := Status{HoursDone: 16, FinishedOn: "2027-05-03", AcceptedOn: "2027-05-03"}
	portfolio.Tasks[0].Prerequisites = []string{"survey"}
	portfolio.Tasks = append(portfolio.Tasks,
		Task{ID: "survey", Project: "school", Trade: "mason", Hours: 16, Status: accepted, Prerequisites: []string{"clearing"}},
		Task{ID: "clearing", Project: "school", Trade: "mason", Hours: 16, Status: accepted})
	expectCurves(t, portfolio, 56, 64)

	portfolio.Tasks[3].Status.AcceptedOn = ""
	expectBothRefuse(t, portfolio, noDiggers)
}

// Nothing may recurse along prerequisites, since a call from Go has a small stack.
func TestOpenWorkIsFoundUnderALongChain(t *testing.T) {
	const length = 100_000
	portfolio := afterTheDig()
	accepted := portfolio.Tasks[0].Status
	for i := range length {
		id := fmt.Sprint(i)
		portfolio.Tasks[len(portfolio.Tasks)-1].Prerequisites = []string{id}
		portfolio.Tasks = append(portfolio.Tasks, Task{ID: id, Project: "school", Trade: "mason", Hours: 16, Status: accepted})
	}
	portfolio.Tasks[0].Prerequisites = []string{"0"}
	expectCurves(t, portfolio, 16*length+24, 16*length+32)

	portfolio.Tasks[len(portfolio.Tasks)-1].Status.AcceptedOn = ""
	expectBothRefuse(t, portfolio, noDiggers)
}
