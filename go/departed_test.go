package crewsim

import (
	"fmt"
	"testing"
)

const noDiggers = `task "dig" needs the trade "earthworks", which no crew has`

// In afterTheDig, the dig is accepted, the diggers have gone, and the walls are still to be built.
func afterTheDig() Portfolio {
	portfolio := masonry([]string{"A"}, 16, 16)
	dig, walls := &portfolio.Tasks[0], &portfolio.Tasks[1]
	dig.ID, dig.Trade = "dig", "earthworks"
	dig.Status = Status{HoursDone: 16, FinishedOn: "2027-05-03", AcceptedOn: "2027-05-03", LastCrew: "diggers"}
	walls.Prerequisites = []string{"dig"}
	return portfolio
}

func expectBothCurves(t *testing.T, project ProjectReport, want ...int) {
	t.Helper()
	expectEqual(t, project.ReportedHours, want)
	expectEqual(t, project.TrueHours, want)
}

func expectBothFinishes(t *testing.T, project ProjectReport, want Date) {
	t.Helper()
	expectEqual(t, project.ReportedFinish, want)
	expectEqual(t, project.TrueFinish, want)
}

func TestLastCrewOfATradeCanLeaveOnceItsWorkIsAccepted(t *testing.T) {
	portfolio := afterTheDig()
	report := mustSimulate(t, portfolio)
	expectBothCurves(t, report.Projects[0], 24, 32)
	expectBothFinishes(t, report.Projects[0], "2027-06-07")
	expectList(t, portfolio, "unneeded_crews", `[]`)
	expectList(t, portfolio, "unknown_crews", `["diggers"]`)
	expectList(t, resumed(t, portfolio, report), "unknown_crews", `["diggers"]`)

	portfolio.Tasks[0].Status.AcceptedOn = ""
	expectBothRefuse(t, portfolio, noDiggers)
}

func TestLastCrewOfATradeCanNotLeaveWhileItsWorkCouldBeReopened(t *testing.T) {
	portfolio := afterTheDig()
	accepted := Status{HoursDone: 16, FinishedOn: "2027-05-03", AcceptedOn: "2027-05-03"}
	portfolio.Tasks[0].Prerequisites = []string{"survey"}
	portfolio.Tasks = append(portfolio.Tasks,
		Task{ID: "survey", Project: "school", Trade: "mason", Hours: 16, Status: accepted, Prerequisites: []string{"clearing"}},
		Task{ID: "clearing", Project: "school", Trade: "mason", Hours: 16, Status: accepted})
	project := mustSimulate(t, portfolio).Projects[0]
	expectBothCurves(t, project, 56, 64)
	expectBothFinishes(t, project, "2027-06-07")

	portfolio.Tasks[3].Status.AcceptedOn = ""
	expectBothRefuse(t, portfolio, noDiggers)
}

// Nothing may recurse along prerequisites, since a call from Go has a small stack.
func TestOpenWorkIsFoundUnderALongChain(t *testing.T) {
	const length = 100_000
	portfolio := afterTheDig()
	accepted := portfolio.Tasks[0].Status
	for i := range length {
		id := fmt.Sprint(i)
		portfolio.Tasks[len(portfolio.Tasks)-1].Prerequisites = []string{id}
		portfolio.Tasks = append(portfolio.Tasks, Task{ID: id, Project: "school", Trade: "mason", Hours: 16, Status: accepted})
	}
	portfolio.Tasks[0].Prerequisites = []string{"0"}
	project := mustSimulate(t, portfolio).Projects[0]
	expectBothCurves(t, project, 16*length+24, 16*length+32)
	expectBothFinishes(t, project, "2027-06-07")

	portfolio.Tasks[len(portfolio.Tasks)-1].Status.AcceptedOn = ""
	expectBothRefuse(t, portfolio, noDiggers)
}
