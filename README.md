# crewsim

A library for Go that plays a portfolio of construction projects forward day by day. Projects share
crews, the hot season shortens outdoor work, and hidden defects surface at inspection and send
finished work back. You get reported progress beside true progress, and a cause for every day that
a task waited.

## Build and run
You need Stet, Go 1.23 or later, and a C compiler for cgo.

    stet release --lib c crewsim.stet -o go/lib
    cd go
    go run ./cmd/forecast    # plays three sample projects. Try -seed 3
    go test ./...

To use it in your service, add `require crewsim v0.0.0` and `replace crewsim => PATH/go` to your
go.mod, where PATH is this folder. Ship go/lib/crewsim.licenses.txt with it.

```go
package main

import (
	"fmt"
	"log"

	"crewsim"
)

func main() {
	week := crewsim.Week{Sunday: 8, Monday: 8, Tuesday: 8, Wednesday: 8, Thursday: 8}
	report, err := crewsim.Simulate(crewsim.Portfolio{
		Seed:      5,
		FirstDay:  "2027-06-06",
		LastDay:   "2028-12-31",
		Calendars: []crewsim.Calendar{{ID: "standard", Week: week}},
		Crews:     []crewsim.Crew{{ID: "masons", Trade: "mason", Calendar: "standard"}},
		Projects:  []crewsim.Project{{ID: "school", Calendar: "standard"}},
		Tasks: []crewsim.Task{
			{ID: "slab", Project: "school", Trade: "mason", Hours: 80, IsOutdoor: true,
				DefectChance: 0.5, InspectionDelayDays: 28},
			{ID: "walls", Project: "school", Trade: "mason", Hours: 120, Prerequisites: []string{"slab"}},
		},
	})
	if err != nil {
		log.Fatal(err) // A *crewsim.InputError says what's wrong with the portfolio.
	}
	school := report.Projects[0]
	fmt.Println("reported", school.ReportedFinish, "true", school.TrueFinish)
	fmt.Println("the walls waited", report.Tasks[1].WaitingDays)
}
```
```text
reported 2027-07-12 true 2027-08-31
the walls waited map[prerequisite:16 rework:22 site_closed:12]
```

[go/portfolio.go](go/portfolio.go) describes the input, and [go/report.go](go/report.go) the report
and the causes of waiting. `SimulateJSON` takes and returns the same things as JSON.
[NOTES.md](NOTES.md) has the rules of the simulation, and the questions that the brief left open.

One seed is one possible future. For a date to plan by, run many, as the sample caller does.
Goroutines may call at once. Time grows with tasks times days: 20,000 tasks over seven years take
about 6 seconds and 750 MB, counting Go's copy of the report. A call can't be canceled, so set
`LastDay` no later than you care about.

## What's proved
These hold for every portfolio that isn't refused. The first is proved of a whole run, and the
others of the step that does that job each day.
- A crew works on at most one task a day, and each task has exactly one entry for each day played.
- Whatever defects are hidden, the same known state gives the same assignments, and the same state
  the next morning unless an inspection came out differently.
- A task is only worked on when its earliest start has come and its prerequisites are finished, by
  a crew of its trade, and within that day's hours for the site, the crew and outdoor work.
- The cause given for a waiting day is true. A task waits for busy crews only if every crew of its
  trade that's on duty is working on a task that ranks higher.
- A failed inspection leaves alone every task but the faulty one and those built on it. Each of
  those loses just what it had done of its rework hours.
- A task's true progress is never ahead of its reported progress.

## What's only tested
The proofs start from a checked portfolio, and end at the simulation's own records. The rest is
tested by examples, and most of it also against a plain model on generated portfolios:
- Reading the portfolio, looking up its ids and ranking its tasks. That each task ranks after its
  prerequisites is checked on every call.
- That the checked portfolio carries no trace of the seed, and that each day's hours of work and
  rework are added up and carried to the next.
- Which weekday's hours apply to a date, and whether it's in the hot season.
- Which crew is picked, which of several true causes is charged, and when an inspection is due.
- That defects come at the given rate, and that a seed repeats its report.
- That true progress is exactly the work that's never sent back, and so never falls.
- The report's dates, names and totals, and the Go package.

Indexes and sums that aren't proved safe are checked at run time. If one fails, Go gets an error.
