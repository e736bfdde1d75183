# crewsim

crewsim is a library for Go that tells a project office how far to trust the finish dates that its
contractors report. You give it projects, tasks, crews, work calendars and a seed, and it plays the
work forward day by day. Projects share crews, the hot season shortens outdoor work, and hidden
defects surface at inspection and send finished work back. Its report has reported progress beside
true progress, and a cause for every day that a task waited.

## What the report means
A task is *built on* its prerequisites, and on all that they're built on, in any project. It's
inspected once it's finished, but the next tasks don't wait for that. So when it fails, it's
*reopened* along with the work built on it, and their hours are *sent back* to be done again.

- **Reported progress** is the hours that have been worked and not sent back. It's what an honest
  contractor would tell you, and it falls when an inspection fails.
- **True progress** leaves out the hours that a hidden defect is going to send back, so it never
  falls. Hidden defects are the only reason that the two differ.
- **The reported finish** is the first day on which every task of a project has all of its hours.
- **The true finish** is the day on which they have them all with nothing left to send back.
- **`accepted`** is the day on which the project's last task passed its inspection, if they all stand
  accepted when play stops.

Each project's report has these three dates, and a *curve* of each kind of progress, with a point for
every evening. Play stops once every task is accepted, or else on your `LastDay`. A date that wasn't
reached by then is left empty.

**A dashboard shouldn't take `accepted` as final unless there's a true finish as well.** A project can
pass all of its own inspections while it stands on another project's hidden defect. If play stops
then, it shows as accepted, though its work is going to be torn out.

## How to run it
You need Stet, Go 1.23 or later, and a C compiler for cgo. From this folder, build the library and
make a Go module that uses it:

```sh
stet release --lib c crewsim.stet -o go/lib
mkdir -p tmp/school
cd tmp/school
go mod init school
go mod edit -require crewsim@v0.0.0 -replace crewsim=../../go
```

Save this there as main.go. It plays a school whose slab is only inspected four weeks after it's laid.

```go
package main

import (
	"fmt"
	"log"

	"crewsim"
)

func main() {
	week := crewsim.Week{Sunday: 8, Monday: 8, Tuesday: 8, Wednesday: 8, Thursday: 8}
	report, err := crewsim.Simulate(crewsim.Portfolio{
		Seed:      5,
		FirstDay:  "2027-06-06",
		LastDay:   "2028-12-31",
		Calendars: []crewsim.Calendar{{ID: "standard", Week: week}},
		Crews:     []crewsim.Crew{{ID: "masons", Trade: "mason", Calendar: "standard"}},
		Projects:  []crewsim.Project{{ID: "school", Calendar: "standard"}},
		Tasks: []crewsim.Task{
			{ID: "slab", Project: "school", Trade: "mason", Hours: 80, IsOutdoor: true,
				DefectChance: 0.5, InspectionDelayDays: 28},
			{ID: "walls", Project: "school", Trade: "mason", Hours: 120, Prerequisites: []string{"slab"}},
		},
	})
	if err != nil {
		log.Fatal(err) // A *crewsim.InputError says what's wrong with the portfolio.
	}
	school := report.Projects[0]
	fmt.Println("reported", school.ReportedFinish, "true", school.TrueFinish, "accepted", school.Accepted)
	fmt.Println("the walls waited", report.Tasks[1].WaitingDays)
}
```

Then `go run .` prints:

```text
reported 2027-07-12 true 2027-08-31 accepted 2027-09-07
the walls waited map[prerequisite:16 rework:22 site_closed:12]
```

The contractor reports the school finished on 12 July. With this seed the slab fails its inspection a
week later, and both it and the walls are built again. That's done on 31 August, and the new slab
passes on 7 September.

One seed is only one possible future, so run many to get a date to plan by, or to see what another
crew would gain. The sample caller does that for three projects: run `go run ./cmd/forecast` in go/.
Your service can copy its [outlook.go](go/cmd/forecast/outlook.go), which turns many seeds into a
forecast. Add the library to your go.mod as above, and ship go/lib/crewsim.licenses.txt with it.

[go/portfolio.go](go/portfolio.go) describes the input, and [go/report.go](go/report.go) describes the
report and the causes of waiting. `SimulateJSON` takes and returns the same things as JSON.
[NOTES.md](NOTES.md) has the finer rules of the simulation.

## What's proved
Stet's compiler proves these of the whole run and its report, for every portfolio that isn't refused.
That includes one that [starts from each task's status](#starting-from-where-the-work-stands). The
proofs take as given what's listed under "What's only tested", such as how tasks rank when they pick
their crews.
- **Crews.** No crew is on two tasks on the same date.
- **Hidden defects.** Change the seed or the odds of a defect, and every task still does the same
  thing each day, up to and including the first day on which an inspection comes out differently.
  If none does, the final statuses are the same too.
- **Statuses.** Each task begins where its status says, and its reported status is just where it
  stood on the last evening. The check of statuses refuses just those that the table below doesn't
  allow, or that have a date on or after `first_day`.
- **Resuming.** Stop an unfinished run on any evening, and play on the next day from its statuses.
  The two runs give exactly the unbroken run's days, inspections, curves and final statuses. This
  doesn't cover the reported finish, which can be later, since a status doesn't recall a finish that
  was undone.
- **Work.** A task is only worked on when its earliest start has come and its prerequisites have all
  of their hours, by a crew of its trade, and within that day's hours for the site, the crew and
  outdoor work. It gains just the hours of its shifts, and is finished just when it has them all.
- **Which crew.** A crew is free if no higher task has taken it that day. A task that works has the
  free crew of its trade that could put in the most hours with no outdoor limit. A tie goes to its
  last crew, or else to the first listed. So from the same free crews, it gets the same one with the
  limit as without it.
- **Last crew.** A task's last crew is the one on its latest shift, or else the one in the status
  that it was given. The task never changes hands if, at its turn to pick, that crew is free, has its
  trade and could put in as many hours as any other free crew.
- **Shifts.** A crew works until its task is finished, or it reaches that day's hours for the site,
  the crew or outdoor work. The hours that it loses to heat are just those that the outdoor limit
  took off its shift.
- **Waiting.** Each day of each task is in exactly one period, and a waiting period has one cause.
  `waiting_days` has each of those days once, under that cause.
- **Causes.** The cause given for a wait is true. A task waits for rework only if the prerequisite
  that's named has fewer hours than it once had, in the run or by its status. It waits for busy crews
  only if every crew of its trade that's on duty is working on a task that ranks higher. If several
  causes are true, the day is charged to the first in go/report.go's list.
- **Inspections.** A task is inspected just when it's finished and not yet accepted, its delay is
  over and its site is open. It fails just when it's faulty, which is never at a `defect_chance` of
  0 and always at 1. A pass accepts it, unless work under it fails on the same evening.
- **Reopening.** A failed inspection leaves alone every task but the faulty one and those built on
  it. Each of those loses just what it had done of its rework hours. `reopened` lists exactly the
  tasks that lost hours, with what they lost, starting with the faulty one. A task that stands on
  two failures of one evening is listed under just one of them.
- **Progress.** A project's two curves, its reported and true hours, are the totals of its tasks on
  each evening. True progress never falls, is never ahead of reported progress, and is never sent
  back. In a run that completes, every reported hour that isn't true progress is later sent back.
- **Dates.** The reported and the true finish are each the first day on which that curve reaches the
  project's total hours. But if all of a project's tasks start out finished, its reported finish is
  their latest `finished_on`. So is its true finish, if all of that work is true progress on the
  first evening. The true finish is never before the reported one. `accepted` is the day that the
  project's last task was accepted, if they all stand accepted at the end.
- **Stopping.** Play stops on the first evening that everything stands accepted, or else on
  `last_day`.
- **Limits.** No run is begun that could play more than 11,001 days, or that has a date
  before 1900. The check of dates refuses just those, and ranges that end before they begin.
- **Crews that have left.** A task whose trade no crew has starts out accepted, as does all that
  it's built on. It's done on every day, whatever else fails.
- **Crews pointed out.** `unneeded_crews` and `unknown_crews` have just the ids that are
  [described below](#spotting-a-misspelled-crew), in that order.
- **Input.** What's played has the caller's tasks, hours, prerequisites, trades and calendars.

The compiler also checks that a run can't reach a clock, a file or any randomness but the seed.

## What's only tested
The proofs start from the portfolio once it has been read from JSON, and end at the report before
it's written as JSON. The rest is tested by examples, and the simulation is also compared with a
plain model on generated portfolios. `stet test --scripts` runs all of the tests, including Go's.
- Reading and writing JSON is only tested, and so is the Go package, including how calls take turns.
- Only tests say which portfolios are refused for anything but their dates and statuses, which of
  several faults is reported, and in what words. The proofs would hold even if a good one were refused.
- Tests show that work which can never be reopened is played without a crew, and gets the report that
  it would with one, apart from the two lists of crews.
- Tests show that handing a run's statuses back doesn't get a portfolio refused, and changes neither
  how its tasks rank nor which work is faulty. The proof of resuming relies on that.
- Tests show that where each trade's crews share one calendar, how a tie between them is broken changes
  no date, curve, inspection or cause of waiting.
- How tasks rank is only tested, as is that the report has them in the caller's order.
- Which weekday's hours apply to a date is only tested. So are the hot season's dates and its hours,
  whether they're yours or the default.
- Which prerequisite is named as the blocker, if several could be, is only tested.
- Tests show that defects come at the given rate between 0 and 1, and depend only on the seed and the
  task.

The proofs cover the calls that return, and a few things are checked on every call instead. Each task
has to rank after its prerequisites, a trade's crews have to stay in the caller's order, and each crew
has to be found by its id. Any index or sum that isn't proved safe is checked too. If a check fails,
Go gets an error.

## Starting from where the work stands
Give a task a `Status` to say where it stood on the evening before `FirstDay`. A task without one
hasn't begun. If `portfolio` is the school above, this plays it on from 4 July:

```go
portfolio.FirstDay = "2027-07-04"
portfolio.Tasks[0].Status = crewsim.Status{HoursDone: 80, FinishedOn: "2027-06-21"}
portfolio.Tasks[1].Status = crewsim.Status{HoursDone: 64}
```

The slab hasn't been inspected, so it still hides its defect, and the true finish is still 31 August.
In JSON, its task has `"status": {"hours_done": 80, "finished_on": "2027-06-21"}`.

| Field | What it says | What's allowed |
|-|-|-|
| `hours_done` | The hours reported and not sent back | 0 to the task's hours |
| `hours_to_redo` | Hours sent back and not yet made up | 0 to what `hours_done` leaves |
| `inspections` | How many it has had, passed or failed | 0 to 1,000,000 |
| `finished_on` | When it last got all of its hours | Given just when it has them all |
| `accepted_on` | When it passed, if it stands accepted | Only with `finished_on`, and not before it |
| `last_crew` | The id of the crew that last worked on it | Any id, even of a crew that has left |

A missing number is 0, and a missing date or crew is none. Both dates must be before `first_day`, and
from 1900 on. They needn't fit the calendars or the inspection delay, and work may be ahead of its
prerequisites. A refusal gives the task's id and the field.

**A trade's last crew can leave when its work is over.** A task needs no crew if it can never be
reopened: it starts out accepted, and so does everything that it's built on, directly or not, in any
project. It's played just as if a crew of its trade were listed. Any other task whose trade no crew
has is refused, whatever the seed and the odds of a defect.

Both curves count the hours from before the run, and a project whose tasks all start out finished
can have dates before `first_day`. Periods, waiting days, hours worked, hours lost to heat and the
list of inspections cover only the days played.

Each task's report has its status on the last evening. To play on, make `FirstDay` the day after the
report's `LastDay`, and hand the statuses back:

```go
for i, task := range report.Tasks {
	portfolio.Tasks[i].Status = task.Status
}
```

If a run takes a task's `inspections` past 1,000,000, the report has the true count. That's the one
status that can't go back.

## Which crew a task gets
A crew has one trade, and a task has at most one crew a day. Each morning, tasks pick in order of
rank, which goes first by their project's priority. A task gets the free crew of its trade that could
put in the most hours, leaving aside the outdoor limit. If several could, it gets its *last crew*,
which is the one that last worked on it. If that isn't among them, it gets the first listed.

- A task remembers its last crew through any wait, and through being accepted or reopened, until
  another crew works on it. It doesn't inherit one from its prerequisites.
- A `last_crew` in a status that has left, or has another trade, is remembered but never wins a tie.
- No crew is held back, no task waits for its last crew, and moving a crew costs nothing. So a higher
  task may take a lower one's crew even if another is free, and an outdoor task may leave a lower
  indoor one with a crew that has a shorter day.

## Spotting a misspelled crew
Ids and trades are compared exactly. Crews can be spare, and can leave, so a portfolio with such a
slip is still played, and its dates may be wrong. Look at these lists before you trust them. They're
in every report, and may be empty.

- **`unneeded_crews`** has each crew whose trade no task has, in the order listed. It stood idle, as a
  crew does with `Mason` for `mason`. A task counts even if it's accepted, and a crew isn't listed
  just because it never works.
- **`unknown_crews`** has each `last_crew` in your statuses that isn't among the crews, such as `b` for
  `B`. It won no tie, which can move another project's finish. Each id appears once, in the order of
  the first task that names it, even if that task is accepted or gets another crew. A crew of another
  trade isn't unknown.

## Limits
**Dates must be Gregorian, from 1900-01-01 on.** An earlier one, such as a Hijri date, is refused
wherever it is, and never converted. An `EarliestStart` or a calendar's limit may lie outside the
days that are played, as late as 9999-12-31.

**`LastDay` can be at most 11,000 days after `FirstDay`,** which is a little over 30 years. A later
one is refused, even if the work would finish early. Work that can never finish, as when its site and
its crews have no day in common, isn't refused. It waits until `LastDay`, and its days say why.

There's no limit on the number of tasks, and a call can't be canceled.

## Costs
Time and memory grow with tasks times days. 20,000 tasks over seven years take 5 or 6 seconds and
400 MB, or 18 seconds and over 2.5 GB if most of them queue for a crew all that time. These cost
more, in rough figures for one call on four cores:

| Time also grows with | Example |
|-|-|
| Tasks times failed inspections | 80,000 tasks take 23 seconds with no defects, and 71 to 90 at a `DefectChance` of 0.3 |
| Accepted tasks times days | 500 live tasks take under 0.1 seconds alone, and 9 beside 49,500 that were accepted before the run |
| Limits times days | The 20,000 tasks take 28 seconds if each of their 400 crews has a calendar with 2,750 limits |
| Projects times tasks | 80,000 one-day tasks take 5 seconds in 800 projects, and 37 in 80,000 |
| The square of a trade's crews | 20,000 tasks take 28 seconds with 2,000 crews of one trade |

The portfolios are variants of the load test's. To time them on your machine, run
`go test -run '^$' -bench Costs` in go/.

Over the longest run, each task that can never finish adds this much to the Go process's peak memory:

| The task | Memory |
|-|-|
| Has a site that's open Sunday to Thursday, and a crew that works only on Fridays | 1.5 MB |
| Waits for a different cause each day than the day before | 5.5 MB |
| Is rebuilt and fails its inspection every second day | 11 MB |

So 1,000 tasks of the first kind take 1.4 GB and 9 seconds. Set `LastDay` no later than you care about.

## When a call waits
Any number of goroutines may call at once, and each gets the answer that it would get alone. One
call runs on each core, as `GOMAXPROCS` counted them when your program started. A call waits its turn
just when that many are already running, typed or in JSON, and turns go in order of arrival. So even
a small call, or one that will be refused, can wait behind large ones. While it waits, it holds no
thread, and only a few kB beside your request.
