# Reviews

## 2027-01-07, at 1990629
**No bug found.** The release build was tried through Go, with callers that aren't committed.

### What was tried
- 8,000 generated portfolios, through `Simulate` and `SimulateJSON`, against a new model of the rules
  in NOTES.md, which took only its defect draws from the library. They had ties, unlike calendars,
  statuses out of order, last crews that had left, odd ids, and dates from 1900 to 9999. Every report
  agreed. The 3,208 with like crews kept the dates, curves, inspections and waiting days of the old
  tie rule. The 7,021 that were stopped and resumed matched their unbroken runs.
- About 85 odd requests: extreme numbers, nulls, repeated and misspelled fields, other date formats,
  other encodings, text cut short, a million levels of nesting, and a circle of 200,000 tasks. Each
  was rightly played or refused as an input error.
- Defect draws over 10,000 seeds, which showed no bias, and no link between similar ids, inspections
  or seeds.
- 2,000 goroutines at once, which all got the same report. Memory leveled off over 150 large calls.
- Time and memory for up to 80,000 tasks, in several shapes.

### For the owner to decide
None of these breaks a rule. README.md or NOTES.md names each gap, except for the cost of many
projects in 4.

1. **A misspelled `last_crew` can move another project's finish, with no warning.** This is the open
   question in NOTES.md. From 2027-06-06, Sunday to Thursday, crew A works 10 hours and crew B 8. A
   school at priority 1 is open 8 hours, and has an indoor wall with 8 of its 408 hours done. A road
   is open 10 hours, and has 400 hours of indoor work in the same trade. If the wall's `last_crew` is
   `B`, the road finishes on 29 July. If it's `b`, the wall takes A, and the road finishes on 12
   August. Should an unknown crew be refused, or be pointed out in the report?
2. **Resuming can hide the gap between the reported and the true finish.** README.md's school reports
   12 July, and truly finishes on 31 August. Stop it on 21 July and hand the statuses back, and both
   are 31 August. The ticket on statuses asked for this. But a dashboard that's refreshed that way
   loses the contractor's early date, unless the service keeps it.
3. **A trade's last crew can't be taken off the list, even when all of its work is accepted.** The
   portfolio is refused with `task "slab" needs the trade "t", which no crew has`. The office has to
   keep a crew listed that has left.
4. **A very large portfolio can take over a minute, or gigabytes, in a call that can't be canceled.**
   500 tasks take under 0.1 seconds, so this is far from the ticket's 480. On four cores:

   | Portfolio | Cost |
   |-|-|
   | `ministry(800, 1)` of go/load_test.go, which has 80,000 tasks, with no defects | 21 s |
   | The same at a `DefectChance` of 0.3, where README.md gives 30 seconds | 73 to 81 s |
   | 80,000 one-day tasks with no defects, in 800, 20,000 or 80,000 projects | 5, 12 or 38 s |
   | `ministry(200, 1)` with no prerequisites, so that most of its 20,000 tasks queue | 14 s, 3.7 GB |
   | 1,000 tasks whose crews work only on Fridays, when their sites are closed, over 30 years | 8 s, 1.5 GB |

## 2027-01-07, at 21dabf5
**One bug found:** many calls at once can kill the Go process. No report was wrong. This review looked
where the one above didn't. It used the release build, through Go 1.26 on four cores, with callers
that aren't committed.

### Bug: one goroutine for each of many seeds kills the whole service
**Input.** Put this in a test file in go/, with imports of `encoding/json`, `sync` and `testing`.
`ministry(1, 1)` is from go/load_test.go, and has 100 tasks. One call takes about 5 ms.

```go
func TestManyCallers(t *testing.T) {
	request, _ := json.Marshal(ministry(1, 1))
	var group sync.WaitGroup
	for range 30_000 {
		group.Add(1)
		go func() {
			defer group.Done()
			if _, err := SimulateJSON(request); err != nil {
				t.Error(err)
			}
		}()
	}
	group.Wait()
}
```

**The right answer.** Every call returns its report. go/crewsim.go says of `Simulate` that "any number
of goroutines may call it at once", and that `SimulateJSON` is the same call in JSON. README.md tells
the office to run many seeds, adds that "goroutines may call at once", and gives no limit.

**What it did.** In four runs of five, the process died after 8 to 46 seconds, with exit code 2:

    runtime: program exceeds 10000-thread limit
    fatal error: thread exhaustion

The caller gets no error, and `recover` doesn't catch it, so the service's dashboards would go too.

- It depends on timing. With a different seed in each request, 20,000 goroutines died in all three
  runs, at 100 or 200 tasks, but one run of 30,000 passed. The 20,000 requests of 100 tasks, sent four
  at a time, all returned in 24 seconds.
- Only `SimulateJSON` was seen to die. `Simulate` reached 8,140 threads, with 200,000 goroutines and
  18 tasks.
- Fewer callers cost memory instead. 500 seeds of 500 tasks through `Simulate`, with no report kept,
  took 3.4 GB at once and 84 MB four at a time, in about the same 13 seconds. 2,000 at once took 7 GB.

### What else was tried
- README.md's example in a module of its own: plain, static, position-independent, and with `-race`,
  `-asan`, `-trimpath` and Go's checks of cgo pointers. A report's bytes were the same in separate
  processes, in another time zone and locale, and under Go's CPU profiler.
- 600 generated portfolios of up to 1,500 tasks, each against a changed copy of itself. The copies had
  calendars, limits and projects in reverse, limits and prerequisites given twice, defaults written
  out, the most extreme priorities, an earlier `last_day`, dates 7,600 years later, or an unrelated
  portfolio around them. 60 were also played one day to a call, from their statuses. All agreed.
- Known answers: the order of 10,000 tasks in six tied groups, and 147 hot seasons from 2095 to 2101,
  with ends on 29 February and at the new year. Also a task of 2^63 - 1 hours that's sent back, and
  which tasks a refused circle names. All were right.
- Time, by changing one thing: limits, prerequisites, the length of ids, accepted work and the odds of
  a defect. 500 tasks took under half a second at any odds, and 5,000 tasks with over two million
  prerequisites took 9 seconds.
- An extra concrete crew in the sample portfolio, which NOTES.md says can delay a finish. It delayed
  no true finish in 500 seeds.

### For the owner to decide
None of these breaks a rule. The four in the review above are still open.

1. **A misspelled trade leaves a crew idle, with no warning,** if another crew has the right one. In
   the sample portfolio with seed 2, give crew 3 the trade `Concrete` for `concrete`. The clinic's
   true finish moves from 12 April to 15 July 2028. Should the report point out a crew whose trade no
   task has?
2. **A project can show as accepted on a day before its work is torn out.** NOTES.md names this. Put
   README.md's slab in a project of its own, and make `last_day` 2027-07-15. The school is accepted on
   12 July, and has no true finish. Played on, it's reopened, and accepted on 31 August. So a dashboard
   shouldn't take `accepted` as final unless there's a true finish too.
3. **Two things cost time that README.md doesn't point out.** Both need a very large portfolio.
   - Accepted work stays costly. 500 live tasks take 0.07 seconds alone, and 12 seconds beside 49,500
     that were accepted before the run.
   - So does a rota that's written as limits. 20,000 tasks take 8 seconds if each of their 400 crews
     has a calendar with 150 limits, and 35 seconds with 2,750.
