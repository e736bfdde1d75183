# Reviews

## 2027-01-07, at 1990629
**No bug found.** The release build was tried through Go, with callers that aren't committed.

### What was tried
- 8,000 generated portfolios, through `Simulate` and `SimulateJSON`, against a new model of the rules
  in NOTES.md, which took only its defect draws from the library. They had ties, unlike calendars,
  statuses out of order, last crews that had left, odd ids, and dates from 1900 to 9999. Every report
  agreed. The 3,208 with like crews kept the dates, curves, inspections and waiting days of the old
  tie rule. The 7,021 that were stopped and resumed matched their unbroken runs.
- About 85 odd requests: extreme numbers, nulls, repeated and misspelled fields, other date formats,
  other encodings, text cut short, a million levels of nesting, and a circle of 200,000 tasks. Each
  was rightly played or refused as an input error.
- Defect draws over 10,000 seeds, which showed no bias, and no link between similar ids, inspections
  or seeds.
- 2,000 goroutines at once, which all got the same report. Memory leveled off over 150 large calls.
- Time and memory for up to 80,000 tasks, in several shapes.

### For the owner to decide
None of these breaks a rule. README.md or NOTES.md names each gap, except for the cost of many
projects in 4.

1. **A misspelled `last_crew` can move another project's finish, with no warning.** This is the open
   question in NOTES.md. From 2027-06-06, Sunday to Thursday, crew A works 10 hours and crew B 8. A
   school at priority 1 is open 8 hours, and has an indoor wall with 8 of its 408 hours done. A road
   is open 10 hours, and has 400 hours of indoor work in the same trade. If the wall's `last_crew` is
   `B`, the road finishes on 29 July. If it's `b`, the wall takes A, and the road finishes on 12
   August. Should an unknown crew be refused, or be pointed out in the report?
2. **Resuming can hide the gap between the reported and the true finish.** README.md's school reports
   12 July, and truly finishes on 31 August. Stop it on 21 July and hand the statuses back, and both
   are 31 August. The ticket on statuses asked for this. But a dashboard that's refreshed that way
   loses the contractor's early date, unless the service keeps it.
3. **A trade's last crew can't be taken off the list, even when all of its work is accepted.** The
   portfolio is refused with `task "slab" needs the trade "t", which no crew has`. The office has to
   keep a crew listed that has left.
4. **A very large portfolio can take over a minute, or gigabytes, in a call that can't be canceled.**
   500 tasks take under 0.1 seconds, so this is far from the ticket's 480. On four cores:

   | Portfolio | Cost |
   |-|-|
   | `ministry(800, 1)` of go/load_test.go, which has 80,000 tasks, with no defects | 21 s |
   | The same at a `DefectChance` of 0.3, where README.md gives 30 seconds | 73 to 81 s |
   | 80,000 one-day tasks with no defects, in 800, 20,000 or 80,000 projects | 5, 12 or 38 s |
   | `ministry(200, 1)` with no prerequisites, so that most of its 20,000 tasks queue | 14 s, 3.7 GB |
   | 1,000 tasks whose crews work only on Fridays, when their sites are closed, over 30 years | 8 s, 1.5 GB |
