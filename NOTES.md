# Notes

## Rules that must always hold
They hold from any status that isn't refused.
1. A crew works on at most one task a day.
2. Neither an assignment nor a reported status draws on defects that are still undiscovered.
3. Every day that a task waits is charged to exactly one cause, and that cause is true.
4. A failed inspection reopens the faulty task and the work built on it, and nothing else.
5. Nobody works longer than the calendars allow, or outdoors beyond the hot season's limit, or on a
   task whose prerequisites aren't finished.
6. True progress is never ahead of reported progress, and is never taken back.
7. The same portfolio and seed always get the same answer, however many call at once.
8. No run is played that could take more than 11,001 days, that has a date before 1900, or in which a
   task could need a trade that no crew has.
9. From the same free crews, a task that works gets the same one with the outdoor limit as without it.
   It never changes hands if, at its turn to pick, its last crew is free and could put in as many hours
   as any other free crew. Where each trade's crews share one calendar, how a tie is broken changes no
   date, curve, inspection or cause of waiting.
10. Stop an unfinished run on any evening, and start another the next day from its statuses, with all
    else the same. Together they give exactly the unbroken run's days, inspections, curves and final
    statuses.

## Other rules
These are the ones that neither SPEC.md nor README.md gives.

### Work
- Tasks rank in a fixed order: by project priority, then by the longest chain of hours that starts with
  the task, then as listed. A task takes the highest priority of any that's built on it, and counts its
  full hours, whatever its status.
- A crew that finishes early does nothing more that day. The next task can start the day after.
- The outdoor limit is a cap on a day's outdoor hours, by default 5 from 15 June to 15 September. It's
  the same for all, so a 12-hour day loses 7 hours, and a night crew isn't exempt. A day with no outdoor
  hours is a waiting day, takes no crew, and adds nothing to `hours_lost_to_heat`.
- A task waits only for its own prerequisites. It's charged to `rework` if one of those is making up
  lost hours, so a task further along is charged to `prerequisite`. The `blocker` is the first listed
  prerequisite that fits the cause, so it may not lead back to the rework.
- Work that a status puts ahead of a prerequisite or an `earliest_start` keeps its hours and is
  inspected when due, but gets no crew until the usual rules allow. If it's finished, the tasks
  directly after it may go on.
- `first_day` is always played. A project with no tasks is finished on that day.

### Inspections and defects
- Each task is inspected on its own, after the day's work, and is charged to `inspection` while it
  waits for that. There are no hold points, inspectors are never scarce, and they miss nothing.
- On one evening, later work is inspected first. Work that stood on two failures is charged to the one
  that's inspected first, so adding up `reopened` can understate what a bad foundation cost.
- There's no prerequisite that only sets an order: each one that fails reopens what's built on it.
- All of a reopened task is redone, unless its `rework_hours` says less. Those are its last hours, even
  if they're from before the run. So a 100-hour wall with 10 of them loses nothing if its slab fails at
  hour 88, but it still waits for the repair.
- Whether a task fails its nth inspection depends only on the seed, its id and its `defect_chance`, and
  inspections from before the run count toward n. Renaming a task changes its draws. Adding a crew
  doesn't, but can change how many it makes.
- A task that stands accepted has no defect of its own, even if it starts out so at a `defect_chance`
  of 1. Once it's reopened, it needs a new inspection, and can be faulty at its usual odds. So with one
  seed, an extra crew can bring an extra inspection, an extra failure and a later finish.
- A task's rework hours aren't true progress if it, or anything that it's built on, isn't accepted
  and will fail its next inspection. That includes work that hasn't begun.

### Refusals
A refusal gives only the first of a portfolio's faults, in this order:
1. What can't be read: text that isn't UTF-8, an unknown JSON field, a value out of range, or a date that
   no Gregorian year has, such as the Hijri 1449-02-30. Even in a status, such a value is refused by its
   path, as in `tasks[0].status.finished_on`, and not by its task's id.
2. A date before 1900, a calendar's limit that ends before it begins, and then a `last_day` that's too
   early or too late.
3. A status that README.md doesn't allow.
4. A repeated id among the calendars, the projects, the tasks, and then the crews.
5. An unknown calendar of a crew, and then of a project.
6. For each task as listed: hours that take the total beyond 64 bits, a missing crew, an unknown
   project, and then an unknown prerequisite.
7. A circle of prerequisites.

An unknown prerequisite or a circle of accepted tasks doesn't make a task need a crew, and is refused
for itself.
