# Notes

## Open questions about the spec
None.

## Rules that must always hold
They hold from any status that isn't refused.
1. A crew works on at most one task a day.
2. Assignments never draw on defects that are still undiscovered.
3. Every day that a task waits is charged to exactly one cause, and that cause is true.
4. A failed inspection reopens the faulty task and the work built on it, and nothing else.
5. Nobody works longer than the calendars allow, or outdoors beyond the hot season's limit, or on a
   task whose prerequisites aren't finished.
6. True progress is never ahead of reported progress, and is never taken back.
7. The same portfolio and seed always give the same report.
8. No run plays more than 11,001 days, and none is played with a date before 1900.
9. On any morning, a task that works gets the crew that it would have got, from the same free crews,
   without the outdoor limit.
10. Stop an unfinished run on any evening, and start another the next day from its statuses, with all
    else the same. Together they give exactly the unbroken run's days, inspections, curves and final
    statuses.
11. A reported status tells nothing of defects that are still undiscovered.
12. A task never changes hands if, at its turn to pick, its last crew is free and could put in as
    many hours as any other free crew.
13. Where each trade's crews share one calendar, no date, curve, inspection or cause of waiting
    depends on how a tie between crews is broken.
14. However many call at once, each gets the answer that it would get alone.
15. No run is played in which a task could need a trade that no crew has.

## Other rules
- A task is built on its prerequisites, and on all that they're built on, in any project. There's no
  prerequisite that only sets an order.
- Tasks pick crews in a fixed order: by project priority, then by the longest chain of hours that
  starts with the task, then as listed. A task takes the highest priority of any that's built on it.
- A task can lose its crew to a higher one on any morning, even if another crew is free. No crew is
  held back, no task waits for its last crew, and moving a crew costs nothing.
- A task has at most one crew a day, and a crew has one trade. The task gets the free crew that could
  put in the most hours if there were no outdoor limit. So a lower-ranked indoor task may be left
  with a shorter crew. If several could, it gets its last crew, or else the first listed.
- A task's last crew is the one that last worked on it, however long ago, and even if it has been
  accepted or reopened since. It doesn't inherit one from its prerequisites.
- A status has the task's `last_crew`, or a resumed run would change hands where an unbroken one
  doesn't. It's optional. One that names a crew of another trade, or one that isn't in the portfolio,
  never wins a tie, and stays in the status until another crew works on the task.
- A `last_crew` that's a listed crew of another trade isn't in `unknown_crews`. A crew isn't in
  `unneeded_crews` if any task has its trade, even if it never works.
- A crew that finishes early does nothing more that day. The next task can start the day after.
- The summer limit is a cap on a day's outdoor hours, by default 5 from 15 June to 15 September. It's
  the same for all, so a 12-hour day loses 7 hours, and a night crew isn't exempt.
- The outdoor limit shortens the chosen crew's shift, and what it takes off goes in
  `hours_lost_to_heat`. A day with no outdoor hours is a waiting day instead, and takes no crew.
- Each task is inspected on its own, and the tasks after it don't wait for the result. There are no
  hold points, inspectors are never scarce, and they miss nothing.
- A finished task is waiting until it's inspected, and those days have their own cause.
- An inspection is held after the day's work, on the first day that the site is open once its delay
  has passed. On one evening, later work is inspected first.
- Work that stood on two failures of one evening is charged to the one that's inspected first. So
  adding up `reopened` counts no hour twice, but can understate what a bad foundation cost.
- All of a reopened task is redone, unless its `rework_hours` says less. Those are its last hours, so
  a 100-hour wall with 10 of them loses nothing if its slab fails at hour 88.
- A reopened task needs a new inspection, even if it had passed. A task that hasn't reached its last
  `rework_hours` loses nothing and isn't listed as reopened, but it still waits for the repair.
- Whether a task fails its nth inspection depends only on the seed, its id and its `defect_chance`.
  Renaming a task changes its draws. Adding a crew doesn't, but can change how many it makes.
- Rebuilt work can be faulty at the same odds, even if it had passed. So with one seed, an extra crew
  can bring an extra inspection, an extra failure and a later finish.
- `rework` is charged only to a task whose own prerequisite is making up lost hours. A task further
  along is charged to `prerequisite`. The `blocker` is the first listed prerequisite that fits the
  cause, so it may not lead back to the rework.
- Reported and true progress differ only because of hidden defects. Contractors report every hour
  that they worked and that hasn't been sent back, and never invent any.
- A task ranks by its full hours, whatever its status. Hours from before the run are sent back like
  any others, and inspections from before it count toward its nth.
- A report gives the true count of `inspections`, even if the run took it past 1,000,000. A count
  over that is refused, so such a status can't be handed back.
- A task that starts out accepted has no defect of its own, even at a `defect_chance` of 1. If it's
  reopened, it's rebuilt at its usual odds.
- Work that a status puts ahead of a prerequisite or an `earliest_start` keeps its hours and is
  inspected when due, but gets no crew until the usual rules allow. If it's finished, the tasks
  directly after it may go on, since a task waits only for its own prerequisites.
- A task's rework hours aren't true progress if it, or anything that it's built on, isn't accepted
  and will fail its next inspection. That includes work that hasn't begun.
- If all of a project's tasks start out finished, its reported finish is their latest `finished_on`,
  even if they fail on the first evening. So is its true finish, unless some will be sent back. A
  status doesn't recall a finish that was since undone, so a later run can report a later finish.
- Play stops once every task is accepted, but `first_day` is always played. A project with no tasks
  is finished on the first day.
- If play stops at `last_day`, a project can be accepted and have no true finish, because it stands
  on another project's hidden defect.
- A portfolio is refused for a repeated or unknown id, a circle of prerequisites, a task that needs a
  trade that no crew has, a value out of range, text that isn't UTF-8 or an unknown JSON field.
  Calendars that never overlap aren't refused: the task waits until `last_day`, and its days say why.
- Of several faults, a refusal gives only the first in this order:
  1. What can't be read, such as a number beyond 64 bits, or a Hijri date that no Gregorian year has,
     as with 1449-02-30. Even in a status, that's refused by its path, as in
     `tasks[0].status.finished_on`, and not by its task's id.
  2. A date before 1900, a calendar's limit that ends before it begins, and then a `last_day` that's
     too early or too late.
  3. A status that isn't allowed.
  4. A repeated id among the calendars, the projects, the tasks, and then the crews.
  5. An unknown calendar of a crew, and then of a project.
  6. For each task as listed: hours that take the total beyond 64 bits, a missing crew, an unknown
     project, and then an unknown prerequisite.
  7. A circle of prerequisites.
- An unknown prerequisite or a circle of accepted tasks doesn't make a task need a crew, and is
  refused for itself.
