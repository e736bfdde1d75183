# Notes

## Open questions about the spec
SPEC.md is a brief, so these were decided without the owner. Each changes the dates that come out.

1. **When is work inspected?** Each task is inspected on its own, a given number of days after it's
   finished. The tasks after it don't wait for the result, which is how work gets built on a defect.
   There are no hold points, inspectors are never scarce, and they miss nothing.
2. **What is "built on" a task?** Every task that has it as a prerequisite, directly or through
   others, in any project. There's no prerequisite that only sets an order.
3. **How much is redone?** All of a reopened task, unless its `rework_hours` says less.
4. **Why do reported and true progress differ?** Only because of hidden defects. Contractors report
   every hour that they worked and that hasn't been sent back, and never invent any.
5. **What is the summer limit?** A cap on a day's outdoor hours. It defaults to 5 hours from 15 June
   to 15 September, which is an 8-hour day less the three hours of the midday ban. The office should
   confirm that, or supply its own.
6. **Is a finished task waiting until it's inspected?** Yes, and those days have their own cause, so
   a dashboard can leave them out.

## Rules that must always hold
1. A crew works on at most one task a day.
2. Assignments never draw on defects that are still undiscovered.
3. Every day that a task waits is charged to exactly one cause, and that cause is true.
4. A failed inspection reopens the faulty task and the work built on it, and nothing else.
5. Nobody works longer than the calendars allow, or outdoors beyond the hot season's limit, or on a
   task whose prerequisites aren't finished.
6. True progress is never ahead of reported progress, and is never taken back.
7. The same portfolio and seed always give the same report.

## Other rules
- Tasks pick crews in a fixed order: by project priority, then by the longest chain of hours that
  starts with the task, then as listed. A task takes the highest priority of any that's built on it.
- A task can lose its crew to a higher one on any morning. Moving a crew costs nothing.
- A task has at most one crew a day, and a crew has one trade. The task gets the free crew that can
  put in the most hours, or the first listed if several can.
- A crew that finishes early does nothing more that day. The next task can start the day after.
- An inspection is held after the day's work, on the first day that the site is open once its delay
  has passed. On one evening, later work is inspected first.
- A reopened task needs a new inspection, even if it had passed. A task that hasn't reached its last
  `rework_hours` loses nothing and isn't listed as reopened, but it still waits for the repair.
- Whether a task fails its nth inspection depends only on the seed, its id and its `defect_chance`.
  So adding a crew keeps the same defects, and renaming a task changes its own.
- `rework` is charged only to a task whose own prerequisite is making up lost hours. A task further
  along is charged to `prerequisite`, and its `blocker` leads back to the rework.
- A day that the heat only shortens isn't a waiting day. Its hours go in `hours_lost_to_heat`.
- Play stops once every task is accepted. A project with no tasks is finished on the first day.
- If play stops at `last_day`, a project can be accepted and have no true finish, because it stands
  on another project's hidden defect.
- A portfolio is refused for a repeated or unknown id, a circle of prerequisites, a trade that no
  crew has, a value out of range, text that isn't UTF-8 or an unknown JSON field. Calendars that
  never overlap aren't refused: the task waits until `last_day`, and its days say why.
