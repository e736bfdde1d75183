# Notes

## Open questions about the spec
SPEC.md is a brief, so these were decided without the owner. Most change what the report says.

1. **When is work inspected?** Each task is inspected on its own, a given number of days after it's
   finished. The tasks after it don't wait for the result, which is how work gets built on a defect.
   There are no hold points, inspectors are never scarce, and they miss nothing.
2. **What is "built on" a task?** Every task that has it as a prerequisite, directly or through
   others, in any project. There's no prerequisite that only sets an order.
3. **How much is redone?** All of a reopened task, unless its `rework_hours` says less. Those are its
   last hours, so a 100-hour wall with 10 of them loses nothing if its slab fails at hour 88.
4. **Why do reported and true progress differ?** Only because of hidden defects. Contractors report
   every hour that they worked and that hasn't been sent back, and never invent any.
5. **What is the summer limit?** A cap on a day's outdoor hours. It defaults to 5 hours from 15 June
   to 15 September, which is an 8-hour day less the three hours of the midday ban. The office should
   confirm that, or supply its own. The cap is the same for all, so a 12-hour day loses 7 hours, and
   a night crew isn't exempt.
6. **Is a finished task waiting until it's inspected?** Yes, and those days have their own cause, so
   a dashboard can leave them out.
8. **Can work that passed be faulty when it's rebuilt?** Yes, at the same odds. So with one seed, an
   extra crew can bring an extra inspection, an extra failure and a later finish. Drawing again only
   after a failure would make what-ifs match, but rebuilt work that had passed would never fail.
10. **Who is charged for work that stood on two failures of one evening?** The one that's inspected
    first, which is the later work. So adding up `reopened` understates what a bad foundation cost.
    Listing it under both would count the hours twice.

## Rules that must always hold
1. A crew works on at most one task a day.
2. Assignments never draw on defects that are still undiscovered.
3. Every day that a task waits is charged to exactly one cause, and that cause is true.
4. A failed inspection reopens the faulty task and the work built on it, and nothing else.
5. Nobody works longer than the calendars allow, or outdoors beyond the hot season's limit, or on a
   task whose prerequisites aren't finished.
6. True progress is never ahead of reported progress, and is never taken back.
7. The same portfolio and seed always give the same report.
8. No run plays more than 11,001 days, and none is played with a date before 1900.
9. On any morning, a task that works gets the crew that it would have got, from the same free crews,
   without the outdoor limit.

## Other rules
- Tasks pick crews in a fixed order: by project priority, then by the longest chain of hours that
  starts with the task, then as listed. A task takes the highest priority of any that's built on it.
- A task can lose its crew to a higher one on any morning. Moving a crew costs nothing.
- A task has at most one crew a day, and a crew has one trade. The task gets the free crew that could
  put in the most hours if there were no outdoor limit, or the first listed if several could. So a
  lower-ranked indoor task may be left with a shorter crew.
- A crew that finishes early does nothing more that day. The next task can start the day after.
- An inspection is held after the day's work, on the first day that the site is open once its delay
  has passed. On one evening, later work is inspected first.
- A reopened task needs a new inspection, even if it had passed. A task that hasn't reached its last
  `rework_hours` loses nothing and isn't listed as reopened, but it still waits for the repair.
- Whether a task fails its nth inspection depends only on the seed, its id and its `defect_chance`.
  Renaming a task changes its draws. Adding a crew doesn't, but can change how many it makes.
- `rework` is charged only to a task whose own prerequisite is making up lost hours. A task further
  along is charged to `prerequisite`. The `blocker` is the first listed prerequisite that fits the
  cause, so it may not lead back to the rework.
- The outdoor limit shortens the chosen crew's shift, and what it takes off goes in
  `hours_lost_to_heat`. A day with no outdoor hours is a waiting day instead, and takes no crew.
- Play stops once every task is accepted. A project with no tasks is finished on the first day.
- If play stops at `last_day`, a project can be accepted and have no true finish, because it stands
  on another project's hidden defect.
- A portfolio is refused for a repeated or unknown id, a circle of prerequisites, a trade that no
  crew has, a value out of range, text that isn't UTF-8 or an unknown JSON field. Calendars that
  never overlap aren't refused: the task waits until `last_day`, and its days say why.
- A date before 1900 is reported ahead of a run that's too long, or a range that ends before it
  begins. A Hijri date that no Gregorian year has, such as 1449-02-30, is refused as not being a date.
