// Proves that work which is accepted, with all that it's built on, never needs a crew again.

part of simulation

// The task stands accepted, and so does all that it's built on.
pub spec fn is_over(plan: Plan, board: [Progress], task: Size) -> Bool {
  require task < plan.tasks.size

  every lower, progress in board {
    if plan.is_built_on(task, lower) { progress.stage is :accepted(_, _) }
  }
}

// Whatever else fails, such a task is done on every day, and so never waits for a crew.
pub proof fn work_that_is_over_stays_done(plan: Plan, run: History, task: Size, day: Int) {
  require run.is_run_of(plan), task < plan.tasks.size, 0 <= day < run.diary.size
  require is_over(plan, run.start, task)
  claim days_of(run.timelines[task].spans)[day] == :done
  claim is_over(plan, run.diary[day].evening, task)
  decreases day

  if day > 0 { work_that_is_over_stays_done(plan, run, task, day - 1) }
  day_spares_work_that_is_over(plan, run.diary[day], task)
}

proof fn day_spares_work_that_is_over(plan: Plan, entry: Entry, task: Size) {
  require entry.is_lawful(plan), task < plan.tasks.size, is_over(plan, entry.morning, task)
  claim entry.activities.get(task) == :done and is_over(plan, entry.evening, task)

  prove is_over(plan, entry.afternoon, task)

  spec is_reopened = List.filled_by(plan.tasks.size, i => is_undermined(plan, entry.verdicts, i))
  marks_are_built_on(plan, is_reopened, is_reopened, plan.tasks.size)
}
