// Proves that a task's hours to redo are hours that it once had.

part of simulation

// A task's `hours_to_redo` are what it lacks of the most that it had on any day so far, or that
// its status said it had before the run. So a wait is only charged to rework when the blocker
// really has fewer hours than it once did.
pub proof fn hours_to_redo_were_once_done(plan: Plan, run: History, task: Size, day: Int) {
  require run.is_run_of(plan), task < plan.tasks.size, 0 <= day < run.diary.size

  spec now = run.diary[day].evening[task]
  claim every earlier in 0..=day {
    run.diary[earlier].afternoon[task].hours_done <= now.hours_done + now.hours_to_redo
  }

  claim run.start[task].peak_hours() <= now.hours_done + now.hours_to_redo
  claim run.start[task].peak_hours() == now.hours_done + now.hours_to_redo
    or any earlier in 0..=day {
      run.diary[earlier].afternoon[task].hours_done == now.hours_done + now.hours_to_redo
    }

  decreases day

  if day > 0 { hours_to_redo_were_once_done(plan, run, task, day - 1) }
  day_keeps_the_peak(plan, run.diary[day], task)
}

proof fn day_keeps_the_peak(plan: Plan, entry: Entry, task: Size) {
  require entry.is_lawful(plan), task < plan.tasks.size
  claim entry.evening[task].peak_hours()
    == max(entry.morning[task].peak_hours(), entry.afternoon[task].hours_done)
}
