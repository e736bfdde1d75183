// Proves that a task remembers its last crew, and never changes hands for nothing.

part of simulation

// A task never changes hands if, at its turn to pick, its last crew is free and could put in as
// many hours as any other free crew. Here its last crew is read from the days before, and not the
// board.
pub proof fn no_task_changes_hands_for_nothing(
  plan: Plan,
  run: History,
  task: Size,
  day: Int,
  crew: Size,
) {
  require run.is_run_of(plan), task < plan.tasks.size, 0 <= day < run.diary.size
  require plan.trades[plan.tasks[task].trade].has(crew)
  require last_to_work(plan, run, task, day) == plan.crews[crew].id

  spec entry = run.diary[day]
  spec is_as_good = every other in plan.trades[plan.tasks[task].trade] {
    dispatch.is_taken_before(entry.activities, task, other)
      or dispatch.hours_on_offer(plan, entry.morning, entry.day, task, other)
        <= dispatch.hours_on_offer(plan, entry.morning, entry.day, task, crew)
  }

  claim if is_as_good and not dispatch.is_taken_before(entry.activities, task, crew) {
    if days_of(run.timelines[task].spans)[day] is :worked(shift) { shift.crew == crew }
  }

  every_day_is_justified(plan, run, task, day)
  last_crew_is_remembered(plan, run, task, day)
}

// The crew on the task's latest shift in the first so many days, or else the one in its status.
pub spec fn last_to_work(plan: Plan, run: History, task: Size, day_count: Int) -> Text? {
  require task < run.start.size == run.timelines.size
  decreases day_count

  if day_count <= 0 { return run.start[task].last_crew }
  if days_of(run.timelines[task].spans).get(day_count - 1) is some(:worked(shift)) {
    return plan.crews.get(shift.crew)?.id
  }

  last_to_work(plan, run, task, day_count - 1)
}

// No wait, inspection or reopening makes the board forget a task's last crew, or gives it another.
pub proof fn last_crew_is_remembered(plan: Plan, run: History, task: Size, day: Int) {
  require run.is_run_of(plan), task < plan.tasks.size, 0 <= day < run.diary.size
  claim run.diary[day].morning[task].last_crew == last_to_work(plan, run, task, day)
  claim run.diary[day].evening[task].last_crew == last_to_work(plan, run, task, day + 1)
  decreases day

  if day > 0 { last_crew_is_remembered(plan, run, task, day - 1) }
}
