// What a run has to satisfy. Only proofs use these.

part of simulation

// Every task has exactly one activity on each of the days, and no two have a crew on the same day.
pub spec fn is_accounted_for(timelines: [Timeline], day_count: Int) -> Bool {
  (every timeline in timelines { days_of(timeline.spans).size == day_count })
    and every i in 0..timelines.size {
      every j in 0..i {
        every day in 0..day_count {
          not share_a_crew(days_of(timelines[i].spans)[day], days_of(timelines[j].spans)[day])
        }
      }
    }
}

// A task with a crew gains its shift's hours and remembers the crew. The rest stay as they were.
pub spec fn is_worked(
  plan: Plan,
  morning: [Progress],
  activities: [Activity],
  date: Date,
  afternoon: [Progress],
) -> Bool {
  morning.size == activities.size == afternoon.size == plan.tasks.size
    and every i, task in plan.tasks {
      if activities[i] is :worked(shift) {
        shift.crew < plan.crews.size
          and is_advanced(
            task,
            morning[i],
            plan.crews[shift.crew].id,
            shift.hours,
            date,
            afternoon[i],
          )
      } else {
        afternoon[i] == morning[i]
      }
    }
}

// Whatever a task's timeline shows for a day was allowed, or was true, on that morning.
pub proof fn every_day_is_justified(plan: Plan, run: History, task: Size, day: Int) {
  require run.is_run_of(plan), task < plan.tasks.size, 0 <= day < run.diary.size

  spec entry = run.diary[day]
  spec activity = days_of(run.timelines[task].spans)[day]
  claim dispatch.is_justified(plan, entry.morning, entry.day, task, activity)
  claim dispatch.has_best_free_crew(plan, entry.morning, entry.day, entry.activities, task)
  claim if activity is :waited(:crews_busy) {
    every crew in plan.trades[plan.tasks[task].trade] {
      entry.day.calendar_hours[plan.crews[crew].calendar] == 0
        or dispatch.is_taken_before(entry.activities, task, crew)
    }
  }
}

// A task never changes hands if, at its turn to pick, its last crew is free and could put in as
// many hours as any other free crew. Here its last crew is read from the days before, and not the
// board.
pub proof fn no_task_changes_hands_for_nothing(
  plan: Plan,
  run: History,
  task: Size,
  day: Int,
  crew: Size,
) {
  require run.is_run_of(plan), task < plan.tasks.size, 0 <= day < run.diary.size
  require plan.trades[plan.tasks[task].trade].has(crew)
  require last_to_work(plan, run, task, day) == plan.crews[crew].id

  spec entry = run.diary[day]
  spec is_as_good = every other in plan.trades[plan.tasks[task].trade] {
    dispatch.is_taken_before(entry.activities, task, other)
      or dispatch.hours_on_offer(plan, entry.morning, entry.day, task, other)
        <= dispatch.hours_on_offer(plan, entry.morning, entry.day, task, crew)
  }

  claim if is_as_good and not dispatch.is_taken_before(entry.activities, task, crew) {
    if days_of(run.timelines[task].spans)[day] is :worked(shift) { shift.crew == crew }
  }

  every_day_is_justified(plan, run, task, day)
  last_crew_is_remembered(plan, run, task, day)
}

// The crew on the task's latest shift in the first so many days, or else the one in its status.
pub spec fn last_to_work(plan: Plan, run: History, task: Size, day_count: Int) -> Text? {
  require task < run.start.size == run.timelines.size
  decreases day_count

  if day_count <= 0 { return run.start[task].last_crew }
  if days_of(run.timelines[task].spans).get(day_count - 1) is some(:worked(shift)) {
    return plan.crews.get(shift.crew)?.id
  }

  last_to_work(plan, run, task, day_count - 1)
}

// No wait, inspection or reopening makes the board forget a task's last crew, or gives it another.
pub proof fn last_crew_is_remembered(plan: Plan, run: History, task: Size, day: Int) {
  require run.is_run_of(plan), task < plan.tasks.size, 0 <= day < run.diary.size
  claim run.diary[day].morning[task].last_crew == last_to_work(plan, run, task, day)
  claim run.diary[day].evening[task].last_crew == last_to_work(plan, run, task, day + 1)
  decreases day

  if day > 0 { last_crew_is_remembered(plan, run, task, day - 1) }
}

// The task stands accepted, and so does all that it's built on.
pub spec fn is_over(plan: Plan, board: [Progress], task: Size) -> Bool {
  require task < plan.tasks.size

  every lower, progress in board {
    if plan.is_built_on(task, lower) { progress.stage is :accepted(_, _) }
  }
}

// Whatever else fails, such a task is done on every day, and so never waits for a crew.
pub proof fn work_that_is_over_stays_done(plan: Plan, run: History, task: Size, day: Int) {
  require run.is_run_of(plan), task < plan.tasks.size, 0 <= day < run.diary.size
  require is_over(plan, run.start, task)
  claim days_of(run.timelines[task].spans)[day] == :done
  claim is_over(plan, run.diary[day].evening, task)
  decreases day

  if day > 0 { work_that_is_over_stays_done(plan, run, task, day - 1) }
  day_spares_work_that_is_over(plan, run.diary[day], task)
}

proof fn day_spares_work_that_is_over(plan: Plan, entry: Entry, task: Size) {
  require entry.is_lawful(plan), task < plan.tasks.size, is_over(plan, entry.morning, task)
  claim entry.activities.get(task) == :done and is_over(plan, entry.evening, task)

  prove is_over(plan, entry.afternoon, task)

  spec is_reopened = List.filled_by(plan.tasks.size, i => is_undermined(plan, entry.verdicts, i))
  marks_cover_what_is_built_on(plan, is_reopened, plan.tasks.size)
}

// A task's `hours_to_redo` are what it lacks of the most that it had on any day so far, or that
// its status said it had before the run. So a wait is only charged to rework when the blocker
// really has fewer hours than it once did.
pub proof fn hours_to_redo_were_once_done(plan: Plan, run: History, task: Size, day: Int) {
  require run.is_run_of(plan), task < plan.tasks.size, 0 <= day < run.diary.size

  spec now = run.diary[day].evening[task]
  claim every earlier in 0..=day {
    run.diary[earlier].afternoon[task].hours_done <= now.hours_done + now.hours_to_redo
  }

  claim run.start[task].peak_hours() <= now.hours_done + now.hours_to_redo
  claim run.start[task].peak_hours() == now.hours_done + now.hours_to_redo
    or any earlier in 0..=day {
      run.diary[earlier].afternoon[task].hours_done == now.hours_done + now.hours_to_redo
    }

  decreases day

  if day > 0 { hours_to_redo_were_once_done(plan, run, task, day - 1) }
  day_keeps_the_peak(plan, run.diary[day], task)
}

proof fn day_keeps_the_peak(plan: Plan, entry: Entry, task: Size) {
  require entry.is_lawful(plan), task < plan.tasks.size
  claim entry.evening[task].peak_hours()
    == max(entry.morning[task].peak_hours(), entry.afternoon[task].hours_done)
}

// Plays one morning's board twice, with any two sets of hidden defects. The assignments are the
// same, and so is the next morning's board unless an inspection came out differently.
pub fn hidden_defects_change_nothing(
  plan: Plan,
  board: [Progress],
  day: Day,
  one: Defects,
  other: Defects,
) -> Bool {
  proved require is_morning(plan, board, day), one.covers(plan), other.covers(plan)
  claim result

  var one_board = copy board, other_board = copy board
  one_news = play_day(plan, one, edit one_board, day)
  other_news = play_day(plan, other, edit other_board, day)
  one_news.activities == other_news.activities
    and (one_news.inspections != other_news.inspections or one_board == other_board)
}
