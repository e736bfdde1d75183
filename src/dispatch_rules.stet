// What a day's assignments have to satisfy. Only proofs use these.

part of dispatch

// The day's hours are those that the plan's calendars and its season give for the date.
pub spec fn Day.is_as_planned(self, plan: Plan) -> Bool {
  @calendar_hours.size == plan.calendars.size
    and (every i, calendar in plan.calendars { @calendar_hours[i] == calendar.hours_on(@date) })
    and @outdoor_hours == plan.hot_season.outdoor_hours_on(@date)
}

// The board and the day both belong to this plan.
pub spec fn belong_to(plan: Plan, board: [Progress], day: Day) -> Bool {
  fits(plan, board) and day.calendar_hours.size == plan.calendars.size
}

pub spec fn share_a_crew(one: Activity, other: Activity) -> Bool {
  one is :worked(a) and other is :worked(b) and a.crew == b.crew
}

pub spec fn no_crew_is_shared(activities: [Activity]) -> Bool {
  every i in 0..activities.size {
    every j in 0..i { not share_a_crew(activities[i], activities[j]) }
  }
}

// One of the tasks before `index` has this crew.
pub spec fn is_taken_before(activities: [Activity], index: Int, crew: Int) -> Bool {
  any i, activity in activities {
    i < index and activity is :worked(shift) and shift.crew == crew
  }
}

// None of the trade's crews is free, and this is why.
spec fn is_shortage(plan: Plan, day: Day, is_busy: [Bool], trade: Size, cause: Cause) -> Bool {
  require trade < plan.trades.size, is_busy.size == plan.crews.size
  require day.calendar_hours.size == plan.calendars.size

  crews = plan.trades[trade]
  is_any_on_duty = any crew in crews { day.calendar_hours[plan.crews[crew].calendar] > 0 }
  cause == (if is_any_on_duty { :crews_busy } else { :crews_off }) and every crew in crews {
    day.calendar_hours[plan.crews[crew].calendar] == 0 or is_busy[crew]
  }
}

// The task is marked as finished or accepted, and really has all of its hours.
pub spec fn is_finished(plan: Plan, board: [Progress], index: Size) -> Bool {
  require index < board.size, index < plan.tasks.size

  board[index].stage is not :unfinished and board[index].hours_done == plan.tasks[index].hours
}

// The task is marked as unfinished, and really has hours left.
pub spec fn is_unfinished(plan: Plan, board: [Progress], index: Size) -> Bool {
  require index < board.size, index < plan.tasks.size

  board[index].stage is :unfinished and board[index].hours_done < plan.tasks[index].hours
}

// The task is ready, its crew has its trade, and the hours are within every limit.
pub spec fn may_work(plan: Plan, board: [Progress], day: Day, index: Size, shift: Shift) -> Bool {
  require belong_to(plan, board, day), index < plan.tasks.size

  task = plan.tasks[index]
  board[index].stage is :unfinished
    and (if task.earliest_start is some(start) { start <= day.date })
    and every prerequisite in task.prerequisites { is_finished(plan, board, prerequisite) }
    and plan.trades[task.trade].has(shift.crew)
    and 1 <= shift.hours <= task.hours - board[index].hours_done
    and shift.hours <= day.calendar_hours[plan.projects[task.project].calendar]
    and shift.hours <= day.calendar_hours[plan.crews[shift.crew].calendar]
    and (if task.is_outdoor { shift.hours <= day.outdoor_hours })
}

// The crew only stops when the task, the site's day or its own day is over, or else at the outdoor
// limit. Then the rest of that time is charged to the heat, and nothing else ever is.
pub spec fn is_full_shift(
  plan: Plan,
  board: [Progress],
  day: Day,
  index: Size,
  shift: Shift,
) -> Bool {
  require belong_to(plan, board, day), index < plan.tasks.size, shift.crew < plan.crews.size

  task = plan.tasks[index]
  limits = [
    task.hours - board[index].hours_done,
    day.calendar_hours[plan.projects[task.project].calendar],
    day.calendar_hours[plan.crews[shift.crew].calendar],
  ]
  without_heat = shift.hours + shift.hours_lost_to_heat
  limits.has(without_heat)
    and (every limit in limits { without_heat <= limit })
    and (shift.hours_lost_to_heat == 0 or (task.is_outdoor and shift.hours == day.outdoor_hours))
}

// What the crew could put in on the task today if there were no outdoor limit.
pub spec fn hours_on_offer(
  plan: Plan,
  board: [Progress],
  day: Day,
  index: Size,
  crew: Size,
) -> Int {
  require belong_to(plan, board, day), index < plan.tasks.size, crew < plan.crews.size

  task = plan.tasks[index]
  site_hours = day.calendar_hours[plan.projects[task.project].calendar]
  crew_hours = day.calendar_hours[plan.crews[crew].calendar]
  min(task.hours - board[index].hours_done, min(site_hours, crew_hours))
}

pub spec fn is_last_crew(plan: Plan, progress: Progress, crew: Size) -> Bool {
  require crew < plan.crews.size

  progress.last_crew == plan.crews[crew].id
}

// The crew offers more than the other. Or it offers as much, and either it's the task's last crew,
// or the other isn't and is listed no earlier.
pub spec fn is_preferred(
  plan: Plan,
  board: [Progress],
  day: Day,
  index: Size,
  crew: Size,
  other: Size,
) -> Bool {
  require belong_to(plan, board, day), index < plan.tasks.size
  require crew < plan.crews.size, other < plan.crews.size

  offered = hours_on_offer(plan, board, day, index, crew)
  rival = hours_on_offer(plan, board, day, index, other)
  wins_a_tie = is_last_crew(plan, board[index], crew)
    or (not is_last_crew(plan, board[index], other) and crew <= other)
  offered > rival or (offered == rival and wins_a_tie)
}

// If the task works, its crew is preferred to each one of its trade that higher tasks left free.
pub spec fn has_best_free_crew(
  plan: Plan,
  board: [Progress],
  day: Day,
  activities: [Activity],
  index: Size,
) -> Bool {
  require belong_to(plan, board, day), index < plan.tasks.size, index < activities.size

  if activities[index] is :worked(shift) {
    shift.crew < plan.crews.size and every other in plan.trades[plan.tasks[index].trade] {
      is_taken_before(activities, index, other)
        or is_preferred(plan, board, day, index, shift.crew, other)
    }
  } else {
    true
  }
}

// Assigns one morning twice, with and without the outdoor limit. A task that works under the limit
// gets the crew that it would have got without it, if the same crews are free.
pub proof fn heat_picks_no_crew(plan: Plan, board: [Progress], day: Day, index: Size) {
  require belong_to(plan, board, day), index < plan.tasks.size

  spec hot = assign(plan, board, day)
  spec mild = assign(plan, board, Day { ..day, outdoor_hours: 24 })
  claim if hot[index] is :worked(_) and leave_the_same_crews(plan, hot, mild, index) {
    share_a_crew(hot[index], mild[index])
  }
}

spec fn leave_the_same_crews(plan: Plan, one: [Activity], other: [Activity], index: Size) -> Bool {
  every crew in 0..plan.crews.size {
    is_taken_before(one, index, crew) == is_taken_before(other, index, crew)
  }
}

// What the cause says is so. For :crews_busy, `assign` also claims where the crews are.
pub spec fn is_true_cause(
  plan: Plan,
  board: [Progress],
  day: Day,
  index: Size,
  cause: Cause,
) -> Bool {
  require belong_to(plan, board, day), index < plan.tasks.size

  task = plan.tasks[index]
  crews = plan.trades[task.trade]
  match cause {
    :inspection => board[index].stage is :finished(_) and is_finished(plan, board, index)
    :earliest_start => task.earliest_start is some(start) and day.date < start
    :rework(blocker) => task.prerequisites.has(blocker)
      and is_unfinished(plan, board, blocker)
      and board[blocker].hours_to_redo > 0
    :prerequisite(blocker) =>
      task.prerequisites.has(blocker) and is_unfinished(plan, board, blocker)
    :site_closed => day.calendar_hours[plan.projects[task.project].calendar] == 0
    :heat => task.is_outdoor and day.outdoor_hours == 0
    :crews_off => every crew in crews { day.calendar_hours[plan.crews[crew].calendar] == 0 }
    :crews_busy => any crew in crews { day.calendar_hours[plan.crews[crew].calendar] > 0 }
  }
}

// No cause that's listed before this one is true. So a day is never blamed on the crews or the heat
// if the task couldn't have gone on anyway.
pub spec fn is_first_cause(
  plan: Plan,
  board: [Progress],
  day: Day,
  index: Size,
  cause: Cause,
) -> Bool {
  require belong_to(plan, board, day), index < plan.tasks.size

  every other: Cause {
    if precedence(other) < precedence(cause) { not is_true_cause(plan, board, day, index, other) }
  }
}

pub spec fn precedence(cause: Cause) -> Int {
  match cause {
    :inspection => 1
    :earliest_start => 2
    :rework(_) => 3
    :prerequisite(_) => 4
    :site_closed => 5
    :heat => 6
    :crews_off => 7
    :crews_busy => 8
  }
}

pub spec fn is_justified(
  plan: Plan,
  board: [Progress],
  day: Day,
  index: Size,
  activity: Activity,
) -> Bool {
  require belong_to(plan, board, day), index < plan.tasks.size

  match activity {
    :worked(shift) =>
      may_work(plan, board, day, index, shift) and is_full_shift(plan, board, day, index, shift)
    :waited(cause) => not board[index].is_accepted()
      and is_true_cause(plan, board, day, index, cause)
      and is_first_cause(plan, board, day, index, cause)
    :done => board[index].is_accepted() and is_finished(plan, board, index)
  }
}
