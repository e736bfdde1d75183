// Decides each morning which crew goes where, and why each other task waits.

part dispatch_rules

import time { Date }
import ./board { Progress, fits }
import ./calendar { DayHours }
import ./plan { Plan, Task }

// What the calendars and the season allow on one date.
pub data Day { date: Date, calendar_hours: List<DayHours>, outdoor_hours: DayHours }

// What one task does on one day.
pub type Activity = worked(Shift) | waited(Cause) | done

pub data Shift {
  crew: Size,
  hours: DayHours,
  // How much longer this crew would have worked outside the hot season.
  hours_lost_to_heat: DayHours,
}

// If several causes apply, the day is charged to the first of them here.
pub type Cause =
  | inspection
  | earliest_start
  | rework(Size)
  | prerequisite(Size)
  | site_closed
  | heat
  | crews_off
  | crews_busy

fn Cause.is_lack_of_crews(self) -> Bool { self is :crews_off | :crews_busy }

pub fn Day.new(plan: Plan, date: Date) -> Day {
  claim result.date == date and result.is_as_planned(plan)

  Day {
    date,
    calendar_hours: plan.calendars.map(calendar => calendar.hours_on(date)),
    outdoor_hours: plan.hot_season.outdoor_hours_on(date),
  }
}

pub fn Day.site_hours(self, plan: Plan, task: Task) -> DayHours {
  @calendar_hours[plan.projects[task.project].calendar]
}

fn Day.crew_hours(self, plan: Plan, crew: Size) -> DayHours {
  @calendar_hours[plan.crews[crew].calendar]
}

// Returns each task's activity for the day. Tasks pick their crews in the plan's order.
pub fn assign(plan: Plan, board: [Progress], day: Day) -> List<Activity> {
  proved require belong_to(plan, board, day)
  claim result.size == plan.tasks.size
  claim no_crew_is_shared(result)
  claim every index, activity in result { is_justified(plan, board, day, index, activity) }
  claim every index in 0..result.size { has_best_free_crew(plan, board, day, result, index) }

  // No task waits for a crew that's idle, or that's on a task which ranks below it.
  claim every index, activity in result {
    if activity is :waited(:crews_busy) {
      every crew in plan.trades[plan.tasks[index].trade] {
        day.calendar_hours[plan.crews[crew].calendar] == 0 or is_taken_before(result, index, crew)
      }
    }
  }

  var activities = List<Activity>(), is_busy = List.filled(plan.crews.size, false)

  // Why each trade has no crew left, once a task has found none. It saves the rest from looking.
  var shortages = List<Cause?>.filled(plan.trades.size, none)
  for index, task in plan.tasks {
    invariant activities.size == index and is_busy.size == plan.crews.size
    invariant every crew in 0..is_busy.size {
      is_busy[crew] == is_taken_before(activities, index, crew)
    }

    invariant shortages.size == plan.trades.size and every trade, shortage in shortages {
      if shortage is some(cause) { is_shortage(plan, day, is_busy, trade, cause) }
    }

    activity = activity_of(plan, board, day, index, is_busy, shortages[task.trade])
    if activity is :worked(shift) { is_busy[shift.crew] = true }
    if activity is :waited(cause) and cause.is_lack_of_crews() { shortages[task.trade] = cause }
    activities.push(activity)
  }

  activities
}

fn activity_of(
  plan: Plan,
  board: [Progress],
  day: Day,
  index: Size,
  is_busy: [Bool],
  shortage: Cause?,
) -> Activity {
  proved require belong_to(plan, board, day),
    index < plan.tasks.size,
    is_busy.size == plan.crews.size
  proved require if shortage is some(cause) {
    is_shortage(plan, day, is_busy, plan.tasks[index].trade, cause)
  }

  claim is_justified(plan, board, day, index, result)
  claim if result is :worked(shift) { shift.crew < is_busy.size and not is_busy[shift.crew] }
  claim if result is :worked(shift) {
    every other in plan.trades[plan.tasks[index].trade] {
      is_busy[other] or is_preferred(plan, board, day, index, shift.crew, other)
    }
  }

  claim if result is :waited(cause) and cause.is_lack_of_crews() {
    is_shortage(plan, day, is_busy, plan.tasks[index].trade, cause)
  }

  task = plan.tasks[index]
  match board[index].stage {
    :accepted(_, _) => return :done
    :finished(_) => return :waited(:inspection)
    :unfinished => {}
  }

  if obstacle(plan, board, day, task) is some(cause) { return :waited(cause) }
  if shortage is some(cause) { return :waited(cause) }

  if best_shift(plan, board, day, index, is_busy) is some(shift) { return :worked(shift) }
  is_any_on_duty = plan.trades[task.trade].any(crew => day.crew_hours(plan, crew) > 0)
  :waited(if is_any_on_duty { :crews_busy } else { :crews_off })
}

// Returns what would stop an unfinished task today even if it had a crew.
fn obstacle(plan: Plan, board: [Progress], day: Day, task: Task) -> Cause? {
  if task.earliest_start is some(start) and day.date < start { return :earliest_start }
  for prerequisite in task.prerequisites {
    if board[prerequisite].hours_to_redo > 0 { return :rework(prerequisite) }
  }

  for prerequisite in task.prerequisites {
    if board[prerequisite].stage is :unfinished { return :prerequisite(prerequisite) }
  }

  if day.site_hours(plan, task) == 0 { return :site_closed }
  if task.is_outdoor and day.outdoor_hours == 0 { return :heat }
  none
}

// Picks the free crew that could put in the most hours. A tie goes to the task's last crew, or else
// to the first listed. The outdoor limit plays no part in that, and only shortens the shift.
fn best_shift(plan: Plan, board: [Progress], day: Day, index: Size, is_busy: [Bool]) -> Shift? {
  proved require belong_to(plan, board, day),
    index < plan.tasks.size,
    is_busy.size == plan.crews.size

  task = plan.tasks[index]
  hours_left = task.hours - board[index].hours_done
  last_crew = if board[index].last_crew is some(id) { plan.crew_indexes.get(id) } else { none }
  var best: Size? = none, full_hours: DayHours = 0
  crews = plan.trades[task.trade]
  for at, crew in crews {
    invariant if best is some(chosen) {
      crews[..at].has(chosen)
        and not is_busy[chosen]
        and 0 < full_hours == hours_on_offer(plan, board, day, index, chosen)
    } else {
      full_hours == 0
    }

    invariant every other in crews[..at] {
      is_busy[other]
        or if best is some(chosen) {
          is_preferred(plan, board, day, index, chosen, other)
        } else {
          hours_on_offer(plan, board, day, index, other) == 0
        }
    }

    if is_busy[crew] { continue }
    offered = min(hours_left, min(day.site_hours(plan, task), day.crew_hours(plan, crew)))
    if offered > full_hours or (crew == last_crew and 0 < offered == full_hours) {
      best = crew
      full_hours = offered
    }
  }

  hours = if task.is_outdoor { min(full_hours, day.outdoor_hours) } else { full_hours }
  Shift { crew: try best, hours, hours_lost_to_heat: full_hours - hours }
}
