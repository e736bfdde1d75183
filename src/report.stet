// What the caller gets back, with ids and dates in place of indexes.

part report_rules

import json { Json }
import time { Date }
import ./board { Progress, is_earlier_than }
import ./crew_lists { are_unknown_crews, are_unneeded_crews }
import ./defects { Defects }
import ./dispatch { Activity }
import ./inspection { Inspection }
import ./plan { Plan }
import ./portfolio { Id, Portfolio, Status }
import ./simulation { History, is_accounted_for, is_all_accepted }
import ./timeline { days_of }

pub data Report is Json {
  first_day: Date,
  // The last day that was played.
  last_day: Date,
  // False if the portfolio's last_day came first.
  is_complete: Bool,
  // Both lists are in the caller's order.
  projects: List<ProjectReport>,
  tasks: List<TaskReport>,
  // In order of date.
  inspections: List<InspectionReport>,
  // The crews whose trade no task has, which may be misspelled.
  unneeded_crews: List<Id>,
  // The last crews in the caller's statuses that aren't in the portfolio, which may be too.
  unknown_crews: List<Id>,
}

pub data ProjectReport is Json {
  id: Text,
  total_hours: Int,
  // Progress at the end of each day, from first_day to last_day. True progress leaves out the hours
  // that a hidden defect is going to send back.
  reported_hours: List<Int>,
  true_hours: List<Int>,
  // The first day on which the contractor could say that every task was finished. This and the next
  // two can be before first_day, if all of its tasks started out finished.
  reported_finish: Date?,
  // The day that it was finished with nothing left to send back.
  true_finish: Date?,
  // The day that its last task passed inspection, if they all stand accepted at the end.
  accepted: Date?,
}

pub data TaskReport is Json {
  id: Text,
  // Each day from first_day to last_day is in exactly one of these.
  periods: List<Period> = [],
  // A cause that never applied is left out.
  waiting_days: Map<Text, Int> = Map(),
  hours_worked: Int = 0,
  hours_lost_to_heat: Int = 0,
  // Where it stood on the evening of last_day.
  status: Status,
}

// A run of days on which a task did the same thing. It includes both of its ends.
pub data Period is Json {
  first: Date,
  last: Date,
  state: State,
  // These three are for a task that's working.
  crew: Text? = none,
  hours_per_day: Int? = none,
  heat_loss_per_day: Int? = none,
  // These two are for a task that's waiting. The blocker is the task that it's waiting for, if any.
  cause: Cause? = none,
  blocker: Text? = none,
}

pub type State = working | waiting | done

pub type Cause =
  | inspection
  | earliest_start
  | rework
  | prerequisite
  | site_closed
  | heat
  | crews_off
  | crews_busy

pub data InspectionReport is Json {
  date: Date,
  task: Text,
  is_passed: Bool,
  // The tasks that lost hours, starting with the faulty one.
  reopened: List<Reopened>,
}

pub data Reopened is Json { task: Text, hours_lost: Int }

pub fn Report.new(input: Portfolio, plan: Plan, history: History) -> Report {
  proved require history.is_run_of(plan), history.curves.size == plan.projects.size
  proved require is_accounted_for(history.timelines, history.diary.size), plan.names_crews_apart()
  claim result.tells(plan, history)
  claim result.has_no_double_booking()
  claim are_unneeded_crews(input, result.unneeded_crews)
  claim are_unknown_crews(input, result.unknown_crews)

  as_listed =
    List.filled_by(plan.tasks.size, index => index).sorted_by(index => plan.tasks[index].position)
  tasks = as_listed.map(index => task_report(plan, history, index))
  prove every i, task in tasks {
    every j in 0..i { not task.shares_a_crew_with(tasks[j]) }
  } by {
    tasks_share_no_crew(plan, history, as_listed[i], tasks[i], as_listed[j], tasks[j])
  }

  groups = tasks_by_project(plan)
  Report {
    first_day: history.first_day,
    last_day: history.last_day,
    is_complete: history.board.all(progress => progress.is_accepted()),
    projects: List.filled_by(
      plan.projects.size,
      index => project_report(plan, history, index, groups[index]),
    ),
    tasks,
    inspections: history.inspections.map(held => inspection_report(plan, held)),
    unneeded_crews: crew_lists.unneeded_crews(input),
    unknown_crews: crew_lists.unknown_crews(input),
  }
}

fn project_report(plan: Plan, history: History, project: Size, tasks: [Size]) -> ProjectReport {
  proved require project < history.curves.size == plan.projects.size,
    history.start.size == history.board.size == plan.tasks.size,
    are_tasks_of(plan, project, tasks)
  claim result.tells(plan, history, project)

  curve = history.curves[project]
  total_hours = plan.tasks.sum(task => if task.project == project { task.hours } else { 0 })
  var reported_finish = curve.reported_hours.find(total_hours).map(day => date_of(history, day))
  var true_finish = curve.true_hours.find(total_hours).map(day => date_of(history, day))
  if past_finish(plan, history, project, tasks) is some(before_the_run) {
    reported_finish = before_the_run

    // No crew can have added to it on the first day, so it's true then just if it already was.
    if true_finish == history.first_day { true_finish = before_the_run }
  }

  ProjectReport {
    id: plan.projects[project].id,
    total_hours,
    reported_hours: curve.reported_hours,
    true_hours: curve.true_hours,
    reported_finish,
    true_finish,
    accepted: acceptance(plan, history, project, tasks),
  }
}

// When the project was finished, if all of its tasks started out that way.
fn past_finish(plan: Plan, history: History, project: Size, tasks: [Size]) -> Date? {
  proved require history.start.size == plan.tasks.size, are_tasks_of(plan, project, tasks)
  claim (result is not none) == is_all_finished(plan, history.start, project)
  claim result is none or is_latest_finish(result, plan, history.start, project)

  latest(tasks.map(task => history.start[task].status().finished_on))
}

fn acceptance(plan: Plan, history: History, project: Size, tasks: [Size]) -> Date? {
  proved require history.board.size == plan.tasks.size, are_tasks_of(plan, project, tasks)
  claim is_acceptance(plan, history, project, result)

  if tasks.is_empty() { return history.first_day }
  latest(tasks.map(task => history.board[task].status().accepted_on))
}

fn tasks_by_project(plan: Plan) -> List<List<Size>> {
  claim result.size == plan.projects.size
  claim every project, tasks in result { are_tasks_of(plan, project, tasks) }

  var groups = List.filled(plan.projects.size, List<Size>())
  for index, task in plan.tasks { groups[task.project].push(index) }
  groups
}

// Returns none if any date is missing, or there are none.
fn latest(dates: [Date?]) -> Date? {
  claim (result is none) == (dates.is_empty() or dates.has(none))
  claim if result is some(last) {
    dates.has(result) and every listed in dates { listed is some(date) and date <= last }
  }

  var found: Date? = none
  for listed in dates {
    date = try listed
    if date >= (found else date) { found = date }
  }

  found
}

fn inspection_report(plan: Plan, held: Inspection) -> InspectionReport {
  claim result.tells(plan, held)

  InspectionReport {
    date: held.date,
    task: plan.tasks[held.verdict.task].id,
    is_passed: held.verdict.is_passed,
    reopened: held.losses.map(loss => Reopened {
      task: plan.tasks[loss.task].id,
      hours_lost: loss.hours,
    }),
  }
}

fn task_report(plan: Plan, history: History, index: Size) -> TaskReport {
  proved require index < history.timelines.size == plan.tasks.size, index < history.board.size
  spec spans = history.timelines[index].spans
  claim result.tells(plan, history, index)

  var report = TaskReport { id: plan.tasks[index].id, status: history.board[index].status() }
  var day = 0
  for at, span in history.timelines[index].spans {
    invariant report.id == plan.tasks[index].id and day == days_of(spans[..at]).size
    invariant are_periods_of(plan, history.first_day, report.periods, days_of(spans[..at]))
    invariant are_waits_of(report.waiting_days, days_of(spans[..at]))
    invariant report.hours_worked == days_of(spans[..at]).sum(hours_of)
    invariant report.hours_lost_to_heat == days_of(spans[..at]).sum(heat_loss_of)

    first = date_of(history, day)
    day += span.day_count
    period = period_of(plan, span.activity, first, date_of(history, day - 1))
    if period.cause is some(cause) {
      report.waiting_days.get_or_insert(cause.name, 0) += span.day_count
    }

    if span.activity is :worked(shift) {
      report.hours_worked += shift.hours * span.day_count
      report.hours_lost_to_heat += shift.hours_lost_to_heat * span.day_count
    }

    report.periods.push(period)
  }

  report
}

fn period_of(plan: Plan, activity: Activity, first: Date, last: Date) -> Period {
  claim result.first == first and result.last == last and result.shows(plan, activity)

  match activity {
    :worked(shift) => Period {
      first,
      last,
      state: :working,
      crew: plan.crews[shift.crew].id,
      hours_per_day: shift.hours,
      heat_loss_per_day: shift.hours_lost_to_heat,
    }
    :waited(waited_for) => {
      (cause, blocker) = describe(plan, waited_for)
      Period { first, last, state: :waiting, cause, blocker }
    }
    :done => Period { first, last, state: :done }
  }
}

fn describe(plan: Plan, cause: dispatch.Cause) -> (Cause, Text?) {
  match cause {
    :inspection => (:inspection, none)
    :earliest_start => (:earliest_start, none)
    :rework(blocker) => (:rework, plan.tasks[blocker].id)
    :prerequisite(blocker) => (:prerequisite, plan.tasks[blocker].id)
    :site_closed => (:site_closed, none)
    :heat => (:heat, none)
    :crews_off => (:crews_off, none)
    :crews_busy => (:crews_busy, none)
  }
}

fn date_of(history: History, day: Int) -> Date {
  claim time.days_between(history.first_day, result) == day

  history.first_day.plus_days(day) else panic("a day that was played has a date")
}
