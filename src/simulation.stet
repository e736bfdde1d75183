// Plays the days one after another, and keeps a record of them.

// The terms that claims use.
part curve_rules, diary, simulation_rules

// The proofs about whole runs, with a file for each subject.
part hours_to_redo, justified_days, last_crew, resuming, secrecy, true_progress, work_that_is_over

import time { Date }
import ./board { Progress, fits, is_advanced }
import ./defects { Defects }
import ./dispatch { Activity, Day, belong_to, no_crew_is_shared, share_a_crew }
import ./inspection {
  Inspection, Verdict, announces, is_agenda, is_settled, is_undermined, shows_the_losses,
}
import ./plan { Plan, marks_are_built_on }
import ./timeline { Timeline, days_of }

pub data History {
  first_day: Date,
  last_day: Date,
  // The board on the evening before the first day.
  start: List<Progress>,
  // As it stood at the end of the last day.
  board: List<Progress>,
  // One for each task, in the plan's order.
  timelines: List<Timeline>,
  // One for each project.
  curves: List<Curve>,
  inspections: List<Inspection>,
  // One for each day.
  diary: ProofOnly<List<Entry>>,
}

// A project's progress in hours, at the end of each day.
pub data Curve { reported_hours: List<Int> = [], true_hours: List<Int> = [] }

// Plays on from `start` until everything is accepted, or to the end of `last_day`.
pub fn play(
  plan: Plan,
  defects: Defects,
  start: [Progress],
  first_day: Date,
  last_day: Date,
) -> History {
  require first_day <= last_day
  proved require defects.covers(plan), fits(plan, start)
  claim result.start == start
  claim result.first_day == first_day and result.timelines.size == plan.tasks.size
  claim is_accounted_for(result.timelines, time.days_between(first_day, result.last_day) + 1)
  claim result.is_run_with(plan, defects) and result.ends_on_time(last_day)
  claim are_curves_of(plan, defects, result.curves, result.diary)
  claim every curve in result.curves { is_never_taken_back(curve.true_hours, curve.reported_hours) }

  var board = copy start
  var would_fail =
    List.filled_by(start.size, task => defects.is_faulty(task, start[task].inspections))
  var timelines = List.filled(plan.tasks.size, Timeline())
  var curves = List.filled(plan.projects.size, Curve {})
  var inspections = List<Inspection>(), date = first_day
  spec var diary = List<Entry>()
  loop {
    invariant is_accounted_for(timelines, time.days_between(first_day, date))
    invariant diary.size == time.days_between(first_day, date)
    invariant time.days_between(date, last_day) >= 0
    invariant is_diary(plan, start, first_day, diary) and are_timelines_of(timelines, diary)
    invariant if diary.last() is some(entry) { board == entry.evening } else { board == start }
    invariant are_curves_of(plan, defects, curves, diary)
    invariant inspections == diary.flat_map(entry => entry.inspections)
    invariant every entry in diary {
      entry.is_fair(plan, defects) and not is_all_accepted(entry.evening)
    }

    // The draws that are kept are never stale.
    invariant defects.are_next_draws(board, would_fail)

    news = play_day(plan, defects, edit board, Day(plan, date))
    spec diary = diary + [news.entry]
    inspections.extend(news.inspections)
    extend_timelines(news.activities, edit timelines)
    redraw(defects, board, news.inspections, edit would_fail)
    true_hours = defects.true_hours(plan, board, would_fail)
    prove true_hours == true_by_task(plan, defects, board)
    extend_curves(plan, board, true_hours, edit curves)
    if date == last_day or board.all(progress => progress.is_accepted()) { break }
    date = date.plus_days(1) else panic("the day after one before last_day is a date")
  }

  history = History {
    first_day,
    last_day: date,
    start,
    board,
    timelines,
    curves,
    inspections,
    diary: proof_only(diary),
  }

  proof curves_are_never_taken_back(plan, defects, history)
  history
}

// All that the people on site see happen in one day.
data News { activities: List<Activity>, inspections: List<Inspection>, entry: ProofOnly<Entry> }

fn play_day(plan: Plan, defects: Defects, edit board: [Progress], day: Day) -> News {
  proved require belong_to(plan, board, day), defects.covers(plan)
  claim fits(plan, board)
  claim result.activities.size == plan.tasks.size and no_crew_is_shared(result.activities)
  claim result.entry.is_lawful(plan) and result.entry.is_fair(plan, defects)
  claim result.entry.day == day
    and result.entry.morning == old board
    and result.entry.evening == board
  claim result.entry.activities == result.activities
    and result.entry.inspections == result.inspections
  claim every i, progress in board {
    progress.inspections == (old board)[i].inspections
      or any one in result.inspections { one.verdict.task == i }
  }

  spec morning = board
  activities = work(plan, edit board, day)
  spec afternoon = board
  verdicts = inspection.verdicts(plan, board, day, defects)
  inspections = inspection.settle(plan, edit board, day.date, verdicts)
  spec entry = Entry { day, morning, activities, afternoon, verdicts, inspections, evening: board }
  News { activities, inspections, entry: proof_only(entry) }
}

// Sends the crews out, and adds their hours to the board.
fn work(plan: Plan, edit board: [Progress], day: Day) -> List<Activity> {
  proved require belong_to(plan, board, day)
  claim fits(plan, board)
  claim result == dispatch.assign(plan, old board, day)
  claim is_worked(plan, old board, result, day.date, board)

  activities = dispatch.assign(plan, board, day)
  for index, activity in activities {
    if activity is :worked(shift) {
      board[index].add_work(plan.tasks[index], plan.crews[shift.crew].id, shift.hours, day.date)
    }
  }

  activities
}

// A task's next draw only changes when it's inspected.
fn redraw(defects: Defects, board: [Progress], held: [Inspection], edit would_fail: [Bool]) {
  proved require would_fail.size == board.size
  claim every i, draw in would_fail {
    if any one in held { one.verdict.task == i } {
      draw == defects.is_faulty(i, board[i].inspections)
    } else {
      draw == (old would_fail)[i]
    }
  }

  for one in held {
    task = one.verdict.task
    would_fail[task] = defects.is_faulty(task, board[task].inspections)
  }
}

fn extend_timelines(activities: [Activity], edit timelines: [Timeline]) {
  proved require activities.size == timelines.size
  claim every i, activity in activities {
    days_of(timelines[i].spans) == days_of((old timelines)[i].spans) + [activity]
  }

  for index, activity in activities { timelines[index].add_day(activity) }
}

fn extend_curves(plan: Plan, board: [Progress], true_hours: [Int], edit curves: [Curve]) {
  proved require board.size == true_hours.size == plan.tasks.size, curves.size == plan.projects.size
  claim every project, curve in curves {
    curve.reported_hours
        == (old curves)[project].reported_hours
          + [project_total(plan, project, reported_by_task(board))]
      and curve.true_hours
        == (old curves)[project].true_hours + [project_total(plan, project, true_hours)]
  }

  var reported_totals = List.filled(curves.size, 0), true_totals = List.filled(curves.size, 0)
  for index, task in plan.tasks {
    invariant every project in 0..curves.size {
      reported_totals[project] == partial_total(plan, project, reported_by_task(board), index)
        and true_totals[project] == partial_total(plan, project, true_hours, index)
    }

    reported_totals[task.project] += board[index].hours_done
    true_totals[task.project] += true_hours[index]
  }

  for project in 0..curves.size {
    curves[project].reported_hours.push(reported_totals[project])
    curves[project].true_hours.push(true_totals[project])
  }
}
