// What a project's curves have to satisfy. Only proofs use these.

part of simulation

// Adds up the hours of one project's tasks, given the hours of every task.
pub spec fn project_total(plan: Plan, project: Int, hours: [Int]) -> Int {
  require hours.size == plan.tasks.size

  partial_total(plan, project, hours, hours.size)
}

pub spec fn partial_total(plan: Plan, project: Int, hours: [Int], count: Int) -> Int {
  require 0 <= count <= hours.size == plan.tasks.size

  range_list(0, count).sum(i => if plan.tasks[i].project == project { hours[i] } else { 0 })
}

pub spec fn reported_by_task(board: [Progress]) -> [Int] {
  board.map(progress => progress.hours_done)
}

pub spec fn true_by_task(plan: Plan, defects: Defects, board: [Progress]) -> [Int] {
  require defects.covers(plan), board.size == plan.tasks.size

  range_list(0, board.size).map(task => defects.lasting_hours(plan, board, task))
}

// Each point of a project's curves is the total of its tasks on that evening.
pub spec fn are_curves_of(plan: Plan, defects: Defects, curves: [Curve], diary: [Entry]) -> Bool {
  require defects.covers(plan)

  curves.size == plan.projects.size and every project, curve in curves {
    curve.reported_hours.size == curve.true_hours.size == diary.size and every n, entry in diary {
      entry.evening.size == plan.tasks.size
        and curve.reported_hours[n] == project_total(plan, project, reported_by_task(entry.evening))
        and curve.true_hours[n]
          == project_total(plan, project, true_by_task(plan, defects, entry.evening))
    }
  }
}

// True progress never falls, and reported progress is never below it, on that day or a later one.
pub spec fn is_never_taken_back(true_hours: [Int], reported_hours: [Int]) -> Bool {
  true_hours.size == reported_hours.size and every later in 0..true_hours.size {
    every day in 0..=later {
      true_hours[day] <= true_hours[later] <= reported_hours[later]
    }
  }
}

proof fn curves_are_never_taken_back(plan: Plan, defects: Defects, run: History) {
  require run.is_run_with(plan, defects), are_curves_of(plan, defects, run.curves, run.diary)
  claim every curve in run.curves { is_never_taken_back(curve.true_hours, curve.reported_hours) }

  prove every project, curve in run.curves {
    every later in 0..run.diary.size {
      every day in 0..=later {
        curve.true_hours[day] <= curve.true_hours[later] <= curve.reported_hours[later]
      }
    }
  } by {
    totals_are_kept(plan, defects, run, project, day, later)
  }
}

proof fn totals_are_kept(
  plan: Plan,
  defects: Defects,
  run: History,
  project: Int,
  day: Int,
  later: Int,
) {
  require run.is_run_with(plan, defects), 0 <= day <= later < run.diary.size

  spec was_true = true_by_task(plan, defects, run.diary[day].evening)
  spec is_true = true_by_task(plan, defects, run.diary[later].evening)
  spec reported = reported_by_task(run.diary[later].evening)
  claim project_total(plan, project, was_true)
    <= project_total(plan, project, is_true)
    <= project_total(plan, project, reported)

  prove every task in 0..plan.tasks.size { was_true[task] <= is_true[task] <= reported[task] } by {
    true_progress_is_kept(plan, defects, run, task, day, later)
  }
}

// A project never reports more hours than its tasks have.
pub proof fn reported_is_within_total(plan: Plan, run: History, project: Int, day: Int) {
  require run.is_run_of(plan), 0 <= day < run.diary.size
  claim project_total(plan, project, reported_by_task(run.diary[day].evening))
    <= plan.tasks.filter(task => task.project == project).sum(task => task.hours)

  total_is_within(plan, project, reported_by_task(run.diary[day].evening), plan.tasks.size)
}

proof fn total_is_within(plan: Plan, project: Int, hours: [Int], count: Size) {
  require count <= hours.size == plan.tasks.size,
    every i, task in plan.tasks { hours[i] <= task.hours }
  claim partial_total(plan, project, hours, count)
    <= plan.tasks[..count].filter(task => task.project == project).sum(task => task.hours)

  if count > 0 { total_is_within(plan, project, hours, count - 1) }
}
