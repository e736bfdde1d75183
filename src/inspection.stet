// Holds each evening's inspections. This is the only way that a defect reaches the board.

part inspection_rules

import time { Date }
import ./board { Loss, Progress, fits, is_cut_back, is_in_plan_order, is_true_loss, lists, reopen }
import ./defects { Defects }
import ./dispatch { Day, belong_to }
import ./plan { Plan }

pub data Verdict { task: Size, is_passed: Bool }
pub data Inspection { date: Date, verdict: Verdict, losses: List<Loss> }

// Inspects every task that's due, in the plan's order.
pub fn verdicts(plan: Plan, board: [Progress], day: Day, defects: Defects) -> List<Verdict> {
  proved require belong_to(plan, board, day), defects.covers(plan)
  claim is_agenda(board, result)
  claim is_fair(plan, board, day, defects, result)

  var found = List<Verdict>()
  for task, progress in board {
    // The prover can find these by itself, but only by a long search.
    invariant is_agenda(board, found) and every verdict in found { verdict.task < task }

    // So far, just the tasks that are due have a verdict.
    invariant every i in 0..task { is_inspected(found, i) == falls_due(plan, board[i], day, i) }
    invariant every verdict in found { verdict.is_right(plan, board, defects) }

    if is_due(plan, progress, day, task) {
      found.push(Verdict { task, is_passed: not defects.is_faulty(task, progress.inspections) })
    }
  }

  found
}

// An inspector comes once the delay is over, on the first day that the site is open.
fn is_due(plan: Plan, progress: Progress, day: Day, task: Size) -> Bool {
  progress.stage is :finished(finished_on)
    and day.date.day_number() - finished_on >= plan.tasks[task].inspection_delay_days
    and day.site_hours(plan, plan.tasks[task]) > 0
}

// Accepts the tasks that passed, and reopens those that failed.
pub fn settle(
  plan: Plan,
  edit board: [Progress],
  date: Date,
  found: [Verdict],
) -> List<Inspection> {
  proved require fits(plan, board), is_agenda(board, found)
  claim fits(plan, board)

  // Whatever is built on a task that failed is cut back, and nothing else loses an hour.
  claim is_settled(plan, old board, date, found, board)
  claim announces(result, date, found)
  claim shows_the_losses(plan, old board, board, result)

  var inspections = List<Inspection>()

  // Later work goes first, so that a task which passes on the day that its foundation fails ends
  // up reopened.
  for at, verdict in reverse found {
    invariant fits(plan, board)
    invariant is_settled(plan, old board, date, found[at..], board)
    invariant shows_the_losses(plan, old board, board, inspections)
    invariant every k in 0..at { board[found[k].task] == (old board)[found[k].task] }
    invariant every i, task in plan.tasks {
      min(board[i].hours_done, task.safe_hours) == min((old board)[i].hours_done, task.safe_hours)
    }

    board[verdict.task].inspections += 1
    if verdict.is_passed {
      board[verdict.task].accept(date)
      inspections.push(Inspection { date, verdict, losses: [] })
    } else {
      inspections.push(Inspection { date, verdict, losses: reopen(plan, edit board, verdict.task) })
    }
  }

  inspections
}
