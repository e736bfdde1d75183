// What an evening's inspections have to satisfy. Only proofs use these.

part of inspection

// The verdicts are on finished tasks, one each, in the plan's order.
pub spec fn is_agenda(board: [Progress], found: [Verdict]) -> Bool {
  every k, verdict in found {
    verdict.task < board.size
      and board[verdict.task].stage is :finished(_)
      and every j in 0..k { found[j].task < verdict.task }
  }
}

// Just the tasks that are due get a verdict, and just the faulty ones fail.
pub spec fn is_fair(
  plan: Plan,
  board: [Progress],
  day: Day,
  defects: Defects,
  found: [Verdict],
) -> Bool {
  require belong_to(plan, board, day), defects.covers(plan), is_agenda(board, found)

  (every i, progress in board { is_inspected(found, i) == falls_due(plan, progress, day, i) })
    and every verdict in found { verdict.is_right(plan, board, defects) }
}

pub spec fn Verdict.is_right(self, plan: Plan, board: [Progress], defects: Defects) -> Bool {
  opaque

  require defects.covers(plan), @task < board.size == plan.tasks.size

  @is_passed == not defects.is_faulty(@task, board[@task].inspections)
}

// The task is finished, its delay is over, and its site is open.
pub spec fn falls_due(plan: Plan, progress: Progress, day: Day, index: Size) -> Bool {
  require index < plan.tasks.size, day.calendar_hours.size == plan.calendars.size

  task = plan.tasks[index]
  progress.stage is :finished(finished_on)
    and finished_on + task.inspection_delay_days <= day.date.day_number()
    and day.calendar_hours[plan.projects[task.project].calendar] > 0
}

pub spec fn is_inspected(found: [Verdict], task: Int) -> Bool {
  any verdict in found { verdict.task == task }
}

// The task failed, or is built on one that did.
pub spec fn is_undermined(plan: Plan, found: [Verdict], task: Size) -> Bool {
  require task < plan.tasks.size

  any verdict in found {
    not verdict.is_passed and plan.is_built_on(task, verdict.task)
  }
}

// All that an evening does to the board. Work that's undermined is cut back, even if it passed. Any
// other task that was inspected is accepted, and the rest stay as they were.
pub spec fn is_settled(
  plan: Plan,
  before: [Progress],
  date: Date,
  found: [Verdict],
  after: [Progress],
) -> Bool {
  before.size == after.size == plan.tasks.size and every i, task in plan.tasks {
    after[i].inspections == before[i].inspections + (if is_inspected(found, i) { 1 } else { 0 })
      and if is_undermined(plan, found, i) {
        is_cut_back(task, before[i], after[i])
      } else {
        after[i].hours_done == before[i].hours_done
          and after[i].hours_to_redo == before[i].hours_to_redo
          and after[i].last_crew == before[i].last_crew
          and if is_inspected(found, i) {
            before[i].stage is :finished(on) and after[i].stage == :accepted(on, date.day_number())
          } else {
            after[i].stage == before[i].stage
          }
      }
  }
}

// What `settle` returns, for claims, which can't make a call that edits the board.
pub fn outcomes(plan: Plan, board: [Progress], date: Date, found: [Verdict]) -> List<Inspection> {
  proved require fits(plan, board), is_agenda(board, found)

  var scratch = copy board
  settle(plan, edit scratch, date, found)
}

// Every verdict is made public that day, with later work first.
pub spec fn announces(held: [Inspection], date: Date, found: [Verdict]) -> Bool {
  held.size == found.size and every k, inspection in held {
    inspection.date == date and inspection.verdict == found[found.size - 1 - k]
  }
}

// The inspections name just the tasks that lost hours, once each, and under a failure that the task
// is built on.
pub spec fn shows_the_losses(
  plan: Plan,
  before: [Progress],
  after: [Progress],
  held: [Inspection],
) -> Bool {
  before.size == after.size == plan.tasks.size
    and (every inspection in held { lists_true_losses(plan, before, after, inspection) })
    and (every i, progress in after {
      progress.hours_done == before[i].hours_done or any one in held { lists(one.losses, i) }
    })
    and every k, inspection in held {
      every j in 0..k {
        every loss in inspection.losses { not lists(held[j].losses, loss.task) }
      }
    }
}

// A pass lists nothing. A failure lists the faulty task first, and then only work built on it.
pub spec fn lists_true_losses(
  plan: Plan,
  before: [Progress],
  after: [Progress],
  held: Inspection,
) -> Bool {
  require before.size == plan.tasks.size

  if held.verdict.is_passed { return held.losses.size == 0 }
  held.losses.size > 0
    and held.losses[0].task == held.verdict.task
    and is_in_plan_order(held.losses)
    and every loss in held.losses {
      is_true_loss(before, after, loss)
        and plan.is_built_on(loss.task, held.verdict.task)
        and after[loss.task].hours_done == plan.tasks[loss.task].safe_hours
    }
}
