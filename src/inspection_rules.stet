// What an evening's inspections have to satisfy. Only proofs use these.

part of inspection

// The verdicts are on finished tasks, one each, in the plan's order.
pub spec fn is_agenda(board: [Progress], found: [Verdict]) -> Bool {
  every k, verdict in found {
    verdict.task < board.size
      and board[verdict.task].stage is :finished(_)
      and every j in 0..k { found[j].task < verdict.task }
  }
}

pub spec fn is_spared(now: Progress, before: Progress) -> Bool {
  now.hours_done == before.hours_done and (now.stage == before.stage or now.stage is :accepted(_))
}

// The inspections name just the tasks that lost hours, once each, and under a failure that the task
// is built on.
pub spec fn shows_the_losses(
  plan: Plan,
  before: [Progress],
  after: [Progress],
  held: [Inspection],
) -> Bool {
  before.size == after.size == plan.tasks.size
    and (every inspection in held { lists_true_losses(plan, before, after, inspection) })
    and (every i, progress in after {
      progress.hours_done == before[i].hours_done or any one in held { lists(one.losses, i) }
    })
    and every k, inspection in held {
      every j in 0..k {
        every loss in inspection.losses { not lists(held[j].losses, loss.task) }
      }
    }
}

// A pass lists nothing. A failure lists the faulty task first, and then only work built on it.
pub spec fn lists_true_losses(
  plan: Plan,
  before: [Progress],
  after: [Progress],
  held: Inspection,
) -> Bool {
  require before.size == plan.tasks.size

  if held.verdict.is_passed { return held.losses.size == 0 }
  held.losses.size > 0
    and held.losses[0].task == held.verdict.task
    and is_in_plan_order(held.losses)
    and every loss in held.losses {
      is_true_loss(before, after, loss)
        and plan.is_built_on(loss.task, held.verdict.task)
        and after[loss.task].hours_done == plan.tasks[loss.task].safe_hours
    }
}
