// What true progress means. Only proofs use these.

part of defects

// The task will fail its next inspection, or is built on one that will.
pub spec fn Defects.dooms(self, plan: Plan, board: [Progress], task: Size) -> Bool {
  require @covers(plan), task < plan.tasks.size == board.size
  decreases task

  @lurks_in(plan, board, task)
    or any prerequisite in plan.tasks[task].prerequisites { @dooms(plan, board, prerequisite) }
}

pub spec fn Defects.lurks_in(self, plan: Plan, board: [Progress], task: Size) -> Bool {
  require @covers(plan), task < plan.tasks.size == board.size

  board[task].stage is not :accepted(_, _) and @is_faulty(task, board[task].inspections)
}

pub spec fn Defects.are_next_draws(self, board: [Progress], would_fail: [Bool]) -> Bool {
  would_fail.size == board.size == @lotteries.size
    and every task, progress in board { would_fail[task] == @is_faulty(task, progress.inspections) }
}

// A task's true progress. A doomed task keeps the hours that no inspection sends back.
pub spec fn Defects.lasting_hours(self, plan: Plan, board: [Progress], task: Size) -> Int {
  require @covers(plan), task < plan.tasks.size == board.size

  if @dooms(plan, board, task) and board[task].hours_done > plan.tasks[task].safe_hours {
    plan.tasks[task].safe_hours
  } else {
    board[task].hours_done
  }
}

// Marks that spread from each defect one prerequisite at a time reach just the doomed tasks.
proof fn marks_are_doomed(
  plan: Plan,
  defects: Defects,
  board: [Progress],
  is_marked: [Bool],
  count: Size,
) {
  require defects.covers(plan), is_marked.size == plan.tasks.size == board.size, count <= board.size
  require every i, task in plan.tasks {
    is_marked[i]
      == (defects.lurks_in(plan, board, i)
        or any earlier in task.prerequisites { is_marked[earlier] })
  }

  claim every i in 0..count { is_marked[i] == defects.dooms(plan, board, i) }

  if count > 0 { marks_are_doomed(plan, defects, board, is_marked, count - 1) }
}
