// What a board has to satisfy, and how it may change. Only proofs use these.

part of board

// The board has a place for each task, and each task's stage agrees with its hours.
pub spec fn fits(plan: Plan, board: [Progress]) -> Bool {
  board.size == plan.tasks.size and every i, progress in board { progress.fits(plan.tasks[i]) }
}

// A task is finished just when it has all of its hours, and then it has none to redo.
pub spec fn Progress.fits(self, task: Task) -> Bool {
  0 <= @hours_done <= @peak_hours() <= task.hours
    and (@stage is :unfinished) == (@hours_done < task.hours)
}

// The most hours that the task has ever had. So `hours_to_redo` is how far it stands below that.
pub spec fn Progress.peak_hours(self) -> Int { @hours_done + @hours_to_redo }

// The status says all that the board knows of the task, and nothing else.
pub spec fn Progress.is_told_by(self, status: Status) -> Bool {
  status.hours_done == @hours_done
    and status.hours_to_redo == @hours_to_redo
    and status.inspections == @inspections
    and status.last_crew == @last_crew
    and status.finished_on == @finished_on()
    and status.accepted_on == @accepted_on()
}

// So a status that's handed back puts its task just where it was.
pub proof fn a_status_loses_nothing(reported: Progress, status: Status, resumed: Progress) {
  require reported.is_told_by(status), resumed.is_told_by(status)
  claim resumed == reported
}

pub spec fn Progress.finished_on(self) -> Date? {
  if @stage is :finished(on) | :accepted(on, _) { Date.from_day_number(on) } else { none }
}

pub spec fn Progress.accepted_on(self) -> Date? {
  if @stage is :accepted(_, on) { Date.from_day_number(on) } else { none }
}

// Each task stands where the caller said, or hasn't begun if the caller said nothing.
pub spec fn has_the_statuses(input: Portfolio, plan: Plan, board: [Progress]) -> Bool {
  board.size == plan.tasks.size and every i, task in plan.tasks {
    task.position < input.tasks.size
      and board[i].is_told_by(input.tasks[task.position].status else Status {})
  }
}

// All that the board shows happened before this date, and nothing was accepted before its finish.
pub spec fn is_earlier_than(board: [Progress], date: Date) -> Bool {
  every progress in board {
    match progress.stage {
      :unfinished => true
      :finished(on) => on < date.day_number()
      :accepted(finished_on, on) => finished_on <= on < date.day_number()
    }
  }
}

pub spec fn has_no_date_before(board: [Progress], year: Int) -> Bool {
  every progress in board {
    (if progress.finished_on() is some(on) { on.year >= year })
      and if progress.accepted_on() is some(on) { on.year >= year }
  }
}

// What a crew's shift of so many hours does to a task.
pub spec fn is_advanced(
  task: Task,
  before: Progress,
  crew: Id,
  hours: Int,
  date: Date,
  after: Progress,
) -> Bool {
  after.hours_done == before.hours_done + hours
    and after.peak_hours() == max(before.peak_hours(), after.hours_done)
    and after.stage
      == (if after.hours_done == task.hours { :finished(date.day_number()) } else { before.stage })
    and after.inspections == before.inspections
    and after.last_crew == crew
}

// What a failed inspection does to a task that's built on the faulty one.
pub spec fn is_cut_back(task: Task, before: Progress, after: Progress) -> Bool {
  after.hours_done == min(before.hours_done, task.safe_hours)
    and after.peak_hours() == before.peak_hours()
    and after.stage is :unfinished
    and after.last_crew == before.last_crew
}

// The task lost some hours, and exactly this many.
pub spec fn is_true_loss(before: [Progress], after: [Progress], loss: Loss) -> Bool {
  loss.task < before.size == after.size
    and loss.hours > 0
    and loss.hours == before[loss.task].hours_done - after[loss.task].hours_done
}

pub spec fn lists(losses: [Loss], task: Int) -> Bool {
  any loss in losses { loss.task == task }
}

// So no task is listed twice.
pub spec fn is_in_plan_order(losses: [Loss]) -> Bool {
  every k, loss in losses {
    every j in 0..k { losses[j].task < loss.task }
  }
}
