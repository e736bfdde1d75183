// What the people on site know of each task. A board is a list of these, in the plan's order.

part board_rules

import time { Date, DayNumber }
import ./calendar { DayHours }
import ./plan { Plan, Task, marks_are_built_on }
import ./portfolio { Id, Portfolio, Status }

// A finished task is waiting for its inspection, and an accepted one has passed it. A day's number
// is a third of a Date's size, which matters since every day goes over the board several times.
pub type Stage =
  | unfinished
  | finished(on: DayNumber)
  | accepted(finished_on: DayNumber, on: DayNumber)

pub data Progress {
  stage: Stage = :unfinished,
  hours_done: Int = 0,
  // Hours that were sent back, and haven't been worked again yet.
  hours_to_redo: Int = 0,
  inspections: Int = 0,
  // An id and not an index, since a status may name a crew that isn't in this plan.
  last_crew: Id? = none,
}

// The hours that one task lost to a failed inspection.
pub data Loss { task: Size, hours: Int }

// The board on the evening before the first day.
pub fn starting_board(input: Portfolio, plan: Plan) -> List<Progress> {
  proved require plan.stands_for(input), input.has_possible_statuses()
  claim has_the_statuses(input, plan, result)
  claim fits(plan, result) and is_earlier_than(result, input.first_day)

  plan.tasks.map(task => Progress(input.tasks[task.position].status else Status {}))
}

fn Progress.new(status: Status) -> Progress {
  Progress {
    stage: match (status.finished_on, status.accepted_on) {
      (none, _) => :unfinished
      (some(finished), none) => :finished(finished.day_number())
      (some(finished), some(accepted)) => :accepted(finished.day_number(), accepted.day_number())
    },
    hours_done: status.hours_done,
    hours_to_redo: status.hours_to_redo,
    inspections: status.inspections,
    last_crew: status.last_crew,
  }
}

pub fn Progress.add_work(edit self, task: Task, crew: Id, hours: DayHours, date: Date) {
  claim is_advanced(task, old self, crew, hours, date, self)

  if @last_crew != crew { @last_crew = crew }  // This saves copying the same id every day.
  @hours_done += hours
  @hours_to_redo -= min(@hours_to_redo, hours)
  if @hours_done == task.hours { @stage = :finished(date.day_number()) }
}

pub fn Progress.accept(edit self, date: Date) {
  :finished(finished_on) = @stage else panic("only finished work is inspected")
  @stage = :accepted(finished_on, date.day_number())
}

pub fn Progress.is_accepted(self) -> Bool { @stage is :accepted(_, _) }

pub fn Progress.status(self) -> Status {
  claim @is_told_by(result)

  counts = Status {
    hours_done: @hours_done,
    hours_to_redo: @hours_to_redo,
    inspections: @inspections,
    last_crew: @last_crew,
  }

  match @stage {
    :unfinished => counts
    :finished(on) => Status { ..counts, finished_on: Date.from_day_number(on) }
    :accepted(finished_on, on) => Status {
      ..counts,
      finished_on: Date.from_day_number(finished_on),
      accepted_on: Date.from_day_number(on),
    }
  }
}

// Sends back the faulty task and all the work that's built on it. Returns what each of them lost.
pub fn reopen(plan: Plan, edit board: [Progress], faulty: Size) -> List<Loss> {
  proved require fits(plan, board)
  claim fits(plan, board)

  // Nothing else is touched.
  claim every i in 0..board.size { plan.is_built_on(i, faulty) or board[i] == (old board)[i] }

  // Nothing that stands on the fault is missed, and none of it loses more than its rework hours.
  claim every i, task in plan.tasks {
    if plan.is_built_on(i, faulty) { is_cut_back(task, (old board)[i], board[i]) }
  }

  claim every i, progress in board { progress.inspections == (old board)[i].inspections }

  // The list has just the tasks that lost hours, once each, with what they lost.
  claim every loss in result { is_true_loss(old board, board, loss) }
  claim every i, progress in board {
    if progress.hours_done != (old board)[i].hours_done { lists(result, i) }
  }

  claim is_in_plan_order(result)

  var losses = List<Loss>()
  is_affected = plan.downstream(task => task == faulty)
  spec is_faulty = List.filled_by(plan.tasks.size, task => task == faulty)
  proof marks_are_built_on(plan, is_faulty, is_affected, plan.tasks.size)
  for index in 0..plan.tasks.size {
    hours = board[index].hours_done - plan.tasks[index].safe_hours
    if is_affected[index] and hours > 0 {
      board[index].send_back(hours)
      losses.push(Loss { task: index, hours })
    }
  }

  losses
}

fn Progress.send_back(edit self, hours: Int) {
  @stage = :unfinished
  @hours_done -= hours
  @hours_to_redo += hours
}
