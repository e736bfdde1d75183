// What the people on site know of each task. A board is a list of these, in the plan's order.

import time { Date }
import ./calendar { DayHours }
import ./plan { Task }

pub type Stage = unfinished | finished(on: Date)

pub data Progress { stage: Stage = :unfinished, hours_done: Int = 0 }

pub fn Progress.add_work(edit self, task: Task, hours: DayHours, date: Date) {
  @hours_done += hours
  if @hours_done == task.hours { @stage = :finished(date) }
}

pub fn Progress.is_done(self) -> Bool { @stage is :finished(_) }
