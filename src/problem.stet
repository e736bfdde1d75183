// Why a portfolio is refused, and how the refusal is worded.

import time { Date }
import ./portfolio { first_year, max_days_after_first }

pub type Kind = calendar | crew | project | task

pub type Problem =
  | duplicate(kind: Kind, id: Text)
  | unknown(kind: Kind, id: Text, user_kind: Kind, user: Text)
  | no_crew(trade: Text, task: Text)
  | cycle(tasks: List<Text>)
  | too_many_hours
  | not_gregorian(field: Text, date: Date)
  | backward_limit(calendar: Size, limit: Size)
  | backward_run
  | too_long(last_day: Date)
  | bad_status(task: Text, field: Text, reason: Text)

Problem is Shown {
  fn text(self) -> Text {
    match self {
      :duplicate(kind, id) => "two {kind.name}s have the id \"{id}\""
      :unknown(kind, id, user_kind, user) =>
        "{user_kind.name} \"{user}\" names {kind.name} \"{id}\", which doesn't exist"
      :no_crew(trade, task) => "task \"{task}\" needs the trade \"{trade}\", which no crew has"
      :cycle(tasks) => "these tasks need each other in a circle: {tasks.join(", ")}"
      :too_many_hours => "the tasks' hours add up to more than a 64-bit number holds"
      :not_gregorian(field, date) =>
        "{field} is {date}, but dates must be Gregorian, from {first_year}-01-01 on"
      :backward_limit(calendar, limit) =>
        "\"calendars[{calendar}].limits[{limit}]\": ends before it begins"
      :backward_run => "has a last_day before its first_day"
      :too_long(last_day) => "last_day is {last_day}, but can be at most "
        + "{max_days_after_first.with_commas()} days after first_day"
      :bad_status(task, field, reason) => "status.{field} of task \"{task}\" {reason}"
    }
  }
}
