// Puts what came of a portfolio into words that a test can compare.

import /crewsim { simulate }
import /src/portfolio { Portfolio }
import /src/report { Report, TaskReport }

// Returns none if the portfolio is played.
pub fn refusal(input: Portfolio) -> Text? {
  _ = simulate(input) catch problem { return "{problem}" }
  none
}

// One line for each period, with the days of the month that it covers.
pub fn period_log(task: TaskReport) -> List<Text> {
  task.periods.map(period => {
    what = period.crew else (period.cause.map(cause => Text(cause.name)) else "done")
    detail = period.blocker else (period.hours_per_day.map(hours => "{hours}h") else "")
    Text("{period.first.day}-{period.last.day} {what} {detail}".trim())
  })
}

// One line for each inspection, or for each of one task's.
pub fn inspection_log(played: Report, task: Str? = none) -> List<Text> {
  played.inspections.filter(held => task is none or held.task == task).map(held => {
    losses = held.reopened.map(loss => " {loss.task} -{loss.hours_lost}").join(",")
    "{held.date} {held.task} {if held.is_passed { "passed" } else { "failed:" }}{losses}"
  })
}
