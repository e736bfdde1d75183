// Plays portfolios at the ends of their ranges. The claims cover the calls that return, so these
// look for a call that panics, and for slips in the parts that are only tested.

import /crewsim { simulate }
import /src/calendar { Limit }
import /src/portfolio { Portfolio, Status }
import /src/report { Period, Report }
import /src/samples { later }
import ./generator { random_portfolio }

// Dates and weekdays both repeat after 400 years, and between 1901 and 2099 after 28.
const days_in_400_years = 146_097
const days_in_28_years = 10_227

fn postponed(take input: Portfolio, days: Int) -> Portfolio {
  for edit calendar in input.calendars {
    for edit limit in calendar.limits {
      limit = Limit { ..limit, first: later(limit.first, days), last: later(limit.last, days) }
    }
  }

  for edit task in input.tasks {
    task.earliest_start = task.earliest_start.map(start => later(start, days))
    if edit task.status is some(status) {
      status.finished_on = status.finished_on.map(on => later(on, days))
      status.accepted_on = status.accepted_on.map(on => later(on, days))
    }
  }

  Portfolio {
    ..input,
    first_day: later(input.first_day, days),
    last_day: later(input.last_day, days),
  }
}

fn periods_postponed(played: Report, days: Int) -> List<List<Period>> {
  played.tasks.map(task => task.periods.map(period => {
    Period { ..period, first: later(period.first, days), last: later(period.last, days) }
  }))
}

test "a portfolio plays the same soon after 1900 and in the last millennium" (seed: u64) {
  input = random_portfolio(seed)
  usual = simulate(input)
  for days in [-4 * days_in_28_years, 19 * days_in_400_years] {
    expect periods_postponed(simulate(postponed(input, days)), 0) == periods_postponed(usual, days)
  }
}

test "the most hours that are allowed can be played and reported" (seed: u64) {
  var input = random_portfolio(seed)
  if input.tasks.is_empty() { return }
  input.tasks[0].hours += Int.max_value() - input.tasks.sum(task => task.hours)
  input.tasks[0].status =
    each(none, Status { hours_done: input.tasks[0].hours - 10_000, hours_to_redo: 10_000 })
  played = simulate(input)
  expect played.projects.sum(project => project.total_hours) == Int.max_value()
  expect not played.is_complete and played.last_day == input.last_day
  expect not played.inspections.any(held => held.task == input.tasks[0].id)
}

test "only the order of priorities matters, however far apart they are" (seed: u64) {
  input = random_portfolio(seed)
  var spread = copy input
  for edit project in spread.projects {
    project.priority = [Int.min_value(), 0, Int.max_value()][project.priority + 1]
  }

  expect simulate(spread) == simulate(input)
}
