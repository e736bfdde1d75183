// Makes small, crowded portfolios in which every cause of waiting comes up. Half are under way.

import random { Rng }
import time { Date }
import /src/calendar { Calendar, HotSeason, Limit, MonthDay, Week }
import /src/portfolio { Crew, Portfolio, Project, Status, Task }
import /src/samples { later }

pub fn random_portfolio(seed: u64) -> Portfolio {
  var rng = random.new(seed)
  first_day = later(Date { year: 2027, month: 1, day: 1 }, rng.below(730))
  calendars = List.filled_by(3, index => random_calendar(edit rng, "calendar {index}", first_day))
  trade_count = rng.between(1, 3)
  crews = List.filled_by(trade_count + rng.below(4), index => Crew {
    id: "crew {index}",
    trade: "trade {index % trade_count}",
    calendar: "calendar {rng.below(3)}",
  })

  projects = List.filled_by(3, index => Project {
    id: "project {index}",
    calendar: "calendar {rng.below(3)}",
    priority: rng.between(-1, 1),
  })

  var tasks =
    List.filled_by(rng.below(13), index => { random_task(edit rng, index, trade_count, first_day) })

  rng.shuffle(edit tasks)
  hot_season = HotSeason {
    first: month_day(later(first_day, rng.between(-10, 20))),
    last: month_day(later(first_day, rng.below(40))),
    outdoor_hours: [0, 3, 5][rng.below(3)],
  }

  last_day = later(first_day, if rng.chance(0.2) { rng.below(30) } else { 250 })
  var input = Portfolio {
    seed: rng.next(),
    first_day,
    last_day,
    hot_season,
    calendars,
    crews,
    projects,
    tasks,
  }

  if rng.chance(0.5) {
    for edit task in input.tasks { task.status = random_status(edit rng, task.hours, first_day) }
  }

  // A last crew may be of any trade, or no longer in the portfolio.
  for edit task in input.tasks {
    if edit task.status is some(status) and rng.chance(0.7) {
      status.last_crew = "crew {rng.below(input.crews.size + 1)}"
    }
  }

  input
}

// Gives each crew the calendar of the first in its trade.
pub fn with_like_crews(input: Portfolio) -> Portfolio {
  crews = input.crews.map(crew => {
    first = input.crews.first_where(other => other.trade == crew.trade) else crew
    Crew { ..crew, calendar: first.calendar }
  })

  Portfolio { ..input, crews }
}

// Most of its work starts out accepted, whatever that's built on.
pub fn late_portfolio(seed: u64) -> Portfolio {
  var input = random_portfolio(seed), rng = random.new(input.seed)
  eve = later(input.first_day, -1)
  for edit task in input.tasks {
    if rng.chance(0.8) {
      last_crew = task.status?.last_crew
      task.status = Status { hours_done: task.hours, finished_on: eve, accepted_on: eve, last_crew }
    }
  }

  input
}

pub fn without_trade(input: Portfolio, trade: Str) -> Portfolio {
  Portfolio { ..input, crews: input.crews.filter(crew => crew.trade != trade) }
}

fn random_calendar(edit rng: Rng, id: Str, first_day: Date) -> Calendar {
  hours = List.filled_by(7, _ => [0, 4, 8, 8, 10, 24][rng.below(6)])
  week = Week {
    sunday: hours[0],
    monday: hours[1],
    tuesday: hours[2],
    wednesday: hours[3],
    thursday: hours[4],
    friday: hours[5],
    saturday: hours[6],
  }

  limits = List.filled_by(rng.below(3), _ => {
    first = later(first_day, rng.between(-5, 30))
    Limit { first, last: later(first, rng.below(10)), max_hours: [0, 6][rng.below(2)] }
  })

  Calendar { id, week, limits }
}

// Its prerequisites have lower numbers, and the same one may be listed twice.
fn random_task(edit rng: Rng, number: Int, trade_count: Int, first_day: Date) -> Task {
  hours = if rng.chance(0.3) { 8 } else { rng.between(1, 30) }
  Task {
    id: "task {number}",
    project: "project {rng.below(3)}",
    trade: "trade {rng.below(trade_count)}",
    hours,
    is_outdoor: rng.chance(0.5),
    prerequisites: List.filled_by(min(number, rng.below(4)), _ => "task {rng.below(number)}"),
    earliest_start: if rng.chance(0.2) { later(first_day, rng.between(-3, 15)) } else { none },
    inspection_delay_days: rng.below(9),
    defect_chance: [0.0, 0.3, 0.5][rng.below(3)],
    rework_hours: if rng.chance(0.5) { rng.between(1, hours) } else { none },
  }
}

// It takes no notice of prerequisites, calendars or the earliest start.
fn random_status(edit rng: Rng, hours: Int, first_day: Date) -> Status? {
  if rng.chance(0.25) { return none }
  inspections = rng.below(3)
  if rng.chance(0.4) {
    hours_done = rng.below(hours)
    hours_to_redo = if rng.chance(0.5) { rng.between(1, hours - hours_done) } else { 0 }
    return Status { hours_done, hours_to_redo, inspections }
  }

  days_ago = rng.between(1, 12)
  Status {
    hours_done: hours,
    inspections,
    finished_on: later(first_day, -days_ago),
    accepted_on: if rng.chance(0.5) { later(first_day, -rng.between(1, days_ago)) } else { none },
  }
}

fn month_day(date: Date) -> MonthDay { MonthDay { month: date.month, day: date.day } }
