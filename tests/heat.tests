// Checks that the hot season shortens shifts, and plays no part in which crew a task gets.

import /crewsim { simulate }
import /src/calendar { Calendar, DayHours, HotSeason, MonthDay, Week }
import /src/portfolio { Crew, Portfolio, Task }
import /src/report { TaskReport }
import /src/samples { crew, date, portfolio_of, school_in_june, task }
import ./generator { random_portfolio }

fn outdoors(id: Str) -> Task { Task { ..task(id, 40), is_outdoor: true } }

// Starts on a Sunday in July, with a 5-hour and an 8-hour crew, listed in each order.
fn in_july(tasks: List<Task>) -> Portfolio {
  var input = Portfolio { ..portfolio_of(tasks), first_day: date("2027-07-04") }
  week = Week { sunday: 5, monday: 5, tuesday: 5, wednesday: 5, thursday: 5 }
  input.calendars.push(Calendar { id: "mornings", week })
  input.crews = [Crew { ..crew("short"), calendar: "mornings" }, crew("long")]
  if each(false, true) { input.crews.reverse() }
  input
}

// The crew and its hours, for each day that the task was worked on.
fn shifts(worked: TaskReport) -> List<Text> {
  worked.periods.filter(period => period.state == :working).flat_map(period => {
    shift = "{period.crew else "nobody"} {period.hours_per_day else 0}h"
    period.first.through(period.last).map(_ => shift)
  })
}

fn finish(worked: TaskReport) -> Text? {
  worked.periods.last_where(period => period.state == :working).map(period => "{period.last}")
}

test "a roof loses the same hours to heat, whichever crew is listed first" {
  roof = simulate(in_july([outdoors("roof")])).tasks[0]
  expect finish(roof) == "2027-07-13" and roof.hours_lost_to_heat == 21

  // With 5 hours left, either crew could finish it, so it keeps the one that it has.
  expect shifts(roof) == List<Text>.filled(8, "long 5h")
}

test "an outdoor task that's left with the shorter crew loses nothing to heat" {
  played = simulate(in_july([outdoors("roof"), outdoors("yard")]))
  expect played.tasks.all(worked => finish(worked) == "2027-07-13")
  expect played.tasks.map(worked => worked.hours_lost_to_heat) == [21, 0]
}

test "a lower-ranked indoor task is left with the shorter crew" {
  played = simulate(in_july([outdoors("roof"), task("hall", 20)]))
  roof = played.tasks[0]
  hall = played.tasks[1]
  expect shifts(hall) == List<Text>.filled(4, "short 5h") and finish(hall) == "2027-07-07"
  expect finish(roof) == "2027-07-13" and roof.hours_lost_to_heat == 21
}

test "the summer limit is the same for a long day" {
  var input = school_in_june([Task { ..outdoors("roof"), hours: 24 }])
  input.first_day = date("2027-07-04")
  input.calendars[0].week = Week {
    sunday: 12,
    monday: 12,
    tuesday: 12,
    wednesday: 12,
    thursday: 12,
  }

  roof = simulate(input).tasks[0]
  expect shifts(roof) == ["A 5h", "A 5h", "A 5h", "A 5h", "A 4h"] and finish(roof) == "2027-07-08"

  losses = roof.periods.flat_map(period => {
    period.first.through(period.last).map(_ => period.heat_loss_per_day)
  })

  expect losses == [7, 7, 7, 4, 0] and roof.hours_lost_to_heat == 25
}

// Plays just the first day, in a hot season that lasts all year.
fn first_crews(input: Portfolio, outdoor_hours: DayHours) -> List<Text?> {
  first = MonthDay { month: 1, day: 1 }
  hot_season = HotSeason { first, last: MonthDay { month: 12, day: 31 }, outdoor_hours }
  played = simulate(Portfolio { ..input, hot_season, last_day: input.first_day })
  played.tasks.map(worked => worked.periods[0].crew)
}

test "no outdoor limit that allows some work changes a morning's crews" (seed: u64) {
  input = random_portfolio(seed)
  for limit in [1, 4, 8] { expect first_crews(input, limit) == first_crews(input, 24) }
}
