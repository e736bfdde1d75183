// Checks which dates a portfolio may have, and what its refusal says.

import json
import time { Date }
import /crewsim { simulate, simulate_json }
import /src/calendar { Calendar, Limit, Week }
import /src/portfolio { Portfolio }
import /src/samples { date, later, portfolio_of, task }
import ./generator { random_portfolio }
import ./outcomes { refusal }

// Three days of work for one crew, from a Sunday.
fn two_tasks() -> Portfolio {
  Portfolio {
    ..portfolio_of([task("a", 16), task("b", 8, ["a"])]),
    first_day: date("2027-06-06"),
    last_day: date("2028-12-31"),
  }
}

test "a last day may be 11,000 days after the first" {
  played = simulate(Portfolio { ..two_tasks(), last_day: date("2057-07-18") })
  expect played.is_complete and played.last_day == date("2027-06-08")
}

test "a later last day is refused, even if the work would finish early" {
  last_day = date(each("2057-07-19", "9999-12-31"))
  expect refusal(Portfolio { ..two_tasks(), last_day })
    == "last_day is {last_day}, but can be at most 11,000 days after first_day"
}

test "work that can never finish waits until the furthest last day, and says why" {
  var input = Portfolio { ..two_tasks(), last_day: date("2057-07-18") }
  input.calendars.push(Calendar { id: "fridays", week: Week { friday: 8 } })
  input.crews[0].calendar = "fridays"
  played = simulate(input)
  expect not played.is_complete and played.last_day == input.last_day
  expect played.tasks[0].waiting_days == Map.of_pairs([("crews_off", 7859), ("site_closed", 3142)])
}

test "from any first day, a run is played just when it ends within 11,000 days" (
  start: u16,
  length: u16,
) {
  first_day = later(date("2027-06-06"), start)
  for days in [Int(length), 11_000, 11_001] {
    input = Portfolio { ..two_tasks(), first_day, last_day: later(first_day, days) }
    expect (refusal(input) is none) == (days <= 11_000)
  }
}

const must_be_gregorian = "but dates must be Gregorian, from 1900-01-01 on"

test "a Hijri earliest start is refused" {
  var input = two_tasks()
  input.tasks[0].earliest_start = date("1449-02-01")
  expect refusal(input) == "earliest_start of task \"a\" is 1449-02-01, {must_be_gregorian}"
}

test "a Hijri date is reported before a run that's too long" {
  expect refusal(Portfolio { ..two_tasks(), first_day: date("1449-01-01") })
    == "first_day is 1449-01-01, {must_be_gregorian}"

  var input = Portfolio { ..two_tasks(), last_day: date("9999-12-31") }
  input.tasks[1].earliest_start = date("1449-02-01")
  expect refusal(input) == "earliest_start of task \"b\" is 1449-02-01, {must_be_gregorian}"
}

fn closed_between(first: Str, last: Str) -> Portfolio {
  var input = two_tasks()
  input.calendars[0].limits = [Limit { first: date(first), last: date(last), max_hours: 0 }]
  input
}

test "a calendar's limit may begin in 1900, and no earlier" {
  expect refusal(closed_between("1899-12-31", "2027-06-10"))
    == "limits[0].first of calendar \"standard\" is 1899-12-31, {must_be_gregorian}"
  played = simulate(closed_between("1900-01-01", "2027-06-10"))
  expect played.is_complete and played.last_day == date("2027-06-15")
}

test "an earliest start or a limit may be as late as 9999-12-31" {
  var input = closed_between("2028-01-01", "9999-12-31")
  input.tasks[1].earliest_start = date("9999-12-31")
  played = simulate(input)
  expect not played.is_complete and played.last_day == date("2028-12-31")
}

fn json_refusal(request: Str) -> Text? {
  _ = simulate_json(request) catch refused { return refused.message }
  none
}

// This finds the dates in the JSON, so it will also try any that a portfolio gains later.
test "any date of a portfolio is refused by name if it's before 1900" (seed: u64, back: u16) {
  early = later(date("1899-12-31"), -10 * Int(back))
  parts: List<Text> = json.encode(random_portfolio(seed)).split('"').map(part => Text(part))
  for at, part in parts {
    if Date.parse(part) is none { continue }
    var spoiled = copy parts
    spoiled[at] = "{early}"
    message = json_refusal(spoiled.join("\"")) else "played"
    field = parts[at - 2]
    expect message.contains(field) and message.ends_with(" is {early}, {must_be_gregorian}")
  }
}
