import ./src/report { TaskReport }
import ./src/samples { date, in_clinic, portfolio_of, task }

// One line for each period, with the days of the month that it covers.
fn diary(task_report: TaskReport) -> List<Text> {
  task_report.periods.map(period => {
    what = period.crew else (period.cause.map(cause => Text(cause.name)) else "done")
    detail = period.blocker else (period.hours_per_day.map(hours => "{hours}h") else "")
    Text("{period.first.day}-{period.last.day} {what} {detail}".trim())
  })
}

test "two projects share one crew across a weekend" {
  played = simulate(portfolio_of([
    task("walls", 12, ["slab"]),
    task("slab", 32),
    in_clinic(task("ward", 16)),
  ]))

  expect played.is_complete and played.last_day == date("2027-01-12")
  expect diary(played.tasks[0]) == ["3-10 prerequisite slab", "11-11 masons 8h", "12-12 masons 4h"]
  expect diary(played.tasks[1])
    == ["3-4 crews_busy", "5-7 masons 8h", "8-9 site_closed", "10-10 masons 8h", "11-12 done"]
  expect diary(played.tasks[2]) == ["3-4 masons 8h", "5-12 done"]
  expect played.tasks[1].waiting_days == Map.of_pairs([("crews_busy", 2), ("site_closed", 2)])

  school = played.projects[0]
  expect school.total_hours == 44 and school.reported_finish == date("2027-01-12")
  expect school.reported_hours == [0, 0, 8, 16, 24, 24, 24, 32, 40, 44]
  expect played.projects[1].reported_finish == date("2027-01-04")
}

test "a higher priority takes a crew off work that it has begun" {
  var input = portfolio_of([task("hall", 24), in_clinic(task("ward", 8))])
  input.tasks[1].earliest_start = date("2027-01-04")
  expect diary(simulate(input).tasks[0]) == ["3-3 masons 8h", "4-4 crews_busy", "5-6 masons 8h"]
}

test "outdoor days get shorter when the hot season begins" {
  var input = portfolio_of([task("roof", 31)])
  input.first_day = date("2027-06-13")
  input.tasks[0].is_outdoor = true
  roof = simulate(input).tasks[0]
  expect diary(roof) == ["13-14 masons 8h", "15-16 masons 5h", "17-17 masons 5h"]

  // Only 5 hours were left on the last day, so the heat cost nothing then.
  expect roof.periods.map(period => period.heat_loss_per_day) == [0, 3, 0]
  expect roof.hours_worked == 31 and roof.hours_lost_to_heat == 6
}

test "play stops at the last day, with no finish date for what's left" {
  played = simulate(Portfolio { ..portfolio_of([task("hall", 99)]), last_day: date("2027-01-04") })
  expect not played.is_complete and played.last_day == date("2027-01-04")
  expect played.projects[0].reported_hours == [8, 16]
  expect played.projects[0].reported_finish is none
}

test "the last date that there is can be played" {
  var input = portfolio_of([task("hall", 99)])
  input.last_day = date("9999-12-31")
  input.first_day = date("9999-12-30")
  expect diary(simulate(input).tasks[0]) == ["30-30 masons 8h", "31-31 site_closed"]
}

test "a project with no tasks is finished on the first day" {
  played = simulate(portfolio_of([]))
  expect played.is_complete and played.last_day == played.first_day
  expect played.projects[0].reported_finish == played.first_day
}
