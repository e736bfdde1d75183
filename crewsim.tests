import ./src/samples { crew, date, in_clinic, portfolio_of, school_in_june, task }
import ./tests/outcomes { inspection_log, period_log }

test "two projects share one crew across a weekend" {
  played = simulate(portfolio_of([
    task("walls", 12, ["slab"]),
    task("slab", 32),
    in_clinic(task("ward", 16)),
  ]))

  expect played.is_complete and played.last_day == date("2027-01-12")
  expect period_log(played.tasks[0])
    == ["3-10 prerequisite slab", "11-11 masons 8h", "12-12 masons 4h"]
  expect period_log(played.tasks[1])
    == ["3-4 crews_busy", "5-7 masons 8h", "8-9 site_closed", "10-10 masons 8h", "11-12 done"]
  expect period_log(played.tasks[2]) == ["3-4 masons 8h", "5-12 done"]
  expect played.tasks[1].waiting_days == Map.of_pairs([("crews_busy", 2), ("site_closed", 2)])

  school = played.projects[0]
  expect school.total_hours == 44 and school.reported_finish == date("2027-01-12")
  expect school.reported_hours == [0, 0, 8, 16, 24, 24, 24, 32, 40, 44]
  expect played.projects[1].reported_finish == date("2027-01-04")
}

test "a higher priority takes a crew off work that it has begun" {
  var input = portfolio_of([task("hall", 24), in_clinic(task("ward", 8))])
  input.tasks[1].earliest_start = date("2027-01-04")
  expect period_log(simulate(input).tasks[0])
    == ["3-3 masons 8h", "4-4 crews_busy", "5-6 masons 8h"]
}

test "outdoor days get shorter when the hot season begins" {
  var input = portfolio_of([task("roof", 31)])
  input.first_day = date("2027-06-13")
  input.tasks[0].is_outdoor = true
  roof = simulate(input).tasks[0]
  expect period_log(roof) == ["13-14 masons 8h", "15-16 masons 5h", "17-17 masons 5h"]

  // Only 5 hours were left on the last day, so the heat cost nothing then.
  expect roof.periods.map(period => period.heat_loss_per_day) == [0, 3, 0]
  expect roof.hours_worked == 31 and roof.hours_lost_to_heat == 6
}

test "play stops at the last day, with no finish date for what's left" {
  played = simulate(Portfolio { ..portfolio_of([task("hall", 99)]), last_day: date("2027-01-04") })
  expect not played.is_complete and played.last_day == date("2027-01-04")
  expect played.projects[0].reported_hours == [8, 16]
  expect played.projects[0].reported_finish is none
}

test "the last date that there is can be played" {
  var input = portfolio_of([task("hall", 99)])
  input.last_day = date("9999-12-31")
  input.first_day = date("9999-12-30")
  expect period_log(simulate(input).tasks[0]) == ["30-30 masons 8h", "31-31 site_closed"]
}

test "a project with no tasks is finished on the first day" {
  played = simulate(portfolio_of([]))
  expect played.is_complete and played.last_day == played.first_day
  expect played.projects[0].reported_finish == played.first_day
}

// With this seed, the slab fails its first inspection and passes its second.
fn faulty_slab() -> Portfolio {
  var input = portfolio_of([task("slab", 8), task("walls", 16, ["slab"]), task("fence", 8)])
  input.seed = 5
  input.tasks[0].defect_chance = 0.5
  input.tasks[0].inspection_delay_days = 4
  input
}

test "a defect surfaces at inspection, and takes the work above it" {
  played = simulate(faulty_slab())
  expect inspection_log(played) == [
    "2027-01-05 walls passed",
    "2027-01-06 fence passed",
    "2027-01-07 slab failed: slab -8, walls -16",
    "2027-01-12 walls passed",
    "2027-01-14 slab passed",
  ]

  expect period_log(played.tasks[0])
    == ["3-3 masons 8h", "4-7 inspection", "8-9 site_closed", "10-10 masons 8h", "11-14 inspection"]
  expect period_log(played.tasks[1]) == [
    "3-3 prerequisite slab",
    "4-5 masons 8h",
    "6-7 done",
    "8-10 rework slab",
    "11-12 masons 8h",
    "13-14 done",
  ]

  expect period_log(played.tasks[2]) == ["3-5 crews_busy", "6-6 masons 8h", "7-14 done"]
  expect played.projects[0].reported_finish == date("2027-01-06")
  expect played.projects[0].accepted == date("2027-01-14")
}

test "true progress leaves out the work that's going to be sent back" {
  school = simulate(faulty_slab()).projects[0]
  expect school.reported_hours == [8, 16, 24, 32, 8, 8, 8, 16, 24, 32, 32, 32]
  expect school.true_hours == [0, 0, 0, 8, 8, 8, 8, 16, 24, 32, 32, 32]
  expect school.reported_finish == date("2027-01-06") and school.true_finish == date("2027-01-12")
}

test "a project that stands on another's hidden defect isn't truly finished, though it's accepted" {
  var input = faulty_slab()
  input.last_day = date("2027-01-06")
  input.tasks[1].project = "clinic"
  input.tasks[1].rework_hours = 6
  clinic = simulate(input).projects[1]
  expect clinic.reported_hours == [0, 8, 16, 16] and clinic.true_hours == [0, 8, 10, 10]
  expect clinic.accepted == date("2027-01-05") and clinic.true_finish is none
}

test "an inspection waits for the site to open" {
  var input = portfolio_of([task("slab", 8)])
  input.tasks[0].inspection_delay_days = each(5, 6, 7)
  expect inspection_log(simulate(input)) == ["2027-01-10 slab passed"]
}

test "work that passes on the day its foundation fails is reopened" {
  var input = faulty_slab()
  input.last_day = date("2027-01-07")
  input.tasks[1].inspection_delay_days = 2
  played = simulate(input)
  expect inspection_log(played)[1..]
    == ["2027-01-07 walls passed", "2027-01-07 slab failed: slab -8, walls -16"]
  expect played.projects[0].reported_hours.last() == 8
}

fn bound_to_fail(id: Str) -> portfolio.Task {
  portfolio.Task { ..task(id, 8), defect_chance: 1.0, inspection_delay_days: 2 }
}

test "work that stands on two failures of one evening is charged to just one" {
  wall = task("wall", 8, ["east", "west"])
  var input = school_in_june([bound_to_fail("east"), bound_to_fail("west"), wall])
  input.crews.push(crew("B"))
  input.last_day = date("2027-06-08")
  played = simulate(input)
  expect inspection_log(played) == [
    "2027-06-07 wall passed",
    "2027-06-08 west failed: west -8, wall -8",
    "2027-06-08 east failed: east -8",
  ]

  school = played.projects[0]
  expect school.reported_hours == [16, 24, 0] and school.true_hours == [0, 0, 0]
}

test "a task that loses nothing still waits for the repair" {
  wall = portfolio.Task { ..task("wall", 100, ["slab"]), rework_hours: 10 }
  var input = school_in_june([bound_to_fail("slab"), wall, task("roof", 8, ["wall"])])
  input.last_day = date("2027-06-09")
  played = simulate(input)
  expect inspection_log(played) == ["2027-06-08 slab failed: slab -8"]
  expect period_log(played.tasks[1]) == ["6-6 prerequisite slab", "7-8 A 8h", "9-9 rework slab"]
  expect period_log(played.tasks[2]) == ["6-9 prerequisite wall"]

  school = played.projects[0]
  expect school.reported_hours == [8, 16, 16, 24] and school.true_hours == [0, 8, 16, 16]
}

test "work that never passes, or is never inspected, runs to the last day" {
  var input = faulty_slab()
  input.tasks[0].defect_chance = 1.0
  input.tasks[0].inspection_delay_days = each(0, 4, Int.max_value())
  played = simulate(input)
  expect not played.is_complete and played.last_day == input.last_day
  expect played.projects[0].accepted is none
}

test "a crew is needed by a task of its trade, even one that's accepted" {
  done = date("2027-01-02")
  status = portfolio.Status { hours_done: 8, finished_on: done, accepted_on: done }
  var input = portfolio_of([portfolio.Task { ..task("wall", 8), status }])
  input.crews = [crew("z", "roofer"), crew("masons"), crew("a", "mason "), crew("y", "roofer")]
  expect simulate(input).unneeded_crews == ["z", "a", "y"]
  expect simulate(Portfolio { ..input, tasks: [] }).unneeded_crews == ["z", "masons", "a", "y"]
}

test "an unknown last crew is listed by the caller's order and not by rank, even on accepted work" {
  done = date("2027-01-02")
  var input = portfolio_of([task("wall", 8), in_clinic(task("ward", 16)), task("path", 8)])
  input.crews.push(crew("welders", "welder"))
  input.tasks[0].status = portfolio.Status {
    hours_done: 8,
    finished_on: done,
    accepted_on: done,
    last_crew: "z",
  }

  input.tasks[1].status = portfolio.Status { last_crew: "Masons" }
  input.tasks[2].status = portfolio.Status { last_crew: each("z", "welders") }
  expect simulate(input).unknown_crews == ["z", "Masons"]
}
