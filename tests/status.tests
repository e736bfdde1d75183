// Plays the README's school from where it stands, and checks the statuses that it ends with.

import time { Date }
import /crewsim { simulate }
import /src/portfolio { Portfolio, Status, Task }
import /src/report { Report }
import /src/samples { date, portfolio_of, task }
import ./outcomes { inspection_log, refusal }

fn on(month_and_day: Str) -> Date { date("2027-{month_and_day}") }

// With this seed, the slab fails its first inspection and passes its second.
fn school(first_day: Str) -> Portfolio {
  slab = Task {
    ..task("slab", 80),
    is_outdoor: true,
    defect_chance: 0.5,
    inspection_delay_days: 28,
  }

  Portfolio {
    ..portfolio_of([slab, task("walls", 120, ["slab"])]),
    seed: 5,
    first_day: on(first_day),
    last_day: date("2028-12-31"),
  }
}

fn by_masons(status: Status) -> Status { Status { ..status, last_crew: "masons" } }

test "work that was sent back ends with hours to redo, and no dates" {
  played = simulate(Portfolio { ..school("06-06"), last_day: on("07-21") })
  expect played.tasks[0].status
    == by_masons(Status { hours_done: 10, hours_to_redo: 70, inspections: 1 })
  expect played.tasks[1].status == by_masons(Status { hours_to_redo: 120, inspections: 1 })
}

test "accepted work ends with the day that it was last finished" {
  expect simulate(school("06-06")).tasks[0].status == by_masons(Status {
    hours_done: 80,
    inspections: 2,
    finished_on: on("08-10"),
    accepted_on: on("09-07"),
  })
}

test "a status is the same whether or not the work hides a defect" {
  var input = Portfolio { ..school("06-06"), last_day: on("07-03") }
  input.tasks[0].defect_chance = each(0.0, 1.0)
  expect simulate(input).tasks.map(played => played.status)
    == [Status { hours_done: 80, finished_on: on("06-21") }, Status { hours_done: 64 }].map(
      by_masons
    )
}

fn under_way(first_day: Str, slab: Status?, walls: Status? = none) -> Portfolio {
  var input = school(first_day)
  input.tasks[0].status = slab
  input.tasks[1].status = walls
  input
}

fn finished_slab() -> Status { Status { hours_done: 80, finished_on: on("06-21") } }

// The school's reported finish, its true finish and the day that it was accepted.
fn dates(played: Report) -> List<Text> {
  project = played.projects[0]
  [project.reported_finish, project.true_finish, project.accepted].map(found => {
    if found is some(day) { Text("{day}".trim_prefix("2027-")) } else { "none" }
  })
}

test "work from before the run can hide a defect, and is sent back like any other" {
  played = simulate(under_way("07-04", finished_slab(), Status { hours_done: 64 }))
  expect played.projects[0].reported_hours[0] == 152 and played.projects[0].true_hours[0] == 0
  expect inspection_log(played, "slab")[0] == "2027-07-19 slab failed: slab -80, walls -120"
  expect dates(played) == ["07-12", "08-31", "09-07"]
  expect played.tasks.map(told => told.hours_worked) == [80, 176]
}

test "a task that has had one inspection gets its second" {
  slab = Status { ..finished_slab(), inspections: 1 }
  played = simulate(under_way("07-04", slab, Status { hours_done: 64 }))
  expect inspection_log(played, "slab") == ["2027-07-19 slab passed"]
  expect dates(played) == ["07-12", "07-12", "07-19"]
}

test "accepted work has no defect of its own" {
  slab = Status { ..finished_slab(), accepted_on: on("06-25") }
  var input = under_way("07-04", slab, Status { hours_done: 64 })
  input.tasks[0].defect_chance = 1.0
  played = simulate(input)
  expect inspection_log(played, "slab").is_empty() and played.tasks[0].waiting_days.is_empty()
  expect played.projects[0].true_hours[0] == 152
  expect dates(played) == ["07-12", "07-12", "07-12"]
}

test "hours to redo from before the run make the next task wait for rework" {
  stopped = simulate(Portfolio { ..school("06-06"), last_day: on("07-21") })
  played = simulate(under_way("07-22", stopped.tasks[0].status, stopped.tasks[1].status))
  expect played.tasks[1].waiting_days == Map.of_pairs([("rework", 20), ("site_closed", 6)])
  expect dates(played) == ["08-31", "08-31", "09-07"]
  expect played.tasks[0].status == by_masons(Status {
    hours_done: 80,
    inspections: 2,
    finished_on: on("08-10"),
    accepted_on: on("09-07"),
  })
}

test "a status keeps its last crew, known or not, until a crew works on the task" {
  given = Status { hours_done: 64, last_crew: each(none, some("masons"), some("disbanded")) }
  input = under_way("07-02", finished_slab(), given)
  expect simulate(Portfolio { ..input, last_day: on("07-03") }).tasks[1].status == given
  expect simulate(Portfolio { ..input, last_day: on("07-04") }).tasks[1].status
    == by_masons(Status { hours_done: 72 })
}

fn accepted_walls() -> Status {
  Status { hours_done: 120, inspections: 1, finished_on: on("07-12"), accepted_on: on("07-12") }
}

test "an overdue inspection is held once the site is open, and reopens accepted work" {
  played = simulate(under_way("07-23", finished_slab(), accepted_walls()))
  expect inspection_log(played, "slab")[0] == "2027-07-25 slab failed: slab -80, walls -120"
  expect played.projects[0].reported_hours[..4] == [200, 200, 0, 5]
  expect played.projects[0].true_hours[..4] == [0, 0, 0, 5]
  expect dates(played) == ["07-12", "09-06", "09-13"]
}

test "a finish that was reported before the run stands, even if it fails on the first evening" {
  played = simulate(under_way("07-25", finished_slab(), accepted_walls()))
  expect dates(played) == ["07-12", "09-06", "09-13"]
}

test "sound work was truly finished before the run, though it's only accepted during it" {
  played =
    simulate(under_way("07-23", Status { ..finished_slab(), inspections: 1 }, accepted_walls()))
  expect dates(played) == ["07-12", "07-12", "07-25"]
}

test "if everything is already accepted, just the first day is played" {
  slab = Status { ..finished_slab(), accepted_on: on("07-19") }
  played = simulate(under_way("08-01", slab, accepted_walls()))
  expect played.is_complete and played.last_day == on("08-01") and played.inspections.is_empty()
  expect played.projects[0].reported_hours == [200] and played.projects[0].true_hours == [200]
  expect dates(played) == ["07-12", "07-12", "07-19"]
  expect played.tasks.map(told => told.status) == [slab, accepted_walls()]

  empty = played.projects[1]
  expect [empty.reported_finish, empty.true_finish, empty.accepted].all(day => day == on("08-01"))
}

fn walls_before_slab() -> Portfolio {
  var input = under_way("06-06", none, Status { hours_done: 40 })
  input.tasks[0].rework_hours = 8
  input
}

test "work ahead of a faulty prerequisite isn't true progress, even before that has begun" {
  played = simulate(walls_before_slab())
  project = played.projects[0]
  expect played.tasks[1].waiting_days.get("prerequisite") == 16
  expect project.reported_hours[..2] == [48, 56]
  expect project.true_hours[..2] == [8, 16] and project.true_hours.is_sorted()
  expect inspection_log(played, "slab")[0] == "2027-07-19 slab failed: slab -8, walls -120"
  expect dates(played)[..2] == ["07-05", "08-11"]
}

test "work ahead of a sound prerequisite is true progress" {
  var input = walls_before_slab()
  input.tasks[0].defect_chance = 0.0
  played = simulate(input)
  expect played.projects[0].true_hours[..2] == [48, 56]
  expect dates(played)[..2] == ["07-05", "07-05"]
}

test "work that was finished out of order is inspected and built on, and falls with what's below" {
  var input = under_way("06-06", none, Status { hours_done: 120, finished_on: on("06-01") })
  for edit listed in input.tasks { listed.earliest_start = on("06-13") }
  input.tasks.push(task("roof", 8, ["walls"]))
  played = simulate(input)
  expect inspection_log(played)[..2] == ["2027-06-06 roof passed", "2027-06-06 walls passed"]
  expect played.projects[0].reported_hours[0] == 128 and played.projects[0].true_hours[0] == 0
  expect inspection_log(played, "slab")[0].ends_with("failed: slab -80, walls -120, roof -8")
}

test "a status that can't be right is refused, with its task and its field" {
  (field, slab) = each(
    ("hours_done", Status { hours_done: -1 }),
    ("hours_done", Status { hours_done: Int.min_value() }),
    ("hours_done", Status { hours_done: 81 }),
    ("hours_to_redo", Status { hours_to_redo: -1 }),
    ("hours_to_redo", Status { hours_done: 50, hours_to_redo: 31 }),
    ("hours_to_redo", Status { hours_done: 50, hours_to_redo: Int.max_value() }),
    ("inspections", Status { inspections: -1 }),
    ("inspections", Status { inspections: 1_000_001 }),
    ("finished_on", Status { hours_done: 80 }),
    ("finished_on", Status { ..finished_slab(), hours_done: 79 }),
    ("finished_on", Status { hours_done: 80, finished_on: on("07-04") }),
    ("accepted_on", Status { hours_done: 40, accepted_on: on("06-25") }),
    ("accepted_on", Status { ..finished_slab(), accepted_on: on("06-20") }),
    ("accepted_on", Status { ..finished_slab(), accepted_on: on("07-04") }),
  )

  message = refusal(under_way("07-04", slab)) else "played"
  expect message.starts_with("status.{field} of task \"slab\" is ")
}

test "a status at the edge of what's allowed is played" {
  slab = each(
    Status { hours_done: 50, hours_to_redo: 30 },
    Status { inspections: 1_000_000 },
    Status { hours_done: 80, finished_on: on("07-03") },
    Status { hours_done: 80, finished_on: on("07-03"), accepted_on: on("07-03") },
    Status { hours_done: 80, finished_on: date("1900-01-01") },
  )

  expect simulate(under_way("07-04", slab)).is_complete
}

test "a Hijri date in a status is reported ahead of any dates that are out of order" {
  hijri = date("1449-01-20")
  why = "is 1449-01-20, but dates must be Gregorian, from 1900-01-01 on"
  expect refusal(under_way("07-04", Status { ..finished_slab(), accepted_on: hijri }))
    == "status.accepted_on of task \"slab\" {why}"

  input = under_way("06-20", finished_slab(), Status { hours_done: 120, finished_on: hijri })
  expect refusal(Portfolio { ..input, last_day: on("01-01") })
    == "status.finished_on of task \"walls\" {why}"
}

test "a count that a run takes past the limit is reported as it is, and refused if handed back" {
  var input = under_way("07-04", Status { ..finished_slab(), inspections: 1_000_000 })
  input.last_day = on("07-19")
  slab = simulate(input).tasks[0].status
  expect slab.inspections == 1_000_001
  expect simulate(under_way("07-20", slab)) fails :bad_status("slab", "inspections", _)
}
