// Plays the README's school from where it stands, and checks the statuses that it ends with.

import time { Date }
import /crewsim { simulate }
import /src/portfolio { Portfolio, Status, Task }
import /src/samples { date, portfolio_of, task }

fn on(month_and_day: Str) -> Date { date("2027-{month_and_day}") }

// With this seed, the slab fails its first inspection and passes its second.
fn school(first_day: Str) -> Portfolio {
  slab = Task {
    ..task("slab", 80),
    is_outdoor: true,
    defect_chance: 0.5,
    inspection_delay_days: 28,
  }

  Portfolio {
    ..portfolio_of([slab, task("walls", 120, ["slab"])]),
    seed: 5,
    first_day: on(first_day),
    last_day: date("2028-12-31"),
  }
}

test "work that was sent back ends with hours to redo, and no dates" {
  played = simulate(Portfolio { ..school("06-06"), last_day: on("07-21") })
  expect played.tasks[0].status == Status { hours_done: 10, hours_to_redo: 70, inspections: 1 }
  expect played.tasks[1].status == Status { hours_to_redo: 120, inspections: 1 }
}

test "accepted work ends with the day that it was last finished" {
  expect simulate(school("06-06")).tasks[0].status
    == Status { hours_done: 80, inspections: 2, finished_on: on("08-10"), accepted_on: on("09-07") }
}

test "a status is the same whether or not the work hides a defect" {
  var input = Portfolio { ..school("06-06"), last_day: on("07-03") }
  input.tasks[0].defect_chance = each(0.0, 1.0)
  expect simulate(input).tasks.map(played => played.status)
    == [Status { hours_done: 80, finished_on: on("06-21") }, Status { hours_done: 64 }]
}
