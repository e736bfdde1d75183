// Checks that a tie between crews goes to the one that last worked on the task.

import /crewsim { simulate }
import /src/calendar { Calendar, Limit, Week }
import /src/portfolio { Portfolio, Status, Task }
import /src/samples { crew, date, in_clinic, portfolio_of, task }
import ./outcomes { period_log }

// Crews A and B start on Sunday the 3rd. The first task is a ramp, which outranks the others.
fn after_a_ramp(others: List<Task>) -> Portfolio {
  Portfolio { ..portfolio_of([in_clinic(task("ramp", 8))] + others), crews: [crew("A"), crew("B")] }
}

fn from_the(day: Str, listed: Task) -> Task {
  Task { ..listed, earliest_start: date("2027-01-{day}") }
}

fn period_logs(input: Portfolio) -> List<Text> {
  simulate(input).tasks.map(played => period_log(played).join(", "))
}

test "a task keeps its crew when one that's listed earlier comes free, and over a weekend" {
  expect period_logs(after_a_ramp([task("wall", 56)]))
    == ["3-3 A 8h, 4-11 done", "3-7 B 8h, 8-9 site_closed, 10-11 B 8h"]
}

test "a higher task takes a lower one's crew, even if another is free" {
  var input = after_a_ramp([task("wall", 24)])
  input.tasks[0].earliest_start = date("2027-01-04")
  expect period_logs(input) == ["3-3 earliest_start, 4-4 A 8h, 5-5 done", "3-3 A 8h, 4-5 B 8h"]
}

test "a crew that could put in more hours wins, unless either could finish the task" {
  (hours, wall) = each((34, "3-3 B 8h, 4-5 A 10h, 6-6 A 6h"), (16, "3-4 B 8h"))
  var input = after_a_ramp([task("wall", hours)])
  week = Week { sunday: 10, monday: 10, tuesday: 10, wednesday: 10, thursday: 10 }
  input.calendars.push(Calendar { id: "long", week })
  input.crews[0].calendar = "long"
  for edit project in input.projects { project.calendar = "long" }
  expect period_logs(input)[1] == wall
}

test "a task gets its crew back after waiting for it to be free" {
  later = ["steps", "kerb"].map(id => from_the("04", in_clinic(task(id, 8))))
  expect period_logs(after_a_ramp([task("wall", 16)] + later))[1..] == [
    "3-3 B 8h, 4-4 crews_busy, 5-5 B 8h",
    "3-3 earliest_start, 4-4 A 8h, 5-5 done",
    "3-3 earliest_start, 4-4 B 8h, 5-5 done",
  ]
}

test "a task that fails is rebuilt by its last crew" {
  wall = Task { ..task("wall", 8), defect_chance: 1.0, inspection_delay_days: 2 }
  input = Portfolio { ..after_a_ramp([wall]), last_day: date("2027-01-06") }
  expect period_logs(input)[1] == "3-3 B 8h, 4-5 inspection, 6-6 B 8h"
}

test "a task doesn't inherit a crew from its prerequisite" {
  expect period_logs(after_a_ramp([task("wall", 16), task("parapet", 8, ["wall"])]))[1..]
    == ["3-4 B 8h, 5-5 done", "3-4 prerequisite wall, 5-5 A 8h"]
}

test "a task doesn't wait for a last crew that's off, and then stays with the new one" {
  var input = after_a_ramp([task("wall", 32)])
  leave = Limit { first: date("2027-01-04"), last: date("2027-01-04"), max_hours: 0 }
  input.calendars.push(Calendar { ..input.calendars[0], id: "leave", limits: [leave] })
  input.crews[1].calendar = "leave"
  expect period_logs(input)[1] == "3-3 B 8h, 4-6 A 8h"
}

test "a status's last crew wins a tie, unless it has left or has another trade" {
  (last_crew, chosen) =
    each((some("B"), "B"), (some("gone"), "A"), (some("welders"), "A"), (none, "A"))
  wall = Task { ..task("wall", 16), status: Status { hours_done: 8, last_crew } }
  crews = [crew("welders", "welder"), crew("A"), crew("B")]
  expect period_logs(Portfolio { ..portfolio_of([wall]), crews }) == ["3-3 {chosen} 8h"]
}
