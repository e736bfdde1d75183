// Checks which of several faults a user hears of.

import /src/calendar { Limit }
import /src/portfolio { Crew, Portfolio, Project, Status, Task }
import /src/samples { crew, date, school_in_june, sunday_to_thursday, task }
import ./outcomes { refusal }

test "mending each fault as it's reported brings up the next" {
  wall = Task { ..task("wall", 8, ["nothing"]), project: "mall", trade: "diver" }
  var input = school_in_june([wall, Task { ..task("wall", 8), trade: "roofer" }])
  input.tasks[0].status = Status { hours_done: 9 }
  input.crews.push(Crew { ..crew("A"), calendar: "lunar" })

  expect refusal(input)
    == `status.hours_done of task "wall" is 9, but must be from 0 to the task's 8 hours`
  input.tasks[0].status = none
  expect refusal(input) == `two tasks have the id "wall"`
  input.tasks[1].id = "roof"
  expect refusal(input) == `two crews have the id "A"`
  input.crews[1].id = "B"
  expect refusal(input) == `crew "B" names calendar "lunar", which doesn't exist`
  input.crews[1].calendar = "standard"
  expect refusal(input) == `task "wall" needs the trade "diver", which no crew has`
  input.tasks[0].trade = "mason"
  expect refusal(input) == `task "wall" names project "mall", which doesn't exist`
  input.tasks[0].project = "school"
  expect refusal(input) == `task "wall" names task "nothing", which doesn't exist`
  input.tasks[0].prerequisites = []
  expect refusal(input) == `task "roof" needs the trade "roofer", which no crew has`
  input.tasks[1].trade = "mason"
  expect refusal(input) is none
}

// Every kind of fault, in the order that NOTES.md gives, with how its refusal begins.
table Fault        | opening: Str {
  hijri_date       | "earliest_start of"
  backward_limit   | `"calendars[0].limits[0]": ends`
  long_run         | "last_day is"
  bad_status       | "status.hours_done of"
  two_calendars    | "two calendars"
  two_projects     | "two projects"
  two_tasks        | "two tasks"
  two_crews        | "two crews"
  crew_calendar    | `crew "A" names calendar`
  project_calendar | `project "school" names calendar`
  too_many_hours   | "the tasks' hours"
  no_crew          | `task "wall" needs the trade`
  no_project       | `task "wall" names project`
  no_prerequisite  | `task "wall" names task`
  circle           | "these tasks need each other"
}

fn spoil(edit input: Portfolio, fault: Fault) {
  match fault {
    :hijri_date => input.tasks[1].earliest_start = date("1449-02-01")
    :backward_limit => input.calendars[0].limits = [
      Limit { first: input.last_day, last: input.first_day, max_hours: 0 },
    ]
    :long_run => input.last_day = date("9999-12-31")
    :bad_status => input.tasks[0].status = Status { hours_done: -1 }
    :two_calendars => input.calendars.push(sunday_to_thursday())
    :two_projects => input.projects.push(Project { id: "school", calendar: "standard" })
    :two_tasks => input.tasks.push(task("slab", 8))
    :two_crews => input.crews.push(crew("A"))
    :crew_calendar => input.crews[0].calendar = "lunar"
    :project_calendar => input.projects[0].calendar = "lunar"
    :too_many_hours => input.tasks[1].hours = Int.max_value()
    :no_crew => input.tasks[1].trade = "diver"
    :no_project => input.tasks[1].project = "mall"
    :no_prerequisite => input.tasks[1].prerequisites.push("nothing")
    :circle => input.tasks[0].prerequisites.push("slab")
  }
}

test "each kind of fault is reported ahead of all the kinds after it" {
  var input = school_in_june([task("slab", 8), task("wall", 8)])
  for fault in reverse Fault.all {
    spoil(edit input, fault)
    expect (refusal(input) else "played").starts_with(fault.opening)
  }
}
