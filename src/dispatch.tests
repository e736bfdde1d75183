import ./calendar { Calendar, Week }
import ./portfolio { Portfolio }
import ./samples { crew, date, in_clinic, portfolio_of, task }

const winter_sunday = "2027-01-03"
const winter_friday = "2027-01-08"
const summer_sunday = "2027-07-04"

fn first_morning(input: Portfolio, on: Str) -> List<Activity> {
  plan = Plan(input)
  assign(plan, List.filled(plan.tasks.size, Progress {}), Day(plan, date(on)))
}

fn worked(crew_index: Size, hours: DayHours, hours_lost_to_heat: DayHours = 0) -> Activity {
  :worked(Shift { crew: crew_index, hours, hours_lost_to_heat })
}

test "a crew takes one task, even if that leaves it hours to spare" {
  input = portfolio_of([task("hall", 40), in_clinic(task("sign", 2))])
  expect first_morning(input, winter_sunday) == [worked(0, 2), :waited(:crews_busy)]
}

test "a crew only works in its own trade" {
  var input = portfolio_of([task("a", 8), task("b", 8)])
  input.crews = [crew("welders", "welder"), crew("masons")]
  expect first_morning(input, winter_sunday) == [worked(1, 8), :waited(:crews_busy)]
}

test "a task gets the free crew that can do the most, within the site's hours" {
  var input = portfolio_of([task("a", 40), task("b", 40), task("c", 40)])
  input.calendars.push(Calendar { id: "short", week: Week { sunday: 4 } })
  input.calendars.push(Calendar { id: "long", week: Week { sunday: 12 } })
  input.crews = [crew("short"), crew("standard"), crew("long")]
  for edit each_crew in input.crews { each_crew.calendar = each_crew.id }
  expect first_morning(input, winter_sunday) == [worked(1, 8), worked(2, 8), worked(0, 4)]
}

test "a task waits until its prerequisites are finished" {
  plan = Plan(portfolio_of([task("slab", 8), task("walls", 8, ["slab"])]))
  day = Day(plan, date(winter_sunday))
  var board = [Progress {}, Progress {}]
  board[0].add_work(plan.tasks[0], "masons", 7, day.date)
  expect assign(plan, board, day) == [worked(0, 1), :waited(:prerequisite(0))]
  board[0].add_work(plan.tasks[0], "masons", 1, day.date)
  expect assign(plan, board, day) == [:waited(:inspection), worked(0, 8)]
}

test "a task may start on its earliest day, and not before" {
  var input = portfolio_of([task("a", 8)])
  input.tasks[0].earliest_start = date("2027-01-04")
  expect first_morning(input, "2027-01-03") == [:waited(:earliest_start)]
  expect first_morning(input, "2027-01-04") == [worked(0, 8)]
}

test "the hot season shortens only outdoor work" {
  var input = portfolio_of([task("roof", 40), task("plaster", 30), task("gate", 6)])
  input.crews = [crew("a"), crew("b"), crew("c")]
  input.tasks[0].is_outdoor = true
  input.tasks[2].is_outdoor = true
  expect first_morning(input, winter_sunday) == [worked(0, 8), worked(1, 8), worked(2, 6)]
  expect first_morning(input, summer_sunday) == [worked(0, 5, 3), worked(1, 8), worked(2, 5, 1)]
}

test "a full ban on outdoor work frees the crew to work indoors" {
  var input = portfolio_of([task("roof", 40), task("plaster", 30)])
  input.tasks[0].is_outdoor = true
  input.hot_season.outdoor_hours = 0
  expect first_morning(input, summer_sunday) == [:waited(:heat), worked(0, 8)]
}

test "a closed site is told apart from crews that are off" {
  var input = portfolio_of([task("hall", 8), in_clinic(task("ward", 8))])
  input.calendars.push(Calendar { id: "fridays", week: Week { friday: 8 } })
  input.projects[1].calendar = "fridays"
  expect first_morning(input, winter_friday) == [:waited(:crews_off), :waited(:site_closed)]
}

test "a wait is charged to rework only until the lost hours are made up" {
  plan =
    Plan(portfolio_of([task("road", 40), task("slab", 24), task("walls", 8, ["road", "slab"])]))
  day = Day(plan, date(winter_sunday))
  var board = [Progress {}, Progress { hours_to_redo: 8 }, Progress {}]
  board[1].add_work(plan.tasks[1], "masons", 7, day.date)
  expect assign(plan, board, day)[2] == :waited(:rework(1))
  board[1].add_work(plan.tasks[1], "masons", 7, day.date)
  expect assign(plan, board, day)[2] == :waited(:prerequisite(0))
}
