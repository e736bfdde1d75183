// Checks the rules on whole reports, without knowing how crews are chosen.

import time { Date }
import /crewsim { simulate }
import /src/portfolio { Portfolio, Status }
import /src/report { Period, Report, TaskReport }
import /src/samples { later }
import ./generator { random_portfolio, with_like_crews }

fn on(task: TaskReport, date: Date) -> Period {
  [period] = task.periods.filter(period => period.first <= date <= period.last) else {
    panic("{task.id} isn't in exactly one period on {date}")
  }

  Period { ..period, first: date, last: date }
}

fn every_task_on(played: Report, date: Date) -> List<Period> {
  played.tasks.map(task => on(task, date))
}

test "each day, no crew is in two places, and every waiting task has one cause" (seed: u64) {
  played = simulate(random_portfolio(seed))
  for date in played.first_day.through(played.last_day) {
    periods = every_task_on(played, date)
    crews = periods.filter_map(period => period.crew)
    expect Set.of(crews).size == crews.size
    expect periods.all(period => (period.state == :waiting) == (period.cause is not none))
  }
}

test "with like crews, a task never changes hands while its last crew stands idle" (seed: u64) {
  played = simulate(with_like_crews(random_portfolio(seed)))
  for task in played.tasks {
    shifts = task.periods.filter(period => period.state == :working)
    for at in 1..shifts.size {
      expect every_task_on(played, shifts[at].first).any(day => day.crew == shifts[at - 1].crew)
    }
  }
}

test "two seeds give the same days until an inspection tells them apart" (seed: u64, other: u64) {
  input = random_portfolio(seed)
  one = simulate(input)
  two = simulate(Portfolio { ..input, seed: other })
  for date in one.first_day.through(one.last_day) {
    expect every_task_on(one, date) == every_task_on(two, date)
    if one.inspections.filter(held => held.date == date)
        != two.inspections.filter(held => held.date == date) {
      break
    }

    if date == one.last_day {
      expect one.tasks.map(task => task.status) == two.tasks.map(task => task.status)
    }
  }
}

test "true progress never falls, and is never ahead of reported progress" (seed: u64) {
  for project in simulate(random_portfolio(seed)).projects {
    expect project.true_hours.is_sorted()
    for day, hours in project.true_hours {
      expect 0 <= hours <= project.reported_hours[day] <= project.total_hours
    }
  }
}

test "every hour worked is either still reported or was sent back" (seed: u64) {
  input = random_portfolio(seed)
  played = simulate(input)
  given = input.tasks.sum(task => task.status?.hours_done else 0)
  lost = played.inspections.sum(held => held.reopened.sum(loss => loss.hours_lost))
  standing = played.projects.sum(project => project.reported_hours.last() else panic("no days"))
  expect given + played.tasks.sum(task => task.hours_worked) == standing + lost
}

test "stopping early doesn't change the days that were played" (seed: u64, cut: u8) {
  input = random_portfolio(seed)
  whole = simulate(input)
  dates = whole.first_day.through(whole.last_day)
  day = cut % dates.size
  part = simulate(Portfolio { ..input, last_day: dates[day] })
  expect every_task_on(part, dates[day]) == every_task_on(whole, dates[day])
  for index, project in part.projects {
    expect project.true_hours == whole.projects[index].true_hours[..day + 1]
    expect project.reported_hours == whole.projects[index].reported_hours[..day + 1]
  }
}

fn resumed(take input: Portfolio, stopped: Report) -> Portfolio {
  input.first_day = later(stopped.last_day, 1)
  for index, task in stopped.tasks { input.tasks[index].status = task.status }
  input
}

test "a run that's stopped and resumed is the same as an unbroken one" (seed: u64, cut: u8) {
  input = random_portfolio(seed)
  whole = simulate(input)
  dates = whole.first_day.through(whole.last_day)
  if dates.size == 1 { return }
  first = simulate(Portfolio { ..input, last_day: dates[cut % (dates.size - 1)] })
  second = simulate(resumed(input, first))
  expect second.last_day == whole.last_day and second.is_complete == whole.is_complete
  expect first.inspections + second.inspections == whole.inspections
  expect second.tasks.map(task => task.status) == whole.tasks.map(task => task.status)
  for date in dates {
    part = if date <= first.last_day { first } else { second }
    expect every_task_on(part, date) == every_task_on(whole, date)
  }

  for index, project in whole.projects {
    (before, after) = (first.projects[index], second.projects[index])
    expect before.reported_hours + after.reported_hours == project.reported_hours
    expect before.true_hours + after.true_hours == project.true_hours
    expect after.accepted == project.accepted or project.total_hours == 0
    expect after.true_finish == project.true_finish or project.total_hours == 0
  }
}

test "an empty status is the same as none" (seed: u64) {
  input = random_portfolio(seed)
  var filled = copy input
  for edit task in filled.tasks { task.status = task.status else Status {} }
  expect simulate(filled) == simulate(input)
}
