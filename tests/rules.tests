// Checks the rules on whole reports, without knowing how crews are chosen.

import time { Date }
import /crewsim { simulate }
import /src/portfolio { Portfolio }
import /src/report { Period, Report, TaskReport }
import ./generator { random_portfolio }

fn on(task: TaskReport, date: Date) -> Period {
  [period] = task.periods.filter(period => period.first <= date <= period.last) else {
    panic("{task.id} isn't in exactly one period on {date}")
  }

  Period { ..period, first: date, last: date }
}

fn every_task_on(played: Report, date: Date) -> List<Period> {
  played.tasks.map(task => on(task, date))
}

test "each day, no crew is in two places, and every waiting task has one cause" (seed: u64) {
  played = simulate(random_portfolio(seed))
  for date in played.first_day.through(played.last_day) {
    periods = every_task_on(played, date)
    crews = periods.filter_map(period => period.crew)
    expect Set.of(crews).size == crews.size
    expect periods.all(period => (period.state == :waiting) == (period.cause is not none))
  }
}

test "two seeds give the same days until an inspection tells them apart" (seed: u64, other: u64) {
  input = random_portfolio(seed)
  one = simulate(input)
  two = simulate(Portfolio { ..input, seed: other })
  for date in one.first_day.through(one.last_day) {
    expect every_task_on(one, date) == every_task_on(two, date)
    if one.inspections.filter(held => held.date == date)
        != two.inspections.filter(held => held.date == date) {
      break
    }
  }
}

test "true progress never falls, and is never ahead of reported progress" (seed: u64) {
  for project in simulate(random_portfolio(seed)).projects {
    expect project.true_hours.is_sorted()
    for day, hours in project.true_hours {
      expect 0 <= hours <= project.reported_hours[day] <= project.total_hours
    }
  }
}

test "every hour worked is either still reported or was sent back" (seed: u64) {
  played = simulate(random_portfolio(seed))
  lost = played.inspections.sum(held => held.reopened.sum(loss => loss.hours_lost))
  standing = played.projects.sum(project => project.reported_hours.last() else panic("no days"))
  expect played.tasks.sum(task => task.hours_worked) == standing + lost
}

test "stopping early doesn't change the days that were played" (seed: u64, cut: u8) {
  input = random_portfolio(seed)
  whole = simulate(input)
  dates = whole.first_day.through(whole.last_day)
  day = cut % dates.size
  part = simulate(Portfolio { ..input, last_day: dates[day] })
  expect every_task_on(part, dates[day]) == every_task_on(whole, dates[day])
  for index, project in part.projects {
    expect project.true_hours == whole.projects[index].true_hours[..day + 1]
    expect project.reported_hours == whole.projects[index].reported_hours[..day + 1]
  }
}
