// Checks that the generated portfolios reach the cases that other tests count on them for.

import /crewsim { simulate }
import /src/report { Cause }
import ./generator { late_portfolio, random_portfolio, with_like_crews, without_trade }
import ./model { day_by_day, first_stranded, modeled }

test "the generated portfolios have accepted work that can lose its crews, and some that can't" {
  inputs = List.filled_by(100, seed => without_trade(late_portfolio(u64(seed)), "trade 0"))
  expect inputs.count(input => first_stranded(input)?.status?.accepted_on is not none) >= 10
  expect inputs.count(input => {
    first_stranded(input) is none
      and input.tasks.any(task => task.trade == "trade 0")
      and input.tasks.any(task => task.status?.accepted_on is none)
  }) >= 5
}

test "a task's last crew often decides a tie in the generated portfolios" {
  are_alike = each(false, true)
  decided = List.filled_by(40, seed => random_portfolio(u64(seed))).count(drawn => {
    input = if are_alike { with_like_crews(drawn) } else { drawn }
    played = simulate(input)
    model = modeled(input, played.inspections, keeps_crews: false)
    played.tasks.any(task => day_by_day(task.periods) != model.job(task.id).days)
  })

  expect decided >= 5
}

test "the generated portfolios reach every cause, long chains of rework and both endings" {
  reports = List.filled_by(40, seed => simulate(random_portfolio(u64(seed))))
  for cause in Cause.all {
    expect reports.count(played => played.tasks.any(task => task.waiting_days.has(cause.name))) >= 3
  }

  expect reports.any(played => played.inspections.any(held => held.reopened.size >= 4))
  expect 20 <= reports.count(played => played.is_complete) < 40
}

test "the generated portfolios have projects that start out finished, both soundly and not" {
  early = List.filled_by(80, seed => simulate(random_portfolio(u64(seed)))).flat_map(played => {
    played.projects.filter(project => project.reported_finish is some(on) and on < played.first_day)
  })

  expect early.count(project => project.true_finish == project.reported_finish) >= 3
  expect early.count(project => project.true_finish != project.reported_finish) >= 3
}
