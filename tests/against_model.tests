// Compares the library with the plain model, on generated portfolios.

import /crewsim { simulate }
import /src/portfolio { Portfolio, Status }
import /src/report { Cause, Period, Report }
import ./generator { late_portfolio, random_portfolio, with_like_crews, without_trade }
import ./model { Model, day_by_day, first_stranded, modeled }

fn expect_same_tasks(played: Report, model: Model) {
  expect played.tasks.map(task => task.id) == model.input.tasks.map(task => task.id)
  for task in played.tasks {
    job = model.job(task.id)
    expect task.status == Status {
      hours_done: job.done,
      hours_to_redo: job.most_done - job.done,
      inspections: job.given.inspections + model.inspections.count(held => held.task == task.id),
      finished_on: job.finished_on,
      accepted_on: job.accepted_on,
      last_crew: job.last_crew(),
    }

    days = job.days
    expect days == day_by_day(task.periods)
    expect days.last()?.last == played.last_day
    expect task.hours_worked == days.sum(day => day.hours_per_day else 0)
    expect task.hours_lost_to_heat == days.sum(day => day.heat_loss_per_day else 0)
    for cause in Cause.all {
      expect (task.waiting_days.get(cause.name) else 0) == days.count(day => day.cause == cause)
    }
  }
}

fn expect_same_projects(played: Report, model: Model) {
  dates = played.first_day.through(played.last_day)
  for project in played.projects {
    jobs = model.jobs.values().filter(job => job.task.project == project.id)
    total = jobs.sum(job => job.task.hours)
    reported = List.filled_by(dates.size, day => jobs.sum(job => job.done_by_day[day]))
    expect project.total_hours == total and project.reported_hours == reported

    finishes = jobs.filter_map(job => job.given.finished_on)
    past_finish = if finishes.size == jobs.size { finishes.max() } else { none }
    expect project.reported_finish == (past_finish else reported.find(total).map(day => dates[day]))

    accepted = jobs.filter_map(job => job.accepted_on)
    latest = accepted.max() else played.first_day
    expect project.accepted == if accepted.size == jobs.size { some(latest) } else { none }

    // With hindsight, a day's true progress is what was never taken back afterward.
    if played.is_complete {
      lasting = List.filled_by(dates.size, day => jobs.sum(job => {
        job.done_by_day[day..].min() else panic("the day itself is included")
      }))

      expect project.true_hours == lasting
      is_sent_back = model.inspections.any(held => {
        held.reopened.any(loss => jobs.any(job => job.task.id == loss.task))
      })

      if past_finish is some(finish) and not is_sent_back {
        expect project.true_finish == finish
      } else {
        expect project.true_finish == lasting.find(total).map(day => dates[day])
      }
    }
  }
}

fn expect_same_crews_pointed_out(played: Report, input: Portfolio) {
  spare = input.crews.filter(crew => not input.tasks.any(task => task.trade == crew.trade))
  expect played.unneeded_crews == spare.map(crew => crew.id)

  named = input.tasks.filter_map(task => task.status?.last_crew)
  var strangers = List<portfolio.Id>()
  for id in named {
    if not input.crews.any(crew => crew.id == id) { strangers.push_unique(id) }
  }

  expect played.unknown_crews == strangers
}

test "the library agrees with the plain model" (seed: u64) {
  input = random_portfolio(seed)
  played = simulate(input)
  model = modeled(input, played.inspections)
  expect played.inspections == model.inspections
  expect played.is_complete == model.jobs.all((_, job) => job.accepted_on is not none)
  expect_same_tasks(played, model)
  expect_same_projects(played, model)
  expect_same_crews_pointed_out(played, input)
}

test "a trade's crews can leave just when none of its work can be reopened" (seed: u64) {
  staffed = late_portfolio(seed)
  for crew in staffed.crews {
    input = without_trade(staffed, crew.trade)
    if first_stranded(input) is some(task) {
      expect simulate(input) fails :no_crew(task.trade, task.id)
    } else {
      played = simulate(input)
      expect_same_crews_pointed_out(played, input)
      expect played == Report {
        ..simulate(staffed),
        unneeded_crews: played.unneeded_crews,
        unknown_crews: played.unknown_crews,
      }
    }
  }
}

fn without_crews(days: [Period]) -> List<Period> { days.map(day => Period { ..day, crew: none }) }

test "with like crews, keeping a task's crew changes nothing but who does the work" (seed: u64) {
  input = with_like_crews(random_portfolio(seed))
  played = simulate(input)
  model = modeled(input, played.inspections, keeps_crews: false)
  expect played.inspections == model.inspections
  expect_same_projects(played, model)
  for task in played.tasks {
    expect without_crews(day_by_day(task.periods)) == without_crews(model.job(task.id).days)
  }
}
