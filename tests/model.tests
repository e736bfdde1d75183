// A slow, plain version of the simulation, which shares only the library's data types.
//
// It has no seed. It learns of a defect from the library's list of inspections, on the day that it
// holds the same inspection itself. So if its assignments match, the library's used no more.

import time { Date }
import /crewsim { simulate }
import /src/portfolio { Portfolio, Status, Task }
import /src/report { Cause, InspectionReport, Period, Reopened, Report }
import ./generator { late_portfolio, random_portfolio, with_like_crews, without_trade }

data Job {
  task: Task,
  given: Status,
  done: Int,
  most_done: Int,
  finished_on: Date?,
  accepted_on: Date?,
  // One period for each day.
  days: List<Period> = [],
  done_by_day: List<Int> = [],
}

fn Job.new(task: Task) -> Job {
  given = task.status else Status {}
  Job {
    task,
    given,
    done: given.hours_done,
    most_done: given.hours_done + given.hours_to_redo,
    finished_on: given.finished_on,
    accepted_on: given.accepted_on,
  }
}

fn Job.last_crew(self) -> Text? {
  @days.last_where(day => day.state == :working)?.crew else @given.last_crew
}

data Model {
  input: Portfolio,
  // If this is false, every tie between crews goes to the first listed.
  keeps_crews: Bool,
  jobs: Map<Text, Job>,
  inspections: List<InspectionReport> = [],
}

fn Model.job(self, id: Str) -> edit Job { @jobs.get(id) else panic("there's no task {id}") }

fn is_built_on(input: Portfolio, upper: Task, lower: Str) -> Bool {
  upper.id == lower
    or input.tasks.any(task => upper.prerequisites.has(task.id) and is_built_on(input, task, lower))
}

fn project_of(input: Portfolio, task: Task) -> portfolio.Project {
  input.projects.first_where(project => project.id == task.project) else panic("no project")
}

fn chain_hours(input: Portfolio, task: Task) -> Int {
  next = input.tasks.filter(other => other.prerequisites.has(task.id))
  task.hours + (next.map(other => chain_hours(input, other)).max() else 0)
}

fn urgency(input: Portfolio, task: Task) -> Int {
  above = input.tasks.filter(other => is_built_on(input, other, task.id))
  above.map(other => project_of(input, other).priority).max() else panic("it includes the task")
}

fn open_hours(input: Portfolio, calendar_id: Str, date: Date) -> Int {
  calendar = input.calendars.first_where(listed => listed.id == calendar_id) else panic("none")
  week = calendar.week

  // 1 January 1970 was a Thursday.
  usual = [
    week.thursday,
    week.friday,
    week.saturday,
    week.sunday,
    week.monday,
    week.tuesday,
    week.wednesday,
  ][date.day_number() % 7]
  caps = calendar.limits.filter(limit => not (date < limit.first or limit.last < date))
  min(usual, caps.map(limit => limit.max_hours).min() else 24)
}

// The season is on if its first day has come round more recently than the day after its last.
fn is_hot(input: Portfolio, date: Date) -> Bool {
  season = input.hot_season
  start = season.first.month * 100 + season.first.day
  since_start = (date.month * 100 + date.day - start).floor_mod(1300)
  since_start <= (season.last.month * 100 + season.last.day - start).floor_mod(1300)
}

fn waiting(date: Date, cause: Cause, blocker: Text? = none) -> Period {
  Period { first: date, last: date, state: :waiting, cause, blocker }
}

fn Model.decide(self, task: Task, date: Date, taken: [Text]) -> Period {
  job = @job(task.id)
  if job.accepted_on is not none { return Period { first: date, last: date, state: :done } }
  if job.done == task.hours { return waiting(date, :inspection) }
  if date < (task.earliest_start else date) { return waiting(date, :earliest_start) }

  unfinished = task.prerequisites.filter(id => @job(id).done < @job(id).task.hours)
  if unfinished.first_where(id => @job(id).done < @job(id).most_done) is some(id) {
    return waiting(date, :rework, id)
  }

  if unfinished.first() is some(id) { return waiting(date, :prerequisite, id) }

  site = open_hours(@input, project_of(@input, task).calendar, date)
  if site == 0 { return waiting(date, :site_closed) }
  cap = if task.is_outdoor and is_hot(@input, date) { @input.hot_season.outdoor_hours } else { 24 }
  if cap == 0 { return waiting(date, :heat) }

  offers = @input.crews
    .filter(crew => crew.trade == task.trade)
    .map(crew => (crew.id, open_hours(@input, crew.calendar, date)))
    .filter(offer => offer.1 > 0)
    .map(offer => (offer.0, min(offer.1, min(site, task.hours - job.done))))
  if offers.is_empty() { return waiting(date, :crews_off) }

  free = offers.filter(offer => not taken.has(offer.0))
  hours = free.map(offer => offer.1).max() else return waiting(date, :crews_busy)
  tied = free.filter(offer => offer.1 == hours).map(offer => offer.0)
  crew = tied.first_where(id => @keeps_crews and id == job.last_crew()) else tied[0]
  Period {
    first: date,
    last: date,
    state: :working,
    crew,
    hours_per_day: min(hours, cap),
    heat_loss_per_day: max(hours - cap, 0),
  }
}

fn Model.work(edit self, ranked: [Task], date: Date) {
  var periods = List<Period>()
  for task in ranked {
    periods.push(@decide(task, date, periods.filter_map(other => other.crew)))
  }

  for index, period in periods {
    edit job = @job(ranked[index].id)
    job.days.push(period)
    if period.hours_per_day is some(hours) {
      job.done += hours
      job.most_done = max(job.most_done, job.done)
      if job.done == job.task.hours { job.finished_on = date }
    }
  }
}

fn Model.inspect(edit self, ranked: [Task], date: Date, told: [InspectionReport]) {
  due = ranked.filter(task => {
    @job(task.id).finished_on is some(finished_on)
      and @job(task.id).accepted_on is none
      and finished_on.day_number() + task.inspection_delay_days <= date.day_number()
      and open_hours(@input, project_of(@input, task).calendar, date) > 0
  })

  for task in reverse due {
    is_passed = told.any(held => held.date == date and held.task == task.id and held.is_passed)
    if is_passed { @job(task.id).accepted_on = date }
    var reopened = List<Reopened>()
    for other in ranked {
      if is_passed or not is_built_on(@input, other, task.id) { continue }
      edit job = @job(other.id)
      kept = other.hours - (other.rework_hours else other.hours)
      if job.done > kept {
        reopened.push(Reopened { task: other.id, hours_lost: job.done - kept })
        job = Job { ..job, done: kept, finished_on: none, accepted_on: none }
      }
    }

    @inspections.push(InspectionReport { date, task: task.id, is_passed, reopened })
  }
}

fn modeled(input: Portfolio, told: [InspectionReport], keeps_crews: Bool = true) -> Model {
  var model = Model { input, keeps_crews, jobs: Map.of(input.tasks, task => (task.id, Job(task))) }
  ranked = input.tasks.sorted_by(task => (-urgency(input, task), -chain_hours(input, task)))
  for date in input.first_day.through(input.last_day) {
    model.work(ranked, date)
    model.inspect(ranked, date, told)
    for task in ranked { model.job(task.id).done_by_day.push(model.job(task.id).done) }
    if model.jobs.all((_, job) => job.accepted_on is not none) { break }
  }

  model
}

fn day_by_day(periods: [Period]) -> List<Period> {
  periods.flat_map(period => {
    period.first.through(period.last).map(date => Period { ..period, first: date, last: date })
  })
}

fn expect_same_tasks(played: Report, model: Model) {
  expect played.tasks.map(task => task.id) == model.input.tasks.map(task => task.id)
  for task in played.tasks {
    job = model.job(task.id)
    expect task.status == Status {
      hours_done: job.done,
      hours_to_redo: job.most_done - job.done,
      inspections: job.given.inspections + model.inspections.count(held => held.task == task.id),
      finished_on: job.finished_on,
      accepted_on: job.accepted_on,
      last_crew: job.last_crew(),
    }

    days = job.days
    expect days == day_by_day(task.periods)
    expect days.last()?.last == played.last_day
    expect task.hours_worked == days.sum(day => day.hours_per_day else 0)
    expect task.hours_lost_to_heat == days.sum(day => day.heat_loss_per_day else 0)
    for cause in Cause.all {
      expect (task.waiting_days.get(cause.name) else 0) == days.count(day => day.cause == cause)
    }
  }
}

fn expect_same_projects(played: Report, model: Model) {
  dates = played.first_day.through(played.last_day)
  for project in played.projects {
    jobs = model.jobs.values().filter(job => job.task.project == project.id)
    total = jobs.sum(job => job.task.hours)
    reported = List.filled_by(dates.size, day => jobs.sum(job => job.done_by_day[day]))
    expect project.total_hours == total and project.reported_hours == reported

    finishes = jobs.filter_map(job => job.given.finished_on)
    past_finish = if finishes.size == jobs.size { finishes.max() } else { none }
    expect project.reported_finish == (past_finish else reported.find(total).map(day => dates[day]))

    accepted = jobs.filter_map(job => job.accepted_on)
    latest = accepted.max() else played.first_day
    expect project.accepted == if accepted.size == jobs.size { some(latest) } else { none }

    // With hindsight, a day's true progress is what was never taken back afterward.
    if played.is_complete {
      lasting = List.filled_by(dates.size, day => jobs.sum(job => {
        job.done_by_day[day..].min() else panic("the day itself is included")
      }))

      expect project.true_hours == lasting
      is_sent_back = model.inspections.any(held => {
        held.reopened.any(loss => jobs.any(job => job.task.id == loss.task))
      })

      if past_finish is some(finish) and not is_sent_back {
        expect project.true_finish == finish
      } else {
        expect project.true_finish == lasting.find(total).map(day => dates[day])
      }
    }
  }
}

fn expect_same_crews_pointed_out(played: Report, input: Portfolio) {
  spare = input.crews.filter(crew => not input.tasks.any(task => task.trade == crew.trade))
  expect played.unneeded_crews == spare.map(crew => crew.id)

  named = input.tasks.filter_map(task => task.status?.last_crew)
  var strangers = List<portfolio.Id>()
  for id in named {
    if not input.crews.any(crew => crew.id == id) { strangers.push_unique(id) }
  }

  expect played.unknown_crews == strangers
}

test "the library agrees with the plain model" (seed: u64) {
  input = random_portfolio(seed)
  played = simulate(input)
  model = modeled(input, played.inspections)
  expect played.inspections == model.inspections
  expect played.is_complete == model.jobs.all((_, job) => job.accepted_on is not none)
  expect_same_tasks(played, model)
  expect_same_projects(played, model)
  expect_same_crews_pointed_out(played, input)
}

// The first task that has no crew, though it or something that it's built on isn't accepted.
fn first_stranded(input: Portfolio) -> Task? {
  open = input.tasks.filter(task => task.status?.accepted_on is none)
  input.tasks.first_where(task => {
    input.crews.all(crew => crew.trade != task.trade)
      and open.any(lower => is_built_on(input, task, lower.id))
  })
}

test "a trade's crews can leave just when none of its work can be reopened" (seed: u64) {
  staffed = late_portfolio(seed)
  for crew in staffed.crews {
    input = without_trade(staffed, crew.trade)
    if first_stranded(input) is some(task) {
      expect simulate(input) fails :no_crew(task.trade, task.id)
    } else {
      played = simulate(input)
      expect_same_crews_pointed_out(played, input)
      expect played == Report {
        ..simulate(staffed),
        unneeded_crews: played.unneeded_crews,
        unknown_crews: played.unknown_crews,
      }
    }
  }
}

test "the generated portfolios have accepted work that can lose its crews, and some that can't" {
  inputs = List.filled_by(100, seed => without_trade(late_portfolio(u64(seed)), "trade 0"))
  expect inputs.count(input => first_stranded(input)?.status?.accepted_on is not none) >= 10
  expect inputs.count(input => {
    first_stranded(input) is none
      and input.tasks.any(task => task.trade == "trade 0")
      and input.tasks.any(task => task.status?.accepted_on is none)
  }) >= 5
}

fn without_crews(days: [Period]) -> List<Period> { days.map(day => Period { ..day, crew: none }) }

test "with like crews, keeping a task's crew changes nothing but who does the work" (seed: u64) {
  input = with_like_crews(random_portfolio(seed))
  played = simulate(input)
  model = modeled(input, played.inspections, keeps_crews: false)
  expect played.inspections == model.inspections
  expect_same_projects(played, model)
  for task in played.tasks {
    expect without_crews(day_by_day(task.periods)) == without_crews(model.job(task.id).days)
  }
}

test "a task's last crew often decides a tie in the generated portfolios" {
  are_alike = each(false, true)
  decided = List.filled_by(40, seed => random_portfolio(u64(seed))).count(drawn => {
    input = if are_alike { with_like_crews(drawn) } else { drawn }
    played = simulate(input)
    model = modeled(input, played.inspections, keeps_crews: false)
    played.tasks.any(task => day_by_day(task.periods) != model.job(task.id).days)
  })

  expect decided >= 5
}

test "the generated portfolios reach every cause, long chains of rework and both endings" {
  reports = List.filled_by(40, seed => simulate(random_portfolio(u64(seed))))
  for cause in Cause.all {
    expect reports.count(played => played.tasks.any(task => task.waiting_days.has(cause.name))) >= 3
  }

  expect reports.any(played => played.inspections.any(held => held.reopened.size >= 4))
  expect 20 <= reports.count(played => played.is_complete) < 40
}

test "the generated portfolios have projects that start out finished, both soundly and not" {
  early = List.filled_by(80, seed => simulate(random_portfolio(u64(seed)))).flat_map(played => {
    played.projects.filter(project => project.reported_finish is some(on) and on < played.first_day)
  })

  expect early.count(project => project.true_finish == project.reported_finish) >= 3
  expect early.count(project => project.true_finish != project.reported_finish) >= 3
}
