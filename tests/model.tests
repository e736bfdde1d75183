// A slow, plain version of the simulation, which shares only the library's data types.
//
// It has no seed. It learns of a defect from the library's list of inspections, on the day that it
// holds the same inspection itself. So if its assignments match, the library's used no more.

import time { Date }
import /src/portfolio { Portfolio, Status, Task }
import /src/report { Cause, InspectionReport, Period, Reopened }

pub data Job {
  task: Task,
  given: Status,
  done: Int,
  most_done: Int,
  finished_on: Date?,
  accepted_on: Date?,
  // One period for each day.
  days: List<Period> = [],
  done_by_day: List<Int> = [],
}

fn Job.new(task: Task) -> Job {
  given = task.status else Status {}
  Job {
    task,
    given,
    done: given.hours_done,
    most_done: given.hours_done + given.hours_to_redo,
    finished_on: given.finished_on,
    accepted_on: given.accepted_on,
  }
}

pub fn Job.last_crew(self) -> Text? {
  @days.last_where(day => day.state == :working)?.crew else @given.last_crew
}

pub data Model {
  input: Portfolio,
  // If this is false, every tie between crews goes to the first listed.
  keeps_crews: Bool,
  jobs: Map<Text, Job>,
  inspections: List<InspectionReport> = [],
}

pub fn Model.job(self, id: Str) -> edit Job { @jobs.get(id) else panic("there's no task {id}") }

fn is_built_on(input: Portfolio, upper: Task, lower: Str) -> Bool {
  upper.id == lower
    or input.tasks.any(task => upper.prerequisites.has(task.id) and is_built_on(input, task, lower))
}

fn project_of(input: Portfolio, task: Task) -> portfolio.Project {
  input.projects.first_where(project => project.id == task.project) else panic("no project")
}

fn chain_hours(input: Portfolio, task: Task) -> Int {
  next = input.tasks.filter(other => other.prerequisites.has(task.id))
  task.hours + (next.map(other => chain_hours(input, other)).max() else 0)
}

fn urgency(input: Portfolio, task: Task) -> Int {
  above = input.tasks.filter(other => is_built_on(input, other, task.id))
  above.map(other => project_of(input, other).priority).max() else panic("it includes the task")
}

fn open_hours(input: Portfolio, calendar_id: Str, date: Date) -> Int {
  calendar = input.calendars.first_where(listed => listed.id == calendar_id) else panic("none")
  week = calendar.week

  // 1 January 1970 was a Thursday.
  usual = [
    week.thursday,
    week.friday,
    week.saturday,
    week.sunday,
    week.monday,
    week.tuesday,
    week.wednesday,
  ][date.day_number() % 7]
  caps = calendar.limits.filter(limit => not (date < limit.first or limit.last < date))
  min(usual, caps.map(limit => limit.max_hours).min() else 24)
}

// The season is on if its first day has come round more recently than the day after its last.
fn is_hot(input: Portfolio, date: Date) -> Bool {
  season = input.hot_season
  start = season.first.month * 100 + season.first.day
  since_start = (date.month * 100 + date.day - start).floor_mod(1300)
  since_start <= (season.last.month * 100 + season.last.day - start).floor_mod(1300)
}

fn waiting(date: Date, cause: Cause, blocker: Text? = none) -> Period {
  Period { first: date, last: date, state: :waiting, cause, blocker }
}

fn Model.decide(self, task: Task, date: Date, taken: [Text]) -> Period {
  job = @job(task.id)
  if job.accepted_on is not none { return Period { first: date, last: date, state: :done } }
  if job.done == task.hours { return waiting(date, :inspection) }
  if date < (task.earliest_start else date) { return waiting(date, :earliest_start) }

  unfinished = task.prerequisites.filter(id => @job(id).done < @job(id).task.hours)
  if unfinished.first_where(id => @job(id).done < @job(id).most_done) is some(id) {
    return waiting(date, :rework, id)
  }

  if unfinished.first() is some(id) { return waiting(date, :prerequisite, id) }

  site = open_hours(@input, project_of(@input, task).calendar, date)
  if site == 0 { return waiting(date, :site_closed) }
  cap = if task.is_outdoor and is_hot(@input, date) { @input.hot_season.outdoor_hours } else { 24 }
  if cap == 0 { return waiting(date, :heat) }

  offers = @input.crews
    .filter(crew => crew.trade == task.trade)
    .map(crew => (crew.id, open_hours(@input, crew.calendar, date)))
    .filter(offer => offer.1 > 0)
    .map(offer => (offer.0, min(offer.1, min(site, task.hours - job.done))))
  if offers.is_empty() { return waiting(date, :crews_off) }

  free = offers.filter(offer => not taken.has(offer.0))
  hours = free.map(offer => offer.1).max() else return waiting(date, :crews_busy)
  tied = free.filter(offer => offer.1 == hours).map(offer => offer.0)
  crew = tied.first_where(id => @keeps_crews and id == job.last_crew()) else tied[0]
  Period {
    first: date,
    last: date,
    state: :working,
    crew,
    hours_per_day: min(hours, cap),
    heat_loss_per_day: max(hours - cap, 0),
  }
}

fn Model.work(edit self, ranked: [Task], date: Date) {
  var periods = List<Period>()
  for task in ranked {
    periods.push(@decide(task, date, periods.filter_map(other => other.crew)))
  }

  for index, period in periods {
    edit job = @job(ranked[index].id)
    job.days.push(period)
    if period.hours_per_day is some(hours) {
      job.done += hours
      job.most_done = max(job.most_done, job.done)
      if job.done == job.task.hours { job.finished_on = date }
    }
  }
}

fn Model.inspect(edit self, ranked: [Task], date: Date, told: [InspectionReport]) {
  due = ranked.filter(task => {
    @job(task.id).finished_on is some(finished_on)
      and @job(task.id).accepted_on is none
      and finished_on.day_number() + task.inspection_delay_days <= date.day_number()
      and open_hours(@input, project_of(@input, task).calendar, date) > 0
  })

  for task in reverse due {
    is_passed = told.any(held => held.date == date and held.task == task.id and held.is_passed)
    if is_passed { @job(task.id).accepted_on = date }
    var reopened = List<Reopened>()
    for other in ranked {
      if is_passed or not is_built_on(@input, other, task.id) { continue }
      edit job = @job(other.id)
      kept = other.hours - (other.rework_hours else other.hours)
      if job.done > kept {
        reopened.push(Reopened { task: other.id, hours_lost: job.done - kept })
        job = Job { ..job, done: kept, finished_on: none, accepted_on: none }
      }
    }

    @inspections.push(InspectionReport { date, task: task.id, is_passed, reopened })
  }
}

pub fn modeled(input: Portfolio, told: [InspectionReport], keeps_crews: Bool = true) -> Model {
  var model = Model { input, keeps_crews, jobs: Map.of(input.tasks, task => (task.id, Job(task))) }
  ranked = input.tasks.sorted_by(task => (-urgency(input, task), -chain_hours(input, task)))
  for date in input.first_day.through(input.last_day) {
    model.work(ranked, date)
    model.inspect(ranked, date, told)
    for task in ranked { model.job(task.id).done_by_day.push(model.job(task.id).done) }
    if model.jobs.all((_, job) => job.accepted_on is not none) { break }
  }

  model
}

// The first task that has no crew, though it or something that it's built on isn't accepted.
pub fn first_stranded(input: Portfolio) -> Task? {
  open = input.tasks.filter(task => task.status?.accepted_on is none)
  input.tasks.first_where(task => {
    input.crews.all(crew => crew.trade != task.trade)
      and open.any(lower => is_built_on(input, task, lower.id))
  })
}

// A report's periods in the model's form, with one for each day.
pub fn day_by_day(periods: [Period]) -> List<Period> {
  periods.flat_map(period => {
    period.first.through(period.last).map(date => Period { ..period, first: date, last: date })
  })
}
