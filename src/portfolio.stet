// What the caller supplies. Its parts name each other by id.

part portfolio_rules

import graph
import json { Json }
import time { Date }
import ./calendar { Calendar, HotSeason, midday_ban }

pub type Id = Text where not it.is_empty(), "can't be empty"
pub type Hours = Int where it >= 1
pub type Days = Int where it >= 0
pub type Chance = F64 where 0.0 <= it <= 1.0

// A date before this year is taken for a Hijri one, which would have no effect if it were played.
const first_year = 1900

// A little over 30 years. Work that can never finish takes memory for every day up to last_day.
const max_days_after_first = 11_000

const max_inspections = 1_000_000

pub data Portfolio is Json {
  // Decides which work is faulty.
  seed: u64 = 0,
  // The first day to play.
  first_day: Date,
  // Play stops after this day, even if work is left.
  last_day: Date,
  hot_season: HotSeason = midday_ban,
  calendars: List<Calendar> = [],
  crews: List<Crew> = [],
  projects: List<Project> = [],
  tasks: List<Task> = [],
}

pub data Crew is Json { id: Id, trade: Id, calendar: Id }

pub data Project is Json {
  id: Id,
  // When the site is open.
  calendar: Id,
  // A project with a higher number gets crews first.
  priority: Int = 0,
}

pub data Task is Json {
  id: Id,
  project: Id,
  trade: Id,
  // How long it takes one crew.
  hours: Hours,
  is_outdoor: Bool = false,
  // The tasks that this one is built on, which may be in other projects.
  prerequisites: List<Id> = [],
  earliest_start: Date? = none,
  // The calendar days from its finish to its inspection. With 0, that's the same evening.
  inspection_delay_days: Days = 0,
  // How likely it is to fail each time that it's inspected.
  defect_chance: Chance = 0.0,
  // The last so many of its hours are lost when it's reopened. By default, they all are.
  rework_hours: Hours? = none,
  // Where it stood on the evening before first_day. By default, it hasn't begun.
  status: Status? = none,
} where (rework_hours else hours) <= hours, "has more rework_hours than hours"

// Where a task stands on an evening, as far as the people on site know.
pub data Status is Json {
  // The hours that were reported and not sent back.
  hours_done: Int = 0,
  // Hours that were sent back, and haven't been made up yet.
  hours_to_redo: Int = 0,
  // How many it has had, passed or failed.
  inspections: Int = 0,
  // When it last got all of its hours, if it has them.
  finished_on: Date? = none,
  // When it passed, if it stands accepted.
  accepted_on: Date? = none,
  // The crew that last worked on it, which needn't be in the portfolio any more.
  last_crew: Id? = none,
}

// A Hijri date can make a range look backward or too long, so it's looked for first. That's why the
// order of two dates isn't a `where`, which would be tested while the JSON is read.
pub fn Portfolio.check_dates(self) {
  claim succeeds == @has_playable_dates()

  @check_gregorian()
  for index, calendar in @calendars {
    if calendar.limits.find_where(limit => limit.last < limit.first) is some(at) {
      fail Problem.backward_limit(index, at)
    }
  }

  days = time.days_between(@first_day, @last_day)
  if days < 0 { fail Problem.backward_run }
  if days > max_days_after_first { fail Problem.too_long(@last_day) }
}

fn Portfolio.check_gregorian(self) {
  claim succeeds == @has_no_date_before(1900)

  check_year(@first_day, "first_day")
  check_year(@last_day, "last_day")
  for calendar in @calendars {
    for at, limit in calendar.limits {
      check_year(limit.first, "limits[{at}].first of calendar \"{calendar.id}\"")
      check_year(limit.last, "limits[{at}].last of calendar \"{calendar.id}\"")
    }
  }

  for task in @tasks {
    if task.earliest_start is some(start) {
      check_year(start, "earliest_start of task \"{task.id}\"")
    }

    status = task.status else continue
    if status.finished_on is some(on) { check_year(on, "status.finished_on of task \"{task.id}\"") }
    if status.accepted_on is some(on) { check_year(on, "status.accepted_on of task \"{task.id}\"") }
  }
}

fn check_year(date: Date, field: Str) {
  if date.year < first_year { fail Problem.not_gregorian(field, date) }
}

// These aren't `where`s, since a refusal has to give the task's id, and come after `check_dates`.
pub fn Portfolio.check_statuses(self) {
  claim succeeds == @has_possible_statuses()

  for task in @tasks {
    if task.status is some(status) and status.fault(task.hours, @first_day) is some(fault) {
      fail Problem.bad_status(task.id, fault.0, fault.1)
    }
  }
}

// Returns the first field that can't be right, and why.
fn Status.fault(self, hours: Hours, first_day: Date) -> (Text, Text)? {
  claim (result is none) == (@is_possible(hours, first_day) and @inspections <= 1_000_000)

  if not (0 <= @hours_done <= hours) {
    return ("hours_done", "is {@hours_done}, but must be from 0 to the task's {hours} hours")
  }

  left = hours - @hours_done
  if not (0 <= @hours_to_redo <= left) {
    return (
      "hours_to_redo",
      "is {@hours_to_redo}, but must be from 0 to the {left} that hours_done leaves",
    )
  }

  if not (0 <= @inspections <= max_inspections) {
    return (
      "inspections",
      "is {@inspections}, but must be from 0 to {max_inspections.with_commas()}",
    )
  }

  finished_on = @finished_on else {
    if @accepted_on is not none { return ("accepted_on", "is given without finished_on") }
    if left == 0 {
      return ("finished_on", "is missing, but hours_done has all of the task's hours")
    }

    return none
  }

  if left > 0 {
    return ("finished_on", "is given, but hours_done is only {@hours_done} of {hours}")
  }

  if finished_on >= first_day {
    return ("finished_on", "is {finished_on}, but must be before first_day")
  }

  accepted_on = try @accepted_on
  if accepted_on < finished_on {
    return ("accepted_on", "is {accepted_on}, but can't be before finished_on")
  }

  if accepted_on >= first_day {
    return ("accepted_on", "is {accepted_on}, but must be before first_day")
  }

  none
}

// The tasks that don't start out accepted, and all that's built on them. No other can be reopened.
// This comes before the ids are checked, so it has to allow for unknown ones, and for a circle.
pub fn Portfolio.open_tasks(self) -> Set<Id> {
  claim @has_no_open_task_outside(result)

  var unaccepted = List<Id>(), accepted_above = Map<Id, List<Id>>()
  for position, task in @tasks {
    invariant every known in @tasks[..position] {
      if known.status?.accepted_on is none {
        unaccepted.has(known.id)
      } else {
        every id in known.prerequisites {
          accepted_above.get(id) is some(above) and above.has(known.id)
        }
      }
    }

    if task.status?.accepted_on is none {
      unaccepted.push(task.id)
    } else {
      for id in task.prerequisites { accepted_above.get_or_insert(id, []).push(task.id) }
    }
  }

  graph.reachable(unaccepted, id => accepted_above.get(id) else [])
}

// The crews whose trade no task has. They aren't refused, since a crew may just be spare.
pub fn Portfolio.unneeded_crews(self) -> List<Id> {
  claim @are_unneeded_crews(result)

  needed = Set.of(@tasks.map(task => task.trade))
  @crews.filter(crew => not needed.has(crew.trade)).map(crew => crew.id)
}

// The last crews that aren't in the portfolio. They aren't refused, since a crew may have left.
pub fn Portfolio.unknown_crews(self) -> List<Id> {
  claim @are_unknown_crews(result)

  var seen = Set.of(@crews.map(crew => crew.id)), unknown = List<Id>()
  for position, task in @tasks {
    invariant every id in seen { @has_crew(id) or unknown.has(id) }
    invariant every crew in @crews { seen.has(crew.id) }
    invariant every i in 0..position {
      if @tasks[i].status?.last_crew is some(id) { seen.has(id) }
    }

    invariant every id in unknown { @first_to_name(id) < position and not @has_crew(id) }
    invariant every i, id in unknown {
      every j in 0..i { @first_to_name(unknown[j]) < @first_to_name(id) }
    }

    if task.status?.last_crew is some(id) and seen.add(id) { unknown.push(id) }
  }

  unknown
}

// The secrets are the seed and each task's odds of a defect.
pub spec fn Portfolio.differs_only_in_secrets_from(self, other: Portfolio) -> Bool {
  identical(other, Portfolio { ..self, seed: other.seed, tasks: other.tasks })
    and other.tasks.size == @tasks.size
    and every i, task in other.tasks {
      identical(task, Task { ..@tasks[i], defect_chance: task.defect_chance })
    }
}

pub fn Portfolio.without_secrets(self) -> Portfolio {
  claim @differs_only_in_secrets_from(result)

  Portfolio { ..self, seed: 0, tasks: @tasks.map(task => Task { ..task, defect_chance: 0.0 }) }
}

pub type Kind = calendar | crew | project | task

// Why a portfolio can't be played.
pub type Problem =
  | duplicate(kind: Kind, id: Text)
  | unknown(kind: Kind, id: Text, user_kind: Kind, user: Text)
  | no_crew(trade: Text, task: Text)
  | cycle(tasks: List<Text>)
  | too_many_hours
  | not_gregorian(field: Text, date: Date)
  | backward_limit(calendar: Size, limit: Size)
  | backward_run
  | too_long(last_day: Date)
  | bad_status(task: Text, field: Text, reason: Text)

Problem is Shown {
  fn text(self) -> Text {
    match self {
      :duplicate(kind, id) => "two {kind.name}s have the id \"{id}\""
      :unknown(kind, id, user_kind, user) =>
        "{user_kind.name} \"{user}\" names {kind.name} \"{id}\", which doesn't exist"
      :no_crew(trade, task) => "task \"{task}\" needs the trade \"{trade}\", which no crew has"
      :cycle(tasks) => "these tasks need each other in a circle: {tasks.join(", ")}"
      :too_many_hours => "the tasks' hours add up to more than a 64-bit number holds"
      :not_gregorian(field, date) =>
        "{field} is {date}, but dates must be Gregorian, from {first_year}-01-01 on"
      :backward_limit(calendar, limit) =>
        "\"calendars[{calendar}].limits[{limit}]\": ends before it begins"
      :backward_run => "has a last_day before its first_day"
      :too_long(last_day) => "last_day is {last_day}, but can be at most "
        + "{max_days_after_first.with_commas()} days after first_day"
      :bad_status(task, field, reason) => "status.{field} of task \"{task}\" {reason}"
    }
  }
}
