// What the caller supplies. Its parts name each other by id.

part portfolio_rules

import graph
import json { Json }
import time { Date }
import ./calendar { Calendar, HotSeason, midday_ban }

pub type Id = Text where not it.is_empty(), "can't be empty"
pub type Hours = Int where it >= 1
pub type Days = Int where it >= 0
pub type Chance = F64 where 0.0 <= it <= 1.0

// A date before this year is taken for a Hijri one, which would have no effect if it were played.
pub const first_year = 1900

// A little over 30 years. Work that can never finish takes memory for every day up to last_day.
pub const max_days_after_first = 11_000

pub const max_inspections = 1_000_000

pub data Portfolio is Json {
  // Decides which work is faulty.
  seed: u64 = 0,
  // The first day to play.
  first_day: Date,
  // Play stops after this day, even if work is left.
  last_day: Date,
  hot_season: HotSeason = midday_ban,
  calendars: List<Calendar> = [],
  crews: List<Crew> = [],
  projects: List<Project> = [],
  tasks: List<Task> = [],
}

pub data Crew is Json { id: Id, trade: Id, calendar: Id }

pub data Project is Json {
  id: Id,
  // When the site is open.
  calendar: Id,
  // A project with a higher number gets crews first.
  priority: Int = 0,
}

pub data Task is Json {
  id: Id,
  project: Id,
  trade: Id,
  // How long it takes one crew.
  hours: Hours,
  is_outdoor: Bool = false,
  // The tasks that this one is built on, which may be in other projects.
  prerequisites: List<Id> = [],
  earliest_start: Date? = none,
  // The calendar days from its finish to its inspection. With 0, that's the same evening.
  inspection_delay_days: Days = 0,
  // How likely it is to fail each time that it's inspected.
  defect_chance: Chance = 0.0,
  // The last so many of its hours are lost when it's reopened. By default, they all are.
  rework_hours: Hours? = none,
  // Where it stood on the evening before first_day. By default, it hasn't begun.
  status: Status? = none,
} where (rework_hours else hours) <= hours, "has more rework_hours than hours"

// Where a task stands on an evening, as far as the people on site know.
pub data Status is Json {
  // The hours that were reported and not sent back.
  hours_done: Int = 0,
  // Hours that were sent back, and haven't been made up yet.
  hours_to_redo: Int = 0,
  // How many it has had, passed or failed.
  inspections: Int = 0,
  // When it last got all of its hours, if it has them.
  finished_on: Date? = none,
  // When it passed, if it stands accepted.
  accepted_on: Date? = none,
  // The crew that last worked on it, which needn't be in the portfolio any more.
  last_crew: Id? = none,
}

// The tasks that don't start out accepted, and all that's built on them. No other can be reopened.
// This comes before the ids are checked, so it has to allow for unknown ones, and for a circle.
pub fn Portfolio.open_tasks(self) -> Set<Id> {
  claim @has_no_open_task_outside(result)

  var unaccepted = List<Id>(), accepted_above = Map<Id, List<Id>>()
  for position, task in @tasks {
    invariant every known in @tasks[..position] {
      if known.status?.accepted_on is none {
        unaccepted.has(known.id)
      } else {
        every id in known.prerequisites {
          accepted_above.get(id) is some(above) and above.has(known.id)
        }
      }
    }

    if task.status?.accepted_on is none {
      unaccepted.push(task.id)
    } else {
      for id in task.prerequisites { accepted_above.get_or_insert(id, []).push(task.id) }
    }
  }

  graph.reachable(unaccepted, id => accepted_above.get(id) else [])
}

// The crews whose trade no task has. They aren't refused, since a crew may just be spare.
pub fn Portfolio.unneeded_crews(self) -> List<Id> {
  claim @are_unneeded_crews(result)

  needed = Set.of(@tasks.map(task => task.trade))
  @crews.filter(crew => not needed.has(crew.trade)).map(crew => crew.id)
}

// The last crews that aren't in the portfolio. They aren't refused, since a crew may have left.
pub fn Portfolio.unknown_crews(self) -> List<Id> {
  claim @are_unknown_crews(result)

  var seen = Set.of(@crews.map(crew => crew.id)), unknown = List<Id>()
  for position, task in @tasks {
    invariant every id in seen { @has_crew(id) or unknown.has(id) }
    invariant every crew in @crews { seen.has(crew.id) }
    invariant every i in 0..position {
      if @tasks[i].status?.last_crew is some(id) { seen.has(id) }
    }

    invariant every id in unknown { @first_to_name(id) < position and not @has_crew(id) }
    invariant every i, id in unknown {
      every j in 0..i { @first_to_name(unknown[j]) < @first_to_name(id) }
    }

    if task.status?.last_crew is some(id) and seen.add(id) { unknown.push(id) }
  }

  unknown
}

// The secrets are the seed and each task's odds of a defect.
pub spec fn Portfolio.differs_only_in_secrets_from(self, other: Portfolio) -> Bool {
  identical(other, Portfolio { ..self, seed: other.seed, tasks: other.tasks })
    and other.tasks.size == @tasks.size
    and every i, task in other.tasks {
      identical(task, Task { ..@tasks[i], defect_chance: task.defect_chance })
    }
}

pub fn Portfolio.without_secrets(self) -> Portfolio {
  claim @differs_only_in_secrets_from(result)

  Portfolio { ..self, seed: 0, tasks: @tasks.map(task => Task { ..task, defect_chance: 0.0 }) }
}
