// What the caller supplies. Its parts name each other by id.

part portfolio_rules

import json { Json }
import time { Date }
import ./calendar { Calendar, HotSeason, midday_ban }

pub type Id = Text where not it.is_empty(), "can't be empty"
pub type Hours = Int where it >= 1
pub type Days = Int where it >= 0
pub type Chance = F64 where 0.0 <= it <= 1.0

// A date before this year is taken for a Hijri one, which would have no effect if it were played.
pub const first_year = 1900

// A little over 30 years. Work that can never finish takes memory for every day up to last_day.
pub const max_days_after_first = 11_000

pub const max_inspections = 1_000_000

pub data Portfolio is Json {
  // Decides which work is faulty.
  seed: u64 = 0,
  // The first day to play.
  first_day: Date,
  // Play stops after this day, even if work is left.
  last_day: Date,
  hot_season: HotSeason = midday_ban,
  calendars: List<Calendar> = [],
  crews: List<Crew> = [],
  projects: List<Project> = [],
  tasks: List<Task> = [],
}

pub data Crew is Json { id: Id, trade: Id, calendar: Id }

pub data Project is Json {
  id: Id,
  // When the site is open.
  calendar: Id,
  // A project with a higher number gets crews first.
  priority: Int = 0,
}

pub data Task is Json {
  id: Id,
  project: Id,
  trade: Id,
  // How long it takes one crew.
  hours: Hours,
  is_outdoor: Bool = false,
  // The tasks that this one is built on, which may be in other projects.
  prerequisites: List<Id> = [],
  earliest_start: Date? = none,
  // The calendar days from its finish to its inspection. With 0, that's the same evening.
  inspection_delay_days: Days = 0,
  // How likely it is to fail each time that it's inspected.
  defect_chance: Chance = 0.0,
  // The last so many of its hours are lost when it's reopened. By default, they all are.
  rework_hours: Hours? = none,
  // Where it stood on the evening before first_day. By default, it hasn't begun.
  status: Status? = none,
} where (rework_hours else hours) <= hours, "has more rework_hours than hours"

// Where a task stands on an evening, as far as the people on site know.
pub data Status is Json {
  // The hours that were reported and not sent back.
  hours_done: Int = 0,
  // Hours that were sent back, and haven't been made up yet.
  hours_to_redo: Int = 0,
  // How many it has had, passed or failed.
  inspections: Int = 0,
  // When it last got all of its hours, if it has them.
  finished_on: Date? = none,
  // When it passed, if it stands accepted.
  accepted_on: Date? = none,
  // The crew that last worked on it, which needn't be in the portfolio any more.
  last_crew: Id? = none,
}
