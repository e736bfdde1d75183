// How many hours may be worked on a date.

import json { Json }
import time { Date }

pub type DayHours = Int where 0 <= it <= 24

// The working time of a site or a crew.
pub data Calendar is Json { id: Text, week: Week, limits: List<Limit> = [] }

// The hours of an ordinary week. A day that's left out is a day off.
pub data Week is Json {
  sunday: DayHours = 0,
  monday: DayHours = 0,
  tuesday: DayHours = 0,
  wednesday: DayHours = 0,
  thursday: DayHours = 0,
  friday: DayHours = 0,
  saturday: DayHours = 0,
}

// Shorter days from `first` to `last`, including both: 6 hours in Ramadan, say, or 0 over Eid.
pub data Limit is Json { first: Date, last: Date, max_hours: DayHours }

// 2000 was a leap year, so 29 February is allowed.
pub data MonthDay is Json { month: time.Month, day: time.Day }
  where day <= time.days_in_month(2000, month), "isn't a day of the year"

// The part of every year in which outdoor work is capped. It includes both of its ends, and runs
// over the new year if `last` comes before `first`.
pub data HotSeason is Json { first: MonthDay, last: MonthDay, outdoor_hours: DayHours }

// An 8-hour day, less the ban on work in the sun from noon to 3 pm.
pub const midday_ban = HotSeason {
  first: MonthDay { month: 6, day: 15 },
  last: MonthDay { month: 9, day: 15 },
  outdoor_hours: 5,
}

// A limit never lengthens a day, and the strictest of several wins.
pub fn Calendar.hours_on(self, date: Date) -> DayHours {
  claim result <= @week.hours_on(date)
  claim every limit in @limits {
    if limit.first <= date <= limit.last { result <= limit.max_hours }
  }

  claim result == @week.hours_on(date) or any limit in @limits {
    limit.first <= date <= limit.last and result == limit.max_hours
  }

  var hours = @week.hours_on(date)
  for limit in @limits {
    if limit.first <= date <= limit.last { hours = min(hours, limit.max_hours) }
  }

  hours
}

fn Week.hours_on(self, date: Date) -> DayHours {
  [@monday, @tuesday, @wednesday, @thursday, @friday, @saturday, @sunday][date.weekday() - 1]
}

// The most that the heat lets a crew work outdoors on this date.
pub fn HotSeason.outdoor_hours_on(self, date: Date) -> DayHours {
  if @includes(date) { @outdoor_hours } else { 24 }
}

fn HotSeason.includes(self, date: Date) -> Bool {
  first = (@first.month, @first.day)
  last = (@last.month, @last.day)
  today = (date.month, date.day)
  if first <= last { first <= today <= last } else { first <= today or today <= last }
}
