// Refuses the dates and statuses that a portfolio may not have. Its ids are checked in plan.stet.

import time { Date }
import ./portfolio { Hours, Portfolio, Status, first_year, max_days_after_first, max_inspections }
import ./problem { Problem }

// A Hijri date can make a range look backward or too long, so it's looked for first. That's why the
// order of two dates isn't a `where`, which would be tested while the JSON is read.
pub fn check_dates(input: Portfolio) {
  claim succeeds == input.has_playable_dates()

  check_gregorian(input)
  for index, calendar in input.calendars {
    if calendar.limits.find_where(limit => limit.last < limit.first) is some(at) {
      fail Problem.backward_limit(index, at)
    }
  }

  days = time.days_between(input.first_day, input.last_day)
  if days < 0 { fail Problem.backward_run }
  if days > max_days_after_first { fail Problem.too_long(input.last_day) }
}

fn check_gregorian(input: Portfolio) {
  claim succeeds == input.has_no_date_before(1900)

  check_year(input.first_day, "first_day")
  check_year(input.last_day, "last_day")
  for calendar in input.calendars {
    for at, limit in calendar.limits {
      check_year(limit.first, "limits[{at}].first of calendar \"{calendar.id}\"")
      check_year(limit.last, "limits[{at}].last of calendar \"{calendar.id}\"")
    }
  }

  for task in input.tasks {
    if task.earliest_start is some(start) {
      check_year(start, "earliest_start of task \"{task.id}\"")
    }

    status = task.status else continue
    if status.finished_on is some(on) { check_year(on, "status.finished_on of task \"{task.id}\"") }
    if status.accepted_on is some(on) { check_year(on, "status.accepted_on of task \"{task.id}\"") }
  }
}

fn check_year(date: Date, field: Str) {
  if date.year < first_year { fail Problem.not_gregorian(field, date) }
}

// These aren't `where`s, since a refusal has to give the task's id, and come after `check_dates`.
pub fn check_statuses(input: Portfolio) {
  claim succeeds == input.has_possible_statuses()

  for task in input.tasks {
    status = task.status else continue
    if first_fault(status, task.hours, input.first_day) is some(fault) {
      fail Problem.bad_status(task.id, fault.field, fault.reason)
    }
  }
}

// A field of a status that can't be right. The reason is worded to follow the field's name.
data StatusFault { field: Text, reason: Text }

fn first_fault(status: Status, hours: Hours, first_day: Date) -> StatusFault? {
  claim (result is none)
    == (status.is_possible(hours, first_day) and status.inspections <= 1_000_000)

  if not (0 <= status.hours_done <= hours) {
    return StatusFault {
      field: "hours_done",
      reason: "is {status.hours_done}, but must be from 0 to the task's {hours} hours",
    }
  }

  left = hours - status.hours_done
  if not (0 <= status.hours_to_redo <= left) {
    return StatusFault {
      field: "hours_to_redo",
      reason: "is {status.hours_to_redo}, but must be from 0 to the {left} that hours_done leaves",
    }
  }

  if not (0 <= status.inspections <= max_inspections) {
    return StatusFault {
      field: "inspections",
      reason: "is {status.inspections}, but must be from 0 to {max_inspections.with_commas()}",
    }
  }

  finished_on = status.finished_on else {
    if status.accepted_on is not none {
      return StatusFault { field: "accepted_on", reason: "is given without finished_on" }
    }

    if left == 0 {
      return StatusFault {
        field: "finished_on",
        reason: "is missing, but hours_done has all of the task's hours",
      }
    }

    return none
  }

  if left > 0 {
    return StatusFault {
      field: "finished_on",
      reason: "is given, but hours_done is only {status.hours_done} of {hours}",
    }
  }

  if finished_on >= first_day {
    return StatusFault {
      field: "finished_on",
      reason: "is {finished_on}, but must be before first_day",
    }
  }

  accepted_on = try status.accepted_on
  if accepted_on < finished_on {
    return StatusFault {
      field: "accepted_on",
      reason: "is {accepted_on}, but can't be before finished_on",
    }
  }

  if accepted_on >= first_day {
    return StatusFault {
      field: "accepted_on",
      reason: "is {accepted_on}, but must be before first_day",
    }
  }

  none
}
