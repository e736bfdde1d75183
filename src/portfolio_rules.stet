// Which dates and statuses a portfolio may have. Only proofs use these.

part of portfolio

pub spec fn Portfolio.has_playable_dates(self) -> Bool {
  @has_no_date_before(1900)
    and 0 <= time.days_between(@first_day, @last_day) <= 11_000
    and every calendar in @calendars {
      every limit in calendar.limits { limit.first <= limit.last }
    }
}

pub spec fn Portfolio.has_no_date_before(self, year: Int) -> Bool {
  @first_day.year >= year
    and @last_day.year >= year
    and (every calendar in @calendars {
      every limit in calendar.limits { limit.first.year >= year and limit.last.year >= year }
    })
    and every task in @tasks {
      (if task.earliest_start is some(start) { start.year >= year })
        and if task.status is some(status) { status.has_no_date_before(year) }
    }
}

pub spec fn Status.has_no_date_before(self, year: Int) -> Bool {
  (if @finished_on is some(on) { on.year >= year })
    and if @accepted_on is some(on) { on.year >= year }
}

pub spec fn Portfolio.has_possible_statuses(self) -> Bool {
  every task in @tasks {
    if task.status is some(status) {
      status.is_possible(task.hours, @first_day) and status.inspections <= 1_000_000
    }
  }
}

// A task of so many hours could stand like this on the evening before `first_day`.
pub spec fn Status.is_possible(self, hours: Int, first_day: Date) -> Bool {
  @hours_done >= 0
    and @hours_to_redo >= 0
    and @inspections >= 0
    and @hours_done + @hours_to_redo <= hours
    and (@finished_on is not none) == (@hours_done == hours)
    and (if @finished_on is some(finished) { finished < first_day })
    and if @accepted_on is some(accepted) {
      @finished_on is some(finished) and finished <= accepted < first_day
    }
}
