// Which dates a portfolio may have. Only proofs use these.

part of portfolio

pub spec fn Portfolio.has_playable_dates(self) -> Bool {
  @has_no_date_before(1900)
    and 0 <= time.days_between(@first_day, @last_day) <= 11_000
    and every calendar in @calendars {
      every limit in calendar.limits { limit.first <= limit.last }
    }
}

pub spec fn Portfolio.has_no_date_before(self, year: Int) -> Bool {
  @first_day.year >= year
    and @last_day.year >= year
    and (every calendar in @calendars {
      every limit in calendar.limits { limit.first.year >= year and limit.last.year >= year }
    })
    and every task in @tasks {
      if task.earliest_start is some(start) { start.year >= year }
    }
}
