import ./samples { date, sunday_to_thursday }

test "each weekday has its own hours" {
  week = Week {
    sunday: 1,
    monday: 2,
    tuesday: 3,
    wednesday: 4,
    thursday: 5,
    friday: 6,
    saturday: 7,
  }

  days = date("2027-01-03").through(date("2027-01-09"))
  expect days.map(day => Calendar { id: "c", week }.hours_on(day)) == [1, 2, 3, 4, 5, 6, 7]
}

test "the strictest limit wins, and none opens a day off" {
  ramadan = Limit { first: date("2027-02-08"), last: date("2027-02-15"), max_hours: 6 }
  holiday = Limit { first: date("2027-02-10"), last: date("2027-02-10"), max_hours: 0 }
  limits: List<Limit> = if each(true, false) { [ramadan, holiday] } else { [holiday, ramadan] }
  calendar = Calendar { ..sunday_to_thursday(), limits }
  days = date("2027-02-07").through(date("2027-02-16"))
  expect days.map(day => calendar.hours_on(day)) == [8, 6, 6, 0, 6, 0, 0, 6, 6, 8]
}

test "the midday ban includes both of its ends, in every year" {
  year = each("2027", "2028", "9999")
  days = ["01-20", "06-14", "06-15", "07-01", "08-31", "09-15", "09-16"]
  expect days.map(day => midday_ban.outdoor_hours_on(date("{year}-{day}")))
    == [24, 24, 5, 5, 5, 5, 24]
}

test "a season may run over the new year, and end on a leap day" {
  first = MonthDay { month: 12, day: 1 }
  season = HotSeason { first, last: MonthDay { month: 2, day: 29 }, outdoor_hours: 0 }
  days = ["2026-11-30", "2026-12-01", "2027-01-01", "2027-02-28", "2027-03-01", "2028-02-29"]
  expect days.map(day => season.outdoor_hours_on(date(day))) == [24, 0, 0, 0, 24, 0]
}

test "a season may be one day long" {
  only = MonthDay { month: 7, day: 2 }
  season = HotSeason { first: only, last: only, outdoor_hours: 3 }
  days = date("2027-07-01").through(date("2027-07-03"))
  expect days.map(day => season.outdoor_hours_on(day)) == [24, 3, 24]
}
