// Values that the tests of several modules start from.

import time { Date }
import ./calendar { Calendar, Week }
import ./portfolio { Crew, Hours, Id, Portfolio, Project, Task }

pub fn date(text: Str) -> Date { Date.parse(text) else panic("a test's date is valid") }

pub fn later(day: Date, days: Int) -> Date { day.plus_days(days) else panic("it's before 10000") }

pub fn sunday_to_thursday() -> Calendar {
  week = Week { sunday: 8, monday: 8, tuesday: 8, wednesday: 8, thursday: 8 }
  Calendar { id: "standard", week }
}

pub fn crew(id: Str, trade: Str = "mason") -> Crew { Crew { id, trade, calendar: "standard" } }

pub fn task(id: Str, hours: Hours, after: List<Id> = []) -> Task {
  Task { id, project: "school", trade: "mason", hours, prerequisites: after }
}

// Starts on a Sunday in January, with one crew. The clinic has a higher priority than the school.
pub fn portfolio_of(tasks: List<Task>) -> Portfolio {
  Portfolio {
    first_day: date("2027-01-03"),
    last_day: date("2027-12-31"),
    calendars: [sunday_to_thursday()],
    crews: [crew("masons")],
    projects: [
      Project { id: "school", calendar: "standard" },
      Project { id: "clinic", calendar: "standard", priority: 1 },
    ],
    tasks,
  }
}

// Starts on Sunday 6 June, with just the school and crew A.
pub fn school_in_june(tasks: List<Task>) -> Portfolio {
  Portfolio {
    ..portfolio_of(tasks),
    first_day: date("2027-06-06"),
    crews: [crew("A")],
    projects: [Project { id: "school", calendar: "standard" }],
  }
}

pub fn in_clinic(school_task: Task) -> Task { Task { ..school_task, project: "clinic" } }
