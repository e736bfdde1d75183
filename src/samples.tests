// Values that the tests of several modules start from.

import time { Date }
import ./calendar { Calendar, Week }

pub fn date(text: Str) -> Date { Date.parse(text) else panic("a test's date is valid") }

pub fn sunday_to_thursday() -> Calendar {
  week = Week { sunday: 8, monday: 8, tuesday: 8, wednesday: 8, thursday: 8 }
  Calendar { id: "standard", week }
}
