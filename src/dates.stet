// Checks the dates that people type.
import calls
import time
import ../share/days { Day, day_of }

// A date that's further off than this is most likely a slip in the year.
const two_years = 731

pub fn nearby_day(date: time.Date, today: Day, field: Str) -> Day {
  claim if succeeds { today - two_years <= result <= today + two_years }

  day = day_of(date)
  if (day - today).abs() > two_years {
    fail calls.invalid("Choose a date within two years of today.", field: field)
  }

  day
}
