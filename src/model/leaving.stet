// A member's notice that they're leaving.
import /share/days { Day }
import /share/opening { Calendar }
import ./piece { Piece }
import ./studio { Allowance }

// The last day for each step, before any delay is added or any closure is made up.
pub data Promise { glazing: Day, collecting: Day }

pub data Leaving {
  last_day: Day,
  given_on: Day,  // when it was first given, however the date has changed since

  // This is its own, so that a change to the settings can't take back days.
  allowance: Allowance,
  carried_over: Promise? = none,  // what the latest change of date kept of the promise before it
}

pub fn Leaving.earns_days(self, piece: Piece) -> Bool { piece.begun_on <= @last_day }

pub fn Leaving.promised(self, calendar: Calendar) -> Promise {
  least = @carried_over else @allowance_from(@given_on, calendar)
  Promise {
    glazing: @first_open_from(max(@last_day, least.glazing), calendar),
    collecting: @first_open_from(max(@last_day, least.collecting), calendar),
  }
}

// A new date doesn't start the allowance again, so days that have run out stay that way.
pub fn Leaving.changed_to(self, last_day: Day, today: Day, calendar: Calendar) -> Leaving {
  (before, afresh) = (@promised(calendar), @allowance_from(today, calendar))
  carried_over = Promise {
    glazing: min(before.glazing, afresh.glazing),
    collecting: min(before.collecting, afresh.collecting),
  }

  Leaving { ..self, last_day, carried_over }
}

fn Leaving.allowance_from(self, day: Day, calendar: Calendar) -> Promise {
  Promise {
    glazing: calendar.nth_open(day, @allowance.glazing, @given_on),
    collecting: calendar.nth_open(day, @allowance.collecting, @given_on),
  }
}

fn Leaving.first_open_from(self, day: Day, calendar: Calendar) -> Day {
  calendar.nth_open(day - 1, 1, @given_on)
}
