// A member's notice that they're leaving.
import /share/days { Day }
import ./piece { Piece }
import ./studio { Allowance }

// The last day for each step, before any delay is added.
pub data Promise { glazing: Day, collecting: Day }

pub data Leaving {
  last_day: Day,
  given_on: Day,  // when it was first given, however the date has changed since

  // This is its own, so that a change to the settings can't take back days.
  allowance: Allowance,
  carried_over: Promise? = none,  // what the latest change of date kept of the promise before it
}

pub fn Leaving.earns_days(self, piece: Piece) -> Bool { piece.begun_on <= @last_day }

pub fn Leaving.promised(self) -> Promise {
  least = @carried_over else @allowance_from(@given_on)
  Promise { glazing: max(@last_day, least.glazing), collecting: max(@last_day, least.collecting) }
}

// A new date doesn't start the allowance again, so days that have run out stay that way.
pub fn Leaving.changed_to(self, last_day: Day, today: Day) -> Leaving {
  (before, afresh) = (@promised(), @allowance_from(today))
  carried_over = Promise {
    glazing: min(before.glazing, afresh.glazing),
    collecting: min(before.collecting, afresh.collecting),
  }

  Leaving { ..self, last_day, carried_over }
}

fn Leaving.allowance_from(self, day: Day) -> Promise {
  Promise { glazing: day + @allowance.glazing, collecting: day + @allowance.collecting }
}
