// The kiln's dates. Everyone can read them, and staff post them.
import calls
import time
import server/backend { Now, Staff, Tx, User }
import ../share/days { Day, day_text }
import ../share/pottery { FiringKind, FiringStatus, Note }
import ./dates
import ./model/firing { Firing }
import ./state { State }

pub data ListedFiring { key id: Text, kind: FiringKind, day: Day, note: Text, status: FiringStatus }

// `planned` has the soonest first.
pub data Schedule { today: Day, planned: List<ListedFiring> }

pub type Weeks = Int where 1 <= it <= 12, "Choose from 1 to 12 weeks."

pub fn ListedFiring.new(id: Str, firing: Firing) -> ListedFiring {
  ListedFiring { id, kind: firing.kind, day: firing.day, note: firing.note, status: firing.status }
}

export query schedule(_user: User, db: State, now: Now) -> Schedule {
  firings =
    db.firings.all().map(row => ListedFiring(row.key(), row.value())).sorted_by(it => it.day)
  Schedule { today: db.today(now), planned: firings.filter(it => it.status is :planned) }
}

// Posts a firing on `date`, and on the same weekday after that until there are `weeks` of them.
export mutation post(
  _staff: Staff,
  edit db: State,
  edit tx: Tx,
  kind: FiringKind,
  date: time.Date,
  weeks: Weeks,
  note: Note,
) {
  first = dates.nearby_day(date, db.today(tx.now), "date")
  for week in 0..weeks {
    add_firing(edit db, edit tx, Firing { kind, day: first + 7 * week, note })
  }
}

pub fn add_firing(edit db: State, edit tx: Tx, firing: Firing) {
  if firing.day < db.today(tx.now) { fail calls.invalid("That day has passed.", field: "date") }

  is_duplicate = db.firings.all().values().any(other => {
    other.status is :planned and other.kind == firing.kind and other.day == firing.day
  })

  if is_duplicate {
    fail calls.invalid(
      "There's already a {firing.kind.noun} on {day_text(firing.day)}.",
      field: "date",
    )
  }

  db.firings.insert(tx.new_id(), firing)
}
