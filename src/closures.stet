// When the studio is open. Everyone can read that, and staff post and call off closures.
import calls
import time
import server/backend { Now, Staff, Tx, User }
import ../share/days { Day, day_text, range_text }
import ../share/opening { Weekdays }
import ../share/pottery { Note }
import ./access
import ./dates
import ./model/closure { Closure }
import ./news
import ./state { State }

pub data ListedClosure { key id: Text, first: Day, last: Day, note: Text }

// `closures` has those that aren't over, with the soonest first.
pub data Timetable {
  today: Day,
  weekdays: Weekdays,
  from_tomorrow: Weekdays,
  closures: List<ListedClosure>,
}

export query timetable(_user: User, db: State, now: Now) -> Timetable {
  (today, calendar) = (db.today(now), db.calendar())
  listed = db.closures.all()
    .to_list()
    .map(((id, it)) => ListedClosure { id, first: it.first, last: it.last, note: it.note })
  Timetable {
    today,
    weekdays: calendar.weekdays_on(today),
    from_tomorrow: calendar.weekdays_on(today + 1),
    closures: listed.filter(it => it.last >= today).sorted_by(it => it.first),
  }
}

export mutation post(
  staff: Staff,
  edit db: State,
  edit tx: Tx,
  from: time.Date,
  until: time.Date,
  note: Note,
) {
  today = db.today(tx.now)
  (first, last) = (dates.nearby_day(from, today, "from"), dates.nearby_day(until, today, "until"))
  if first < today { fail calls.invalid("That day has passed.", field: "from") }
  if last < first {
    fail calls.invalid("A closure can't end before it begins.", field: "until")
  }

  if db.closures.all().values().first_where(it => it.overlaps(first, last)) is some(other) {
    fail calls.invalid("The studio is already closed {range_text(other.first, other.last, today)}.")
  }

  earlier = news.plans_now(db, staff, tx.now)
  closure = Closure { first, last, posted_on: posting_day(db, staff, today), note }
  db.closures.insert(tx.new_id(), closure)
  headline = "The studio is closed {range_text(first, last, today)}."
  news.tell_those_affected(edit db, edit tx, staff, earlier, headline)
}

// This is today, unless a new time zone has put the day back to before someone's notice. The
// closure still follows that notice, so it has to be made up.
fn posting_day(db: State, staff: Staff, today: Day) -> Day {
  var latest = today
  for _, shelf in access.all_shelves(db, User.of_staff(staff)) {
    if shelf.leaving is some(leaving) { latest = max(latest, leaving.given_on) }
  }

  latest
}

export mutation call_off(staff: Staff, edit db: State, edit tx: Tx, id: Text) {
  today = db.today(tx.now)
  closure = db.closures.get(id) else fail calls.not_found("That closure is no longer posted.")
  if closure.last < today { fail calls.invalid("That closure is already over.") }

  earlier = news.plans_now(db, staff, tx.now)
  if closure.first > today {
    db.closures.remove(id)
  } else {
    db.closures.put(id, Closure { ..closure, last: today })
  }

  outcome = if closure.first > today {
    "is called off"
  } else {
    "now ends on {day_text(today, today)}"
  }

  headline = "The closure for {range_text(closure.first, closure.last, today)} {outcome}."
  news.tell_those_affected(edit db, edit tx, staff, earlier, headline)
}
