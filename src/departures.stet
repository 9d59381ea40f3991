// Giving, changing and withdrawing a leaving date.
import calls { Seen }
import time
import server/backend { Now, Tx, User }
import ../share/days { Day, day_of, day_text }
import ./access
import ./account
import ./dates
import ./model/wording
import ./news
import ./state { State }

// What a leaving date would mean, before it's given. access.tests knows whose it is by the name.
pub data Preview { owner_name: Text, clear_on: Day? }

export query preview(user: User, db: State, now: Now, owner_id: Text, date: time.Date) -> Preview {
  var shelf = access.shelf(db, user, owner_id)
  kiln = db.kiln(now)
  shelf.give_notice(day_of(date), kiln.today, db.studio.allowance)
  Preview { owner_name: account.name_of(db, owner_id), clear_on: shelf.clear_on(kiln) }
}

// `seen` is the last day that the screen showed, if it showed one.
export mutation set_last_day(
  user: User,
  edit db: State,
  edit tx: Tx,
  owner_id: Text,
  seen: Seen<Day?>,
  date: time.Date,
) {
  var shelf = access.shelf_in_use(db, user, owner_id)
  today = db.today(tx.now)
  access.check_may_change_last_day(user, shelf, today)
  seen.check_unchanged(shelf.last_day())

  last_day = dates.nearby_day(date, today, "date")
  access.check_may_leave_on(user, last_day, today)
  shelf.give_notice(last_day, today, db.studio.allowance)
  db.save_shelf(owner_id, shelf)
  line = wording.clearing(shelf, db.kiln(tx.now))
  news.tell(edit db, edit tx, owner_id, "Staff set your last day to {day_text(last_day)}.", [line])
}

// Staff also call this to welcome a former member back.
export mutation stay(user: User, edit db: State, edit tx: Tx, owner_id: Text, seen: Seen<Day?>) {
  var shelf = access.shelf(db, user, owner_id)
  access.check_may_change_last_day(user, shelf, db.today(tx.now))
  seen.check_unchanged(shelf.last_day())
  shelf.leaving = none
  shelf.released_on = none
  db.save_shelf(owner_id, shelf)
  news.tell(edit db, edit tx, owner_id, "Staff removed your leaving date.")
}
