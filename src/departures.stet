// Giving, changing and withdrawing a leaving date.
import calls { Seen }
import time
import server/backend { Now, Tx, User }
import ../share/days { Day, day_of, day_text }
import ./access
import ./account
import ./dates
import ./model/firing { Diary }
import ./model/shelf { Shelf }
import ./model/studio { Allowance }
import ./model/wording
import ./news
import ./state { State }

// What a leaving date would mean, before it's given. access.tests knows whose it is by the name.
pub data Preview { owner_name: Text, clear_on: Day? }

export query preview(user: User, db: State, now: Now, owner_id: Text, date: time.Date) -> Preview {
  (held, diary) = (access.shelf_in_use(db, user, owner_id), db.diary(now))
  shelf = with_notice(held, user, date, diary, db.studio.allowance)
  Preview { owner_name: account.name_of(db, owner_id), clear_on: shelf.clear_on(diary) }
}

// `seen` is the last day that the screen showed, if it showed one.
export mutation set_last_day(
  user: User,
  edit db: State,
  edit tx: Tx,
  owner_id: Text,
  seen: Seen<Day?>,
  date: time.Date,
) {
  (held, diary) = (access.shelf_in_use(db, user, owner_id), db.diary(tx.now))
  shelf = with_notice(held, user, date, diary, db.studio.allowance)
  seen.check_unchanged(held.last_day())
  db.save_shelf(owner_id, shelf)
  headline = "Staff set your last day to {day_text(day_of(date), diary.today)}."
  news.tell(edit db, edit tx, owner_id, headline, wording.last_day_changed(held, shelf, diary))
}

// The shelf as it would be with this last day. It fails if the user may not choose that.
fn with_notice(
  take shelf: Shelf,
  user: User,
  date: time.Date,
  diary: Diary,
  allowance: Allowance,
) -> Shelf {
  access.check_may_change_last_day(user, shelf, diary.today)
  last_day = dates.nearby_day(date, diary.today, "date")
  access.check_may_leave_on(user, last_day, diary.today)
  shelf.give_notice(last_day, allowance, diary)
  shelf
}

// Staff also call this to welcome a former member back.
export mutation stay(user: User, edit db: State, edit tx: Tx, owner_id: Text, seen: Seen<Day?>) {
  (held, diary) = (access.shelf(db, user, owner_id), db.diary(tx.now))
  access.check_may_change_last_day(user, held, diary.today)
  seen.check_unchanged(held.last_day())
  shelf = Shelf { ..held, leaving: none, released_on: none }
  db.save_shelf(owner_id, shelf)
  headline = "Staff removed your leaving date."
  news.tell(edit db, edit tx, owner_id, headline, wording.last_day_changed(held, shelf, diary))
}
