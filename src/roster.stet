// The staff's list of every shelf.
import fields
import time
import server/backend { Now, Staff, User }
import ../share/days { Day, date_of }
import ./access
import ./account
import ./model/firing { Diary }
import ./model/shelf { Shelf }
import ./state { State }

// These are in order of how soon staff have to act.
pub type Standing = ready | finishing | leaving | member | released

pub data RosterRow {
  owner_id: Text,
  name: Text,
  label: Text,
  standing: Standing,
  last_day: time.Date?,
  pieces: Int,
  for_kiln: Int,
  clear_on: time.Date?,
}

pub RosterRow is fields.Fields

export query list(staff: Staff, db: State, now: Now) -> List<RosterRow> {
  diary = db.diary(now)
  access.all_shelves(db, User.of_staff(staff)).map((owner_id, shelf) => RosterRow {
    owner_id,
    name: account.name_of(db, owner_id),
    label: shelf.label,
    standing: standing_of(shelf, diary),
    last_day: shelf.last_day().map(day => date_of(day)),
    pieces: shelf.pieces.size,
    for_kiln: shelf.pieces.count(piece => piece.awaited() is not none),
    clear_on: if shelf.released_on is none {
      shelf.clear_on(diary).map(day => date_of(day))
    } else {
      none
    },
  })
}

// The list's dates are written with their year unless it's the studio's current one.
export query today(_staff: Staff, db: State, now: Now) -> Day { db.today(now) }

fn standing_of(shelf: Shelf, diary: Diary) -> Standing {
  if shelf.released_on is not none { return :released }
  if shelf.leaving is none { return :member }
  if not shelf.membership_has_ended(diary.today) { return :leaving }
  if shelf.hold(diary) is none { :ready } else { :finishing }
}
