// What staff do with a firing that has been posted: load it and mark it done, or cancel it.
import calls { Seen }
import time
import server/backend { Now, Staff, Tx, User }
import ../share/days { Day, day_of, day_text }
import ./access
import ./account
import ./dates
import ./kiln { ListedFiring }
import ./model/firing { Firing, Kiln }
import ./news
import ./pieces { ShownPiece }
import ./state { State }

// A firing, with the pieces to load into it.
pub data Load { firing: ListedFiring, today: Day, shelves: List<ShelfLoad> }

pub data ShelfLoad {
  key owner_id: Text,
  owner_name: Text,
  last_day: Day?,
  pieces: List<ShownPiece>,
}

export query load(staff: Staff, db: State, now: Now, id: Text) -> Load {
  (firing, kiln) = (find(db, id), db.kiln(now))
  Load {
    firing: ListedFiring(id, firing),
    today: kiln.today,
    shelves: to_load(db, staff, firing, kiln),
  }
}

fn to_load(db: State, staff: Staff, firing: Firing, kiln: Kiln) -> List<ShelfLoad> {
  var loads = List<ShelfLoad>()
  for owner_id, shelf in access.all_shelves(db, User.of_staff(staff)) {
    pieces = shelf.load_for(firing, kiln).map(piece => ShownPiece(piece))
    if pieces.is_empty() { continue }
    owner_name = account.name_of(db, owner_id)
    loads.push(ShelfLoad { owner_id, owner_name, last_day: shelf.last_day(), pieces })
  }

  // If the kiln is too small, those who are leaving should be loaded first.
  loads.sorted_by(it => (it.last_day is none, it.owner_name.lower_ascii()))
}

// `seen` has the ids of the pieces that the screen listed, so that one which has been recorded
// since isn't taken to have been in the kiln.
export mutation mark_done(
  staff: Staff,
  edit db: State,
  edit tx: Tx,
  id: Text,
  seen: Seen<List<Text>>,
  left_out: List<Text>,
) {
  (firing, kiln) = (still_planned(db, id), db.kiln(tx.now))
  if firing.day > kiln.today {
    fail calls.invalid("That firing isn't until {day_text(firing.day)}.")
  }

  loads = to_load(db, staff, firing, kiln)
  waiting = loads.flat_map(it => it.pieces.map(piece => piece.id))
  seen.check_unchanged(waiting, "The pieces for this firing have changed. Check the list again.")

  earlier = news.plans_now(db, staff, tx.now)
  fire_shelves(edit db, staff, loads.map(it => it.owner_id), firing, left_out, kiln)
  missed = waiting.filter(piece_id => left_out.has(piece_id))
  db.firings.put(id, Firing { ..firing, status: :done, left_out: missed })
  news.tell_those_affected(edit db, edit tx, staff, earlier, "{title_of(firing)} is done.")
}

fn fire_shelves(
  edit db: State,
  staff: Staff,
  owner_ids: [Text],
  firing: Firing,
  left_out: [Text],
  kiln: Kiln,
) {
  // This only changes shelves, and releases none of them.
  claim identical(db, State { ..old db, shelves: db.shelves })
  claim every id: Text {
    identical(db.shelves.row(id), (old db).shelves.row(id)) or db.has_shelf_in_use(id)
  }

  for owner_id in owner_ids {
    invariant every id: Text {
      identical(db.shelves.row(id), (old db).shelves.row(id)) or db.has_shelf_in_use(id)
    }

    var shelf = access.shelf_in_use(db, User.of_staff(staff), owner_id)
    shelf.fire(firing, left_out, kiln)
    db.save_shelf(owner_id, shelf)
  }
}

// With a `date`, this also posts a firing to take its place.
export mutation cancel(staff: Staff, edit db: State, edit tx: Tx, id: Text, date: time.Date?) {
  firing = still_planned(db, id)
  earlier = news.plans_now(db, staff, tx.now)
  db.firings.put(id, Firing { ..firing, status: :canceled })
  if date is some(later) {
    day = dates.nearby_day(later, db.today(tx.now), "date")
    if day <= firing.day {
      fail calls.invalid("Choose a day after {day_text(firing.day)}.", field: "date")
    }

    kiln.add_firing(edit db, edit tx, Firing { ..firing, day })
  }

  news.tell_those_affected(edit db, edit tx, staff, earlier, "{title_of(firing)} is canceled.")
}

// How a cancellation would move the day for clearing one departing member's shelf.
pub data Delay { key owner_id: Text, owner_name: Text, was: Day?, becomes: Day? }

export query delays_if_canceled(
  staff: Staff,
  db: State,
  now: Now,
  id: Text,
  date: time.Date?,
) -> List<Delay> {
  (firing, before) = (find(db, id), db.kiln(now))
  var after = copy before
  for edit other in after.firings {
    if other == firing { other.status = :canceled }
  }

  if date is some(later) { after.firings.push(Firing { ..firing, day: day_of(later) }) }

  var delays = List<Delay>()
  for owner_id, shelf in access.all_shelves(db, User.of_staff(staff)) {
    if shelf.leaving is none or shelf.plans(before) == shelf.plans(after) { continue }
    (was, becomes) = (shelf.clear_on(before), shelf.clear_on(after))
    delays.push(Delay { owner_id, owner_name: account.name_of(db, owner_id), was, becomes })
  }

  delays
}

fn title_of(firing: Firing) -> Text { "The {firing.kind.noun} on {day_text(firing.day)}" }

fn find(db: State, id: Str) -> Firing {
  db.firings.get(id) else fail calls.not_found("There's no such firing.")
}

fn still_planned(db: State, id: Str) -> Firing {
  firing = find(db, id)
  match firing.status {
    :planned => firing
    :done => fail calls.invalid("That firing has already been marked done.")
    :canceled => fail calls.invalid("That firing has already been canceled.")
  }
}
