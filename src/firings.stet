// What staff do with a firing that has been posted: load it and mark it done, or cancel it.
import calls { Seen }
import time
import server/backend { Now, Staff, Tx, User }
import ../share/days { Day, day_text }
import ./access
import ./account
import ./dates
import ./kiln { ListedFiring }
import ./model/changes { is_fired, waits_for }
import ./model/firing { Diary, Firing }
import ./model/shelf { Shelf }
import ./news
import ./pieces { ShownPiece }
import ./state { State }

// A firing, with the pieces to load into it.
pub data Load { firing: ListedFiring, today: Day, shelves: List<ShelfLoad> }

pub data ShelfLoad {
  key owner_id: Text,
  owner_name: Text,
  last_day: Day?,
  pieces: List<ShownPiece>,
}

export query load(staff: Staff, db: State, now: Now, id: Text) -> Load {
  (firing, diary) = (find(db, id), db.diary(now))
  Load {
    firing: ListedFiring(id, firing),
    today: diary.today,
    shelves: to_load(db, staff, firing, diary),
  }
}

fn to_load(db: State, staff: Staff, firing: Firing, diary: Diary) -> List<ShelfLoad> {
  // Once a firing's day has come, staff are shown every piece that's waiting for it.
  spec is_due = firing.status is :planned and firing.day <= diary.today
  claim if succeeds and is_due {
    every id: Text { lists_waiting(result, id, db.shelf_of(id), firing) }
  }

  var loads = List<ShelfLoad>()
  shelves = access.all_shelves(db, User.of_staff(staff))
  for owner_id, shelf in shelves {
    invariant if is_due {
      every id, held in shelves { _rest.has(id) or lists_waiting(loads, id, held, firing) }
    }

    pieces = shelf.load_for(firing, diary).map(piece => ShownPiece(piece))
    if pieces.is_empty() { continue }
    owner_name = account.name_of(db, owner_id)
    loads.push(ShelfLoad { owner_id, owner_name, last_day: shelf.last_day(), pieces })
  }

  // If the kiln is too small, those who are leaving should be loaded first.
  loads.sorted_by(it => (it.last_day is none, it.owner_name.lower_ascii()))
}

spec fn lists_waiting(loads: [ShelfLoad], owner_id: Str, shelf: Shelf, firing: Firing) -> Bool {
  every piece in shelf.pieces {
    if waits_for(piece, firing) {
      any load in loads {
        load.owner_id == owner_id and any it in load.pieces { it.id == piece.id }
      }
    }
  }
}

// `seen` has the ids of the pieces that the screen listed, so that one which has been recorded
// since isn't taken to have been in the kiln.
export mutation mark_done(
  staff: Staff,
  edit db: State,
  edit tx: Tx,
  id: Text,
  seen: Seen<List<Text>>,
  left_out: List<Text>,
) {
  claim if succeeds {
    state.only_fires(old db, db, id, (old db).diary((old tx).now))
  }

  claim if succeeds {
    db.firings.row(id) is some(done) and leaves_out_just(left_out, old db, done)
  }

  claim if succeeds { keeps_shelves_in_use(old db, db) }

  (firing, diary) = (still_planned(db, id), db.diary(tx.now))
  if firing.day > diary.today {
    fail calls.invalid("That firing isn't until {day_text(firing.day, diary.today)}.")
  }

  loads = to_load(db, staff, firing, diary)
  waiting = loads.flat_map(it => it.pieces.map(piece => piece.id))
  prove every owner_id: Text {
    every piece in db.shelf_of(owner_id).pieces {
      if waits_for(piece, firing) { waiting.has(piece.id) }
    }
  }

  seen.check_unchanged(waiting, "The pieces for this firing have changed. Check the list again.")

  earlier = news.plans_now(db, staff, tx.now)
  missed = waiting.filter(piece_id => left_out.has(piece_id))
  fire_shelves(edit db, staff, loads.map(it => it.owner_id), firing, missed, diary)
  db.firings.put(id, Firing { ..firing, status: :done, left_out: missed })
  headline = "{title_of(firing, diary.today)} is done."
  news.tell_those_affected(edit db, edit tx, staff, earlier, headline)
}

spec fn keeps_shelves_in_use(before: State, after: State) -> Bool {
  every id: Text {
    identical(after.shelves.row(id), before.shelves.row(id))
      or (after.shelves.row(id) is not none and after.shelf_of(id).released_on is none)
  }
}

// Of the pieces that were waiting for the firing, it left out the `unticked` ones and no others.
spec fn leaves_out_just(unticked: [Text], db: State, firing: Firing) -> Bool {
  every owner_id: Text {
    every piece in db.shelf_of(owner_id).pieces {
      if waits_for(piece, firing) { firing.left_out.has(piece.id) == unticked.has(piece.id) }
    }
  }
}

fn fire_shelves(
  edit db: State,
  staff: Staff,
  owner_ids: [Text],
  firing: Firing,
  left_out: [Text],
  diary: Diary,
) {
  proved require firing.status is :planned
  proved require every id: Text {
    owner_ids.has(id) or not (any piece in db.shelf_of(id).pieces { waits_for(piece, firing) })
  }

  claim identical(db, State { ..old db, shelves: db.shelves })
  claim keeps_shelves_in_use(old db, db)
  claim if succeeds {
    every id: Text {
      is_fired((old db).shelf_of(id), db.shelf_of(id), firing, left_out, diary)
    }
  }

  for done, owner_id in owner_ids {
    invariant keeps_shelves_in_use(old db, db)
    invariant every id: Text {
      if owner_ids[..done].has(id) {
        is_fired((old db).shelf_of(id), db.shelf_of(id), firing, left_out, diary)
      } else {
        identical(db.shelves.row(id), (old db).shelves.row(id))
      }
    }

    var shelf = access.shelf_in_use(db, User.of_staff(staff), owner_id)
    shelf.fire(firing, left_out, diary)
    db.save_shelf(owner_id, shelf)
  }
}

// With a `date`, this also posts a firing to take its place.
export mutation cancel(staff: Staff, edit db: State, edit tx: Tx, id: Text, date: time.Date?) {
  (firing, today) = (still_planned(db, id), db.today(tx.now))
  earlier = news.plans_now(db, staff, tx.now)
  db.firings.put(id, Firing { ..firing, status: :canceled })
  if date is some(later) {
    kiln.add_firing(edit db, edit tx, moved_to(later, firing, today))
  }

  headline = "{title_of(firing, today)} is canceled."
  news.tell_those_affected(edit db, edit tx, staff, earlier, headline)
}

fn moved_to(date: time.Date, firing: Firing, today: Day) -> Firing {
  day = dates.nearby_day(date, today, "date")
  if day <= firing.day {
    fail calls.invalid("Choose a day after {day_text(firing.day, today)}.", field: "date")
  }

  Firing { ..firing, day }
}

// How a cancellation would move the day for clearing one departing member's shelf.
pub data Delay { key owner_id: Text, owner_name: Text, was: Day?, becomes: Day? }

export query delays_if_canceled(
  staff: Staff,
  db: State,
  now: Now,
  id: Text,
  date: time.Date?,
) -> List<Delay> {
  (firing, before) = (still_planned(db, id), db.diary(now))
  var after = copy before
  for edit other in after.firings {
    if other == firing { other.status = :canceled }
  }

  if date is some(later) {
    moved = moved_to(later, firing, before.today)
    kiln.check_may_post(db, moved, before.today)
    after.firings.push(moved)
  }

  var delays = List<Delay>()
  for owner_id, shelf in access.all_shelves(db, User.of_staff(staff)) {
    if shelf.leaving is none or shelf.plans(before) == shelf.plans(after) { continue }
    (was, becomes) = (shelf.clear_on(before), shelf.clear_on(after))
    delays.push(Delay { owner_id, owner_name: account.name_of(db, owner_id), was, becomes })
  }

  delays
}

fn title_of(firing: Firing, today: Day) -> Text {
  "The {firing.kind.noun} on {day_text(firing.day, today)}"
}

fn find(db: State, id: Str) -> Firing {
  db.firings.get(id) else fail calls.not_found("There's no such firing.")
}

fn still_planned(db: State, id: Str) -> Firing {
  firing = find(db, id)
  match firing.status {
    :planned => firing
    :done => fail calls.invalid("That firing has already been marked done.")
    :canceled => fail calls.invalid("That firing has already been canceled.")
  }
}
