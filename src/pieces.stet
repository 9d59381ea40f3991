// What a member does with their pieces. Staff can do the same for them.
import calls { Edit, Seen }
import time
import server/backend { Tx, User }
import ../share/days { day_text }
import ../share/pottery { Description, Outcome, Stage }
import ./access
import ./dates
import ./model/changes
import ./model/firing { Diary }
import ./model/piece { Piece, progress_at }
import ./model/planner { plan_for }
import ./model/shelf { Shelf, max_pieces }
import ./model/wording
import ./news
import ./state { State }

pub type HowMany = Int where 1 <= it <= 20, "Choose from 1 to 20."

// A piece as someone saw it when they decided to take it off the shelf.
pub data ShownPiece { id: Text, description: Description, stage: Stage }

pub fn ShownPiece.new(piece: Piece) -> ShownPiece {
  ShownPiece { id: piece.id, description: piece.description, stage: piece.stage() }
}

export mutation record(
  user: User,
  edit db: State,
  edit tx: Tx,
  owner_id: Text,
  description: Description,
  stage: Stage,
  begun: time.Date,
) -> Text {
  claim if succeeds and (old db).diary((old tx).now) returns diary {
    only_edits_pieces(old db, db, user, owner_id, diary)
  }

  var shelf = access.shelf_in_use(db, user, owner_id)
  today = db.today(tx.now)
  begun_on = dates.nearby_day(begun, today, "begun")
  if begun_on > today {
    fail calls.invalid("Record a piece once you've begun it.", field: "begun")
  }

  access.check_may_record(user, shelf, begun_on, today)
  check_has_room(shelf)
  id = tx.new_id()
  shelf.add(Piece { id, description, begun_on, progress: progress_at(stage, today) })
  db.save_shelf(owner_id, shelf)
  id
}

// This takes an id and not a `Seen`, since the new pieces are like the original as it's now saved.
export mutation add_like(
  user: User,
  edit db: State,
  edit tx: Tx,
  owner_id: Text,
  id: Text,
  count: HowMany,
) {
  claim if succeeds and (old db).diary((old tx).now) returns diary {
    only_edits_pieces(old db, db, user, owner_id, diary)
  }

  // All of them are added or none is, they fit, and nobody is told.
  spec was = (old db).shelf_of(owner_id)
  claim if fails { identical(db, old db) }
  claim if succeeds and (old db).today((old tx).now) returns day {
    any piece in was.pieces {
      piece.id == id and changes.only_adds_like(was, db.shelf_of(owner_id), piece, count, day)
    }
  }

  claim if succeeds { db.shelf_of(owner_id).pieces.size <= 200 }
  claim identical(db, State { ..old db, shelves: db.shelves }) and news.tell never called

  // No piece that was on a shelf changes, and nor does its plan.
  claim every other: Text { keeps_pieces(old db, db, other, (old tx).now) }

  var shelf = access.shelf_in_use(db, user, owner_id)
  (original, today) = (copy shelf.pieces[position_of(shelf, id)], db.today(tx.now))
  access.check_may_add_like(user, shelf, original, today)

  // A new time zone can put the studio's day back.
  if original.begun_on > today {
    fail calls.invalid(
      "That piece's start date, {day_text(original.begun_on, today)}, hasn't come yet in the studio's time zone. Add more then."
    )
  }

  check_would_fit(shelf, count)
  shelf.add_like(original, List.filled_by(count, _ => tx.new_id()), today)
  db.save_shelf(owner_id, shelf)
}

export mutation describe(
  user: User,
  edit db: State,
  owner_id: Text,
  id: Text,
  change: Edit<Description>,
) -> Description {
  var shelf = access.shelf_in_use(db, user, owner_id)
  position = position_of(shelf, id)
  description = change.over(shelf.pieces[position].description)
  shelf.describe(position, description)
  db.save_shelf(owner_id, shelf)
  description
}

export mutation mark_glazed(user: User, edit db: State, edit tx: Tx, owner_id: Text, id: Text) {
  claim if succeeds {
    only_edits_pieces(old db, db, user, owner_id, (old db).diary((old tx).now))
  }

  var shelf = access.shelf_in_use(db, user, owner_id)
  (position, diary) = (position_of(shelf, id), db.diary(tx.now))
  fired = match shelf.pieces[position].progress {
    :raw(_) => fail calls.invalid("That piece hasn't had its first firing yet.")
    :bisqued(bisque) => copy bisque
    else => fail calls.invalid("That piece is already glazed.")
  }

  if not access.may_mark_glazed(user, plan_for(shelf.pieces[position], shelf.leaving, diary)) {
    fail calls.forbidden("That piece has no glazing days left. If you did glaze it, tell staff.")
  }

  shelf.set_progress(position, :glazed(diary.today, fired))
  db.save_shelf(owner_id, shelf)
}

// For a piece that was marked glazed by mistake.
export mutation mark_unglazed(user: User, edit db: State, edit tx: Tx, owner_id: Text, id: Text) {
  claim if succeeds {
    only_edits_pieces(old db, db, user, owner_id, (old db).diary((old tx).now))
  }

  var shelf = access.shelf_in_use(db, user, owner_id)
  position = position_of(shelf, id)
  fired = match shelf.pieces[position].progress {
    :glazed(_, bisque) => copy bisque
    :finished(_) => fail calls.invalid("That piece has already had its second firing.")
    else => fail calls.invalid("That piece isn't marked glazed.")
  }

  shelf.set_progress(position, :bisqued(fired))

  // Its days for collecting it unglazed may have passed too, while it waited for the kiln.
  if plan_for(shelf.pieces[position], shelf.leaving, db.diary(tx.now)).glazing is :missed {
    fail calls.invalid("Its glazing days are over, so it will be fired as it is.")
  }

  db.save_shelf(owner_id, shelf)
}

export mutation take_off(
  user: User,
  edit db: State,
  edit tx: Tx,
  owner_id: Text,
  seen: Seen<ShownPiece>,
  outcome: Outcome,
) {
  claim if succeeds and (old db).diary((old tx).now) returns diary {
    only_edits_pieces(old db, db, user, owner_id, diary)
  }

  var shelf = access.shelf_in_use(db, user, owner_id)
  if outcome is :left_behind {
    fail calls.invalid("A piece is only left behind when its shelf is released.")
  }

  position = position_of(shelf, seen.value.id)
  seen.check_unchanged(ShownPiece(shelf.pieces[position]))
  shelf.take_off(position, outcome, db.today(tx.now))
  db.save_shelf(owner_id, shelf)
  line = "{seen.value.description.name}: {outcome.title.lower_ascii()}."
  news.tell(edit db, edit tx, owner_id, "Staff took a piece off your shelf.", [line])
}

export mutation put_back(user: User, edit db: State, edit tx: Tx, owner_id: Text, id: Text) {
  claim if succeeds {
    only_edits_pieces(old db, db, user, owner_id, (old db).diary((old tx).now))
  }

  var shelf = access.shelf_in_use(db, user, owner_id)
  position = shelf.past.find_where(it => it.piece.id == id)
    else fail calls.not_found("That piece isn't among those that left the shelf.")
  diary = db.diary(tx.now)
  if not access.may_put_back(user, shelf, shelf.past[position], diary.today) {
    fail calls.forbidden("Your membership has ended, so ask staff to put that piece back.")
  }

  check_has_room(shelf)
  shelf.put_back(position, diary)
  db.save_shelf(owner_id, shelf)
  piece = shelf.pieces[position_of(shelf, id)]
  headline = "Staff put {piece.description.name} back on your shelf."
  news.tell(edit db, edit tx, owner_id, headline, wording.plan_of(piece, shelf, diary))
}

// All that the proofs of `State.rules` need to know of a mutation that edits a shelf's pieces.
spec fn only_edits_pieces(
  before: State,
  after: State,
  user: User,
  owner_id: Str,
  diary: Diary,
) -> Bool {
  (was, now) = (before.shelf_of(owner_id), after.shelf_of(owner_id))
  after.only_saves_shelf(before, owner_id)
    and was.released_on is none
    and now.released_on is none
    and changes.keeps_history(was, now, diary)
    and (access.is_staff(user)
      or (user.id == owner_id and changes.gains_no_late_days(was, now, diary.today)))
}

spec fn keeps_pieces(before: State, after: State, owner_id: Str, at: Moment) -> Bool {
  (was, now) = (before.shelf_of(owner_id), after.shelf_of(owner_id))
  now.pieces.size >= was.pieces.size and every i, piece in was.pieces {
    now.pieces[i] == piece
      and plan_for(now.pieces[i], now.leaving, after.diary(at))
        == plan_for(piece, was.leaving, before.diary(at))
  }
}

fn position_of(shelf: Shelf, id: Str) -> Int {
  shelf.pieces.find_where(piece => piece.id == id)
    else fail calls.not_found("That piece is no longer on the shelf.")
}

fn check_has_room(shelf: Shelf) {
  if shelf.room() < 1 {
    fail calls.invalid("A shelf holds {max_pieces} pieces. Take some off it first.")
  }
}

fn check_would_fit(shelf: Shelf, count: HowMany) {
  room = shelf.room()
  if room < count {
    fitting = if room > 0 { "only {room} more" } else { "no more" }
    fail calls.invalid(
      "A shelf holds {max_pieces} pieces, so {fitting} would fit. None were added."
    )
  }
}
