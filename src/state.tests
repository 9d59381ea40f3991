// These tests break each rule in `State.rules` on purpose. The mutations never do, so nothing else
// would notice if a rule were weakened or removed.
import ../share/pottery { Description }
import ./model/leaving { Leaving }
import ./model/piece { Fired, Piece, Progress }
import ./model/shelf { PastPiece }
import ./model/studio { Allowance }

fn pot(id: Str, begun_on: Day, progress: Progress) -> Piece {
  Piece { id, description: Description { name: "Pot" }, begun_on, progress }
}

fn leaving_on(last_day: Day) -> Leaving {
  Leaving { last_day, given_on: 0, allowance: Allowance {} }
}

// Ann's last day was day 2, and her mug is waiting for the firing on day 12.
fn anns_shelf() -> Shelf {
  Shelf { leaving: leaving_on(2), pieces: [pot("mug", 1, :raw(1))] }
}

// Returns the name of the rule that stops `user_id` from making this edit on day 10, if one does.
fn broken_rule(user_id: Str, role: Int, shelf: Shelf, make_edit: fn(edit State)) -> Text? {
  var before = State {}
  before.firings.insert("bisque", Firing { kind: :bisque, day: 12 })
  before.firings.insert("canceled", Firing { kind: :glaze, day: 11, status: :canceled })
  before.save_shelf("ann", shelf)
  var after = copy before, tx = saved_state.fake_tx(user_id, Moment.epoch() + 240h, role)
  make_edit(edit after)
  saved_state.run_rules(before, after, edit tx)
  tx.broken_rule.map(error => "{error.text()}")
}

fn is_allowed(user_id: Str, role: Int = 0, make_edit: fn(edit State)) -> Bool {
  broken_rule(user_id, role, anns_shelf(), make_edit) is none
}

test "only staff can set someone else's name" {
  expect is_allowed("ann", current => current.names.put("ann", "Ann"))
  expect not is_allowed("bo", current => current.names.put("ann", "Ann"))
  expect is_allowed("bo", Role.staff.rank(), current => current.names.put("ann", "Ann"))
}

test "only staff run the kiln" {
  firing = Firing { kind: :glaze, day: 9 }
  expect is_allowed("sam", Role.staff.rank(), current => current.firings.put("new", firing))
  expect not is_allowed("ann", current => current.firings.put("new", firing))
}

test "only an admin changes the settings" {
  tokyo = Studio { time_zone: "Asia/Tokyo" }
  expect is_allowed("ada", Role.admin.rank(), current => { current.studio = tokyo })
  expect not is_allowed("sam", Role.staff.rank(), current => { current.studio = tokyo })
}

test "only its owner and staff change a shelf" {
  emptied = Shelf { ..anns_shelf(), pieces: [] }
  expect is_allowed("ann", current => current.save_shelf("ann", emptied))
  expect is_allowed("sam", Role.staff.rank(), current => current.save_shelf("ann", emptied))
  expect not is_allowed("bo", current => current.save_shelf("ann", emptied))
}

// What stops someone from turning Ann's shelf from one of these into the other.
fn objection(user_id: Str, role: Role, was: Shelf, now: Shelf) -> Text? {
  broken_rule(user_id, role.rank(), was, current => current.save_shelf("ann", now))
}

fn with_piece(shelf: Shelf, piece: Piece) -> Shelf {
  Shelf { ..shelf, pieces: shelf.pieces + [piece] }
}

const no_late_days = "a former member can't give themselves days"

test "a former member can't give themselves days" {
  late = with_piece(anns_shelf(), pot("new", 3, :raw(10)))
  expect objection("ann", :member, anns_shelf(), late) is none

  cheat = each(
    Shelf { ..anns_shelf(), leaving: none },
    Shelf { ..anns_shelf(), leaving: leaving_on(3) },
    Shelf { ..anns_shelf(), leaving: Leaving { ..leaving_on(2), given_on: 10 } },
    with_piece(anns_shelf(), pot("new", 2, :raw(10))),
  )
  expect objection("ann", :member, anns_shelf(), cheat) == no_late_days
  expect objection("sam", :staff, anns_shelf(), cheat) is none
}

test "someone is still a member on their last day, and not on the next" {
  expect objection("ann", :member, Shelf { leaving: leaving_on(10) }, Shelf {}) is none
  expect objection("ann", :member, Shelf { leaving: leaving_on(9) }, Shelf {}) == no_late_days
}

// Ann's shelf once the mug has been taken off it.
fn emptied_on(on: Day) -> Shelf {
  past = PastPiece { piece: anns_shelf().pieces[0], outcome: :discarded, on }
  Shelf { ..anns_shelf(), pieces: [], past: [past] }
}

test "a former member can only put back what was taken off today" {
  expect objection("ann", :member, emptied_on(10), anns_shelf()) is none
  expect objection("ann", :member, emptied_on(9), anns_shelf()) == no_late_days
}

test "a firing keeps its date, and is only settled once" {
  (staff, planned) = (Role.staff.rank(), Firing { kind: :bisque, day: 12 })
  expect is_allowed("sam", staff, current => current.firings.put("bisque", Firing {
    ..planned,
    status: :done,
  }))

  moved = each(Firing { ..planned, day: 13 }, Firing { ..planned, kind: :glaze })
  expect not is_allowed("sam", staff, current => current.firings.put("bisque", moved))
  expect not is_allowed("sam", staff, current => current.firings.remove("bisque"))
  expect not is_allowed("sam", staff, current => current.firings.put("canceled", Firing {
    kind: :glaze,
    day: 11,
  }))
}

test "a canceled firing takes no days from anyone" {
  (staff, canceled) = (Role.staff.rank(), Firing { kind: :bisque, day: 12, status: :canceled })
  expect is_allowed("sam", staff, current => current.firings.put("bisque", canceled))

  allowance = each(Allowance { glazing: 4 }, Allowance { collecting: 6 })
  expect not is_allowed("sam", staff, current => {
    current.firings.put("bisque", canceled)
    current.save_shelf("ann", Shelf {
      ..anns_shelf(),
      leaving: Leaving { ..leaving_on(2), allowance },
    })
  })
}

// What stops someone from releasing Ann's shelf when it has just this piece on it.
fn objection_to_release(user_id: Str, role: Role, piece: Piece) -> Text? {
  released = Shelf { leaving: leaving_on(2), released_on: 10 }
  broken_rule(user_id, role.rank(), Shelf { ..anns_shelf(), pieces: [piece] }, current => {
    current.save_shelf("ann", released)
  })
}

test "a shelf is only released by staff, with nothing for the kiln, once its days are over" {
  (fired, fired_later) = (Fired { on: 2, due: 2 }, Fired { on: 3, due: 3 })
  expect objection_to_release("sam", :staff, pot("mug", 1, :finished(fired))) is none
  expect objection_to_release("ann", :member, pot("mug", 1, :finished(fired)))
    == "only staff release a shelf, or open it again"
  expect objection_to_release("sam", :staff, pot("mug", 3, each(:raw(3), :glazed(3, fired))))
    == "no shelf is released while a piece awaits a firing"
  expect objection_to_release("sam", :staff, pot("mug", 1, :finished(fired_later)))
    == "no shelf is released before its owner's days are over"
  expect not is_allowed("sam", Role.staff.rank(), current => current.shelves.remove("ann"))
}

test "nothing is put on a released shelf" {
  released = Shelf { leaving: leaving_on(2), released_on: 9 }
  refilled = Shelf { ..released, pieces: [pot("mug", 1, :raw(10))] }
  expect broken_rule(
    "sam",
    Role.staff.rank(),
    released,
    current => current.save_shelf("ann", refilled),
  ) == "nothing is put on a released shelf"
}

test "only what staff do is reported to a member" {
  update = Private("ann", Update { on: 10, headline: "Hello", lines: [] })
  expect is_allowed("sam", Role.staff.rank(), current => current.updates.put(("ann", "1"), update))
  expect not is_allowed("bo", current => current.updates.put(("ann", "1"), update))
}
