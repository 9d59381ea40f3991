// These tests break each rule in `State.rules` on purpose. The mutations never do, so nothing else
// would notice if a rule were weakened or removed.
import ../share/pottery { Description, FiringKind, FiringStatus }
import ./model/leaving { Leaving, Promise }
import ./model/piece { Fired, Piece, Progress }
import ./model/shelf { PastPiece }
import ./model/studio { Allowance }

fn pot(id: Str, begun_on: Day, progress: Progress) -> Piece {
  Piece { id, description: Description { name: "Pot" }, begun_on, progress }
}

fn leaving_on(last_day: Day) -> Leaving {
  Leaving { last_day, given_on: 0, allowance: Allowance {} }
}

// Ann's last day was day 2, and her mug is waiting for its first firing.
fn anns_shelf() -> Shelf {
  Shelf { leaving: leaving_on(2), pieces: [pot("mug", 1, :raw(1))] }
}

// Returns the name of the rule that stops `user_id` from making this edit on day 10, if one does.
fn broken_rule(
  user_id: Str,
  role: Int,
  shelf: Shelf,
  make_edit: fn(edit State),
  posted: [Firing] = [],
) -> Text? {
  var before = State {}
  for i, firing in posted { before.firings.insert("posted {i}", firing) }
  before.firings.insert("bisque", Firing { kind: :bisque, day: 12 })
  before.firings.insert("today's", Firing { kind: :bisque, day: 10 })
  before.firings.insert("canceled", Firing { kind: :glaze, day: 11, status: :canceled })
  before.firings.insert("done", Firing { kind: :bisque, day: 1, status: :done, left_out: ["jar"] })
  before.firings.insert("done too", Firing { kind: :glaze, day: 1, status: :done })
  before.closures.insert("over", Closure { first: -9, last: -5, posted_on: -9 })
  before.missed_glazing.insert(("cy", "jar", 3), 4)
  before.save_shelf("ann", shelf)
  var after = copy before, tx = saved_state.fake_tx(user_id, Moment.epoch() + 240h, role)
  make_edit(edit after)
  saved_state.run_rules(before, after, edit tx)
  tx.broken_rule.map(error => "{error.text()}")
}

fn is_allowed(user_id: Str, role: Int = 0, make_edit: fn(edit State)) -> Bool {
  broken_rule(user_id, role, anns_shelf(), make_edit) is none
}

test "only staff can set someone else's name" {
  expect is_allowed("ann", current => current.names.put("ann", "Ann"))
  expect not is_allowed("bo", current => current.names.put("ann", "Ann"))
  expect is_allowed("bo", Role.staff.rank(), current => current.names.put("ann", "Ann"))
}

test "only staff run the kiln" {
  firing = Firing { kind: :glaze, day: 9 }
  expect is_allowed("sam", Role.staff.rank(), current => current.firings.put("new", firing))
  expect not is_allowed("ann", current => current.firings.put("new", firing))
}

test "only staff post or call off a closure" {
  holiday = Closure { first: 20, last: 25, posted_on: 10 }
  expect is_allowed("sam", Role.staff.rank(), current => current.closures.put("new", holiday))
  expect not is_allowed("ann", current => current.closures.put("new", holiday))
}

test "only an admin changes the settings" {
  tokyo = Studio { time_zone: "Asia/Tokyo" }
  expect is_allowed("ada", Role.admin.rank(), current => { current.studio = tokyo })
  expect not is_allowed("sam", Role.staff.rank(), current => { current.studio = tokyo })
}

test "only its owner and staff change a shelf" {
  emptied = emptied_on(10)
  expect is_allowed("ann", current => current.save_shelf("ann", emptied))
  expect is_allowed("sam", Role.staff.rank(), current => current.save_shelf("ann", emptied))
  expect not is_allowed("bo", current => current.save_shelf("ann", emptied))
}

// What stops someone from turning Ann's shelf from one of these into the other.
fn objection(user_id: Str, role: Role, was: Shelf, now: Shelf) -> Text? {
  broken_rule(user_id, role.rank(), was, current => current.save_shelf("ann", now))
}

fn with_piece(shelf: Shelf, piece: Piece) -> Shelf {
  Shelf { ..shelf, pieces: shelf.pieces + [piece] }
}

const no_late_days = "a former member can't give themselves days"

test "a former member can't give themselves days" {
  late = with_piece(anns_shelf(), pot("new", 3, :raw(10)))
  expect objection("ann", :member, anns_shelf(), late) is none

  cheat = each(
    Shelf { ..anns_shelf(), leaving: none },
    Shelf { ..anns_shelf(), leaving: leaving_on(3) },
    Shelf { ..anns_shelf(), leaving: Leaving { ..leaving_on(2), given_on: 10 } },
    with_piece(anns_shelf(), pot("new", 2, :raw(10))),
  )
  expect objection("ann", :member, anns_shelf(), cheat) == no_late_days
  expect objection("sam", :staff, anns_shelf(), cheat) is none
}

test "someone is still a member on their last day, and not on the next" {
  expect objection("ann", :member, Shelf { leaving: leaving_on(10) }, Shelf {}) is none
  expect objection("ann", :member, Shelf { leaving: leaving_on(9) }, Shelf {}) == no_late_days
}

// Ann's shelf once the mug has been taken off it.
fn emptied_on(on: Day) -> Shelf {
  past = PastPiece { piece: anns_shelf().pieces[0], outcome: :discarded, on }
  Shelf { ..anns_shelf(), pieces: [], past: [past] }
}

test "a former member can only put back what was taken off today" {
  expect objection("ann", :member, emptied_on(10), anns_shelf()) is none
  expect objection("ann", :member, emptied_on(9), anns_shelf()) == no_late_days
}

const none_later = "an earlier last day makes no deadline later"

test "an earlier last day makes no deadline later" {
  fired = Fired { on: 1, due: 1 }
  was = Shelf { ..mug_at(each(:raw(1), :bisqued(fired), :finished(fired))), leaving: leaving_on(3) }
  expect objection("sam", :staff, was, Shelf { ..was, leaving: leaving_on(2) }) is none
  expect objection("sam", :staff, was, Shelf { ..was, leaving: leaving_on(30) }) is none

  carried_over = Promise { glazing: 17, collecting: 19 }
  restarted = Shelf { ..was, leaving: Leaving { ..leaving_on(2), carried_over } }
  expect objection("sam", :staff, was, restarted) == none_later
}

test "nor does it put off the day for clearing the shelf, or take that away" {
  was = Shelf { leaving: leaving_on(3) }
  added = pot("new", 1, each(:finished(just_now), :glazed(10, just_now)))
  expect objection("sam", :staff, was, with_piece(was, added)) is none
  expect objection("sam", :staff, was, Shelf { leaving: leaving_on(2), pieces: [added] })
    == none_later
}

test "a firing keeps its date, and is only settled once" {
  (staff, planned) = (Role.staff.rank(), Firing { kind: :bisque, day: 12 })
  expect objection_to_firing(Shelf {}, Shelf {}) is none

  moved = each(Firing { ..planned, day: 13 }, Firing { ..planned, kind: :glaze })
  expect not is_allowed("sam", staff, current => current.firings.put("bisque", moved))
  expect not is_allowed("sam", staff, current => current.firings.remove("bisque"))
  expect not is_allowed("sam", staff, current => current.firings.put("canceled", Firing {
    kind: :glaze,
    day: 11,
  }))
}

const takes_no_days = "no change to the kiln takes days from anyone"

test "a canceled firing takes no days from anyone" {
  (staff, canceled) = (Role.staff.rank(), Firing { kind: :bisque, day: 12, status: :canceled })
  expect is_allowed("sam", staff, current => current.firings.put("bisque", canceled))

  allowance = each(Allowance { glazing: 4 }, Allowance { collecting: 6 })
  expect broken_rule("sam", staff, anns_shelf(), current => {
    current.firings.put("bisque", canceled)
    if each(false, true) {
      current.firings.put("moved", Firing { kind: :bisque, day: 15 })
    }

    current.save_shelf("ann", Shelf {
      ..anns_shelf(),
      leaving: Leaving { ..leaving_on(2), allowance },
    })
  }) == takes_no_days
}

test "a firing that's done takes no days from a piece that it took, or left out" {
  raw = Shelf { ..mug_at(:raw(1)), leaving: leaving_on(30) }
  expect objection_to_firing(raw, raw, left_out: ["mug"]) is none
  expect objection_to_firing(raw, raw) == takes_no_days

  fired = Shelf { ..mug_at(:bisqued(just_now)), leaving: leaving_on(30) }
  expect objection_to_firing(raw, fired) is none
  expect objection_to_firing(raw, Shelf { ..fired, leaving: leaving_on(29) }) == takes_no_days
}

// What stops someone from releasing Ann's shelf when it has just this piece on it.
fn objection_to_release(user_id: Str, role: Role, piece: Piece) -> Text? {
  released = Shelf { leaving: leaving_on(2), released_on: 10 }
  broken_rule(user_id, role.rank(), Shelf { ..anns_shelf(), pieces: [piece] }, current => {
    current.save_shelf("ann", released)
  })
}

test "a shelf is only released by staff, with nothing for the kiln, once its days are over" {
  (fired, fired_later) = (Fired { on: 2, due: 2 }, Fired { on: 3, due: 3 })
  expect objection_to_release("sam", :staff, pot("mug", 1, :finished(fired))) is none
  expect objection_to_release("ann", :member, pot("mug", 1, :finished(fired)))
    == "only staff release a shelf, or open it again"
  expect objection_to_release("sam", :staff, pot("mug", 3, each(:raw(3), :glazed(3, fired))))
    == "no shelf is released while a piece awaits a firing"
  expect objection_to_release("sam", :staff, pot("mug", 1, :finished(fired_later)))
    == "no shelf is released before its owner's days are over"
  expect broken_rule("sam", Role.staff.rank(), anns_shelf(), it => it.shelves.remove("ann"))
    == "no shelf is released while a piece awaits a firing"
}

test "nothing is put on a released shelf" {
  released = Shelf { leaving: leaving_on(2), released_on: 9 }
  refilled = Shelf { ..released, pieces: [pot("mug", 1, :raw(10))] }
  expect broken_rule(
    "sam",
    Role.staff.rank(),
    released,
    current => current.save_shelf("ann", refilled),
  ) == "nothing is put on a released shelf"
}

// ## Updates and their mail

const the_server = ""  // Its own changes are made for no user.

test "a member is only told of what staff do, and of missed glazing" {
  update = Private("ann", Update { on: 10, headline: "Hello", lines: [] })
  expect is_allowed("sam", Role.staff.rank(), current => current.updates.put(("ann", "1"), update))
  expect not is_allowed(
    each("bo", the_server),
    current => current.updates.put(("ann", "1"), update),
  )

  (user_id, missed_by) = (each(the_server, "ann", "bo"), each("ann", "bo"))
  expect is_allowed(user_id, current => {
    current.updates.put(("ann", "1"), update)
    current.missed_glazing.put((missed_by, "mug", 9), 10)
  }) == (user_id == the_server and missed_by == "ann")
}

test "a member can't change what's waiting to be mailed" {
  update = Private("ann", Update { on: 10, headline: "Hello", lines: [] })
  expect is_allowed("sam", Role.staff.rank(), current => current.outbox.put(("ann", "1"), update))
  expect is_allowed(the_server, current => current.outbox.put(("ann", "1"), update))
  expect not is_allowed("ann", current => current.outbox.put(("ann", "1"), update))
}

test "only the server records missed glazing" {
  expect is_allowed(the_server, current => current.missed_glazing.put(("ann", "mug", 9), 10))
  expect not is_allowed("ann", current => current.missed_glazing.put(("ann", "mug", 9), 10))
  expect not is_allowed(
    "sam",
    Role.staff.rank(),
    it => it.missed_glazing.put(("ann", "mug", 9), 10),
  )
}

test "only staff remove a record of missed glazing" {
  expect is_allowed("sam", Role.staff.rank(), it => it.missed_glazing.remove(("cy", "jar", 3)))
  expect not is_allowed(each("cy", the_server), it => it.missed_glazing.remove(("cy", "jar", 3)))
}

// ## Opening days and closures

fn objection_to_calendar(make_edit: fn(edit State)) -> Text? {
  shelf = Shelf { ..mug_at(:finished(just_now)), leaving: leaving_on(30) }
  broken_rule("ada", Role.admin.rank(), shelf, make_edit)
}

fn objection_to_closure(first: Day, last: Day, posted_on: Day = 10, id: Str = "new") -> Text? {
  objection_to_calendar(it => it.closures.put(id, Closure { first, last, posted_on }))
}

test "a day that has passed stays open or closed" {
  stays = "a day that has passed stays open or closed"
  expect objection_to_calendar(it => it.studio.open_on([:monday], 10)) is none
  expect objection_to_calendar(it => it.studio.open_on([:monday], 9)) == stays
  expect objection_to_closure(10, 12) is none and objection_to_closure(9, 12) == stays
  expect objection_to_closure(-9, each(-6, 10), posted_on: -9, id: "over") == stays
  expect objection_to_calendar(it => it.closures.remove("over")) == stays
}

test "no two closures overlap" {
  expect objection_to_calendar(it => {
    it.closures.put("one", Closure { first: 12, last: 15, posted_on: 10 })
    it.closures.put("other", Closure { first: 15, last: 18, posted_on: 10 })
  }) == "no two closures overlap"
}

test "a new closure takes nothing from anyone, as it would if it were dated before their notice" {
  expect objection_to_closure(12, 15, posted_on: 0) is none
  expect objection_to_closure(12, 15, posted_on: -1) == "a new closure takes nothing from anyone"
}

// ## Each piece's stage

const skips_no_step = "a piece keeps its start date, and skips no step"
const moves_its_load = "a firing moves on just the pieces that were in it"
const earlier = Fired { on: 2, due: 2 }
const just_now = Fired { on: 10, due: 10 }

fn mug_at(progress: Progress, begun_on: Day = 1) -> Shelf {
  Shelf { pieces: [pot("mug", begun_on, progress)] }
}

test "without a firing, a piece can only be marked glazed today, or unglazed" {
  stages: List<Progress> = [
    :raw(1), :raw(10), :bisqued(earlier), :bisqued(just_now), :glazed(3, earlier),
    :glazed(10, earlier), :finished(earlier), :finished(just_now),
  ]
  var allowed = List<(Int, Int)>()
  for i, was in stages {
    for j, now in stages {
      refusal = objection("sam", :staff, mug_at(was), mug_at(now))
      expect refusal is none or refusal == skips_no_step
      if refusal is none and i != j { allowed.push((i, j)) }
    }
  }

  expect allowed == [(2, 5), (4, 2), (5, 2)]
}

test "a piece keeps its start date, even while it's off the shelf" {
  expect objection("sam", :staff, mug_at(:raw(10)), mug_at(:raw(10), each(0, 2))) == skips_no_step

  altered = each(pot("mug", 0, :raw(1)), pot("mug", 1, :raw(10)), pot("mug", 1, :bisqued(just_now)))
  put_back = Shelf { ..anns_shelf(), pieces: [altered] }
  expect objection("sam", :staff, emptied_on(10), put_back) == skips_no_step

  var taken_off = emptied_on(10)
  taken_off.past[0].piece = altered
  expect objection("sam", :staff, each(anns_shelf(), emptied_on(10)), taken_off) == skips_no_step
}

// What stops staff from putting back a piece that was taken off at one stage, at the other.
fn objection_to_return(id: Str, was: Progress, now: Progress) -> Text? {
  past = PastPiece { piece: pot(id, 0, was), outcome: :collected, on: 1 }
  objection("sam", :staff, Shelf { past: [past] }, Shelf { pieces: [pot(id, 0, now)] })
}

test "a piece that's put back begins its wait again just if it was away for a firing" {
  // Both kinds of firing were done on day 1, and the bisque firing left out the jar.
  long_ago = Fired { on: 0, due: 0 }
  stages: List<Progress> = [
    :raw(0),
    :raw(1),
    :raw(10),
    :glazed(0, long_ago),
    :glazed(10, long_ago),
    :glazed(10, just_now),
    :bisqued(long_ago),
  ]
  for i, becomes in [2, 1, 2, 4, 4, 5, 6] {
    for j, now in stages {
      expect (objection_to_return("mug", stages[i], now) is none) == (j == becomes)
    }
  }

  expect objection_to_return("jar", :raw(0), :raw(0)) is none
  expect objection_to_return("jar", :raw(0), :raw(10)) == skips_no_step
}

test "a firing that isn't marked done is missed just by being away for all of its day" {
  (status, kind) = (each(FiringStatus.planned, :canceled), each(FiringKind.bisque, :glaze))
  (day, since) = (each(5, 6, 9, 10), each(4, 10))
  was = Shelf { past: [PastPiece { piece: pot("mug", 1, :raw(4)), outcome: :collected, on: 5 }] }
  refusal = broken_rule(
    "sam",
    Role.staff.rank(),
    was,
    it => it.save_shelf("ann", mug_at(:raw(since))),
    posted: [Firing { kind, day, status }],
  )
  is_missed = status is :planned and kind is :bisque and day is 6 | 9
  expect refusal == if is_missed == (since == 10) { none } else { skips_no_step }
}

test "a piece only leaves its shelf by being listed as having left today" {
  expect objection("sam", :staff, anns_shelf(), emptied_on(10)) is none
  slip = each(emptied_on(9), Shelf { ..anns_shelf(), pieces: [] })
  expect objection("sam", :staff, anns_shelf(), slip) == skips_no_step
  expect objection("sam", :staff, emptied_on(9), emptied_on(10)) == skips_no_step
  expect broken_rule("sam", Role.staff.rank(), mug_at(:finished(earlier)), current => {
    current.shelves.remove("ann")
  }) == skips_no_step
}

test "no piece is listed twice" {
  was = each(anns_shelf(), emptied_on(10))
  doubled = with_piece(was, anns_shelf().pieces[0])
  expect objection("ann", :member, was, doubled) == "no piece is listed twice"
}

test "a new piece has been begun, and didn't reach its stage before today" {
  expect objection("ann", :member, Shelf {}, mug_at(:glazed(10, just_now), begun_on: 10)) is none
  slip = each(
    mug_at(:raw(10), begun_on: 11),
    mug_at(:raw(9)),
    mug_at(:glazed(9, just_now)),
    mug_at(:finished(Fired { on: 10, due: 9 })),
  )
  expect objection("ann", :member, Shelf {}, slip) == skips_no_step
}

// What stops staff from marking a bisque firing done, while Ann's shelf changes like this.
fn objection_to_firing(
  was: Shelf,
  now: Shelf,
  left_out: List<Text> = [],
  id: Str = "today's",
) -> Text? {
  broken_rule("sam", Role.staff.rank(), was, current => {
    _ = current.firings.update(id, it => { it = Firing { ..it, status: :done, left_out } })
    current.save_shelf("ann", now)
  })
}

test "a firing moves on each piece that was in it, by one stage" {
  (raw, fired) = (mug_at(:raw(each(1, 10))), mug_at(:bisqued(just_now)))
  expect objection_to_firing(raw, fired) is none
  slip = each(
    copy raw,
    Shelf {},
    mug_at(:finished(just_now)),
    mug_at(:bisqued(earlier)),
    mug_at(:bisqued(Fired { on: 10, due: 9 })),
    mug_at(:bisqued(just_now), begun_on: 0),
    Shelf { ..fired, leaving: leaving_on(20) },
  )
  expect objection_to_firing(raw, slip) == moves_its_load
}

test "a firing leaves alone a piece that was left out, came too late or needs the other kind" {
  (raw, late, glazed) = (mug_at(:raw(1)), mug_at(:raw(11)), mug_at(:glazed(3, earlier)))
  expect objection_to_firing(raw, raw, left_out: ["mug"]) is none
  expect objection_to_firing(raw, mug_at(:bisqued(just_now)), left_out: ["mug"]) == moves_its_load
  expect objection_to_firing(late, late) is none
  expect objection_to_firing(late, mug_at(:bisqued(just_now))) == moves_its_load
  expect objection_to_firing(glazed, glazed) is none
  expect objection_to_firing(glazed, mug_at(:finished(just_now))) == moves_its_load
}

test "a firing isn't done before its day" {
  expect objection_to_firing(Shelf {}, Shelf {}, id: "bisque") == moves_its_load
}
