// These tests break each rule in `State.rules` on purpose. The mutations never do, so nothing else
// would notice if a rule were weakened or removed.
import ../share/pottery { Description }
import ./model/leaving { Leaving }
import ./model/piece { Piece, Progress }
import ./model/studio { Allowance }

fn pot(id: Str, begun_on: Day, progress: Progress) -> Piece {
  Piece { id, description: Description { name: "Pot" }, begun_on, progress }
}

fn leaving_on(last_day: Day) -> Leaving {
  Leaving { last_day, given_on: 0, allowance: Allowance {} }
}

// Ann's last day was day 2, and her mug is waiting for the firing on day 12.
fn anns_shelf() -> Shelf {
  Shelf { leaving: leaving_on(2), pieces: [pot("mug", 1, :raw(1))] }
}

// Returns whether the rules let `user_id` make this edit on day 10.
fn is_allowed(
  user_id: Str,
  role: Int = 0,
  shelf: Shelf = anns_shelf(),
  make_edit: fn(edit State),
) -> Bool {
  var before = State {}
  before.firings.insert("bisque", Firing { kind: :bisque, day: 12 })
  before.firings.insert("canceled", Firing { kind: :glaze, day: 11, status: :canceled })
  before.save_shelf("ann", shelf)
  var after = copy before, tx = saved_state.fake_tx(user_id, Moment.epoch() + 240h, role)
  make_edit(edit after)
  saved_state.run_rules(before, after, edit tx)
  tx.broken_rule is none
}

test "only staff can set someone else's name" {
  expect is_allowed("ann", current => current.names.put("ann", "Ann"))
  expect not is_allowed("bo", current => current.names.put("ann", "Ann"))
  expect is_allowed("bo", Role.staff.rank(), current => current.names.put("ann", "Ann"))
}

test "only staff run the kiln" {
  firing = Firing { kind: :glaze, day: 9 }
  expect is_allowed("sam", Role.staff.rank(), current => current.firings.put("new", firing))
  expect not is_allowed("ann", current => current.firings.put("new", firing))
}

test "only an admin changes the settings" {
  tokyo = Studio { time_zone: "Asia/Tokyo" }
  expect is_allowed("ada", Role.admin.rank(), current => { current.studio = tokyo })
  expect not is_allowed("sam", Role.staff.rank(), current => { current.studio = tokyo })
}

test "only its owner and staff change a shelf" {
  emptied = Shelf { ..anns_shelf(), pieces: [] }
  expect is_allowed("ann", current => current.save_shelf("ann", emptied))
  expect is_allowed("sam", Role.staff.rank(), current => current.save_shelf("ann", emptied))
  expect not is_allowed("bo", current => current.save_shelf("ann", emptied))
}

test "a former member can't give themselves days" {
  late = Shelf { ..anns_shelf(), pieces: [pot("new", 3, :raw(10))] }
  expect is_allowed("ann", current => current.save_shelf("ann", late))

  cheat = each(
    Shelf { ..anns_shelf(), leaving: none },
    Shelf { ..anns_shelf(), leaving: leaving_on(3) },
    Shelf { ..anns_shelf(), pieces: [pot("new", 2, :raw(10))] },
  )
  expect not is_allowed("ann", current => current.save_shelf("ann", cheat))
  expect is_allowed("sam", Role.staff.rank(), current => current.save_shelf("ann", cheat))
}

test "a firing keeps its date, and is only settled once" {
  (staff, planned) = (Role.staff.rank(), Firing { kind: :bisque, day: 12 })
  expect is_allowed("sam", staff, current => current.firings.put("bisque", Firing {
    ..planned,
    status: :done,
  }))

  moved = each(Firing { ..planned, day: 13 }, Firing { ..planned, kind: :glaze })
  expect not is_allowed("sam", staff, current => current.firings.put("bisque", moved))
  expect not is_allowed("sam", staff, current => current.firings.remove("bisque"))
  expect not is_allowed("sam", staff, current => current.firings.put("canceled", Firing {
    kind: :glaze,
    day: 11,
  }))
}

test "a canceled firing takes no days from anyone" {
  (staff, canceled) = (Role.staff.rank(), Firing { kind: :bisque, day: 12, status: :canceled })
  expect is_allowed("sam", staff, current => current.firings.put("bisque", canceled))

  allowance = each(Allowance { glazing: 4 }, Allowance { collecting: 6 })
  expect not is_allowed("sam", staff, current => {
    current.firings.put("bisque", canceled)
    current.save_shelf("ann", Shelf {
      ..anns_shelf(),
      leaving: Leaving { ..leaving_on(2), allowance },
    })
  })
}
