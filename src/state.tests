// These tests break each rule in `State.rules` on purpose. The mutations never do, so nothing else
// would notice if a rule were weakened or removed.

// Returns whether the rules let `user_id` make this edit, starting from a State that has one
// firing.
fn is_allowed(user_id: Str, role: Int = 0, make_edit: fn(edit State)) -> Bool {
  var before = State {}
  before.firings.insert("bisque", Firing { kind: :bisque, day: 5 })
  var after = copy before, tx = saved_state.fake_tx(user_id, Moment.epoch(), role)
  make_edit(edit after)
  saved_state.run_rules(before, after, edit tx)
  tx.broken_rule is none  // It's an Error, whose text() is the rule's message, or else its name.
}

test "only staff can set someone else's name" {
  expect is_allowed("ann", current => current.names.put("ann", "Ann"))
  expect not is_allowed("bo", current => current.names.put("ann", "Ann"))
  expect is_allowed("bo", Role.staff.rank(), current => current.names.put("ann", "Ann"))
}

test "only staff run the kiln" {
  firing = Firing { kind: :glaze, day: 9 }
  expect is_allowed("sam", Role.staff.rank(), current => current.firings.put("new", firing))
  expect not is_allowed("ann", current => current.firings.put("new", firing))
}

test "only an admin changes the settings" {
  tokyo = Studio { time_zone: "Asia/Tokyo" }
  expect is_allowed("ada", Role.admin.rank(), current => { current.studio = tokyo })
  expect not is_allowed("sam", Role.staff.rank(), current => { current.studio = tokyo })
}

test "only its owner and staff change a shelf" {
  expect is_allowed("ann", current => current.save_shelf("ann", Shelf {}))
  expect is_allowed("sam", Role.staff.rank(), current => current.save_shelf("ann", Shelf {}))
  expect not is_allowed("bo", current => current.save_shelf("ann", Shelf {}))
}
