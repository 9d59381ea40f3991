// The longer tests that `State.rules` puts to each change. They're written apart from the code that
// makes the changes, so that one slip can't get into both.
part of state

// A shelf that has no row is empty.
fn opened(row: Private<Shelf>?) -> Shelf {
  stored = row else return Shelf {}
  stored.read(private_rows.read_as(stored.owner)) else panic("an owner can read their row")
}

// ## A departing member's days

fn firings_are_final(before: State, after: State) -> Bool {
  after.firings.all_changes(before.firings, (_, old_firing, new_firing) => {
    posted = old_firing else return true
    posted.status is :planned and new_firing?.kind == posted.kind and new_firing?.day == posted.day
  })
}

fn canceling_keeps_days(before: State, after: State, now: Moment) -> Bool {
  cancels_none =
    after.firings.all_changes(before.firings, (_, _, firing) => firing?.status != :canceled)
  if cancels_none { return true }

  (old_kiln, new_kiln) = (before.kiln(now), after.kiln(now))
  before.shelves.all().keys().all(id => {
    keeps_days(opened(before.shelves.get(id)), old_kiln, opened(after.shelves.get(id)), new_kiln)
  })
}

// Every piece is still there, with at least as many days for glazing and for collecting.
fn keeps_days(old_shelf: Shelf, old_kiln: Kiln, new_shelf: Shelf, new_kiln: Kiln) -> Bool {
  if old_shelf.leaving is none { return true }
  old_shelf.pieces.all(piece => {
    kept = new_shelf.pieces.first_where(other => other.id == piece.id) else return false
    old_plan = plan_for(piece, old_shelf.leaving, old_kiln)
    new_plan = plan_for(kept, new_shelf.leaving, new_kiln)
    new_plan.glazing.days() >= old_plan.glazing.days()
      and new_plan.collecting.days() >= old_plan.collecting.days()
  })
}

fn nobody_gains_late_days(before: State, after: State, now: Moment) -> Bool {
  after.shelves.all_changes(before.shelves, (_, old_row, new_row) => {
    changes.gains_no_late_days(opened(old_row), opened(new_row), before.today(now))
  })
}

// ## Releasing a shelf

fn is_release(old_shelf: Shelf, new_shelf: Shelf) -> Bool {
  old_shelf.released_on is none and new_shelf.released_on is not none
}

fn no_release_changes(before: State, after: State) -> Bool {
  after.shelves.all_changes(before.shelves, (_, old_row, new_row) => {
    opened(old_row).released_on == opened(new_row).released_on
  })
}

// A shelf whose row is removed is as good as released.
fn releases_wait_for_kiln(before: State, after: State) -> Bool {
  after.shelves.all_changes(before.shelves, (_, old_row, new_row) => {
    is_cleared = new_row is none or is_release(opened(old_row), opened(new_row))
    needs_kiln = opened(old_row).pieces.any(piece => piece.progress is :raw(_) | :glazed(_, _))
    not (is_cleared and needs_kiln)
  })
}

fn releases_wait_for_days(before: State, after: State, now: Moment) -> Bool {
  after.shelves.all_changes(before.shelves, (_, old_row, new_row) => {
    if not is_release(opened(old_row), opened(new_row)) { return true }
    kiln = before.kiln(now)
    opened(old_row).clear_on(kiln) is some(day) and day <= kiln.today
  })
}

fn released_shelves_are_empty(before: State, after: State) -> Bool {
  after.shelves.all_changes(before.shelves, (_, _, row) => {
    shelf = opened(row)
    shelf.released_on is none or shelf.pieces.is_empty()
  })
}

// ## Each piece's stage

fn marks_one_done(before: State, after: State) -> Bool {
  not after.firings.all_changes(before.firings, (_, _, firing) => firing?.status != :done)
}

// If a firing is marked done, the next rule says what happens to each shelf that was there.
fn pieces_keep_their_history(before: State, after: State, now: Moment) -> Bool {
  is_firing = marks_one_done(before, after)
  after.shelves.all_changes(before.shelves, (_, old_row, new_row) => {
    (is_firing and old_row is not none)
      or changes.keeps_history(opened(old_row), opened(new_row), before.today(now))
  })
}

fn done_firings_move_their_pieces(before: State, after: State, now: Moment) -> Bool {
  after.firings.all_changes(before.firings, (_, _, row) => {
    firing = row else return true
    if firing.status is not :done { return true }

    today = before.today(now)
    firing.day <= today and before.shelves.all().keys().all(id => {
      (old_shelf, new_shelf) = (opened(before.shelves.get(id)), opened(after.shelves.get(id)))
      changes.is_fired(old_shelf, new_shelf, firing, firing.left_out, today)
    })
  })
}
