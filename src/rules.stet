// The longer tests that `State.rules` puts to each change. They're written apart from the code that
// makes the changes, so that one slip can't get into both.
part of state

// A shelf that has no row is empty.
fn opened(row: Private<Shelf>?) -> Shelf {
  stored = row else return Shelf {}
  stored.read(private_rows.read_as(stored.owner)) else panic("an owner can read their row")
}

// ## Updates and their mail

// Anyone whose updates have changed has a new record of missed glazing too.
fn only_tells_of_missed_glazing(before: State, after: State) -> Bool {
  after.updates.all_changes(before.updates, ((id, _), _, _) => {
    after.missed_glazing.count_under(id) > before.missed_glazing.count_under(id)
  })
}

fn leaves_outbox_alone(before: State, after: State) -> Bool {
  after.outbox.all_changes(before.outbox, (_, _, _) => false)
}

fn records_no_missed_glazing(before: State, after: State) -> Bool {
  after.missed_glazing.all_changes(before.missed_glazing, (_, _, row) => row is none)
}

fn forgets_no_missed_glazing(before: State, after: State) -> Bool {
  after.missed_glazing.all_changes(before.missed_glazing, (_, _, row) => row is not none)
}

// ## A departing member's days

fn firings_are_final(before: State, after: State) -> Bool {
  after.firings.all_changes(before.firings, (_, old_firing, new_firing) => {
    posted = old_firing else return true
    posted.status is :planned and new_firing?.kind == posted.kind and new_firing?.day == posted.day
  })
}

fn kiln_changes_keep_days(before: State, after: State, now: Moment) -> Bool {
  claim if identical(before.firings, after.firings) { result }
  claim if only_reschedules(before, after) { result }
  claim every id: Text {
    if only_fires(before, after, id, before.diary(now)) { result }
  }

  is_unchanged = after.firings.all_changes(before.firings, (_, _, _) => false)
  if is_unchanged { return true }

  (old_diary, new_diary) = (before.diary(now), after.diary(now))
  for id in before.shelves.all().keys() {
    (old_shelf, new_shelf) = (opened(before.shelves.get(id)), opened(after.shelves.get(id)))
    is_kept = changes.keeps_days(old_shelf, old_diary, new_shelf, new_diary)
    proof kiln_keeps_days(before, after, old_diary, new_diary, id)
    if not is_kept { return false }
  }

  true
}

fn nobody_gains_late_days(before: State, after: State, now: Moment) -> Bool {
  after.shelves.all_changes(before.shelves, (_, old_row, new_row) => {
    changes.gains_no_late_days(opened(old_row), opened(new_row), before.today(now))
  })
}

fn nobody_gains_by_leaving_sooner(before: State, after: State, now: Moment) -> Bool {
  after.shelves.all_changes(before.shelves, (_, old_row, new_row) => {
    (old_shelf, new_shelf) = (opened(old_row), opened(new_row))

    // This spares a firing from reading the whole diary again for each shelf.
    old_shelf.last_day() == new_shelf.last_day()
      or changes.gains_nothing_by_leaving_sooner(old_shelf, new_shelf, before.diary(now))
  })
}

// ## Opening days and closures

// Today stays as it is too, except that a new closure can cover it.
fn past_days_stay(before: State, after: State, now: Moment) -> Bool {
  (old_openings, new_openings) = (before.studio.openings, after.studio.openings)
  if new_openings != old_openings {
    today = before.today(now)
    if new_openings.filter(it => it.from <= today) != old_openings.filter(it => it.from <= today) {
      return false
    }
  }

  after.closures.all_changes(before.closures, (_, old_row, new_row) => {
    today = before.today(now)
    posted = old_row else return new_row is some(added) and added.first >= today
    kept = new_row else return posted.first > today
    posted.last >= today
      and kept.last == today
      and (kept.first, kept.posted_on) == (posted.first, posted.posted_on)
  })
}

fn closures_are_apart(before: State, after: State) -> Bool {
  after.closures.all_changes(before.closures, (_, _, row) => {
    closure = row else return true
    after.closures.all()
        .values()
        .count(it => max(it.first, closure.first) <= min(it.last, closure.last))
      == 1
  })
}

fn nobody_loses_by_a_closure(before: State, after: State, now: Moment) -> Bool {
  none_is_new = after.closures.all_changes(before.closures, (_, old_row, _) => old_row is not none)
  if none_is_new { return true }

  (old_diary, new_diary) = (before.diary(now), after.diary(now))
  before.shelves.all()
    .keys()
    .all(id => changes.loses_nothing(opened(before.shelves.get(id)), old_diary, new_diary))
}

// ## Releasing a shelf

fn is_release(old_shelf: Shelf, new_shelf: Shelf) -> Bool {
  old_shelf.released_on is none and new_shelf.released_on is not none
}

fn no_release_changes(before: State, after: State) -> Bool {
  after.shelves.all_changes(before.shelves, (_, old_row, new_row) => {
    opened(old_row).released_on == opened(new_row).released_on
  })
}

// A shelf whose row is removed is as good as released.
fn releases_wait_for_kiln(before: State, after: State) -> Bool {
  after.shelves.all_changes(before.shelves, (_, old_row, new_row) => {
    is_cleared = new_row is none or is_release(opened(old_row), opened(new_row))
    needs_kiln = opened(old_row).pieces.any(piece => piece.progress is :raw(_) | :glazed(_, _))
    not (is_cleared and needs_kiln)
  })
}

fn releases_wait_for_days(before: State, after: State, now: Moment) -> Bool {
  after.shelves.all_changes(before.shelves, (_, old_row, new_row) => {
    if not is_release(opened(old_row), opened(new_row)) { return true }
    diary = before.diary(now)
    opened(old_row).clear_on(diary) is some(day) and day <= diary.today
  })
}

fn released_shelves_are_empty(before: State, after: State) -> Bool {
  after.shelves.all_changes(before.shelves, (_, _, row) => {
    shelf = opened(row)
    shelf.released_on is none or shelf.pieces.is_empty()
  })
}

// ## Each piece's stage

fn marks_one_done(before: State, after: State) -> Bool {
  not after.firings.all_changes(before.firings, (_, _, firing) => firing?.status != :done)
}

// If a firing is marked done, the next rule says what happens to each shelf that was there.
fn pieces_keep_their_history(before: State, after: State, now: Moment) -> Bool {
  is_firing = marks_one_done(before, after)
  after.shelves.all_changes(before.shelves, (_, old_row, new_row) => {
    (is_firing and old_row is not none)
      or changes.keeps_history(opened(old_row), opened(new_row), before.diary(now))
  })
}

fn done_firings_move_their_pieces(before: State, after: State, now: Moment) -> Bool {
  after.firings.all_changes(before.firings, (_, _, row) => {
    firing = row else return true
    if firing.status is not :done { return true }

    diary = before.diary(now)
    firing.day <= diary.today and before.shelves.all().keys().all(id => {
      (old_shelf, new_shelf) = (opened(before.shelves.get(id)), opened(after.shelves.get(id)))
      changes.is_fired(old_shelf, new_shelf, firing, firing.left_out, diary)
    })
  })
}

fn pieces_are_listed_once(before: State, after: State) -> Bool {
  after.shelves.all_changes(before.shelves, (_, _, row) => {
    shelf = opened(row)
    ids = shelf.pieces.map(piece => piece.id) + shelf.past.map(past => past.piece.id)
    Set.of(ids).size == ids.size
  })
}
