// Carries what model/promises.stet proves of a list of firings over to the saved table of them.
part of state

spec fn has_same_calendar(before: State, after: State) -> Bool {
  after.studio == before.studio and identical(after.closures, before.closures)
}

// Firings have been canceled or posted, and the shelves and the calendar are as they were.
pub spec fn only_reschedules(before: State, after: State) -> Bool {
  has_same_calendar(before, after) and identical(after.shelves, before.shelves) and every id: Text {
    if before.firings.row(id) is some(was) {
      after.firings.row(id) == was
        or (was.status is :planned and after.firings.row(id) == Firing { ..was, status: :canceled })
    }
  }
}

// One firing, whose day has come, has been marked done, and its pieces have moved on.
pub spec fn only_fires(before: State, after: State, id: Text, diary: Diary) -> Bool {
  has_same_calendar(before, after)
    and after.firings.differs_only_at(before.firings, id)
    and before.firings.row(id) is some(posted)
    and posted.status is :planned
    and posted.day <= diary.today
    and after.firings.row(id) is some(done)
    and done == Firing { ..posted, status: :done, left_out: done.left_out }
    and every owner_id: Text {
      changes.is_fired(
        before.shelf_of(owner_id),
        after.shelf_of(owner_id),
        done,
        done.left_out,
        diary,
      )
    }
}

spec fn lists_firings(diary: Diary, db: State) -> Bool {
  (every id: Text {
    if db.firings.row(id) is some(firing) { diary.firings.has(firing) }
  })
    and every firing in diary.firings {
      any id: Text { db.firings.row(id) == firing }
    }
}

proof fn kiln_keeps_days(before: State, after: State, was: Diary, now: Diary, owner_id: Text) {
  require lists_firings(was, before) and lists_firings(now, after)
  require if has_same_calendar(before, after) {
    now.today == was.today and identical(now.calendar, was.calendar)
  }

  spec (old_shelf, new_shelf) = (before.shelf_of(owner_id), after.shelf_of(owner_id))

  require changes.keeps_days(old_shelf, was, new_shelf, now) returns _

  claim if only_reschedules(before, after) or any id: Text { only_fires(before, after, id, was) } {
    changes.keeps_days(old_shelf, was, new_shelf, now)
  }

  if only_reschedules(before, after) { promises.rescheduling_keeps_days(old_shelf, was, now) }
  prove every id: Text {
    if only_fires(before, after, id, was) { changes.keeps_days(old_shelf, was, new_shelf, now) }
  } by {
    if after.firings.row(id) is some(done) {
      prove promises.finishes(was, now, done)
      promises.finishing_keeps_days(old_shelf, new_shelf, was, now, done)
    }
  }
}
