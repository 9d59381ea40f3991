// What a change may do to one shelf. `State.rules` asks these of every change. They're written
// apart from the code that makes the changes, so that one slip can't get into both.
import /share/days { Day }
import /share/plan { Plan, Visit }
import /share/pottery { FiringKind }
import ./firing { Diary, Firing }
import ./piece { Piece, Progress }
import ./planner { plan_for }
import ./shelf { PastPiece, Shelf }

fn is_same(a: Piece, b: Piece) -> Bool { a.id == b.id and a.begun_on == b.begun_on }

// ## A former member

// Once a membership has ended, its last day stays, and no piece that would earn days is added,
// unless it was on the shelf earlier today.
pub fn gains_no_late_days(was: Shelf, now: Shelf, today: Day) -> Bool {
  leaving = was.leaving else return true
  if today <= leaving.last_day { return true }

  now.leaving == leaving and every _, piece in now.pieces {
    piece.begun_on > leaving.last_day
      or (any _, other in was.pieces { is_same(other, piece) })
      or (any _, past in was.past { past.on == today and is_same(past.piece, piece) })
  }
}

// ## Each piece's history

// Apart from a firing, a piece's stage only changes by being marked glazed or unglazed.
pub fn may_become(was: Progress, now: Progress, today: Day) -> Bool {
  match (was, now) {
    (:bisqued(fired), :glazed(since, bisque)) => bisque == fired and since == today
    (:glazed(_, bisque), :bisqued(fired)) => fired == bisque
    else => now == was
  }
}

fn continues(was: Piece, now: Piece, today: Day) -> Bool {
  is_same(was, now) and may_become(was.progress, now.progress, today)
}

// A piece that's being recorded has been begun, and its stage dates from today.
pub fn is_fresh(piece: Piece, today: Day) -> Bool {
  piece.begun_on <= today and match piece.progress {
    :raw(since) => since == today
    :bisqued(fired) | :finished(fired) => fired.on == today and fired.due == today
    :glazed(since, fired) => since == today and fired.on == today and fired.due == today
  }
}

fn is_unknown(piece: Piece, shelf: Shelf) -> Bool {
  (every _, other in shelf.pieces { other.id != piece.id })
    and every _, past in shelf.past { past.piece.id != piece.id }
}

// The piece was off its shelf for all of a firing's day, or one has been done that neither took it
// nor left it out. One on the day that its wait began may have been over by then, so doesn't count.
fn was_away(past: PastPiece, diary: Diary) -> Bool {
  any _, firing in diary.firings {
    match (past.piece.progress, firing.kind) {
      (:raw(since), :bisque) | (:glazed(since, _), :glaze) => match firing.status {
        :planned => past.on < firing.day < diary.today
        :done => since < firing.day and not firing.left_out.has(past.piece.id)
        :canceled => false
      }
      else => false
    }
  }
}

// A wait mustn't reach back past a firing for which the piece was away, or it would go into that
// firing, or earn days from it. Any other piece is put back as it was, and keeps what a
// cancellation gave it.
fn comes_back(past: PastPiece, now: Piece, diary: Diary) -> Bool {
  was = past.piece
  if not was_away(past, diary) { return now == was }

  is_same(was, now) and now.description == was.description and match (was.progress, now.progress) {
    (:raw(_), :raw(since)) => since == diary.today
    (:glazed(_, earlier), :glazed(since, bisque)) => since == diary.today and bisque == earlier
    else => false
  }
}

// What holds of any change that doesn't mark a firing done. The list of pieces that have left is
// covered too, or a piece could be taken off, altered there and put back.
pub fn keeps_history(was: Shelf, now: Shelf, diary: Diary) -> Bool {
  today = diary.today
  is_released = was.released_on is none and now.released_on is not none
  none_vanishes = is_released or every _, piece in was.pieces {
    (any _, kept in now.pieces { continues(piece, kept, today) })
      or any _, past in now.past { past.piece == piece }
  }

  each_has_a_source = every _, piece in now.pieces {
    (any _, earlier in was.pieces { continues(earlier, piece, today) })
      or (any _, past in was.past { comes_back(past, piece, diary) })
      or (is_fresh(piece, today) and is_unknown(piece, was))
  }

  past_is_true = every _, past in now.past {
    was.past.has(past) or (past.on == today and was.pieces.has(past.piece))
  }

  none_vanishes and each_has_a_source and past_is_true
}

// ## Adding more like a piece

// Just `count` pieces were put on the end of the shelf. Each is like the original, but was recorded
// today, and has a name that no piece before it has.
pub spec fn only_adds_like(
  was: Shelf,
  now: Shelf,
  original: Piece,
  count: Int,
  today: Day,
) -> Bool {
  identical(now, Shelf { ..was, pieces: now.pieces })
    and now.pieces.size == was.pieces.size + count
    and (every i, piece in was.pieces { now.pieces[i] == piece })
    and every i in was.pieces.size..now.pieces.size {
      is_like(original, now.pieces[i])
        and is_fresh(now.pieces[i], today)
        and is_unknown(now.pieces[i], was)
        and every j in 0..i {
          now.pieces[j].description.name != now.pieces[i].description.name
        }
    }
}

spec fn is_like(a: Piece, b: Piece) -> Bool {
  a.description.shape == b.description.shape
    and a.description.note == b.description.note
    and a.begun_on == b.begun_on
    and a.stage() == b.stage()
}

// ## Marking a firing done

pub fn waits_for(piece: Piece, firing: Firing) -> Bool {
  match (piece.progress, firing.kind) {
    (:raw(since), :bisque) | (:glazed(since, _), :glaze) => since <= firing.day
    else => false
  }
}

// It came out today, and its days count from the first firing that it could have been in.
fn has_come_out(was: Piece, now: Piece, kind: FiringKind, diary: Diary) -> Bool {
  is_same(was, now) and now.description == was.description and match (was.progress, now.progress) {
    (:raw(since), :bisqued(fired)) | (:glazed(since, _), :finished(fired)) =>
      fired.on == diary.today and diary.first_due(was.id, kind, since) == fired.due
    else => false
  }
}

// A piece that was waiting for the firing has moved on by one stage, unless it was left out.
// `diary` still has the firing as planned.
pub fn follows(was: Piece, now: Piece, firing: Firing, left_out: [Text], diary: Diary) -> Bool {
  if waits_for(was, firing) and not left_out.has(was.id) {
    has_come_out(was, now, firing.kind, diary)
  } else {
    now == was
  }
}

// That's true of each piece, and nothing else has changed.
pub fn is_fired(was: Shelf, now: Shelf, firing: Firing, left_out: [Text], diary: Diary) -> Bool {
  now == Shelf { ..was, pieces: now.pieces }
    and now.pieces.size == was.pieces.size
    and every i, piece in was.pieces { follows(piece, now.pieces[i], firing, left_out, diary) }
}

// ## A departing member's days

pub fn has_as_many_days(was: Plan, now: Plan) -> Bool {
  now.glazing.days() >= was.glazing.days() and now.collecting.days() >= was.collecting.days()
}

// Every piece is still in its place, with at least as many days for glazing and for collecting.
pub fn keeps_days(was: Shelf, before: Diary, now: Shelf, after: Diary) -> Bool {
  if was.leaving is none { return true }
  now.pieces.size >= was.pieces.size and every i, piece in was.pieces {
    now.pieces[i].id == piece.id
      and has_as_many_days(
        plan_for(piece, was.leaving, before),
        plan_for(now.pieces[i], now.leaving, after),
      )
  }
}

// ## Leaving sooner

// A step that had run out stays that way, and one that had no dates gains no days.
fn ends_no_later(was: Visit, now: Visit) -> Bool {
  :earned(window) = now else return true
  :earned(earlier) = was else return false
  old_last = earlier.last() else return window.days <= earlier.days
  window.last() is some(last) and last <= old_last
}

pub fn has_no_later_deadline(was: Plan, now: Plan) -> Bool {
  ends_no_later(was.glazing, now.glazing) and ends_no_later(was.collecting, now.collecting)
}

// If the last day has been brought forward, no deadline is later than it was. Nor is the day for
// clearing the shelf, which it still has if it had one.
pub fn gains_nothing_by_leaving_sooner(was: Shelf, now: Shelf, diary: Diary) -> Bool {
  (some(earlier), some(leaving)) = (was.leaving, now.leaving) else return true
  if leaving.last_day >= earlier.last_day { return true }

  keeps_deadlines = every _, piece in now.pieces {
    has_no_later_deadline(plan_for(piece, earlier, diary), plan_for(piece, leaving, diary))
  }

  old_day = was.clear_on(diary) else return keeps_deadlines
  keeps_deadlines and now.clear_on(diary) is some(day) and day <= old_day
}

// ## Posting a closure

// A step that had days still has them. It can lose its dates, if it no longer has a firing to
// follow.
fn ends_no_sooner(was: Visit, now: Visit) -> Bool {
  :earned(earlier) = was else return true
  :earned(window) = now else return false
  last = window.last() else return true
  earlier.last() is some(old_last) and old_last <= last
}

pub fn has_no_sooner_deadline(was: Plan, now: Plan) -> Bool {
  ends_no_sooner(was.glazing, now.glazing) and ends_no_sooner(was.collecting, now.collecting)
}

// No piece has fewer days, and neither a deadline nor the day for clearing the shelf is sooner.
pub fn loses_nothing(shelf: Shelf, before: Diary, after: Diary) -> Bool {
  leaving = shelf.leaving else return true
  keeps_plans = every _, piece in shelf.pieces {
    (was, now) = (plan_for(piece, leaving, before), plan_for(piece, leaving, after))
    has_as_many_days(was, now) and has_no_sooner_deadline(was, now)
  }

  day = shelf.clear_on(after) else return keeps_plans
  keeps_plans and shelf.clear_on(before) is some(old_day) and old_day <= day
}
