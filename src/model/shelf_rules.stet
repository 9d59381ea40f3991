// The tests that `State.rules` puts to each change of a shelf. They're written apart from the code
// that makes those changes, so that one slip can't get into both.
import /share/days { Day }
import ./firing { Kiln }
import ./piece { Piece }
import ./planner { plan_for }
import ./shelf { Shelf }

// Once a membership has ended, its last day stays, and no piece that would earn days is added,
// unless it was on the shelf earlier today.
pub fn gains_no_late_days(was: Shelf, now: Shelf, today: Day) -> Bool {
  leaving = was.leaving else return true
  today <= leaving.last_day
    or (now.leaving == leaving
      and now.pieces.all(
        piece => piece.begun_on > leaving.last_day or was_there(piece, was, today)
      ))
}

fn was_there(piece: Piece, shelf: Shelf, today: Day) -> Bool {
  shelf.pieces.any(other => is_same(other, piece))
    or shelf.past.any(past => past.on == today and is_same(past.piece, piece))
}

fn is_same(a: Piece, b: Piece) -> Bool { a.id == b.id and a.begun_on == b.begun_on }

// Every piece is still there, with at least as many days for glazing and for collecting.
pub fn keeps_days(was: Shelf, kiln_was: Kiln, now: Shelf, kiln_now: Kiln) -> Bool {
  was.leaving is none or was.pieces.all(piece => {
    kept = now.pieces.first_where(other => other.id == piece.id) else return false
    (before, after) =
      (plan_for(piece, was.leaving, kiln_was), plan_for(kept, now.leaving, kiln_now))
    after.glazing.days() >= before.glazing.days()
      and after.collecting.days() >= before.collecting.days()
  })
}

pub fn is_release(was: Shelf, now: Shelf) -> Bool {
  was.released_on is none and now.released_on is not none
}

pub fn has_piece_for_kiln(shelf: Shelf) -> Bool {
  shelf.pieces.any(piece => piece.progress is :raw(_) | :glazed(_, _))
}
