// What a change may do to one shelf. `State.rules` asks these of every change. They're written
// apart from the code that makes the changes, so that one slip can't get into both.
import /share/days { Day }
import ./piece { Piece }
import ./shelf { Shelf }

fn is_same(a: Piece, b: Piece) -> Bool { a.id == b.id and a.begun_on == b.begun_on }

// Once a membership has ended, its last day stays, and no piece that would earn days is added,
// unless it was on the shelf earlier today.
pub fn gains_no_late_days(was: Shelf, now: Shelf, today: Day) -> Bool {
  leaving = was.leaving else return true
  if today <= leaving.last_day { return true }

  now.leaving == leaving and every _, piece in now.pieces {
    piece.begun_on > leaving.last_day
      or (any _, other in was.pieces { is_same(other, piece) })
      or (any _, past in was.past { past.on == today and is_same(past.piece, piece) })
  }
}
