// A member's shelf. It's saved as one row, so a rule can see all of its pieces at once.
import /share/days { Day }
import /share/pottery { Outcome }
import ./piece { Piece }

pub const max_pieces = 200

// `past` has the pieces that have left the shelf, with the latest first.
pub data Shelf { pieces: List<Piece> = [], past: List<PastPiece> = [] }

pub data PastPiece { piece: Piece, outcome: Outcome, on: Day }

pub fn Shelf.take_off(edit self, position: Int, outcome: Outcome, today: Day) {
  @past.insert(0, PastPiece { piece: @pieces.remove(position), outcome, on: today })
  @past.truncate(max_pieces)
}
