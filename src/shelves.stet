// A shelf as its owner and staff see it.
import server/backend { Now, User }
import ../share/days { Day }
import ../share/plan { Plan }
import ../share/pottery { Outcome }
import ./access
import ./account
import ./model/planner { plan_for }
import ./pieces { ShownPiece }
import ./state { State }

pub data ShelfView {
  owner_id: Text,
  owner_name: Text,
  is_mine: Bool,
  today: Day,
  pieces: List<PlannedPiece>,
  past: List<PastPieceView>,
}

pub data PlannedPiece { shown: ShownPiece, begun_on: Day, plan: Plan }
pub data PastPieceView { shown: ShownPiece, outcome: Outcome, on: Day }

// With no `owner_id`, this is the user's own shelf.
export query one(user: User, db: State, now: Now, owner_id: Text?) -> ShelfView {
  id = owner_id else user.id
  (shelf, kiln) = (access.shelf(db, user, id), db.kiln(now))
  ShelfView {
    owner_id: id,
    owner_name: account.name_of(db, id),
    is_mine: id == user.id,
    today: kiln.today,
    pieces: shelf.pieces.map(piece => PlannedPiece {
      shown: ShownPiece(piece),
      begun_on: piece.begun_on,
      plan: plan_for(piece, none, kiln),
    }),
    past: shelf.past.map(it => PastPieceView {
      shown: ShownPiece(it.piece),
      outcome: it.outcome,
      on: it.on,
    }),
  }
}
