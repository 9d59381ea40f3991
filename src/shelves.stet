// A shelf as its owner and staff see it.
import server/backend { Now, User }
import ../share/days { Day }
import ../share/opening { Calendar }
import ../share/plan { Plan }
import ../share/pottery { Outcome }
import ./access
import ./account
import ./model/piece { Piece }
import ./model/planner { plan_for }
import ./model/shelf { Label }
import ./pieces { ShownPiece }
import ./state { State }
import ./upkeep { ShownShelf }

pub data ShelfView {
  owner_id: Text,
  owner_name: Text,
  is_mine: Bool,
  label: Label,
  today: Day,
  calendar: Calendar,
  last_day: Day?,
  clear_on: Day?,
  released_on: Day?,
  may_change_last_day: Bool,
  may_manage: Bool,
  to_release: ShownShelf?,  // Only staff get this, once they may release it.
  pieces: List<PlannedPiece>,
  past: List<PastPieceView>,
  updates: List<UpdateView>,
}

pub data PlannedPiece { shown: ShownPiece, begun_on: Day, plan: Plan, may_mark_glazed: Bool }
pub data PastPieceView { shown: ShownPiece, outcome: Outcome, on: Day, may_put_back: Bool }
pub data UpdateView { on: Day, headline: Text, lines: List<Text> }

// With no `owner_id`, this is the user's own shelf.
export query one(user: User, db: State, now: Now, owner_id: Text?) -> ShelfView {
  id = owner_id else user.id
  (shelf, diary) = (access.shelf(db, user, id), db.diary(now))
  may_manage = access.is_staff(user)
  ShelfView {
    owner_id: id,
    owner_name: account.name_of(db, id),
    is_mine: id == user.id,
    label: shelf.label,
    today: diary.today,
    calendar: diary.calendar,
    last_day: shelf.last_day(),
    clear_on: shelf.clear_on(diary),
    released_on: shelf.released_on,
    may_change_last_day: access.may_change_last_day(user, shelf, diary.today),
    may_manage,
    to_release: if may_manage and shelf.hold(diary) is none { ShownShelf(id, shelf) } else { none },
    pieces: shelf.pieces.map(piece => planned(user, piece, plan_for(piece, shelf.leaving, diary))),
    past: shelf.past.map(past => PastPieceView {
      shown: ShownPiece(past.piece),
      outcome: past.outcome,
      on: past.on,
      may_put_back: access.may_put_back(user, shelf, past, diary.today),
    }),
    updates: access.updates(db, user, id)
      .map(it => UpdateView { on: it.on, headline: it.headline, lines: it.lines }),
  }
}

fn planned(user: User, piece: Piece, plan: Plan) -> PlannedPiece {
  PlannedPiece {
    shown: ShownPiece(piece),
    begun_on: piece.begun_on,
    plan,
    may_mark_glazed: piece.stage() is :bisqued and access.may_mark_glazed(user, plan),
  }
}
