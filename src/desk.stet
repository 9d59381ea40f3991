// What staff need to know today.
import server/backend { Now, Staff, User }
import ../share/days { Day }
import ../share/plan { Plan }
import ../share/pottery { FiringKind }
import ../share/visits { Run, extra_days }
import ./access
import ./account
import ./model/piece { Piece }
import ./state { State }
import ./upkeep { ShownShelf }

pub data Desk {
  reopens_on: Day? = none,  // It's none if the studio is open today.
  visitors: List<Visitor> = [],
  to_release: List<Releasable> = [],
  gaps: List<Gap> = [],
}

// A former member who may come in today, and what for.
pub data Visitor { key owner_id: Text, name: Text, runs: List<Run> }

pub data Releasable { name: Text, label: Text, shelf: ShownShelf }

// Pieces that have no firing to go into. The first of them is ready `from` that day.
pub data Gap { key kind: FiringKind, pieces: Int, from: Day }

export query overview(staff: Staff, db: State, now: Now) -> Desk {
  diary = db.diary(now)
  var desk = Desk { reopens_on: diary.calendar.reopens_on(diary.today) }
  var needs = List<(FiringKind, Day)>()
  for owner_id, shelf in access.all_shelves(db, User.of_staff(staff)) {
    (name, plans) = (account.name_of(db, owner_id), shelf.plans(diary))
    for i, piece in shelf.pieces {
      if firing_needed(piece, plans[i]) is some(need) { needs.push(need) }
    }

    last_day = shelf.last_day() else continue
    runs = extra_days(plans, last_day, diary.calendar)
      .filter(run => run.first <= diary.today <= run.last)
    if desk.reopens_on is none and not runs.is_empty() {
      desk.visitors.push(Visitor { owner_id, name, runs })
    }

    if shelf.hold(diary) is none {
      desk.to_release.push(Releasable {
        name,
        label: shelf.label,
        shelf: ShownShelf(owner_id, shelf),
      })
    }
  }

  desk.visitors.sort_by(visitor => visitor.name.lower_ascii())
  desk.gaps = FiringKind.all.filter_map(kind => gap(kind, needs, diary.today))
  desk
}

// The kind of firing that a piece's plan lacks, and the first day on which one would do.
fn firing_needed(piece: Piece, plan: Plan) -> (FiringKind, Day)? {
  if plan.first_firing is not :not_posted and plan.second_firing is not :not_posted { return none }
  if plan.glazing is :earned(window) and window.last() is some(last) { return (:glaze, last + 1) }
  piece.awaited()
}

fn gap(kind: FiringKind, needs: [(FiringKind, Day)], today: Day) -> Gap? {
  // A firing on the day that staff are given takes a piece, and keeps none waiting for longer than
  // it has to.
  claim every need in needs {
    if need.0 == kind { result is some(it) and it.from <= max(need.1, today) }
  }

  claim if result is some(it) {
    it.from >= today and any need in needs { need.0 == kind and need.1 <= it.from }
  }

  days = needs.filter(need => need.0 == kind).map(need => need.1)
  Gap { kind, pieces: days.size, from: max(try days.min(), today) }
}
