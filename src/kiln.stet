// The kiln's dates. Everyone can read them, and staff post them.
import calls
import time
import server/backend { Now, Staff, Tx, User }
import ../share/days { Day, day_text }
import ../share/pottery { FiringKind, FiringStatus, Note }
import ./access
import ./dates
import ./model/firing { Diary, Firing, Wait }
import ./model/shelf { Shelf }
import ./news
import ./state { State }

pub data ListedFiring { key id: Text, kind: FiringKind, day: Day, note: Text, status: FiringStatus }

// `own_pieces` has the names of the user's pieces that will be in it. Only staff get the count.
pub data PlannedFiring { firing: ListedFiring, own_pieces: List<Text>, piece_count: Int? }

// `planned` has the soonest first, and `settled` the latest.
pub data Schedule { today: Day, planned: List<PlannedFiring>, settled: List<ListedFiring> }

const settled_shown = 12

pub type Weeks = Int where 1 <= it <= 12, "Choose from 1 to 12 weeks."

pub fn ListedFiring.new(id: Str, firing: Firing) -> ListedFiring {
  ListedFiring { id, kind: firing.kind, day: firing.day, note: firing.note, status: firing.status }
}

export query schedule(user: User, db: State, now: Now) -> Schedule {
  (diary, own_shelf) = (db.diary(now), access.shelf(db, user, user.id))
  waits = if access.is_staff(user) { some(all_waits(db, user, diary)) } else { none }
  schedule_of(db.firings.all().to_list(), diary, own_shelf, waits)
}

// This isn't given the store, so it's easy to prove that it shows nobody else's shelf.
fn schedule_of(
  firings: [(Text, Firing)],
  diary: Diary,
  own_shelf: Shelf,
  waits: List<Wait>?,
) -> Schedule {
  var planned = List<PlannedFiring>(), settled = List<ListedFiring>()
  for (id, firing) in firings.sorted_by(((_, it)) => it.day) {
    if firing.status is not :planned {
      settled.insert(0, ListedFiring(id, firing))
      continue
    }

    planned.push(PlannedFiring {
      firing: ListedFiring(id, firing),
      own_pieces: own_shelf.load_for(firing, diary).map(piece => Text(piece.description.name)),
      piece_count: waits.map(all => all.count(wait => firing.loads(wait, diary.today))),
    })
  }

  settled.truncate(settled_shown)
  Schedule { today: diary.today, planned, settled }
}

fn all_waits(db: State, user: User, diary: Diary) -> List<Wait> {
  shelves = access.all_shelves(db, user).values()
  shelves.flat_map(shelf => shelf.pieces.filter_map(piece => diary.wait_of(piece)))
}

// Posts a firing on `date`, and on the same weekday after that until there are `weeks` of them.
export mutation post(
  staff: Staff,
  edit db: State,
  edit tx: Tx,
  kind: FiringKind,
  date: time.Date,
  weeks: Weeks,
  note: Note,
) {
  today = db.today(tx.now)
  first = dates.nearby_day(date, today, "date")
  earlier = news.plans_now(db, staff, tx.now)
  for week in 0..weeks {
    add_firing(edit db, edit tx, Firing { kind, day: first + 7 * week, note })
  }

  headline = if weeks == 1 {
    "A {kind.noun} is posted for {day_text(first, today)}."
  } else {
    "Weekly {kind.noun}s are posted from {day_text(first, today)}."
  }

  news.tell_those_affected(edit db, edit tx, staff, earlier, headline)
}

pub fn add_firing(edit db: State, edit tx: Tx, firing: Firing) {
  check_may_post(db, firing, db.today(tx.now))
  db.firings.insert(tx.new_id(), firing)
}

pub fn check_may_post(db: State, firing: Firing, today: Day) {
  if firing.day < today { fail calls.invalid("That day has passed.", field: "date") }

  is_duplicate = db.firings.all().values().any(other => {
    other.status is :planned and other.kind == firing.kind and other.day == firing.day
  })

  if is_duplicate {
    fail calls.invalid(
      "There's already a {firing.kind.noun} on {day_text(firing.day, today)}.",
      field: "date",
    )
  }
}
