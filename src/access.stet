// Who may see and do what. Shelves are private rows, and main.stet claims that queries and
// mutations can only look inside one through this file.
import calls
import server/backend { User }
import server/private_rows
import ../share/days { Day }
import ../share/plan { Plan }
import ./model/piece { Piece }
import ./model/shelf { PastPiece, Shelf }
import ./roles { Role }
import ./state { State, Update }

pub fn is_staff(user: User) -> Bool { user.role >= Role.staff.rank() }

// A stranger gets the same answer whether or not the shelf exists. Someone who hasn't used their
// shelf yet has an empty one.
pub fn shelf(db: State, user: User, owner_id: Str) -> Shelf {
  claim if succeeds { user.id == owner_id or user.role >= Role.staff.rank() }
  claim if succeeds { identical(result, db.shelf_of(owner_id)) }

  may_open = user.id == owner_id or is_staff(user)
  if not (may_open and db.names.has(owner_id)) { fail calls.not_found("There's no such shelf.") }

  stored = db.shelves.get(owner_id) else return Shelf {}
  stored.read(private_rows.read_as(owner_id)) else panic("a shelf is saved under its owner's id")
}

// The same, for a change that a released shelf can't take.
pub fn shelf_in_use(db: State, user: User, owner_id: Str) -> Shelf {
  claim if succeeds { user.id == owner_id or user.role >= Role.staff.rank() }
  claim if succeeds {
    identical(result, db.shelf_of(owner_id)) and result.released_on is none
  }

  held = shelf(db, user, owner_id)
  if held.released_on is not none {
    fail calls.invalid(
      "This shelf has been released. Staff can open it again for a returning member."
    )
  }

  held
}

// Every shelf that has been used, by its owner's id.
pub fn all_shelves(db: State, user: User) -> Map<Text, Shelf> {
  claim if succeeds { user.role >= Role.staff.rank() }
  claim if succeeds { has_every_shelf(result, db) }

  if not is_staff(user) { fail calls.forbidden("Only staff can see every shelf.") }
  open_shelves(db)
}

spec fn has_every_shelf(shelves: Map<Text, Shelf>, db: State) -> Bool {
  every id: Text {
    if db.shelves.row(id) is none {
      not shelves.has(id)
    } else {
      shelves.get(id) == db.shelf_of(id)
    }
  }
}

// This doesn't ask who wants them, so the compiler only lets it be reached through a function that
// main.stet lists. Those that do are `all_shelves` and the job `missed_glazing.tell_owners`.
pub fn open_shelves(db: State) -> Map<Text, Shelf> {
  claim has_every_shelf(result, db)

  var shelves = Map<Text, Shelf>()
  for (owner_id, stored) in db.shelves.all().to_list() {
    shelves[owner_id] = stored.read(private_rows.read_as(owner_id))
      else panic("a shelf is saved under its owner's id")
  }

  shelves
}

// What a shelf's owner has been told, with the latest first. It's empty for a stranger.
pub fn updates(db: State, user: User, owner_id: Str) -> List<Update> {
  claim result.is_empty() or user.id == owner_id or user.role >= Role.staff.rank()

  if user.id != owner_id and not is_staff(user) { return [] }
  reader = private_rows.read_as(owner_id)
  db.updates.all()
    .under(owner_id)
    .reversed()
    .values()
    .filter_map(stored => copy stored.read(reader))
}

// ## What takes staff, once a membership or a deadline has passed
// The shelf's screen asks these too, so it offers only what the server would allow.

pub fn may_change_last_day(user: User, held: Shelf, today: Day) -> Bool {
  is_staff(user) or (held.released_on is none and not held.membership_has_ended(today))
}

pub fn check_may_change_last_day(user: User, held: Shelf, today: Day) {
  if not may_change_last_day(user, held, today) {
    fail calls.forbidden("Your membership has ended, so only staff can change its last day.")
  }
}

pub fn check_may_leave_on(user: User, last_day: Day, today: Day) {
  if last_day < today and not is_staff(user) {
    fail calls.invalid("That day has passed. Choose today or later.", field: "date")
  }
}

// Otherwise a former member could earn days for a new piece by giving it an earlier date.
fn may_record(user: User, held: Shelf, begun_on: Day, today: Day) -> Bool {
  is_staff(user) or not (held.leaving is some(leaving) and begun_on <= leaving.last_day < today)
}

pub fn check_may_record(user: User, held: Shelf, begun_on: Day, today: Day) {
  if not may_record(user, held, begun_on, today) {
    fail calls.invalid(
      "Your membership has ended. Ask staff to record a piece that you began before then.",
      field: "begun",
    )
  }
}

// The new pieces would have the original's start date, so this is the same as recording them.
pub fn check_may_add_like(user: User, held: Shelf, original: Piece, today: Day) {
  if not may_record(user, held, original.begun_on, today) {
    fail calls.forbidden(
      "Your membership has ended. Ask staff to add more like a piece that you began before then."
    )
  }
}

// A former member can undo a slip, but can't bring back a piece to earn days for it again.
pub fn may_put_back(user: User, held: Shelf, past: PastPiece, today: Day) -> Bool {
  held.released_on is none
    and (is_staff(user) or past.on == today or not held.membership_has_ended(today))
}

pub fn may_mark_glazed(user: User, plan: Plan) -> Bool {
  is_staff(user) or plan.glazing is not :missed | :not_earned
}
