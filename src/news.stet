// Tells a member what staff have done that affects them, and when a piece's glazing days run out.
// It's shown on their shelf, and mailed too, since someone who has left won't be looking at the
// page.
import server/backend { Staff, Tx, User }
import server/jobs
import server/private_rows { Private }
import ../share/opening { Calendar }
import ../share/plan { Plan }
import ./access
import ./letters
import ./model/piece { Piece }
import ./model/planner { glazing_ended_on }
import ./model/wording
import ./state { database, State, Update }

const updates_kept = 10

// Nobody is told of what they did themselves.
pub fn tell(edit db: State, edit tx: Tx, owner_id: Str, headline: Str, lines: [Text]) {
  claim identical(db, State { ..old db, updates: db.updates, outbox: db.outbox })

  if owner_id == tx.user_id { return }

  update = Update { on: db.today(tx.now), headline, lines: lines.map(line => copy line) }
  id = tx.new_id()
  db.updates.insert((owner_id, id), Private(owner_id, update))
  for i, key in db.updates.all().under(owner_id).reversed().keys() {
    if i >= updates_kept { db.updates.remove(key) }
  }

  db.outbox.insert((owner_id, id), Private(owner_id, update))
  letters.queue_next_letter(edit db, edit tx, owner_id)
}

// Every shelf's plans, by its owner's id, from before a change to the kiln or the calendar.
pub type EarlierPlans { plans: Map<Text, List<Plan>>, calendar: Calendar }

pub fn plans_now(db: State, staff: Staff, now: Moment) -> EarlierPlans {
  kiln = db.kiln(now)
  var plans = Map<Text, List<Plan>>()
  for owner_id, shelf in access.all_shelves(db, User.of_staff(staff)) {
    plans[owner_id] = shelf.plans(kiln)
  }

  EarlierPlans { plans, calendar: kiln.calendar }
}

pub fn tell_those_affected(
  edit db: State,
  edit tx: Tx,
  staff: Staff,
  earlier: EarlierPlans,
  headline: Str,
) {
  claim identical(db, State { ..old db, updates: db.updates, outbox: db.outbox })

  kiln = db.kiln(tx.now)
  for owner_id, shelf in access.all_shelves(db, User.of_staff(staff)) {
    was = earlier.plans.get(owner_id) else continue
    lines = wording.changes(shelf, was, earlier.calendar, kiln)
    if lines.is_empty() { continue }
    tell(edit db, edit tx, owner_id, headline, lines + wording.clearing(shelf, kiln))
  }
}

// ## Glazing days that run out

// An admin can change the time zone, and every zone's midnight is on a quarter of an hour.
pub fn watch_glazing_days() {
  jobs.every(database, "missed glazing", 15m, tell_of_missed_glazing)
}

fn tell_of_missed_glazing(edit db: State, edit tx: Tx) {
  claim identical(db, State {
    ..old db,
    updates: db.updates,
    outbox: db.outbox,
    missed_glazing: db.missed_glazing,
  })

  kiln = db.kiln(tx.now)
  for owner_id, shelf in access.open_shelves(db) {
    var missed = List<Piece>()
    for piece in shelf.pieces {
      last = glazing_ended_on(piece, shelf.leaving, kiln) else continue
      if db.missed_glazing.has((owner_id, piece.id, last)) { continue }
      db.missed_glazing.insert((owner_id, piece.id, last), kiln.today)
      missed.push(piece)
    }

    if missed.is_empty() { continue }
    (headline, lines) = wording.missed_glazing(missed, shelf, kiln)
    tell(edit db, edit tx, owner_id, headline, lines)
  }
}
