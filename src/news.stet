// Makes the updates that tell a member what has happened to their shelf. Each is shown there, and
// letters.stet mails it too, since someone who has left won't be looking at the page.
import server/backend { Staff, Tx, User }
import server/private_rows { Private }
import ../share/opening { Calendar }
import ../share/plan { Plan }
import ./access
import ./letters
import ./model/wording
import ./state { State, Update }

const updates_kept = 10

// Nobody is told of what they did themselves.
pub fn tell(edit db: State, edit tx: Tx, owner_id: Str, headline: Str, lines: [Text]) {
  claim identical(db, State { ..old db, updates: db.updates, outbox: db.outbox })

  if owner_id == tx.user_id { return }

  update = Update { on: db.today(tx.now), headline, lines: lines.map(line => copy line) }
  id = tx.new_id()
  db.updates.insert((owner_id, id), Private(owner_id, update))
  for i, key in db.updates.all().under(owner_id).reversed().keys() {
    if i >= updates_kept { db.updates.remove(key) }
  }

  db.outbox.insert((owner_id, id), Private(owner_id, update))
  letters.queue_next_letter(edit db, edit tx, owner_id)
}

// Every shelf's plans, by its owner's id, from before a change to the kiln or the calendar.
pub type EarlierPlans { plans: Map<Text, List<Plan>>, calendar: Calendar }

pub fn plans_now(db: State, staff: Staff, now: Moment) -> EarlierPlans {
  diary = db.diary(now)
  var plans = Map<Text, List<Plan>>()
  for owner_id, shelf in access.all_shelves(db, User.of_staff(staff)) {
    plans[owner_id] = shelf.plans(diary)
  }

  EarlierPlans { plans, calendar: diary.calendar }
}

pub fn tell_those_affected(
  edit db: State,
  edit tx: Tx,
  staff: Staff,
  earlier: EarlierPlans,
  headline: Str,
) {
  claim identical(db, State { ..old db, updates: db.updates, outbox: db.outbox })

  diary = db.diary(tx.now)
  for owner_id, shelf in access.all_shelves(db, User.of_staff(staff)) {
    was = earlier.plans.get(owner_id) else continue
    lines = wording.changes(shelf, was, earlier.calendar, diary) else continue
    tell(edit db, edit tx, owner_id, headline, lines)
  }
}
