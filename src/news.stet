// Tells a member what staff have done that affects them, and when a piece's glazing days run out.
// It's shown on their shelf, and mailed too, since someone who has left won't be looking at the
// page.
import error
import json { Json }
import smtp
import server/backend { Staff, Tx, User }
import server/jobs
import server/mail
import server/private_rows { Private }
import ../share/opening { Calendar }
import ../share/plan { Plan }
import ./access
import ./mail_settings
import ./model/piece { Piece }
import ./model/planner { glazing_ended_on }
import ./model/wording
import ./state { database, State, Update }

const updates_kept = 10

// Nobody is told of what they did themselves.
pub fn tell(edit db: State, edit tx: Tx, owner_id: Str, headline: Str, lines: [Text]) {
  claim identical(db, State { ..old db, updates: db.updates, outbox: db.outbox })

  if owner_id == tx.user_id { return }

  update = Update { on: db.today(tx.now), headline, lines: lines.map(line => copy line) }
  id = tx.new_id()
  db.updates.insert((owner_id, id), Private(owner_id, update))
  for i, key in db.updates.all().under(owner_id).reversed().keys() {
    if i >= updates_kept { db.updates.remove(key) }
  }

  db.outbox.insert((owner_id, id), Private(owner_id, update))
  queue_next_letter(edit db, edit tx, owner_id)
}

// Every shelf's plans, by its owner's id, from before a change to the kiln or the calendar.
pub type EarlierPlans { plans: Map<Text, List<Plan>>, calendar: Calendar }

pub fn plans_now(db: State, staff: Staff, now: Moment) -> EarlierPlans {
  kiln = db.kiln(now)
  var plans = Map<Text, List<Plan>>()
  for owner_id, shelf in access.all_shelves(db, User.of_staff(staff)) {
    plans[owner_id] = shelf.plans(kiln)
  }

  EarlierPlans { plans, calendar: kiln.calendar }
}

pub fn tell_those_affected(
  edit db: State,
  edit tx: Tx,
  staff: Staff,
  earlier: EarlierPlans,
  headline: Str,
) {
  claim identical(db, State { ..old db, updates: db.updates, outbox: db.outbox })

  kiln = db.kiln(tx.now)
  for owner_id, shelf in access.all_shelves(db, User.of_staff(staff)) {
    was = earlier.plans.get(owner_id) else continue
    lines = wording.changes(shelf, was, earlier.calendar, kiln)
    if lines.is_empty() { continue }
    tell(edit db, edit tx, owner_id, headline, lines + wording.clearing(shelf, kiln))
  }
}

// ## Glazing days that run out

// An admin can change the time zone, and every zone's midnight is on a quarter of an hour.
pub fn watch_glazing_days() {
  jobs.every(database, "missed glazing", 15m, tell_of_missed_glazing)
}

fn tell_of_missed_glazing(edit db: State, edit tx: Tx) {
  claim identical(db, State {
    ..old db,
    updates: db.updates,
    outbox: db.outbox,
    missed_glazing: db.missed_glazing,
  })

  kiln = db.kiln(tx.now)
  for owner_id, shelf in access.open_shelves(db) {
    var missed = List<Piece>()
    for piece in shelf.pieces {
      last = glazing_ended_on(piece, shelf.leaving, kiln) else continue
      if db.missed_glazing.has((owner_id, piece.id, last)) { continue }
      db.missed_glazing.insert((owner_id, piece.id, last), kiln.today)
      missed.push(piece)
    }

    if missed.is_empty() { continue }
    (headline, lines) = wording.missed_glazing(missed, shelf, kiln)
    tell(edit db, edit tx, owner_id, headline, lines)
  }
}

// ## Mail

// `to` is a member's id.
data Letter { to: Text, subject: Text, text: Text }
Letter is Json { is_saved = true }

data Letters {}

Letters is jobs.Queue {
  name = "letters"
  Value = Letter
}

// The queue runs its jobs in any order, so it's given one of a member's letters at a time, and the
// rest wait in the outbox. This may open anyone's update, since it only mails that to its owner.
pub fn queue_next_letter(edit db: State, edit tx: Tx, owner_id: Str) {
  claim identical(db, State { ..old db, outbox: db.outbox })

  if Letters {}.count_for(tx, owner_id) > 0 { return }
  [(key, stored)] = db.outbox.all().under(owner_id).limit(1).to_list() else return
  update = stored.read(private_rows.read_as(owner_id)) else panic("it's saved under its owner's id")
  text = update.lines.map(line => "{line}\n").join("")
  Letters {}.add(edit tx, owner_id, Letter { to: owner_id, subject: update.headline, text })
  db.outbox.remove(key)
}

// An earlier release put all of a member's letters in the queue at once.
pub fn line_up_old_letters(edit db: State, edit tx: Tx) {
  claim identical(db, State { ..old db, outbox: db.outbox })

  for owner_id in db.names.all().keys() {
    if Letters {}.count_for(tx, owner_id) <= 1 { continue }
    var queued = List<jobs.Job<Letter>>()
    while Letters {}.first_for(tx, owner_id) is some(job) {
      Letters {}.cancel(edit tx, job)
      queued.push(job)
    }

    for job in queued.sorted_by(it => it.added_at) {
      (on, lines) = (db.today(job.added_at), job.value.text.lines().map(line => Text(line)))
      update = Update { on, headline: job.value.subject, lines }
      db.outbox.insert((owner_id, tx.new_id()), Private(owner_id, update))
    }

    queue_next_letter(edit db, edit tx, owner_id)
  }
}

// Sends the letters until the server stops.
pub fn send_letters() {
  Letters {}.run(database, :one_peer, send_or_give_up, (db, tx, letter, _) => {
    queue_next_letter(edit db, edit tx, letter.to)
  })
}

// If it were left to the queue to give up on a letter, nothing would queue the member's next one.
fn send_or_give_up(job: jobs.Job<Letter>) {
  verdict = send(job) else return
  jobs.require_sent(verdict) catch e {
    if verdict is not :give_up(_, _) and not job.is_last_try { fail e }
    Log.line("gave up on an email to member {job.value.to}: {e}")
  }
}

// This is none if there's nobody to send it to, or if mail isn't set up, which the log says at the
// start. The update is then only on the shelf.
fn send(job: jobs.Job<Letter>) -> error.Verdict<Text>? {
  (mailer, site_url) = (mail_settings.mailer(), mail_settings.site_url()) catch _ { return none }
  member = try database.members().get(job.value.to)
  if member.disabled or member.invited { return none }

  address = try smtp.Address.parse_international(member.name)
  link: Href = "{site_url}/shelf"
  message = smtp.Mail {
    sender: smtp.Mailbox { name: "Last Pots", address: mailer.sender },
    to: [smtp.Mailbox { name: "", address }],
    subject: job.value.subject,
    text: "{job.value.subject}\n\n{job.value.text}\nYour shelf has the latest dates: {link}\n",
  }

  mail.try_send_smtp(mailer.relay, job.idempotency_key, message)
}
