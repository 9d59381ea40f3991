// Tells a member what staff have done that affects them. It's shown on their shelf, and mailed too,
// since someone who has left won't be looking at the page.
import json { Json }
import smtp
import server/backend { Staff, Tx, User }
import server/jobs
import server/mail
import server/private_rows { Private }
import ../share/opening { Calendar }
import ../share/plan { Plan }
import ./access
import ./mail_settings
import ./model/wording
import ./state { database, State, Update }

const updates_kept = 10

// Nobody is told of what they did themselves.
pub fn tell(edit db: State, edit tx: Tx, owner_id: Str, headline: Str, lines: [Text] = []) {
  claim identical(db, State { ..old db, updates: db.updates })

  if owner_id == tx.user_id { return }

  update = Update { on: db.today(tx.now), headline, lines: lines.map(line => copy line) }
  db.updates.insert((owner_id, tx.new_id()), Private(owner_id, update))
  for i, key in db.updates.all().under(owner_id).reversed().keys() {
    if i >= updates_kept { db.updates.remove(key) }
  }

  text = lines.map(line => "{line}\n").join("")
  Letters {}.add(edit tx, owner_id, Letter { to: owner_id, subject: headline, text })
}

// Every shelf's plans, by its owner's id, from before a change to the kiln or the calendar.
pub type EarlierPlans { plans: Map<Text, List<Plan>>, calendar: Calendar }

pub fn plans_now(db: State, staff: Staff, now: Moment) -> EarlierPlans {
  kiln = db.kiln(now)
  var plans = Map<Text, List<Plan>>()
  for owner_id, shelf in access.all_shelves(db, User.of_staff(staff)) {
    plans[owner_id] = shelf.plans(kiln)
  }

  EarlierPlans { plans, calendar: kiln.calendar }
}

pub fn tell_those_affected(
  edit db: State,
  edit tx: Tx,
  staff: Staff,
  earlier: EarlierPlans,
  headline: Str,
) {
  claim identical(db, State { ..old db, updates: db.updates })

  kiln = db.kiln(tx.now)
  for owner_id, shelf in access.all_shelves(db, User.of_staff(staff)) {
    was = earlier.plans.get(owner_id) else continue
    lines = wording.changes(shelf, was, earlier.calendar, kiln)
    if lines.is_empty() { continue }
    tell(edit db, edit tx, owner_id, headline, lines + wording.clearing(shelf, kiln))
  }
}

// ## Mail

// `to` is a member's id.
data Letter { to: Text, subject: Text, text: Text }
Letter is Json { is_saved = true }

data Letters {}

Letters is jobs.Queue {
  name = "letters"
  Value = Letter
}

// Sends the letters until the server stops.
pub fn send_letters() { Letters {}.run_calls(database, :one_peer, send) }

// If mail isn't set up, which the log says at the start, the update is only on the shelf.
fn send(job: jobs.Job<Letter>) {
  (mailer, site_url) = (mail_settings.mailer(), mail_settings.site_url()) catch _ { return }
  member = database.members().get(job.value.to) else return
  if member.disabled or member.invited { return }

  address = smtp.Address.parse_international(member.name) else return
  link: Href = "{site_url}/shelf"
  message = smtp.Mail {
    sender: smtp.Mailbox { name: "Last Pots", address: mailer.sender },
    to: [smtp.Mailbox { name: "", address }],
    subject: job.value.subject,
    text: "{job.value.subject}\n\n{job.value.text}\nYour shelf has the latest dates: {link}\n",
  }

  jobs.require_sent(mail.try_send_smtp(mailer.relay, job.idempotency_key, message))
}
