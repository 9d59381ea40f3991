// Mails each member their updates, one at a time and in order. An update waits in the outbox until
// its turn, and is then a letter in the queue.
part old_letters

import error
import json { Json }
import smtp
import server/backend { Tx }
import server/jobs
import server/mail
import server/private_rows { Private }
import ./mail_settings
import ./state { database, State, Update }

// `to` is a member's id.
data Letter { to: Text, subject: Text, text: Text }
Letter is Json { is_saved = true }

data Letters {}

Letters is jobs.Queue {
  name = "letters"
  Value = Letter
}

// The queue runs its jobs in any order, so it's given one of a member's letters at a time, and the
// rest wait in the outbox. This may open anyone's update, since it only mails that to its owner.
pub fn queue_next_letter(edit db: State, edit tx: Tx, owner_id: Str) {
  claim identical(db, State { ..old db, outbox: db.outbox })

  if Letters {}.count_for(tx, owner_id) > 0 { return }
  [(key, stored)] = db.outbox.all().under(owner_id).limit(1).to_list() else return
  update = stored.read(private_rows.read_as(owner_id)) else panic("it's saved under its owner's id")
  text = update.lines.map(line => "{line}\n").join("")
  Letters {}.add(edit tx, owner_id, Letter { to: owner_id, subject: update.headline, text })
  db.outbox.remove(key)
}

// Sends the letters until the server stops.
pub fn send_letters() {
  Letters {}.run(database, :one_peer, send_or_give_up, (db, tx, letter, _) => {
    queue_next_letter(edit db, edit tx, letter.to)
  })
}

// If it were left to the queue to give up on a letter, nothing would queue the member's next one.
fn send_or_give_up(job: jobs.Job<Letter>) {
  verdict = send(job) else return
  jobs.require_sent(verdict) catch e {
    if verdict is not :give_up(_, _) and not job.is_last_try { fail e }
    Log.line("gave up on an email to member {job.value.to}: {e}")
  }
}

// This is none if there's nobody to send it to, or if mail isn't set up, which the log says at the
// start. The update is then only on the shelf.
fn send(job: jobs.Job<Letter>) -> error.Verdict<Text>? {
  (mailer, site_url) = (mail_settings.mailer(), mail_settings.site_url()) catch _ { return none }
  member = try database.members().get(job.value.to)
  if member.disabled or member.invited { return none }

  address = try smtp.Address.parse_international(member.name)
  link: Href = "{site_url}/shelf"
  message = smtp.Mail {
    sender: smtp.Mailbox { name: "Last Pots", address: mailer.sender },
    to: [smtp.Mailbox { name: "", address }],
    subject: job.value.subject,
    text: "{job.value.subject}\n\n{job.value.text}\nYour shelf has the latest dates: {link}\n",
  }

  mail.try_send_smtp(mailer.relay, job.idempotency_key, message)
}
