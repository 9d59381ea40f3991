// Repairs the queue of an earlier release, which put all of a member's letters in it at once.
part of letters

// Moves all but each member's oldest letter back to the outbox. Call it before any is sent.
pub fn line_up_old_letters(edit db: State, edit tx: Tx) {
  claim identical(db, State { ..old db, outbox: db.outbox })

  for owner_id in db.names.all().keys() {
    if Letters {}.count_for(tx, owner_id) <= 1 { continue }
    var queued = List<jobs.Job<Letter>>()
    while Letters {}.first_for(tx, owner_id) is some(job) {
      Letters {}.cancel(edit tx, job)
      queued.push(job)
    }

    for job in queued.sorted_by(it => it.added_at) {
      (on, lines) = (db.today(job.added_at), job.value.text.lines().map(line => Text(line)))
      update = Update { on, headline: job.value.subject, lines }
      db.outbox.insert((owner_id, tx.new_id()), Private(owner_id, update))
    }

    queue_next_letter(edit db, edit tx, owner_id)
  }
}
