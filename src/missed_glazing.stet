// Tells a member when a piece's glazing days run out. No call causes that, so a job looks for it.
import server/backend { Tx }
import server/jobs
import ./access
import ./model/piece { Piece }
import ./model/planner { glazing_ended_on }
import ./model/wording
import ./news
import ./state { database, State }

// Runs until the server stops. An admin can change the time zone, and every zone's midnight is on a
// quarter of an hour.
pub fn watch() { jobs.every(database, "missed glazing", 15m, tell_owners) }

// This may open every shelf, since it only tells each one's owner.
fn tell_owners(edit db: State, edit tx: Tx) {
  claim identical(db, State {
    ..old db,
    updates: db.updates,
    outbox: db.outbox,
    missed_glazing: db.missed_glazing,
  })

  diary = db.diary(tx.now)
  for owner_id, shelf in access.open_shelves(db) {
    var missed = List<Piece>()
    for piece in shelf.pieces {
      last = glazing_ended_on(piece, shelf.leaving, diary) else continue
      if db.missed_glazing.has((owner_id, piece.id, last)) { continue }
      db.missed_glazing.insert((owner_id, piece.id, last), diary.today)
      missed.push(piece)
    }

    if missed.is_empty() { continue }
    (headline, lines) = wording.missed_glazing(missed, shelf, diary)
    news.tell(edit db, edit tx, owner_id, headline, lines)
  }
}
