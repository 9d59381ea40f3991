// Proves that no query tells a member anything about someone else's shelf, by its reply or by its
// refusal. Each proof asks, replaces that shelf with any other, and asks again. Nothing calls them.
// Add one for each new query that reads the store and doesn't take `Staff`.
import time
import server/backend { Now, User }
import ./account
import ./closures
import ./departures
import ./kiln
import ./model/shelf { Shelf }
import ./roles { Role }
import ./shelves
import ./state { State }

pub data Secret { owner_id: Text, shelf: Shelf }

// This doesn't ask access.stet, or a mistake there would change the rule along with the code.
fn Secret.is_open_to(self, user: User) -> Bool {
  user.id == @owner_id or user.role >= Role.staff.rank()
}

type Outcome<T, E> = replied(T) | refused(E)

fn outcome<T, E>(ask: fn() -> T fails E) -> Outcome<T, E> {
  :replied(ask() catch failure { return :refused(failure) })
}

pub fn preview_keeps_secret(
  edit db: State,
  user: User,
  now: Now,
  asked_id: Text,
  date: time.Date,
  secret: Secret,
) -> ProofOnly<Bool> fails nothing {
  claim result

  if secret.is_open_to(user) { return proof_only(true) }
  before = outcome(() => departures.preview(user, db, now, asked_id, date))
  db.save_shelf(secret.owner_id, secret.shelf)
  after = outcome(() => departures.preview(user, db, now, asked_id, date))
  proof_only(identical(before, after))
}

pub fn shelf_keeps_secret(
  edit db: State,
  user: User,
  now: Now,
  asked_id: Text?,
  secret: Secret,
) -> ProofOnly<Bool> fails nothing {
  claim result

  if secret.is_open_to(user) { return proof_only(true) }
  before = outcome(() => shelves.one(user, db, now, asked_id))
  db.save_shelf(secret.owner_id, secret.shelf)
  after = outcome(() => shelves.one(user, db, now, asked_id))
  proof_only(identical(before, after))
}

pub fn schedule_keeps_secret(
  edit db: State,
  user: User,
  now: Now,
  secret: Secret,
) -> ProofOnly<Bool> fails nothing {
  claim result

  if secret.is_open_to(user) { return proof_only(true) }
  before = outcome(() => kiln.schedule(user, db, now))
  db.save_shelf(secret.owner_id, secret.shelf)
  after = outcome(() => kiln.schedule(user, db, now))
  proof_only(identical(before, after))
}

pub fn timetable_keeps_secret(
  edit db: State,
  user: User,
  now: Now,
  secret: Secret,
) -> ProofOnly<Bool> fails nothing {
  claim result

  if secret.is_open_to(user) { return proof_only(true) }
  before = outcome(() => closures.timetable(user, db, now))
  db.save_shelf(secret.owner_id, secret.shelf)
  after = outcome(() => closures.timetable(user, db, now))
  proof_only(identical(before, after))
}

pub fn account_keeps_secret(edit db: State, user: User, secret: Secret) -> ProofOnly<Bool>
    fails nothing {
  claim result

  if secret.is_open_to(user) { return proof_only(true) }
  before = outcome(() => account.me(user, db))
  db.save_shelf(secret.owner_id, secret.shelf)
  after = outcome(() => account.me(user, db))
  proof_only(identical(before, after))
}
