// Who may see and do what. Shelves are private rows, and main.stet claims that queries and
// mutations can only look inside one through this file.
import calls
import server/backend { User }
import server/private_rows
import ./model/shelf { Shelf }
import ./roles { Role }
import ./state { State }

pub fn is_staff(user: User) -> Bool { user.role >= Role.staff.rank() }

// A stranger gets the same answer whether or not the shelf exists. Someone who hasn't used their
// shelf yet has an empty one.
pub fn shelf(db: State, user: User, owner_id: Str) -> Shelf {
  claim if succeeds { user.id == owner_id or user.role >= Role.staff.rank() }

  may_open = user.id == owner_id or is_staff(user)
  if not (may_open and db.names.has(owner_id)) { fail calls.not_found("There's no such shelf.") }

  stored = db.shelves.get(owner_id) else return Shelf {}
  stored.read(private_rows.read_as(owner_id)) else panic("a shelf is saved under its owner's id")
}
