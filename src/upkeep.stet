// What only staff do to a shelf: label it, and release it once its owner is finished with it.
import calls { Edit, Seen }
import unicode
import server/backend { Staff, Tx, User }
import ../share/days { Day, day_text }
import ./access
import ./model/changes
import ./model/firing { Diary }
import ./model/shelf { Hold, Label, Shelf }
import ./news
import ./pieces { ShownPiece }
import ./state { State }

// A shelf as staff saw it when they decided to release it.
pub data ShownShelf { owner_id: Text, last_day: Day?, pieces: List<ShownPiece> }

pub fn ShownShelf.new(owner_id: Str, held: Shelf) -> ShownShelf {
  ShownShelf { owner_id, last_day: held.last_day(), pieces: held.pieces.map(it => ShownPiece(it)) }
}

export mutation release(staff: Staff, edit db: State, edit tx: Tx, seen: Seen<ShownShelf>) {
  claim if succeeds {
    only_releases(old db, db, seen.value.owner_id, (old db).diary((old tx).now))
  }

  (owner_id, diary) = (seen.value.owner_id, db.diary(tx.now))
  var shelf = access.shelf(db, User.of_staff(staff), owner_id)

  // This goes by the saved shelf, and comes first since it says more than "it has changed".
  if shelf.hold(diary) is some(hold) { fail calls.invalid(reason_for(hold, diary.today)) }
  seen.check_unchanged(ShownShelf(owner_id, shelf))
  line = match shelf.pieces.size {
    0 => "Nothing was left on it. Thank you for potting with us."
    1 => "1 piece was left behind."
    else => "{shelf.pieces.size} pieces were left behind."
  }

  shelf.release(diary.today)
  db.save_shelf(owner_id, shelf)
  news.tell(edit db, edit tx, owner_id, "Your shelf has been released.", [line])
}

// All that the proofs of `State.rules` need to know of a release.
spec fn only_releases(before: State, after: State, owner_id: Str, diary: Diary) -> Bool {
  (was, now) = (before.shelf_of(owner_id), after.shelf_of(owner_id))
  after.only_saves_shelf(before, owner_id)
    and was.clear_on(diary) is some(day)
    and day <= diary.today
    and (every piece in was.pieces { piece.progress is :bisqued(_) | :finished(_) })
    and now.pieces.is_empty()
    and changes.keeps_history(was, now, diary)
}

fn reason_for(hold: Hold, today: Day) -> Text {
  match hold {
    :already_released => "That shelf has already been released."
    :awaits_firing(name) => "That shelf can't be released, because “{name}” awaits a firing."
    :staying => "That shelf can't be released, because its owner isn't leaving."
    :no_date => "That shelf can't be released, because a piece needs a firing that isn't posted."
    :until(day) => "That shelf can't be released until {day_text(day, today)}."
  }
}

// Two people can't share a label, or releasing one's shelf would clear the other's pots.
export mutation set_label(
  staff: Staff,
  edit db: State,
  owner_id: Text,
  change: Edit<Label>,
) -> Label {
  user = User.of_staff(staff)
  var shelf = access.shelf_in_use(db, user, owner_id)
  label = change.over(shelf.label)
  is_taken = access.all_shelves(db, user).any((id, other) => {
    id != owner_id and unicode.name_key(other.label) == unicode.name_key(label)
  })

  if is_taken and not label.is_blank() { fail calls.invalid("Someone else has shelf {label}.") }

  shelf.label = label
  db.save_shelf(owner_id, shelf)
  label
}
