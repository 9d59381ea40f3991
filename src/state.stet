// What the server saves, and the rules that every change has to follow. Rows are held in memory,
// and each change is synced to a log on disk before the reply is sent.
import server/members
import server/private_rows { Private }
import server/saved_state
import server/store
import ../share/days { Day }
import ./model/firing { Firing, Kiln }
import ./model/shelf { Shelf }
import ./model/shelf_rules
import ./model/studio { Studio }
import ./roles { Role }

// A form shows the message that follows each `where`.
pub type UserName = Text
  where not it.is_blank() and it.char_count() <= 100, "Enter a name of up to 100 characters."

// Something that a member was told about their shelf.
pub data Update { on: Day, headline: Text, lines: List<Text> }

pub type State {
  pub studio: Studio = Studio {},

  // By user id. Show these to others, and not email addresses.
  pub names: store.Table<Text, UserName> = store.Table(),
  pub firings: store.Table<Text, Firing> = store.Table(),          // by id
  pub shelves: store.Table<Text, Private<Shelf>> = store.Table(),  // by owner's id

  // By their owner's id, and then their own.
  pub updates: store.Table<(Text, Text), Private<Update>> = store.Table(),
}

pub State is store.Tables

pub fn State.today(self, now: Moment) -> Day { @studio.today(now) }

pub fn State.kiln(self, now: Moment) -> Kiln {
  Kiln { firings: @firings.all().values(), today: @today(now) }
}

pub fn State.save_shelf(edit self, owner_id: Str, take shelf: Shelf) {
  @shelves.put(owner_id, Private(owner_id, shelf))
}

// A new member's shelf is listed from the start, so that staff can label it.
pub fn State.add_shelf(edit self, owner_id: Str) {
  if not @shelves.has(owner_id) { @save_shelf(owner_id, Shelf {}) }
}

pub spec fn State.has_shelf_in_use(self, owner_id: Text) -> Bool {
  @shelves.row(owner_id) is some(stored) and opened(stored).released_on is none
}

pub const database = saved_state.Database<State>.new()

// Users sign in with an email address that they've shown is theirs. Their session is in a cookie.
pub const store_options: saved_state.Options = saved_state.Options {
  members: members.Options {
    token_transport: :cookie,
    names: :confirmed_emails,
    top_role: Role.admin.rank(),  // so that an admin who leaves can be removed by another
  },
}

pub State is saved_state.Stored {
  keeps_members = true
  keeps_jobs = true
  staff_role = Role.staff.rank()  // The lowest rank for an export that takes `Staff`.

  // This runs after every change, whichever mutation, job or sign-up made it. If a rule is broken,
  // nothing is saved. A rule with a `proved require` is also proved for every mutation.
  fn rules(before: State, after: State, edit tx: saved_state.Tx) {
    State { studio, names, firings, shelves, updates } = after
    is_staff = tx.role >= Role.staff.rank()

    only_own_name = names.all_changes(before.names, (member_id, _, _) => member_id == tx.user_id)
    tx.guard_rule("only staff can set someone else's name", only_own_name or is_staff)

    staff_tell = updates.all_changes(before.updates, (_, _, _) => is_staff)
    tx.guard_rule("only what staff do is reported to a member", staff_tell)

    may_set_up = studio == before.studio or tx.role >= Role.admin.rank()
    kept_settings = tx.keeps_rule("only an admin changes the settings", may_set_up)
    proved require kept_settings

    staff_run_kiln = firings.all_changes(before.firings, (_, _, _) => is_staff)
    kept_staff_run_kiln = tx.keeps_rule("only staff run the kiln", staff_run_kiln)
    proved require kept_staff_run_kiln

    firings_are_final = firings.all_changes(before.firings, (_, was, now) => {
      posted = was else return true
      posted.status is :planned and now?.kind == posted.kind and now?.day == posted.day
    })

    kept_firings =
      tx.keeps_rule("a firing keeps its date, and is only settled once", firings_are_final)
    proved require kept_firings

    cancels_none = firings.all_changes(before.firings, (_, _, now) => now?.status != :canceled)
    tx.guard_rule(
      "a canceled firing takes no days from anyone",
      cancels_none or everyone_keeps_days(before, after, tx.now),
    )

    only_own_shelf = shelves.all_changes(before.shelves, (id, _, _) => id == tx.user_id or is_staff)
    kept_own_shelf = tx.keeps_rule("only its owner and staff change a shelf", only_own_shelf)
    proved require kept_own_shelf

    no_late_days = shelves.all_changes(before.shelves, (_, was, now) => {
      is_staff or shelf_rules.gains_no_late_days(opened(was), opened(now), before.today(tx.now))
    })

    tx.guard_rule("a former member can't give themselves days", no_late_days)

    staff_release = shelves.all_changes(before.shelves, (_, was, now) => {
      is_staff or opened(was).released_on == opened(now).released_on
    })

    kept_staff_release =
      tx.keeps_rule("only staff release a shelf, or open it again", staff_release)
    proved require kept_staff_release

    // A shelf whose row is removed is as good as released.
    kiln_comes_first = shelves.all_changes(before.shelves, (_, was, now) => {
      is_cleared = now is none or shelf_rules.is_release(opened(was), opened(now))
      not (is_cleared and shelf_rules.has_piece_for_kiln(opened(was)))
    })

    kept_kiln_first =
      tx.keeps_rule("no shelf is released while a piece awaits a firing", kiln_comes_first)
    proved require kept_kiln_first

    stays_empty = shelves.all_changes(before.shelves, (_, _, now) => {
      shelf = opened(now)
      shelf.released_on is none or shelf.pieces.is_empty()
    })

    tx.guard_rule("nothing is put on a released shelf", stays_empty)

    in_good_time = shelves.all_changes(before.shelves, (_, was, now) => {
      not shelf_rules.is_release(opened(was), opened(now))
        or (opened(was).clear_on(before.kiln(tx.now)) is some(day) and day <= before.today(tx.now))
    })

    tx.guard_rule("no shelf is released before its owner's days are over", in_good_time)
  }
}

fn everyone_keeps_days(before: State, after: State, now: Moment) -> Bool {
  (kiln_was, kiln_now) = (before.kiln(now), after.kiln(now))
  before.shelves.all().keys().all(id => {
    (was, is_now) = (opened(before.shelves.get(id)), opened(after.shelves.get(id)))
    shelf_rules.keeps_days(was, kiln_was, is_now, kiln_now)
  })
}

// A shelf that has no row is empty.
fn opened(row: Private<Shelf>?) -> Shelf {
  stored = row else return Shelf {}
  stored.read(private_rows.read_as(stored.owner)) else panic("an owner can read their row")
}
