// What the server saves, and the rules that every change has to follow. Rows are held in memory,
// and each change is synced to a log on disk before the reply is sent.
part rules
part kiln_proofs

import server/members
import server/private_rows { Private }
import server/saved_state
import server/store
import ../share/days { Day }
import ../share/opening { Calendar }
import ./model/changes
import ./model/closure { Closure, closed_days }
import ./model/firing { Diary, Firing }
import ./model/promises
import ./model/shelf { Shelf }
import ./model/studio { Studio }
import ./roles { Role }

// A form shows the message that follows each `where`.
pub type UserName = Text
  where not it.is_blank() and it.char_count() <= 100, "Enter a name of up to 100 characters."

// Something that a member was told about their shelf.
pub data Update { on: Day, headline: Text, lines: List<Text> }

pub type State {
  pub studio: Studio = Studio {},

  // By user id. Show these to others, and not email addresses.
  pub names: store.Table<Text, UserName> = store.Table(),
  pub firings: store.Table<Text, Firing> = store.Table(),          // by id
  pub closures: store.Table<Text, Closure> = store.Table(),        // by id
  pub shelves: store.Table<Text, Private<Shelf>> = store.Table(),  // by owner's id

  // By their owner's id, and then their own.
  pub updates: store.Table<(Text, Text), Private<Update>> = store.Table(),

  // Updates that are mailed once their owner's earlier ones have gone. They have the same keys.
  pub outbox: store.Table<(Text, Text), Private<Update>> = store.Table(),

  // The day on which a member was told that a piece's glazing days were over. It's by their id, the
  // piece's, and the last of those days, since a piece can be given more and miss those too.
  pub missed_glazing: store.Table<(Text, Text, Day), Day> = store.Table(),
}

pub State is store.Tables

pub fn State.today(self, now: Moment) -> Day { @studio.today(now) }

pub fn State.diary(self, now: Moment) -> Diary {
  Diary { firings: @firings.all().values(), today: @today(now), calendar: @calendar() }
}

pub fn State.calendar(self) -> Calendar {
  Calendar { openings: @studio.openings, closed: closed_days(@closures.all().values()) }
}

pub fn State.save_shelf(edit self, owner_id: Str, take shelf: Shelf) {
  claim identical(self, State { ..old self, shelves: @shelves })
  claim @shelves.differs_only_at((old self).shelves, owner_id)
  claim @shelves.row(owner_id) is some(stored) and stored.owner == owner_id
  claim identical(@shelf_of(owner_id), shelf)

  @shelves.put(owner_id, Private(owner_id, shelf))
}

// A new member's shelf is listed from the start, so that staff can label it.
pub fn State.add_shelf(edit self, owner_id: Str) {
  if not @shelves.has(owner_id) { @save_shelf(owner_id, Shelf {}) }
}

pub spec fn State.shelf_of(self, owner_id: Str) -> Shelf { opened(@shelves.row(owner_id)) }

// Of the shelves, the kiln and the settings, only this shelf may have changed since `before`.
pub spec fn State.only_saves_shelf(self, before: State, owner_id: Str) -> Bool {
  identical(self, State { ..before, shelves: @shelves, updates: @updates, outbox: @outbox })
    and @shelves.differs_only_at(before.shelves, owner_id)
    and @shelves.row(owner_id) is not none
}

pub const database = saved_state.Database<State>.new()

// Users sign in with an email address that they've shown is theirs. Their session is in a cookie.
pub const store_options: saved_state.Options = saved_state.Options {
  members: members.Options {
    token_transport: :cookie,
    names: :confirmed_emails,
    top_role: Role.admin.rank(),  // so that an admin who leaves can be removed by another
  },
}

pub State is saved_state.Stored {
  keeps_members = true
  keeps_jobs = true
  staff_role = Role.staff.rank()  // The lowest rank for an export that takes `Staff`.

  // This runs after every change, whichever mutation, job or sign-up made it. If a rule is broken,
  // nothing is saved. A rule with a `proved require` is also proved for every mutation.
  fn rules(before: State, after: State, edit tx: saved_state.Tx) {
    // A new table won't compile until it's listed here, so that its rules aren't forgotten.
    State { studio, names, firings, closures, shelves, updates: _, outbox: _, missed_glazing: _ } =
      after
    is_staff = tx.role >= Role.staff.rank()

    // ## Who may change what
    only_own_name = names.all_changes(before.names, (id, _, _) => id == tx.user_id)
    tx.guard_rule("only staff can set someone else's name", only_own_name or is_staff)

    may_set_up = studio == before.studio or tx.role >= Role.admin.rank()
    kept_settings = tx.keeps_rule("only an admin changes the settings", may_set_up)
    proved require kept_settings

    staff_run_kiln = firings.all_changes(before.firings, (_, _, _) => is_staff)
    kept_kiln = tx.keeps_rule("only staff run the kiln", staff_run_kiln)
    proved require kept_kiln

    staff_close = closures.all_changes(before.closures, (_, _, _) => is_staff)
    kept_closures = tx.keeps_rule("only staff post or call off a closure", staff_close)
    proved require kept_closures

    only_own_shelf = shelves.all_changes(before.shelves, (id, _, _) => id == tx.user_id or is_staff)
    kept_own_shelf = tx.keeps_rule("only its owner and staff change a shelf", only_own_shelf)
    proved require kept_own_shelf

    staff_release = is_staff or no_release_changes(before, after)
    kept_releases = tx.keeps_rule("only staff release a shelf, or open it again", staff_release)
    proved require kept_releases

    // ## Updates and their mail
    // A change that's made for no user is the server's own, such as a job's.
    is_server = tx.user_id == ""

    may_tell = is_staff or only_tells_of_missed_glazing(before, after)
    tx.guard_rule("a member is only told of what staff do, and of missed glazing", may_tell)

    may_mail = is_staff or is_server or leaves_outbox_alone(before, after)
    tx.guard_rule("a member can't change what's waiting to be mailed", may_mail)

    may_record = is_server or records_no_missed_glazing(before, after)
    tx.guard_rule("only the server records missed glazing", may_record)

    // Staff do that when they delete an invitation, which takes that person's rows with it.
    may_forget = is_staff or forgets_no_missed_glazing(before, after)
    tx.guard_rule("only staff remove a record of missed glazing", may_forget)

    // ## A departing member's days
    are_final = firings_are_final(before, after)
    kept_firings = tx.keeps_rule("a firing keeps its date, and is only settled once", are_final)
    proved require kept_firings

    loses_none = kiln_changes_keep_days(before, after, tx.now)
    kept_plans = tx.keeps_rule("no change to the kiln takes days from anyone", loses_none)
    proved require kept_plans

    no_late_days = is_staff or nobody_gains_late_days(before, after, tx.now)
    kept_last_days = tx.keeps_rule("a former member can't give themselves days", no_late_days)
    proved require kept_last_days

    none_later = nobody_gains_by_leaving_sooner(before, after, tx.now)
    kept_deadlines = tx.keeps_rule("an earlier last day makes no deadline later", none_later)
    proved require kept_deadlines

    // ## Opening days and closures
    tx.guard_rule(
      "a day that has passed stays open or closed",
      past_days_stay(before, after, tx.now),
    )
    tx.guard_rule("no two closures overlap", closures_are_apart(before, after))
    tx.guard_rule(
      "a new closure takes nothing from anyone",
      nobody_loses_by_a_closure(before, after, tx.now),
    )

    // ## Releasing a shelf
    kiln_first = releases_wait_for_kiln(before, after)
    kept_waiting = tx.keeps_rule("no shelf is released while a piece awaits a firing", kiln_first)
    proved require kept_waiting

    days_first = releases_wait_for_days(before, after, tx.now)
    kept_days = tx.keeps_rule("no shelf is released before its owner's days are over", days_first)
    proved require kept_days

    stay_empty = released_shelves_are_empty(before, after)
    kept_empty = tx.keeps_rule("nothing is put on a released shelf", stay_empty)
    proved require kept_empty

    // ## Each piece's stage
    in_step = pieces_keep_their_history(before, after, tx.now)
    kept_history = tx.keeps_rule("a piece keeps its start date, and skips no step", in_step)
    proved require kept_history

    are_moved = done_firings_move_their_pieces(before, after, tx.now)
    kept_loads = tx.keeps_rule("a firing moves on just the pieces that were in it", are_moved)
    proved require kept_loads

    // The rules above, and a firing's list of what it left out, know a piece by its id.
    tx.guard_rule("no piece is listed twice", pieces_are_listed_once(before, after))
  }
}
