// What the scenes share. Each starts on Monday, March 1, 2027, just after 09:00 UTC.
import calls { Edit, ExportCall, Seen }
import test_tabs { BrowserTab, css }
import time
import server/scenarios { Checkpoint, OutgoingCall, TestClient, kill, move_clock, start, wait }
import ../share/days { Day, date_of, day_of }
import ../share/opening { Weekdays }
import ../share/pottery { Description, FiringKind, Outcome, Stage }
import ./account
import ./closures
import ./departures
import ./firings
import ./kiln
import ./model/studio { DayCount }
import ./pieces { HowMany }
import ./shelves { PlannedPiece, ShelfView }
import ./studio_settings { Settings }
import ./upkeep { ShownShelf }

// The count runs on into April, so `march(32)` is April 1, and `march(0)` is February 28.
pub fn march(number: Int) -> Day {
  day_of(time.Date { year: 2027, month: 3, day: 1 }) + number - 1
}

pub fn skip_days(days: Int) {
  move_clock(24h * days)
  wait(3s)  // for open screens to catch up
}

// Kills the server, and starts it again on what it had saved. Each of `settings` is "NAME=value".
pub fn restart_server(settings: [Text] = []) {
  kill()
  start(settings)
}

// Keeps any setting that isn't given.
pub fn change_settings(
  admin: TestClient,
  time_zone: Text? = none,
  glazing_days: DayCount? = none,
  collecting_days: DayCount? = none,
) {
  saved = admin.send(Server.studio_settings.current())
  chosen = Settings {
    time_zone: time_zone else saved.time_zone,
    glazing_days: glazing_days else saved.glazing_days,
    collecting_days: collecting_days else saved.collecting_days,
  }

  _ = admin.send(Server.studio_settings.update(Edit.of(saved, chosen)))
}

pub fn open_on(admin: TestClient, weekdays: Weekdays) {
  saved = admin.send(Server.studio_settings.opening_days())
  _ = admin.send(Server.studio_settings.set_opening_days(Edit.of(saved, weekdays)))
}

pub fn close_studio(staff: TestClient, first: Day, last: Day) {
  staff.send(Server.closures.post(date_of(first), date_of(last), ""))
}

pub fn call_off_closure(staff: TestClient, first: Day) {
  closures = staff.send(Server.closures.timetable()).closures
  id = closures.first_where(it => it.first == first)?.id else panic("none begins then")
  staff.send(Server.closures.call_off(id))
}

pub fn post_firing(staff: TestClient, kind: FiringKind, day: Day) {
  staff.send(Server.kiln.post(kind, date_of(day), 1, ""))
}

// The id of the firing that's planned for a day.
pub fn firing_on(client: TestClient, day: Day) -> Text {
  client.send(Server.kiln.schedule()).planned.first_where(it => it.firing.day == day)?.firing.id
    else panic("none is planned")
}

// The call that the firing's screen would send, as it is now.
pub fn marking_done(staff: TestClient, day: Day, left_out: List<Text> = []) -> ExportCall<()> {
  load = staff.send(Server.firings.load(firing_on(staff, day)))
  listed = load.shelves.flat_map(shelf => shelf.pieces.map(piece => piece.id))
  Server.firings.mark_done(load.firing.id, Seen.of(listed), left_out)
}

pub fn finish_firing(staff: TestClient, day: Day) { staff.send(marking_done(staff, day)) }

pub fn cancel_firing(staff: TestClient, day: Day) {
  staff.send(Server.firings.cancel(firing_on(staff, day), none))
}

pub fn move_firing(staff: TestClient, day: Day, later: Day) {
  staff.send(Server.firings.cancel(firing_on(staff, day), date_of(later)))
}

// Sends a call that has to be refused, and returns the reason that's given.
pub fn refusal(client: TestClient, call: ExportCall<()>) -> Text {
  client.send(call) catch e { return e.message }
  panic("it's refused")
}

pub fn own_id(member: TestClient) -> Text { member.send(Server.account.me()).id }
pub fn shelf_of(member: TestClient) -> ShelfView { member.send(Server.shelves.one(none)) }

// The latest update on a member's shelf.
pub fn latest(member: TestClient) -> Text {
  update = shelf_of(member).updates.first() else return "nothing"
  "{update.headline} {update.lines.join(" ")}"
}

// Mail is sent in the background. This is long enough for all that's waiting, if the relay is up.
pub fn wait_for_mail() { wait(20s) }

// The emails that have reached someone `since` then, each on one line as `latest` has an update.
pub fn mail_to(name: Str, since: Checkpoint) -> List<Text> {
  since.outgoing_calls("MAIL {name}@example.com").map(mail => {
    mail.body.cut_text("Your shelf has the latest dates").0
      .lines()
      .filter(line => not line.is_empty())
      .join(" ")
  })
}

// Every email that has reached anyone `since` then, with its headers and its layout.
pub fn all_mail(since: Checkpoint) -> List<OutgoingCall> { since.outgoing_calls("MAIL") }

pub fn piece_named(member: TestClient, name: Str) -> PlannedPiece {
  piece_on(shelf_of(member), name)
}

fn piece_on(shelf: ShelfView, name: Str) -> PlannedPiece {
  shelf.pieces.first_where(it => it.shown.description.name == name)
    else panic("it isn't on the shelf")
}

// Returns the piece's id.
pub fn record_piece(member: TestClient, name: Str, stage: Stage, begun_on: Day = march(1)) -> Text {
  member.send(Server.pieces.record(own_id(member), Description { name }, stage, date_of(begun_on)))
}

// The call that would add more like one of a member's pieces.
pub fn adding_like(member: TestClient, name: Str, count: HowMany) -> ExportCall<()> {
  Server.pieces.add_like(own_id(member), piece_named(member, name).shown.id, count)
}

pub fn names_on_shelf(member: TestClient) -> List<Text> {
  shelf_of(member).pieces.map(it => Text(it.shown.description.name))
}

// The call that would take a piece off a shelf, as it is now. It's the client's own shelf, unless
// staff give an `owner_id`.
pub fn taking_off(
  client: TestClient,
  name: Str,
  outcome: Outcome,
  owner_id: Text? = none,
) -> ExportCall<()> {
  shelf = client.send(Server.shelves.one(owner_id))
  Server.pieces.take_off(shelf.owner_id, Seen.of(piece_on(shelf, name).shown), outcome)
}

pub fn take_off_piece(client: TestClient, name: Str, outcome: Outcome, owner_id: Text? = none) {
  client.send(taking_off(client, name, outcome, owner_id))
}

pub fn leave_on(member: TestClient, day: Day) {
  seen = Seen.of(shelf_of(member).last_day)
  member.send(Server.departures.set_last_day(own_id(member), seen, date_of(day)))
}

pub fn set_last_day_for(staff: TestClient, member: TestClient, day: Day) {
  seen = Seen.of(shelf_of(member).last_day)
  staff.send(Server.departures.set_last_day(own_id(member), seen, date_of(day)))
}

// The call that would release a member's shelf, as it is now.
pub fn releasing(member: TestClient) -> ExportCall<()> {
  shelf = shelf_of(member)
  shown = shelf.pieces.map(piece => piece.shown)
  Server.upkeep.release(Seen.of(ShownShelf {
    owner_id: shelf.owner_id,
    last_day: shelf.last_day,
    pieces: shown,
  }))
}

// What the screen says of each step of each piece.
pub fn steps_shown(tab: BrowserTab) -> Text { tab.texts(css(".steps b")).join(" | ") }
