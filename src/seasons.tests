// Runs the studio at random for a few weeks, on the real server and in the model of ledger.tests.
// They have to agree on what's allowed, and on every piece's name, stage and days. A preview has to
// be refused just if its change is, and otherwise say what then happens. A member has to be told
// when someone else takes a piece off their shelf, puts one back or changes how long they have it,
// and just if a change to the calendar alters their days. No update may leave out a piece whose
// plan changed, and no deadline may come forward overnight without one.
import calls { ExportCall, Seen }
import random
import server/scenarios { TestClient }
import ../share/days { Day, date_of }
import ../share/opening { Weekday, Weekdays }
import ../share/plan { Visit }
import ../share/pottery { Description, FiringKind, Stage }
import ./account { joined, signed_in }
import ./closures
import ./departures
import ./firings
import ./helpers {
  change_settings, march, open_on, own_id, releasing, restart_server, shelf_of, skip_days,
}
import ./kiln
import ./ledger { Actor, Booking, Holiday, Ledger, Locker, Pot }
import ./main { play }
import ./model/changes { has_no_sooner_deadline }
import ./pieces { ShownPiece }
import ./shelves { ShelfView }

type Step =
  | record
  | add_like
  | glaze
  | unglaze
  | take_off
  | put_back
  | leave
  | stay
  | release
  | post
  | cancel
  | move
  | finish
  | choose_days
  | close
  | call_off
  | sleep
  | restart

// A step is drawn as often as it's listed.
const mix: List<Step> = [
  :record, :record, :record, :glaze, :glaze, :glaze, :unglaze, :take_off, :put_back, :put_back,
  :leave, :leave, :leave, :stay, :release, :release, :release, :post, :post, :post, :cancel, :move,
  :finish, :finish, :finish, :finish, :sleep, :sleep, :sleep, :sleep, :restart, :choose_days,
  :close, :close, :call_off, :add_like,
]

data Season {
  staff: TestClient,
  members: List<TestClient>,
  ids: List<Text>,
  model: Ledger,
  dice: random.Rng,
}

fn Season.new(seed: Int) -> Season {
  (staff, members) = (signed_in("admin"), [joined("ann"), joined("bo")].list())
  change_settings(staff, glazing_days: ledger.glazing_days, collecting_days: ledger.collecting_days)
  model = Ledger { today: march(1), lockers: [Locker {}, Locker {}] }
  Season { staff, ids: members.map(it => own_id(it)), members, model, dice: random.new(seed) }
}

// Returns none if the call is refused. A broken rule or a panic fails the test.
fn answer<T: Owned>(client: TestClient, call: ExportCall<T>) -> T? {
  client.send(call) catch e {
    expect e.kind is :invalid | :forbidden | :not_found
    return none
  }
}

fn works(client: TestClient, call: ExportCall<()>) -> Bool { answer(client, call) is not none }

// One of the next few days, or yesterday. Now and then it's over two years off, and can be the
// first or the last that a date field takes.
fn Season.draw_day(edit self, choices: Int) -> Day {
  if @dice.below(8) > 0 { return @model.today - 1 + @dice.below(choices) }
  [@model.today + 732, @model.today - 732, -719_528, 2_932_896][@dice.below(4)]
}

// Each of these takes a step in both, and returns whether the server and the model allowed it.
fn Season.change_shelf(edit self, step: Step) -> (Bool, Bool) {
  actor = Actor { shelf: @dice.below(2), is_staff: @dice.below(3) == 0 }
  was = shelf_of(@members[actor.shelf])
  allowed = @act_on_shelf(step, actor)
  check_news(was, shelf_of(@members[actor.shelf]), actor.is_staff or step is :release)
  allowed
}

// This goes by what has changed, and not by which call it was.
fn check_news(was: ShelfView, now: ShelfView, is_by_staff: Bool) {
  has_left = now.past.any(past => was.pieces.any(it => it.shown.id == past.shown.id))
  is_back = now.pieces.any(it => was.past.any(past => past.shown.id == it.shown.id))
  has_new_dates = (was.last_day, was.released_on) != (now.last_day, now.released_on)
  if not is_by_staff {
    expect now.updates == was.updates
  } else if has_left or is_back or has_new_dates {
    // There's one more update, and the latest ten are kept.
    expect now.updates.size == min(was.updates.size + 1, 10)
    expect now.updates[1..] == was.updates[..now.updates.size - 1]
  }
}

fn Season.act_on_shelf(edit self, step: Step, actor: Actor) -> (Bool, Bool) {
  (owner, id) = (copy @members[actor.shelf], copy @ids[actor.shelf])
  client = if actor.is_staff { copy @staff } else { copy owner }
  seen = Seen.of(@model.lockers[actor.shelf].notice?.last_day)
  match step {
    :record => {
      (stage, begun) = (Stage.all[@dice.below(4)], @model.today + 1 - @dice.below(6))
      made =
        answer(client, Server.pieces.record(id, Description { name: "Pot" }, stage, date_of(begun)))
      (made is not none, @model.record(actor, made else "", "Pot", stage, begun))
    }
    :leave => {
      day = @draw_day(7)
      preview = answer(client, Server.departures.preview(id, date_of(day)))
      is_saved = works(client, Server.departures.set_last_day(id, seen, date_of(day)))
      expect (preview is not none) == is_saved
      if preview is some(it) { expect it.clear_on == shelf_of(owner).clear_on }
      (is_saved, @model.leave(actor, day))
    }
    :stay => (works(client, Server.departures.stay(id, seen)), @model.stay(actor))
    :release => (works(@staff, releasing(owner)), @model.release(actor.shelf))
    else => @change_piece(step, actor, client)
  }
}

fn suits(step: Step, pot: Pot) -> Bool {
  match step {
    :glaze => pot.stage is :bisqued
    :unglaze => pot.stage is :glazed
    :add_like => true
    else => (pot.off_on is none) == (step is :take_off)
  }
}

fn Season.change_piece(edit self, step: Step, actor: Actor, client: TestClient) -> (Bool, Bool) {
  (pots, id) = (copy @model.lockers[actor.shelf].pots, copy @ids[actor.shelf])
  if pots.is_empty() { return (false, false) }

  // This is often a piece that the step suits.
  drawn = @dice.below(pots.size)
  index = drawn + (pots[drawn..].find_where(it => suits(step, it)) else 0)
  pot = pots[index]
  seen = Seen.of(ShownPiece {
    id: pot.id,
    description: Description { name: pot.name },
    stage: pot.stage,
  })

  match step {
    :add_like => {
      (count, was) = (1 + @dice.below(3), shelf_of(@members[actor.shelf]))
      is_saved = works(client, Server.pieces.add_like(id, pot.id, count))
      now = shelf_of(@members[actor.shelf])
      expect now.pieces[..was.pieces.size] == was.pieces and now.updates == was.updates
      ids: List<Text> =
        List.filled_by(count, i => now.pieces.get(was.pieces.size + i)?.shown.id else "")
      (is_saved, @model.add_like(actor, index, ids))
    }
    :glaze => (works(client, Server.pieces.mark_glazed(id, pot.id)), @model.glaze(actor, index))
    :unglaze =>
      (works(client, Server.pieces.mark_unglazed(id, pot.id)), @model.unglaze(actor, index))
    :take_off =>
      (works(client, Server.pieces.take_off(id, seen, :collected)), @model.take_off(actor, index))
    else => (works(client, Server.pieces.put_back(id, pot.id)), @model.put_back(actor, index))
  }
}

fn Season.change_kiln(edit self, step: Step) -> (Bool, Bool) {
  day = @draw_day(6)
  if step is :post {
    kind = FiringKind.all[@dice.below(2)]
    allowed =
      (works(@staff, Server.kiln.post(kind, date_of(day), 1, "")), @model.may_post(kind, day))
    if allowed.0 { @book(kind, day) }
    return allowed
  }

  // This is usually a firing that's still planned.
  if @model.bookings.is_empty() { return (false, false) }
  drawn = @dice.below(@model.bookings.size)
  index = drawn + (@model.bookings[drawn..].find_where(it => it.status is :planned) else 0)
  id = copy @model.bookings[index].id
  if step is :finish {
    load = @staff.send(Server.firings.load(id))
    listed = load.shelves.flat_map(shelf => shelf.pieces.map(piece => piece.id))
    pot_ids = @model.lockers.flat_map(locker => locker.pots.map(pot => pot.id))
    unticked = pot_ids.filter(_ => @dice.below(4) == 0)
    call = Server.firings.mark_done(id, Seen.of(listed), unticked)
    return (works(@staff, call), @model.finish(index, unticked))
  }

  later = if step is :move { some(day) } else { none }
  allowed = (@cancel_as_previewed(id, later), @model.cancel(index, later))
  if allowed.0 and step is :move { @book(@model.bookings[index].kind, day) }
  allowed
}

fn Season.cancel_as_previewed(self, id: Str, later: Day?) -> Bool {
  (date, before) = (later.map(it => date_of(it)), @members.map(it => shelf_of(it)))
  preview = answer(@staff, Server.firings.delays_if_canceled(id, date))
  is_saved = works(@staff, Server.firings.cancel(id, date))
  expect (preview is not none) == is_saved

  delays = preview else return false
  for i, was in before {
    now = shelf_of(@members[i])
    is_delayed = was.last_day is not none and was.pieces != now.pieces
    listed = delays.filter(it => it.owner_id == was.owner_id).map(it => (it.was, it.becomes))
    expect listed == if is_delayed { [(was.clear_on, now.clear_on)] } else { [] }
  }

  true
}

// Tells the model of a new firing, under the id that the server gave it.
fn Season.book(edit self, kind: FiringKind, day: Day) {
  planned = @staff.send(Server.kiln.schedule()).planned.map(it => it.firing)
  posted =
    planned.first_where(it => it.kind == kind and it.day == day) else panic("it isn't posted")
  @model.bookings.push(Booking { id: posted.id, kind, day })
}

fn Season.change_calendar(edit self, step: Step) -> (Bool, Bool) {
  (before, old_model) = (@members.map(it => shelf_of(it)), copy @model)
  allowed = @act_on_calendar(step)
  for i, was in before {
    now = shelf_of(@members[i])
    (old_visits, new_visits) = (visits_on(was), visits_on(now))
    expect old_visits.map(it => has_run_out(it, was.today))
      == new_visits.map(it => has_run_out(it, now.today))

    has_same_days =
      old_visits.map(it => days_of(it, old_model)) == new_visits.map(it => days_of(it, @model))
    if has_same_days and was.pieces == now.pieces {
      expect now.updates == was.updates
    } else {
      expect now.updates.size == min(was.updates.size + 1, 10)
      expect now.updates[1..] == was.updates[..now.updates.size - 1]
    }
  }

  allowed
}

fn visits_on(shelf: ShelfView) -> List<Visit> {
  shelf.pieces.flat_map(it => [it.plan.glazing, it.plan.collecting].list())
}

fn has_run_out(visit: Visit, today: Day) -> Bool {
  visit is :missed or (visit is :earned(window) and window.span is some(span) and span.last < today)
}

fn days_of(visit: Visit, model: Ledger) -> List<Day> {
  :earned(window) = visit else return []
  span = window.span else return []
  List.filled_by(span.last - span.first + 1, i => span.first + i).filter(day => model.is_open(day))
}

fn Season.act_on_calendar(edit self, step: Step) -> (Bool, Bool) {
  if step is :choose_days {
    kept = Weekday.all[@dice.below(7)]
    weekdays: Weekdays = Weekday.all.filter(it => it == kept or @dice.below(3) > 0)
    open_on(@staff, weekdays)
    @model.choices.push((@model.today, weekdays))
    return (true, true)
  }

  if step is :call_off {
    if @model.holidays.is_empty() { return (false, false) }
    index = @model.holidays.size - 1 - @dice.below(min(2, @model.holidays.size))
    is_saved = works(@staff, Server.closures.call_off(@model.holidays[index].id))
    return (is_saved, @model.call_off(index))
  }

  (first, last) = (@draw_day(7), @draw_day(9))
  allowed = (
    works(@staff, Server.closures.post(date_of(first), date_of(last), "")),
    @model.may_close(first, last),
  )
  if allowed.0 {
    listed = @staff.send(Server.closures.timetable()).closures
    id = listed.first_where(it => it.first == first)?.id else panic("it isn't posted")
    @model.holidays.push(Holiday { id, first, last, posted: @model.today })
  }

  allowed
}

fn Season.sleep(edit self) -> (Bool, Bool) {
  // Everyone would be signed out after 30 days.
  if @model.today == march(29) { return (true, true) }

  before = @members.map(it => shelf_of(it))
  skip_days(1)
  @model.today += 1
  for i, was in before {
    (now, missed) = (shelf_of(@members[i]), @model.tell_of_glazing(i))
    if missed.is_empty() {
      expect now.updates == was.updates
    } else {
      expect now.updates[1..] == was.updates[..min(was.updates.size, 9)]
      lines = now.updates[0].lines.filter(line => line.contains("glazing days are over"))
      expect names_in(lines).sorted() == missed.sorted()
    }

    for j, piece in now.pieces {
      if not has_no_sooner_deadline(was.pieces[j].plan, piece.plan) {
        expect missed.has(piece.shown.description.name)
      }
    }
  }

  (true, true)
}

fn names_in(lines: [Text]) -> List<Text> {
  lines.flat_map(line => line.cut(':').0.split_text(", ").map(it => Text(it)))
}

// If there's a new update, whatever call made it, it names each piece whose plan has changed.
fn check_names(was: ShelfView, now: ShelfView) {
  if now.updates == was.updates { return }
  named = names_in(now.updates[0].lines)
  changed = now.pieces
    .filter(piece => was.pieces.any(it => it.shown.id == piece.shown.id and it.plan != piece.plan))
    .map(piece => Text(piece.shown.description.name))

  // Pieces can share a name.
  for name in changed {
    expect named.count(it => it == name) >= changed.count(it => it == name)
  }
}

fn Season.take_step(edit self, step: Step) -> Bool {
  before = @members.map(it => shelf_of(it))
  (on_server, in_model) = match step {
    :post | :cancel | :move | :finish => @change_kiln(step)
    :choose_days | :close | :call_off => @change_calendar(step)
    :sleep => @sleep()
    :restart => {
      restart_server()
      (true, true)
    }
    else => @change_shelf(step)
  }

  expect (step, on_server) == (step, in_model)
  if step is not :sleep {
    for i, was in before { check_names(was, shelf_of(@members[i])) }
  }

  on_server
}

fn Season.compare(self) {
  for i, locker in @model.lockers {
    shelf = shelf_of(@members[i])
    expect shelf.last_day == locker.notice?.last_day and shelf.clear_on == @model.clear_on(locker)
    expect (shelf.released_on is not none) == locker.is_released

    (shown, pots) = (shelf.pieces.sorted_by(it => it.shown.id), locker.on_shelf())
    expect shown.map(
      it => (it.shown.id, Text(it.shown.description.name), it.shown.stage, it.begun_on)
    ) == pots.map(pot => (pot.id, pot.name, pot.stage, pot.begun))
    expect shown.map(it => (it.plan.glazing, it.plan.collecting))
      == pots.map(pot => @model.visits(locker, pot))
  }
}

// Returns the steps that were allowed.
fn run_season(seed: Int) -> Set<Step> {
  var season = Season(seed), allowed = Set<Step>()
  for _ in 0..280 {
    step = mix[season.dice.below(mix.size)]
    if season.take_step(step) { allowed.add(step) }
    season.compare()
  }

  allowed
}

test "the server agrees with a plain model of the studio" (seed: u32) with scenarios {
  set_time_limit(5m)
  play(() => { _ = run_season(seed) })
}

// This was picked because its season has every kind of step allowed at least once, which not every
// seed's has. A change to `mix`, or to how the dice are used, gives it another season. If the test
// below then fails, check that the missing step can still be allowed, and try other seeds there
// until one passes. Don't ask for fewer steps.
const seed_with_every_step = 6

// The two would also agree if a season never got as far as a firing or a release.
test "a season takes every kind of step" with scenarios {
  set_time_limit(2m)
  play(() => {
    allowed = run_season(seed_with_every_step)
    expect Step.all.filter(step => not allowed.has(step)) == []
  })
}
