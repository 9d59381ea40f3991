// A slow, plain model of the studio, written from NOTES.md. It shares no logic with the server, and
// seasons.tests compares the two. Each change returns whether it's allowed.
import ../share/days { Day, date_of }
import ../share/opening { Weekday }
import ../share/plan { Span, Visit, Window }
import ../share/pottery { FiringKind, FiringStatus, Stage }

// These are short, so that they run out within a test.
pub const glazing_days = 2
pub const collecting_days = 3

// `out` and `due` are of its latest firing. It has waited for the kiln `since` a day.
pub data Pot {
  id: Text,
  name: Text,
  begun: Day,
  stage: Stage,
  since: Day,
  out: Day,
  due: Day,
  off_on: Day? = none,
  has_missed_firing: Bool = false,  // since it was taken off
  told_of: Day? = none,             // the end of the glazing days that its owner has heard are over
}

// `carried` has the days that the latest change of date kept, for glazing and for collecting.
pub data Notice { last_day: Day, first_given: Day, carried: (Day, Day)? = none }

// `pots` includes those that have been taken off.
pub data Locker { pots: List<Pot> = [], notice: Notice? = none, is_released: Bool = false }

pub data Booking {
  id: Text,
  kind: FiringKind,
  day: Day,
  status: FiringStatus = :planned,
  left_out: List<Text> = [],
}

pub data Holiday { id: Text, first: Day, last: Day, posted: Day }

// `choices` has each choice of opening days, with the day on which it was made.
pub data Ledger {
  today: Day,
  lockers: List<Locker>,
  bookings: List<Booking> = [],
  choices: List<(Day, List<Weekday>)> = [],
  holidays: List<Holiday> = [],
}

pub fn Locker.on_shelf(self) -> List<Pot> { @pots.filter(pot => pot.off_on is none) }

pub fn Pot.awaits(self) -> FiringKind? {
  match @stage {
    :raw => :bisque
    :glazed => :glaze
    else => none
  }
}

pub fn Pot.fits(self, booking: Booking) -> Bool {
  @off_on is none and @awaits() == booking.kind and @since <= booking.day
}

// ## Days

fn Ledger.is_near(self, day: Day) -> Bool { (day - @today).abs() <= 731 }

// With a notice, this is as if no closure had been posted since that was first given.
pub fn Ledger.is_open(self, day: Day, notice: Notice? = none) -> Bool {
  var is_opening_day = true
  for (chosen_on, weekdays) in @choices {
    if chosen_on < day {
      is_opening_day = weekdays.has(Weekday.all[date_of(day).weekday() - 1])
    }
  }

  is_opening_day and not @holidays.any(it => {
    it.first <= day <= it.last and not (notice is some(given) and it.posted >= given.first_given)
  })
}

fn Ledger.open_from(self, day: Day, notice: Notice?) -> Day {
  if @is_open(day, notice) { day } else { @open_from(day + 1, notice) }
}

fn Ledger.plus_open_days(self, start: Day, days: Int, notice: Notice?) -> Day {
  var day = start
  for _ in 0..days { day = @open_from(day + 1, notice) }
  day
}

fn Ledger.allowances_from(self, day: Day, notice: Notice) -> (Day, Day) {
  (@plus_open_days(day, glazing_days, notice), @plus_open_days(day, collecting_days, notice))
}

// The days until which glazing and collecting are promised, before any delay is added.
fn Ledger.promises(self, notice: Notice) -> (Day, Day) {
  (glaze, collect) = notice.carried else @allowances_from(notice.first_given, notice)
  (
    @open_from(max(glaze, notice.last_day), notice),
    @open_from(max(collect, notice.last_day), notice),
  )
}

// Looks through the calendar, a day at a time.
fn Ledger.first_day(self, kind: FiringKind, from: Day, counts: fn(Booking) -> Bool) -> Day? {
  for day in from..@today + 30 {
    if @bookings.any(it => it.kind == kind and it.day == day and counts(it)) { return day }
  }

  none
}

fn Ledger.comes_out(self, kind: FiringKind, from: Day) -> Day? {
  max(try @first_day(kind, from, it => it.status is :planned), @today)
}

// The days that follow the firing that a pot awaits, or else the one that it last had.
fn Ledger.next_days(self, pot: Pot, notice: Notice, promised: Day, allowance: Int) -> Window {
  var out: Day? = pot.out, due: Day? = pot.due
  if pot.awaits() is some(kind) {
    out = @comes_out(kind, pot.since)
    due = @first_day(kind, pot.since, it => it.status is not :done or it.left_out.has(pot.id))
  }

  due_on = due else return @days_after(out, allowance)

  // With no firing to wait for, it has as many days as if it came out today.
  out_on = out else max(due_on, @today)
  var last = promised
  for day in due_on + 1..=out_on {
    if day > notice.first_given and @is_open(day, notice) { last = @open_from(last + 1, notice) }
  }

  var days = 0
  for day in out_on + 1..=last {
    if @is_open(day, notice) { days += 1 }
  }

  @days_after(out, max(allowance, days))
}

fn Ledger.days_after(self, start: Day?, days: Int) -> Window {
  Window {
    days,
    span: start.map(day => Span {
      first: @open_from(day + 1, none),
      last: @plus_open_days(day, days, none),
    }),
  }
}

// A pot's days for glazing, and for collecting.
pub fn Ledger.visits(self, locker: Locker, pot: Pot) -> (Visit, Visit) {
  is_glazed = pot.stage is :glazed | :finished
  notice = locker.notice else return (if is_glazed { :done } else { :any_day }, :any_day)
  if pot.begun > notice.last_day {
    return (if is_glazed { :done } else { :not_earned }, :not_earned)
  }

  if is_glazed {
    return (:done, :earned(@next_days(pot, notice, @promises(notice).1, collecting_days)))
  }

  glazing = @next_days(pot, notice, @promises(notice).0, glazing_days)
  last =
    glazing.span?.last else return (:earned(glazing), :earned(@days_after(none, collecting_days)))
  if last < @today {
    return (:missed, :earned(@days_after(last, collecting_days)))
  }

  (:earned(glazing), :earned(@days_after(@comes_out(:glaze, last + 1), collecting_days)))
}

pub fn Ledger.clear_on(self, locker: Locker) -> Day? {
  var needed = [(try locker.notice).last_day].list()
  for pot in locker.on_shelf() {
    if @visits(locker, pot).1 is :earned(window) { needed.push(try window.span?.last) }
    if pot.awaits() is some(kind) { needed.push(try @comes_out(kind, pot.since)) }
  }

  (try needed.max()) + 1
}

// The names of the pots whose glazing days are over, if their owner hasn't yet been told.
pub fn Ledger.tell_of_glazing(edit self, shelf: Int) -> List<Text> {
  locker = copy @lockers[shelf]
  notice = locker.notice else return []
  var names = List<Text>()
  for i, pot in locker.pots {
    if pot.off_on is not none or @visits(locker, pot).0 is not :missed { continue }
    last = @next_days(pot, notice, @promises(notice).0, glazing_days).span?.last
    if pot.told_of != last { names.push(pot.name) }
    @lockers[shelf].pots[i].told_of = last
  }

  names
}

// ## Changes to a shelf

// Someone who acts on one member's shelf. That's its owner, unless they're staff.
pub data Actor { shelf: Int, is_staff: Bool }

fn Ledger.is_former(self, actor: Actor) -> Bool {
  not actor.is_staff and @lockers[actor.shelf].notice is some(it) and it.last_day < @today
}

pub fn Ledger.record(
  edit self,
  actor: Actor,
  id: Str,
  name: Str,
  stage: Stage,
  begun: Day,
) -> Bool {
  locker = @lockers[actor.shelf]
  would_earn = locker.notice is some(notice) and begun <= notice.last_day
  if locker.is_released or begun > @today or (@is_former(actor) and would_earn) { return false }
  @lockers[actor.shelf].pots.push(Pot {
    id,
    name,
    begun,
    stage,
    since: @today,
    out: @today,
    due: @today,
  })

  true
}

// It's as if each were recorded in turn. A season only records "Pot", and fills no shelf.
pub fn Ledger.add_like(edit self, actor: Actor, index: Int, ids: [Text]) -> Bool {
  pot = copy @lockers[actor.shelf].pots[index]
  if pot.off_on is not none { return false }
  for id in ids {
    taken = @lockers[actor.shelf].on_shelf().map(it => copy it.name)
    names = List.filled_by(taken.size + 1, i => "Pot {i + 2}")
    name = names.first_where(it => not taken.has(it)) else never
    if not @record(actor, id, name, pot.stage, pot.begun) { return false }
  }

  true
}

pub fn Ledger.glaze(edit self, actor: Actor, index: Int) -> Bool {
  pot = copy @lockers[actor.shelf].pots[index]
  has_days = @visits(@lockers[actor.shelf], pot).0 is :any_day | :earned(_)
  if pot.off_on is not none or pot.stage is not :bisqued { return false }
  if not (has_days or actor.is_staff) { return false }
  @lockers[actor.shelf].pots[index] = Pot { ..pot, stage: :glazed, since: @today }
  true
}

pub fn Ledger.unglaze(edit self, actor: Actor, index: Int) -> Bool {
  pot = copy @lockers[actor.shelf].pots[index]
  unglazed = Pot { ..pot, stage: :bisqued }
  if pot.off_on is not none or pot.stage is not :glazed { return false }
  if @visits(@lockers[actor.shelf], unglazed).0 is :missed { return false }
  @lockers[actor.shelf].pots[index] = unglazed
  true
}

pub fn Ledger.take_off(edit self, actor: Actor, index: Int) -> Bool {
  if @lockers[actor.shelf].pots[index].off_on is not none { return false }
  @lockers[actor.shelf].pots[index].off_on = @today
  true
}

pub fn Ledger.put_back(edit self, actor: Actor, index: Int) -> Bool {
  off_on = @lockers[actor.shelf].pots[index].off_on else return false
  if @lockers[actor.shelf].is_released or (@is_former(actor) and off_on != @today) { return false }
  pot = copy @lockers[actor.shelf].pots[index]
  has_missed_day = @bookings.any(it => {
    it.status is not :canceled and it.kind == pot.awaits() and off_on < it.day < @today
  })

  since = if pot.has_missed_firing or has_missed_day { @today } else { pot.since }
  @lockers[actor.shelf].pots[index] = Pot { ..pot, since, off_on: none, has_missed_firing: false }
  true
}

pub fn Ledger.leave(edit self, actor: Actor, last_day: Day) -> Bool {
  if @lockers[actor.shelf].is_released or @is_former(actor) { return false }
  if (last_day < @today and not actor.is_staff) or not @is_near(last_day) { return false }
  var notice = Notice { last_day, first_given: @today }
  if @lockers[actor.shelf].notice is some(earlier) {
    if earlier.last_day == last_day { return true }
    (before, afresh) = (@promises(earlier), @allowances_from(@today, earlier))
    notice.first_given = earlier.first_given
    notice.carried = (min(before.0, afresh.0), min(before.1, afresh.1))
  }

  @lockers[actor.shelf].notice = notice
  true
}

pub fn Ledger.stay(edit self, actor: Actor) -> Bool {
  if @is_former(actor) { return false }
  @lockers[actor.shelf].notice = none
  @lockers[actor.shelf].is_released = false
  true
}

pub fn Ledger.release(edit self, shelf: Int) -> Bool {
  locker = @lockers[shelf]
  if locker.is_released or locker.on_shelf().any(pot => pot.awaits() is not none) { return false }
  if not (@clear_on(locker) is some(day) and day <= @today) { return false }
  for edit pot in @lockers[shelf].pots { pot.off_on = pot.off_on else @today }
  @lockers[shelf].is_released = true
  true
}

// ## Changes to the kiln

pub fn Ledger.may_post(self, kind: FiringKind, day: Day) -> Bool {
  day >= @today
    and @is_near(day)
    and not @bookings.any(it => it.status is :planned and it.kind == kind and it.day == day)
}

pub fn Ledger.cancel(edit self, index: Int, moved_to: Day?) -> Bool {
  Booking { kind, day, status, .. } = copy @bookings[index]
  if status is not :planned { return false }
  if moved_to is some(later) and not (later > day and @may_post(kind, later)) { return false }
  @bookings[index].status = :canceled
  true
}

pub fn Ledger.finish(edit self, index: Int, unticked: [Text]) -> Bool {
  booking = copy @bookings[index]
  if booking.status is not :planned or booking.day > @today { return false }
  before = copy self
  for edit locker in @lockers {
    for edit pot in locker.pots {
      if pot.off_on is not none and pot.awaits() == booking.kind and pot.since < booking.day {
        pot.has_missed_firing = true
      }

      if not pot.fits(booking) { continue }
      if unticked.has(pot.id) {
        @bookings[index].left_out.push(pot.id)
        continue
      }

      due = before.first_day(
        booking.kind,
        pot.since,
        it => it.status is not :done or it.left_out.has(pot.id),
      )
      stage: Stage = if booking.kind is :bisque { :bisqued } else { :finished }
      pot = Pot { ..pot, stage, out: before.today, due: due else never }
    }
  }

  @bookings[index].status = :done
  true
}

// ## Changes to the calendar

pub fn Ledger.may_close(self, first: Day, last: Day) -> Bool {
  if first < @today or last < first or not @is_near(last) { return false }
  every day in first..last + 1 { not @holidays.any(it => it.first <= day <= it.last) }
}

pub fn Ledger.call_off(edit self, index: Int) -> Bool {
  if @holidays[index].last < @today { return false }
  @holidays[index].last = @today
  @holidays.retain(it => it.first <= it.last)
  true
}
