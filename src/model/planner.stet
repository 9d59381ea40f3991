// Works out a piece's remaining steps, and the days that its owner has for them. No plan is ever
// saved, so none can be out of date. promises.stet and limits.stet prove what holds of them.
import /share/days { Day }
import /share/opening { Calendar }
import /share/plan { KilnStep, Plan, Span, Visit, Window }
import /share/pottery { FiringKind }
import /share/visits { Purpose }
import ./firing { Diary }
import ./leaving { Leaving }
import ./piece { Piece }

pub fn plan_for(piece: Piece, leaving: Leaving?, diary: Diary) -> Plan {
  notice = leaving else return plan_while_staying(piece, diary)
  if notice.earns_days(piece) {
    plan_with_days(piece, notice, diary)
  } else {
    plan_without_days(piece, diary)
  }
}

fn plan_while_staying(piece: Piece, diary: Diary) -> Plan {
  (first_firing, second_firing) = firings_awaited(piece, diary)
  if second_firing is some(step) {
    Plan { first_firing, glazing: :done, second_firing: step, collecting: :any_day }
  } else {
    Plan { first_firing, glazing: :any_day, second_firing: :once_glazed, collecting: :any_day }
  }
}

// A piece that earns no days still goes into the firing that it's waiting for.
fn plan_without_days(piece: Piece, diary: Diary) -> Plan {
  (first_firing, second_firing) = firings_awaited(piece, diary)
  if second_firing is some(step) {
    Plan { first_firing, glazing: :done, second_firing: step, collecting: :not_earned }
  } else {
    Plan { first_firing, glazing: :not_earned, second_firing: :skipped, collecting: :not_earned }
  }
}

// The piece's first firing, and its second if it has been glazed.
fn firings_awaited(piece: Piece, diary: Diary) -> (KilnStep, KilnStep?) {
  match piece.progress {
    :raw(since) => (booking(diary.expected_out(:bisque, since)), none)
    :bisqued(_) => (:done, none)
    :glazed(since, _) => (:done, some(booking(diary.expected_out(:glaze, since))))
    :finished(_) => (:done, some(:done))
  }
}

fn plan_with_days(piece: Piece, leaving: Leaving, diary: Diary) -> Plan {
  (out, window) = next_days(piece, leaving, diary)
  match piece.progress {
    :raw(_) => plan_to_glaze(booking(out), window, leaving, diary)
    :bisqued(_) => plan_to_glaze(:done, window, leaving, diary)
    :glazed(_, _) => plan_to_collect(booking(out), window)
    :finished(_) => plan_to_collect(:done, window)
  }
}

// The last of a piece's glazing days, if they've run out and it isn't marked glazed.
pub fn glazing_ended_on(piece: Piece, leaving: Leaving?, diary: Diary) -> Day? {
  claim (result is not none) == (plan_for(piece, leaving, diary).glazing is :missed)

  notice = try leaving
  if piece.progress is not :bisqued(_) or not notice.earns_days(piece) { return none }
  last = try next_days(piece, notice, diary).1.last()
  if last < diary.today { last } else { none }
}

// The day on which a piece is out of the kiln, and the days for the step that follows.
fn next_days(piece: Piece, leaving: Leaving, diary: Diary) -> (Day?, Window) {
  (out, counted_from) = timing(piece, leaving.given_on, diary)
  step: Purpose = if piece.progress is :raw(_) | :bisqued(_) { :glazing } else { :collecting }
  (out, days_after(out, days_earned(step, counted_from, leaving, diary.calendar), diary.calendar))
}

// The day on which a piece is out of its latest firing, or the one that it awaits, and the day from
// which its days are counted. Between them lies the part of a delay that follows the notice.
fn timing(piece: Piece, notice_on: Day, diary: Diary) -> (Day?, Day?) {
  (kind, since) = match piece.progress {
    :bisqued(fired) | :finished(fired) =>
      return (fired.on, min(fired.on, max(fired.due, notice_on)))
    :raw(since) => (FiringKind.bisque, since)
    :glazed(since, _) => (FiringKind.glaze, since)
  }

  due = diary.first_due(piece.id, kind, since)
  (diary.expected_out(kind, since), due.map(day => max(day, notice_on)))
}

// The number of days that follow a firing. The day on which the piece comes out has no say in it,
// and nor has a closure that follows the notice. So those move the days, and take none away.
fn days_earned(step: Purpose, counted_from: Day?, leaving: Leaving, calendar: Calendar) -> Int {
  promised = leaving.promised(calendar)
  (allowance, promised_until) = match step {
    :glazing => (leaving.allowance.glazing, promised.glazing)
    :collecting => (leaving.allowance.collecting, promised.collecting)
  }

  start = counted_from else return allowance
  max(allowance, calendar.count_open(start, promised_until, leaving.given_on))
}

// The owner may use every one of their glazing days, so the second firing comes after the last.
fn plan_to_glaze(first_firing: KilnStep, glazing: Window, leaving: Leaving, diary: Diary) -> Plan {
  days = leaving.allowance.collecting
  (glazing_step, second_firing, collect_after) = match glazing.last() {
    none => (Visit.earned(glazing), KilnStep.once_glazed, glazing.last())
    some(last) if last < diary.today => (Visit.missed, KilnStep.skipped, some(last))
    some(last) => {
      out = diary.expected_out(:glaze, last + 1)
      (Visit.earned(glazing), booking(out), out)
    }
  }

  collecting = days_after(collect_after, days, diary.calendar)
  Plan { first_firing, glazing: glazing_step, second_firing, collecting: :earned(collecting) }
}

fn plan_to_collect(second_firing: KilnStep, collecting: Window) -> Plan {
  Plan { first_firing: :done, glazing: :done, second_firing, collecting: :earned(collecting) }
}

fn booking(out: Day?) -> KilnStep {
  if out is some(day) { :booked(day) } else { :not_posted }
}

fn days_after(start: Day?, days: Int, calendar: Calendar) -> Window {
  day = start else return Window { days, span: none }
  Window { days, span: Span { first: calendar.next_open(day), last: calendar.nth_open(day, days) } }
}
