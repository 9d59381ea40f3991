// Works out a piece's remaining steps, and the days that its owner has for them. No plan is ever
// saved, so none can be out of date. promises.stet and limits.stet prove what holds of them.
import /share/days { Day }
import /share/plan { KilnStep, Plan, Span, Visit, Window }
import /share/pottery { FiringKind }
import ./firing { Kiln }
import ./leaving { Leaving }
import ./piece { Piece }

pub fn plan_for(piece: Piece, leaving: Leaving?, kiln: Kiln) -> Plan {
  notice = leaving else return plan_while_staying(piece, kiln)
  if notice.earns_days(piece) {
    plan_with_days(piece, notice, kiln)
  } else {
    plan_without_days(piece, kiln)
  }
}

fn plan_while_staying(piece: Piece, kiln: Kiln) -> Plan {
  (first_firing, second_firing) = firings_awaited(piece, kiln)
  if second_firing is some(step) {
    Plan { first_firing, glazing: :done, second_firing: step, collecting: :any_day }
  } else {
    Plan { first_firing, glazing: :any_day, second_firing: :once_glazed, collecting: :any_day }
  }
}

// A piece that earns no days still goes into the firing that it's waiting for.
fn plan_without_days(piece: Piece, kiln: Kiln) -> Plan {
  (first_firing, second_firing) = firings_awaited(piece, kiln)
  if second_firing is some(step) {
    Plan { first_firing, glazing: :done, second_firing: step, collecting: :not_earned }
  } else {
    Plan { first_firing, glazing: :not_earned, second_firing: :skipped, collecting: :not_earned }
  }
}

// The piece's first firing, and its second if it has been glazed.
fn firings_awaited(piece: Piece, kiln: Kiln) -> (KilnStep, KilnStep?) {
  match piece.progress {
    :raw(since) => (booking(kiln.expected_out(:bisque, since)), none)
    :bisqued(_) => (:done, none)
    :glazed(since, _) => (:done, some(booking(kiln.expected_out(:glaze, since))))
    :finished(_) => (:done, some(:done))
  }
}

fn plan_with_days(piece: Piece, leaving: Leaving, kiln: Kiln) -> Plan {
  (allowance, promised) = (leaving.allowance, leaving.promised())
  (out, counted_from) = timing(piece, leaving.given_on, kiln)
  glazing = window_after(out, counted_from, allowance.glazing, promised.glazing)
  collecting = window_after(out, counted_from, allowance.collecting, promised.collecting)
  match piece.progress {
    :raw(_) => plan_to_glaze(booking(out), glazing, leaving, kiln)
    :bisqued(_) => plan_to_glaze(:done, glazing, leaving, kiln)
    :glazed(_, _) => plan_to_collect(booking(out), collecting)
    :finished(_) => plan_to_collect(:done, collecting)
  }
}

// The day on which a piece is out of its latest firing, or the one that it awaits, and the day from
// which its days are counted. Between them lies the part of a delay that follows the notice.
fn timing(piece: Piece, notice_on: Day, kiln: Kiln) -> (Day?, Day?) {
  (kind, since) = match piece.progress {
    :bisqued(fired) | :finished(fired) =>
      return (fired.on, min(fired.on, max(fired.due, notice_on)))
    :raw(since) => (FiringKind.bisque, since)
    :glazed(since, _) => (FiringKind.glaze, since)
  }

  due = kiln.first_due(piece.id, kind, since)
  (kiln.expected_out(kind, since), due.map(day => max(day, notice_on)))
}

// The days that follow a firing. They begin when the piece is `out`, which has no say in how many
// there are, so a delay moves them all and takes none away.
fn window_after(out: Day?, counted_from: Day?, allowance: Int, promised_until: Day) -> Window {
  days = if counted_from is some(day) { max(allowance, promised_until - day) } else { allowance }
  days_after(out, days)
}

// The owner may use every one of their glazing days, so the second firing comes after the last.
fn plan_to_glaze(first_firing: KilnStep, glazing: Window, leaving: Leaving, kiln: Kiln) -> Plan {
  days = leaving.allowance.collecting
  (glazing_step, second_firing, collect_after) = match glazing.last() {
    none => (Visit.earned(glazing), KilnStep.once_glazed, glazing.last())
    some(last) if last < kiln.today => (Visit.missed, KilnStep.skipped, some(last))
    some(last) => {
      out = kiln.expected_out(:glaze, last + 1)
      (Visit.earned(glazing), booking(out), out)
    }
  }

  collecting = days_after(collect_after, days)
  Plan { first_firing, glazing: glazing_step, second_firing, collecting: :earned(collecting) }
}

fn plan_to_collect(second_firing: KilnStep, collecting: Window) -> Plan {
  Plan { first_firing: :done, glazing: :done, second_firing, collecting: :earned(collecting) }
}

fn booking(out: Day?) -> KilnStep {
  if out is some(day) { :booked(day) } else { :not_posted }
}

fn days_after(start: Day?, days: Int) -> Window {
  Window { days, span: start.map(day => Span { first: day + 1, last: day + days }) }
}
