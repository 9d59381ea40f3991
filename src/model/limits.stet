// Exactly which days a departing member gets, so that they're never more than enough. These are
// worded from NOTES.md, and share no helper with the planner.
import /share/days { Day }
import /share/opening { Calendar }
import /share/plan { Plan, Visit }
import /share/pottery { FiringKind }
import /share/visits { Purpose }
import ./firing { Diary, Firing }
import ./leaving { Leaving, Promise }
import ./piece { Piece }
import ./planner { plan_for }
import ./shelf { Shelf }
import ./studio { Allowance }

// ## What a notice promises

pub spec fn days_for(allowance: Allowance, step: Purpose) -> Int {
  if step is :glazing { allowance.glazing } else { allowance.collecting }
}

// A day's number among the open days, if no closure had been posted since the notice.
pub spec fn counted(day: Int, leaving: Leaving, calendar: Calendar) -> Int {
  calendar.number(day, leaving.given_on)
}

// The number of the day that's promised. One that isn't open moves to the next that is.
pub spec fn promised(leaving: Leaving, step: Purpose, calendar: Calendar) -> Int {
  max(counted(leaving.last_day - 1, leaving, calendar) + 1, match leaving.carried_over {
    some(kept) => counted(day_for(kept, step) - 1, leaving, calendar) + 1
    none => counted(leaving.given_on, leaving, calendar) + days_for(leaving.allowance, step)
  })
}

spec fn day_for(promise: Promise, step: Purpose) -> Int {
  if step is :glazing { promise.glazing } else { promise.collecting }
}

// `Shelf.give_notice` claims one or the other of these.
pub spec fn is_first_notice(
  now: Leaving,
  today: Int,
  allowance: Allowance,
  calendar: Calendar,
) -> Bool {
  last_day = counted(now.last_day - 1, now, calendar) + 1
  now.given_on == today
    and now.allowance == allowance
    and now.carried_over is none
    and every step: Purpose {
      promised(now, step, calendar)
        == max(last_day, counted(today, now, calendar) + days_for(allowance, step))
    }
}

pub spec fn is_change_of_date(was: Leaving, now: Leaving, today: Int, calendar: Calendar) -> Bool {
  if now.last_day == was.last_day { return now == was }

  kept = now.carried_over else return false
  last_day = counted(now.last_day - 1, now, calendar) + 1
  now.given_on == was.given_on and now.allowance == was.allowance and every step: Purpose {
    afresh = counted(today, was, calendar) + days_for(was.allowance, step)
    earlier = min(promised(was, step, calendar), afresh)
    calendar.has_number(day_for(kept, step), earlier, was.given_on)
      and promised(now, step, calendar) == max(last_day, earlier)
  }
}

// ## The days that follow a firing

// How many days a step has, if the piece was `due` on one day and comes `out` on another. Only the
// part of that delay which follows the notice is added, and the piece has its whole allowance.
spec fn length(leaving: Leaving, step: Purpose, due: Int, out: Int, calendar: Calendar) -> Int {
  start = counted(out, leaving, calendar)
  delay = max(0, start - counted(max(due, leaving.given_on), leaving, calendar))
  max(promised(leaving, step, calendar) + delay - start, days_for(leaving.allowance, step))
}

// The step has this many days that are really open, and they're the first that come `after` a day.
spec fn runs(visit: Visit, after: Int, days: Int, calendar: Calendar) -> Bool {
  visit is :earned(window)
    and window.days == days
    and window.span is some(span)
    and calendar.has_number(span.first, calendar.number(after, none) + 1, none)
    and calendar.has_number(span.last, calendar.number(after, none) + days, none)
}

spec fn has_no_dates(visit: Visit) -> Bool { visit is :earned(window) and window.span is none }

// ## A piece that has come out of the kiln, on time or late

pub proof fn fired_piece_gets_just_its_days(piece: Piece, leaving: Leaving, diary: Diary) {
  require piece.begun_on <= leaving.last_day

  spec plan = plan_for(piece, leaving, diary)
  spec calendar = diary.calendar
  claim if piece.progress is :finished(fired) {
    days = length(leaving, :collecting, fired.due, fired.on, calendar)
    runs(plan.collecting, fired.on, days, calendar)
  }

  claim if piece.progress is :bisqued(fired) {
    days = length(leaving, :glazing, fired.due, fired.on, calendar)
    last = calendar.number(fired.on, none) + days
    if calendar.number(diary.today - 1, none) < last {
      runs(plan.glazing, fired.on, days, calendar)
    } else {
      plan.glazing is :missed
        and plan.collecting is :earned(window)
        and window.days == leaving.allowance.collecting
        and window.span is some(span)
        and calendar.has_number(span.first, last + 1, none)
        and calendar.has_number(span.last, last + window.days, none)
    }
  }
}

// ## A piece that awaits a firing

spec fn can_go_into(firing: Firing, kind: FiringKind, since: Int) -> Bool {
  firing.kind == kind and firing.day >= since and firing.status is :planned
}

spec fn could_have_gone_into(firing: Firing, piece: Piece, kind: FiringKind, since: Int) -> Bool {
  firing.kind == kind and firing.day >= since and match firing.status {
    :planned | :canceled => true
    :done => firing.left_out.has(piece.id)
  }
}

// The soonest firing that a piece can still go into, if it's been ready `since` that day.
spec fn is_next(next: Firing, diary: Diary, kind: FiringKind, since: Int) -> Bool {
  diary.firings.has(next) and can_go_into(next, kind, since) and every other in diary.firings {
    if can_go_into(other, kind, since) { next.day <= other.day }
  }
}

// The soonest firing that the piece could ever have gone into.
spec fn is_first(first: Firing, piece: Piece, diary: Diary, kind: FiringKind, since: Int) -> Bool {
  diary.firings.has(first)
    and could_have_gone_into(first, piece, kind, since)
    and every other in diary.firings {
      if could_have_gone_into(other, piece, kind, since) { first.day <= other.day }
    }
}

pub proof fn waiting_piece_gets_just_its_days(
  piece: Piece,
  leaving: Leaving,
  diary: Diary,
  kind: FiringKind,
  since: Day,
  first: Firing,
  next: Firing,
) {
  require piece.begun_on <= leaving.last_day
  require match piece.progress {
    :raw(day) => kind is :bisque and since == day
    :glazed(day, _) => kind is :glaze and since == day
    else => false
  }

  spec plan = plan_for(piece, leaving, diary)
  spec step = if kind is :bisque { plan.first_firing } else { plan.second_firing }
  spec visit = if kind is :bisque { plan.glazing } else { plan.collecting }
  spec purpose = if kind is :bisque { Purpose.glazing } else { Purpose.collecting }

  // An overdue firing counts as today's. That's only before the notice if the studio's day has gone
  // back, as it can with its time zone.
  spec out = max(next.day, diary.today)
  claim if is_first(first, piece, diary, kind, since) and is_next(next, diary, kind, since) {
    step == :booked(out)
      and runs(visit, out, visit.days(), diary.calendar)
      and if leaving.given_on <= out {
        visit.days() == length(leaving, purpose, first.day, out, diary.calendar)
      }
  }

  // It has the same number of days whether or not they have dates.
  claim if is_first(first, piece, diary, kind, since) {
    soonest = max(first.day, leaving.given_on)
    visit.days() == length(leaving, purpose, first.day, soonest, diary.calendar)
  }

  claim if not (any firing in diary.firings { could_have_gone_into(firing, piece, kind, since) }) {
    visit.days() == days_for(leaving.allowance, purpose)
  }

  claim if not (any firing in diary.firings { can_go_into(firing, kind, since) }) {
    step is :not_posted and has_no_dates(visit)
  }
}

// ## Collecting a piece that has yet to be glazed

pub proof fn unglazed_piece_gets_just_the_allowance(
  piece: Piece,
  leaving: Leaving,
  diary: Diary,
  next: Firing,
) {
  require piece.begun_on <= leaving.last_day and piece.progress is :raw(_) | :bisqued(_)

  spec plan = plan_for(piece, leaving, diary)
  claim plan.collecting.days() == leaving.allowance.collecting
  claim if has_no_dates(plan.glazing) { has_no_dates(plan.collecting) }

  // It goes into the first glaze firing after its last day for glazing.
  claim if plan.glazing is :earned(window) and window.span is some(span) {
    ready = span.last + 1
    (if is_next(next, diary, :glaze, ready) {
      plan.second_firing == :booked(next.day)
        and runs(plan.collecting, next.day, leaving.allowance.collecting, diary.calendar)
    })
      and if not (any firing in diary.firings { can_go_into(firing, :glaze, ready) }) {
        plan.second_firing is :not_posted and has_no_dates(plan.collecting)
      }
  }
}

// ## Clearing the shelf

spec fn needs_shelf_on(plan: Plan, day: Int) -> Bool {
  (plan.collecting is :earned(window)
      and window.span is some(span)
      and span.first <= day <= span.last)
    or (plan.first_firing is :booked(bisque) and bisque == day)
    or (plan.second_firing is :booked(glaze) and glaze == day)
}

// The shelf was still needed on the day before its day for clearing. It only lacks that day while
// its owner is staying, or a firing that it needs hasn't been posted.
pub proof fn clearing_comes_no_later(shelf: Shelf, leaving: Leaving, diary: Diary) {
  require shelf.leaving == leaving

  claim match shelf.clear_on(diary) {
    some(day) => day - 1 == leaving.last_day
      or any piece in shelf.pieces { needs_shelf_on(plan_for(piece, leaving, diary), day - 1) }
    none => any piece in shelf.pieces {
      plan = plan_for(piece, leaving, diary)
      plan.first_firing is :not_posted or plan.second_firing is :not_posted
    }
  }
}
