// What opening days and closures can and can't do to a plan. `stet prove` proves these for any
// piece, any leaving date, any list of firings and any calendar.
import /share/days { Day }
import /share/opening { Calendar, counts_no_more, made_up_days_count_too }
import /share/plan { Plan, Visit }
import /share/visits { Purpose, purposes_on, visit_for }
import ./changes { has_as_many_days, has_no_sooner_deadline }
import ./closure { Closure }
import ./firing { Diary }
import ./leaving { Leaving }
import ./piece { Piece }
import ./planner { plan_for }
import ./shelf { Shelf, needed_until }

// A step begins and ends on open days, and the studio opens on just as many days as the step has.
pub proof fn steps_fall_on_open_days(piece: Piece, leaving: Leaving, diary: Diary, step: Purpose) {
  spec (visit, calendar) = (visit_for(plan_for(piece, leaving, diary), step), diary.calendar)
  claim if visit is :earned(window) and window.span is some(span) {
    calendar.opens_on(span.first, none)
      and calendar.opens_on(span.last, none)
      and calendar.number(span.last, none) - calendar.number(span.first - 1, none) == window.days
  }
}

pub proof fn no_closed_day_is_offered(plans: [Plan], day: Day, calendar: Calendar) {
  claim calendar.opens_on(day, none) or purposes_on(plans, day, calendar).is_empty()
}

// ## Posting a closure

// `after` is `before` with one more closure, which begins today or later and overlaps no other.
spec fn posts(before: Diary, after: Diary, closure: Closure) -> Bool {
  after.today == before.today
    and after.firings == before.firings
    and after.calendar.openings == before.calendar.openings
    and closure.first >= before.today
    and every day: Day {
      (was, now) = (before.calendar.closed.get(day), after.calendar.closed.get(day))
      if closure.first <= day <= closure.last {
        was is none and now == closure.posted_on
      } else {
        now == was
      }
    }
}

pub proof fn closing_takes_nothing(
  piece: Piece,
  leaving: Leaving,
  before: Diary,
  after: Diary,
  closure: Closure,
) {
  require posts(before, after, closure) and leaving.given_on <= closure.posted_on

  spec (was, now) = (plan_for(piece, leaving, before), plan_for(piece, leaving, after))
  claim has_as_many_days(was, now)
  claim has_no_sooner_deadline(was, now)

  spec (earlier, later, notice_on) = (before.calendar, after.calendar, leaving.given_on)
  prove every day: Day {
    later.number(day, notice_on) == earlier.number(day, notice_on)
  } by {
    counts_the_same(earlier, later, notice_on, min(0, day), max(0, day))
  }

  steps_keep_their_standing(piece, leaving, before, after)
  prove (now.glazing is :missed) == (was.glazing is :missed)
  prove now.glazing.days() == was.glazing.days() and now.collecting.days() == was.collecting.days()

  if now.glazing is :earned(window) and window.span is some(span) {
    counts_no_more(later, none, earlier, none, span.first - 1, span.last)
    prove was.glazing is :earned(old_window)
      and old_window.span is some(old_span)
      and old_span.last <= span.last
  }

  if now.collecting is :earned(window) and window.span is some(span) {
    counts_no_more(later, none, earlier, none, span.first - 1, span.last)
    if piece.progress is :bisqued(fired) and now.glazing is :missed {
      counts_no_more(later, none, earlier, none, fired.on, span.last)
    }

    prove was.collecting is :earned(old_window)
        and old_window.span is some(old_span)
        and old_span.last <= span.last by {
      cases piece.progress
    }
  }
}

pub proof fn closing_takes_nothing_from_a_shelf(
  shelf: Shelf,
  leaving: Leaving,
  before: Diary,
  after: Diary,
  closure: Closure,
) {
  require shelf.leaving == leaving
  require posts(before, after, closure) and leaving.given_on <= closure.posted_on
  claim changes.loses_nothing(shelf, before, after)

  prove every piece in shelf.pieces {
    (was, now) = (plan_for(piece, leaving, before), plan_for(piece, leaving, after))
    has_as_many_days(was, now) and has_no_sooner_deadline(was, now)
  } by {
    closing_takes_nothing(piece, leaving, before, after, closure)
  }

  prove every piece in shelf.pieces { is_needed_as_long(piece, leaving, before, after) } by {
    closing_holds_as_long(piece, leaving, before, after, closure)
  }
}

spec fn is_needed_as_long(piece: Piece, leaving: Leaving, before: Diary, after: Diary) -> Bool {
  if needed_until(piece, leaving, after) is some(last) {
    needed_until(piece, leaving, before) is some(old_last) and old_last <= last
  }
}

proof fn closing_holds_as_long(
  piece: Piece,
  leaving: Leaving,
  before: Diary,
  after: Diary,
  closure: Closure,
) {
  require posts(before, after, closure) and leaving.given_on <= closure.posted_on
  claim is_needed_as_long(piece, leaving, before, after)

  closing_takes_nothing(piece, leaving, before, after, closure)
}

// ## Any change to the opening days or the closures

spec fn keeps_past_days(before: Diary, after: Diary, notice_on: Int?) -> Bool {
  every day: Day {
    if day < before.today {
      after.calendar.opens_on(day, notice_on) == before.calendar.opens_on(day, notice_on)
    }
  }
}

spec fn has_run_out(visit: Visit, today: Day) -> Bool {
  visit is :missed or (visit is :earned(window) and window.span is some(span) and span.last < today)
}

// No step that's still running is ended, and none that has run out is brought back.
pub proof fn steps_keep_their_standing(
  piece: Piece,
  leaving: Leaving,
  before: Diary,
  after: Diary,
) {
  require after.today == before.today and after.firings == before.firings
  require keeps_past_days(before, after, none) and keeps_past_days(before, after, leaving.given_on)

  spec (was, now) = (plan_for(piece, leaving, before), plan_for(piece, leaving, after))
  claim has_run_out(now.glazing, before.today) == has_run_out(was.glazing, before.today)
  claim has_run_out(now.collecting, before.today) == has_run_out(was.collecting, before.today)

  spec (earlier, later, notice_on) = (before.calendar, after.calendar, leaving.given_on)
  spec yesterday = before.today - 1
  past_counts_the_same(before, after, none)
  past_counts_the_same(before, after, notice_on)
  if piece.progress is :bisqued(fired) | :finished(fired) {
    made_up_days_count_too(earlier, notice_on, fired.on, yesterday)
    made_up_days_count_too(later, notice_on, fired.on, yesterday)
  }
}

// ## Counting

spec fn count(calendar: Calendar, notice_on: Int?, after: Int, through: Int) -> Int {
  calendar.number(through, notice_on) - calendar.number(after, notice_on)
}

proof fn past_counts_the_same(before: Diary, after: Diary, notice_on: Int?) {
  require keeps_past_days(before, after, notice_on)

  spec yesterday = before.today - 1
  claim every day: Day {
    if day <= yesterday {
      count(after.calendar, notice_on, day, yesterday)
        == count(before.calendar, notice_on, day, yesterday)
    }
  } by {
    counts_the_same(before.calendar, after.calendar, notice_on, day, yesterday)
  }
}

proof fn counts_the_same(
  one: Calendar,
  other: Calendar,
  notice_on: Int?,
  after: Int,
  through: Int,
) {
  require every day in after + 1..through + 1 {
    one.opens_on(day, notice_on) == other.opens_on(day, notice_on)
  }

  claim if after <= through {
    count(one, notice_on, after, through) == count(other, notice_on, after, through)
  }

  counts_no_more(one, notice_on, other, notice_on, after, through)
  counts_no_more(other, notice_on, one, notice_on, after, through)
}
