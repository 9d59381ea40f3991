// What every plan promises a departing member. `stet prove` proves these for any piece, any leaving
// date, any list of firings and any calendar.
import /share/days { Day }
import /share/opening { Calendar }
import /share/plan { Plan, Visit }
import /share/visits { Purpose }
import ./changes { follows, is_fired, keeps_days }
import ./firing { Diary, Firing }
import ./leaving { Leaving }
import ./limits { counted, days_for, is_change_of_date, promised }
import ./piece { Piece }
import ./planner { plan_for }
import ./shelf { Shelf, needed_until }

pub proof fn only_earlier_pieces_earn_days(piece: Piece, leaving: Leaving, diary: Diary) {
  spec plan = plan_for(piece, leaving, diary)
  claim (plan.collecting is :earned(_)) == (piece.begun_on <= leaving.last_day)
  claim if piece.begun_on > leaving.last_day {
    plan.collecting is :not_earned and plan.glazing is :not_earned | :done
  }
}

pub proof fn each_step_gets_its_allowance(piece: Piece, leaving: Leaving, diary: Diary) {
  require piece.begun_on <= leaving.last_day

  spec plan = plan_for(piece, leaving, diary)
  claim plan.collecting.days() >= leaving.allowance.collecting
  claim if piece.progress is :raw(_) { plan.glazing.days() >= leaving.allowance.glazing }
  claim if piece.progress is :bisqued(fired) {
    plan.glazing.days() >= leaving.allowance.glazing
      or (plan.glazing is :missed
        and diary.today > leaving.last_day
        and diary.calendar.number(diary.today - 1, none)
          >= diary.calendar.number(fired.on, none) + leaving.allowance.glazing)
  }

  if piece.progress is :bisqued(fired) {
    opening.made_up_days_count_too(diary.calendar, leaving.given_on, fired.on, diary.today - 1)
  }
}

// Nobody is told to come for a pot that's still in the kiln, or to glaze after it has been fired.
pub proof fn steps_come_in_order(piece: Piece, leaving: Leaving, diary: Diary, day: Day) {
  spec plan = plan_for(piece, leaving, diary)
  claim if plan.glazing.spans(day) {
    (plan.first_firing is :done or (plan.first_firing is :booked(first) and first < day))
      and (if plan.second_firing is :booked(second) { day < second })
  }

  claim if plan.collecting.spans(day) {
    plan.second_firing is :done | :skipped
      or (plan.second_firing is :booked(second) and second < day)
  }
}

// However long the kiln keeps a piece waiting, none of its days goes by meanwhile.
pub proof fn waiting_uses_no_days(piece: Piece, leaving: Leaving, diary: Diary, day: Day) {
  require piece.progress is :raw(_) | :glazed(_, _)

  spec plan = plan_for(piece, leaving, diary)
  claim plan.glazing is not :missed
  claim if plan.glazing.spans(day) or plan.collecting.spans(day) { day > diary.today }
}

// A step is longer than its allowance only to reach its promised day, or to make up for the days
// that the piece has spent waiting since the notice.
spec fn only_repays_since_notice(
  visit: Visit,
  piece: Piece,
  leaving: Leaving,
  step: Purpose,
  calendar: Calendar,
) -> Bool {
  start = match piece.progress {
    :bisqued(fired) | :finished(fired) => min(fired.on, leaving.given_on)
    else => leaving.given_on
  }

  visit.days() <= days_for(leaving.allowance, step)
    or visit.days() <= promised(leaving, step, calendar) - counted(start, leaving, calendar)
}

// That goes for either firing, whether the piece is out or still waiting, and whatever held it up.
pub proof fn earlier_delay_adds_no_days(piece: Piece, leaving: Leaving, diary: Diary) {
  spec plan = plan_for(piece, leaving, diary)
  claim only_repays_since_notice(plan.glazing, piece, leaving, :glazing, diary.calendar)
  claim only_repays_since_notice(plan.collecting, piece, leaving, :collecting, diary.calendar)
}

// `after` is `before` with any number of its planned firings canceled.
spec fn only_cancels(before: Diary, after: Diary) -> Bool {
  after.today == before.today
    and identical(after.calendar, before.calendar)
    and after.firings.size == before.firings.size
    and every i, was in before.firings {
      after.firings[i] == was
        or (was.status is :planned and after.firings[i] == Firing { ..was, status: :canceled })
    }
}

// A step that has dates `now` had them before, and ended no later then. This says nothing of one
// that has no dates now.
spec fn dates_only_move_later(was: Visit, now: Visit) -> Bool {
  if now is :earned(window) and window.span is some(span) {
    was is :earned(old_window) and old_window.span is some(old_span) and span.last >= old_span.last
  }
}

// It takes no days either, which `rescheduling_takes_no_days` covers.
pub proof fn canceling_brings_no_deadline_forward(
  piece: Piece,
  leaving: Leaving,
  before: Diary,
  after: Diary,
) {
  require only_cancels(before, after)

  spec was = plan_for(piece, leaving, before)
  spec now = plan_for(piece, leaving, after)
  claim dates_only_move_later(was.glazing, now.glazing)
    and dates_only_move_later(was.collecting, now.collecting)
}

// Each of the firings `before` is still there `after`, though a planned one may have been canceled.
// Any others may have been posted.
pub spec fn cancels_or_posts(before: Diary, after: Diary) -> Bool {
  after.today == before.today
    and identical(after.calendar, before.calendar)
    and every was in before.firings {
      after.firings.has(was)
        or (was.status is :planned and after.firings.has(Firing { ..was, status: :canceled }))
    }
}

// This covers canceling firings, posting them, and moving one, which does both.
pub proof fn rescheduling_takes_no_days(
  piece: Piece,
  leaving: Leaving,
  before: Diary,
  after: Diary,
) {
  require cancels_or_posts(before, after)

  spec was = plan_for(piece, leaving, before)
  spec now = plan_for(piece, leaving, after)
  claim now.glazing.days() >= was.glazing.days()
  claim now.collecting.days() >= was.collecting.days()
}

// `after` is `before` with one planned firing moved to a later `day`.
spec fn moves(before: Diary, after: Diary, moved: Firing, day: Day) -> Bool {
  cancels_or_posts(before, after)
    and before.firings.has(moved)
    and moved.status is :planned
    and moved.day < day
    and every firing in after.firings {
      before.firings.has(firing)
        or firing == Firing { ..moved, status: :canceled }
        or firing == Firing { ..moved, day }
    }
}

// Whether a piece is ready too late for a firing, but in time for it once it's moved to `day`.
spec fn only_catches_later(piece: Piece, plan: Plan, moved: Firing, day: Day) -> Bool {
  match (piece.progress, moved.kind) {
    (:raw(since), :bisque) | (:glazed(since, _), :glaze) => moved.day < since <= day
    (_, :glaze) => plan.glazing is :earned(window)
      and window.span is some(span)
      and moved.day < span.last + 1 <= day
    else => false
  }
}

// A deadline only comes forward for a piece that gains a firing which it would have missed.
pub proof fn moving_brings_no_deadline_forward(
  piece: Piece,
  leaving: Leaving,
  before: Diary,
  after: Diary,
  moved: Firing,
  day: Day,
) {
  require moves(before, after, moved, day)

  spec was = plan_for(piece, leaving, before)
  spec now = plan_for(piece, leaving, after)
  claim if not only_catches_later(piece, was, moved, day) {
    dates_only_move_later(was.glazing, now.glazing)
      and dates_only_move_later(was.collecting, now.collecting)
  }
}

// `after` is `before` with a firing that was planned now `done`.
pub spec fn finishes(before: Diary, after: Diary, done: Firing) -> Bool {
  after.today == before.today
    and identical(after.calendar, before.calendar)
    and done.status is :done
    and done.day <= before.today
    and after.firings.has(done)
    and every was in before.firings {
      after.firings.has(was)
        or (was.kind == done.kind and was.day == done.day and was.status is :planned)
    }
}

// Whether the piece was in the firing, was left out or wasn't waiting for it, and however late the
// firing is marked done.
pub proof fn finishing_takes_no_days(
  piece: Piece,
  fired: Piece,
  leaving: Leaving,
  before: Diary,
  after: Diary,
  done: Firing,
) {
  require finishes(before, after, done) and follows(piece, fired, done, done.left_out, before)

  spec was = plan_for(piece, leaving, before)
  spec now = plan_for(fired, leaving, after)
  claim now.glazing.days() >= was.glazing.days()
  claim now.collecting.days() >= was.collecting.days()
}

pub spec fn is_brought_forward(was: Leaving, now: Leaving, diary: Diary) -> Bool {
  now.last_day < was.last_day and is_change_of_date(was, now, diary.today, diary.calendar)
}

pub proof fn leaving_sooner_puts_off_no_deadline(
  piece: Piece,
  was: Leaving,
  now: Leaving,
  diary: Diary,
) {
  require is_brought_forward(was, now, diary)
  claim changes.has_no_later_deadline(plan_for(piece, was, diary), plan_for(piece, now, diary))
}

// ## The same for a whole shelf, as `State.rules` asks it

pub proof fn rescheduling_keeps_days(shelf: Shelf, before: Diary, after: Diary) {
  require cancels_or_posts(before, after)
  claim keeps_days(shelf, before, shelf, after)

  if shelf.leaving is some(leaving) {
    prove every piece in shelf.pieces {
      changes.has_as_many_days(plan_for(piece, leaving, before), plan_for(piece, leaving, after))
    } by {
      rescheduling_takes_no_days(piece, leaving, before, after)
    }
  }
}

pub proof fn finishing_keeps_days(
  was: Shelf,
  now: Shelf,
  before: Diary,
  after: Diary,
  done: Firing,
) {
  require finishes(before, after, done) and is_fired(was, now, done, done.left_out, before)
  claim keeps_days(was, before, now, after)

  if was.leaving is some(leaving) {
    prove every i, piece in was.pieces {
      changes.has_as_many_days(
        plan_for(piece, leaving, before),
        plan_for(now.pieces[i], leaving, after),
      )
    } by {
      finishing_takes_no_days(piece, now.pieces[i], leaving, before, after, done)
    }
  }
}

pub proof fn leaving_sooner_gains_nothing(was: Shelf, now: Shelf, diary: Diary) {
  require now.pieces == was.pieces
  claim if was.leaving is some(earlier)
      and now.leaving is some(leaving)
      and is_change_of_date(earlier, leaving, diary.today, diary.calendar) {
    changes.gains_nothing_by_leaving_sooner(was, now, diary)
  }

  if was.leaving is some(earlier)
      and now.leaving is some(leaving)
      and is_brought_forward(earlier, leaving, diary) {
    prove every piece in was.pieces {
      changes.has_no_later_deadline(
        plan_for(piece, earlier, diary),
        plan_for(piece, leaving, diary),
      )
    } by {
      leaving_sooner_puts_off_no_deadline(piece, earlier, leaving, diary)
    }

    prove every piece in was.pieces { is_needed_no_longer(piece, earlier, leaving, diary) } by {
      leaving_sooner_holds_no_longer(piece, earlier, leaving, diary)
    }
  }
}

spec fn is_needed_no_longer(piece: Piece, was: Leaving, now: Leaving, diary: Diary) -> Bool {
  if needed_until(piece, was, diary) is some(old_last) {
    needed_until(piece, now, diary) is some(last) and last <= max(old_last, was.last_day)
  }
}

proof fn leaving_sooner_holds_no_longer(piece: Piece, was: Leaving, now: Leaving, diary: Diary) {
  require is_brought_forward(was, now, diary)
  claim is_needed_no_longer(piece, was, now, diary)

  leaving_sooner_puts_off_no_deadline(piece, was, now, diary)
}

// ## Clearing a shelf

// The day for clearing a shelf comes after everything that's planned for every piece on it.
pub proof fn clearing_comes_last(shelf: Shelf, diary: Diary, piece: Piece, day: Day) {
  spec plan = plan_for(piece, shelf.leaving, diary)
  claim if shelf.clear_on(diary) is some(clear_on) {
    shelf.leaving is some(leaving) and leaving.last_day < clear_on
  }

  claim if shelf.pieces.has(piece) and shelf.clear_on(diary) is some(clear_on) {
    plan.first_firing is not :not_posted
      and plan.second_firing is not :not_posted
      and if plan.glazing.spans(day)
          or plan.collecting.spans(day)
          or plan.first_firing == :booked(day)
          or plan.second_firing == :booked(day) {
            day < clear_on
          }
  }
}
