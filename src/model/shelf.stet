// A member's shelf. It's saved as one row, so a rule can see all of its pieces at once.
import /share/days { Day }
import /share/plan { Plan }
import /share/pottery { Description, Outcome }
import ./changes {
  follows, gains_no_late_days, gains_nothing_by_leaving_sooner, is_fired, is_fresh, keeps_history,
  may_become, only_adds_like, waits_for,
}
import ./firing { Diary, Firing }
import ./leaving { Leaving }
import ./limits { is_change_of_date, is_first_notice }
import ./naming
import ./piece { Fired, Piece, Progress, progress_at }
import ./planner { plan_for }
import ./promises
import ./studio { Allowance }

pub const max_pieces = 200

// How many of the pieces that have left it a shelf remembers. A release can leave a full shelf
// behind, and all of those are listed.
const max_past_pieces = max_pieces

// What's written on the shelf itself, such as "B4". It may be blank.
pub type Label = Text where it.char_count() <= 20, "Keep the label to 20 characters."

pub data Shelf {
  label: Label = "",
  leaving: Leaving? = none,
  released_on: Day? = none,
  pieces: List<Piece> = [],
  past: List<PastPiece> = [],  // the pieces that have left it, with the latest first
}

pub data PastPiece { piece: Piece, outcome: Outcome, on: Day }

pub fn Shelf.last_day(self) -> Day? { @leaving?.last_day }

pub fn Shelf.membership_has_ended(self, today: Day) -> Bool {
  @leaving is some(leaving) and leaving.last_day < today
}

// How many more pieces would fit.
pub fn Shelf.room(self) -> Int { max_pieces - @pieces.size }

fn Shelf.names(self) -> Set<Text> { Set.of(@pieces.map(piece => Text(piece.description.name))) }

pub fn Shelf.plans(self, diary: Diary) -> List<Plan> {
  @pieces.map(piece => plan_for(piece, @leaving, diary))
}

// The first day on which staff may clear the shelf. There's none if its owner is staying, or if a
// piece needs a firing that hasn't been posted.
pub fn Shelf.clear_on(self, diary: Diary) -> Day? {
  claim if result is some(day) {
    @leaving is some(notice) and notice.last_day < day and every piece in @pieces {
      needed_until(piece, notice, diary) is some(last) and last < day
    }
  }

  claim if @leaving is some(notice) {
    match result {
      some(day) => day - 1 == notice.last_day or any piece in @pieces {
        needed_until(piece, notice, diary) is some(last) and last == day - 1
      }
      none => any piece in @pieces { needed_until(piece, notice, diary) is none }
    }
  }

  leaving = try @leaving
  var latest = leaving.last_day
  for done, piece in @pieces {
    invariant leaving.last_day <= latest
    invariant every earlier in @pieces[..done] {
      needed_until(earlier, leaving, diary) is some(last) and last <= latest
    }

    invariant latest == leaving.last_day
      or any earlier in @pieces[..done] { needed_until(earlier, leaving, diary) == latest }

    latest = max(latest, try needed_until(piece, leaving, diary))
  }

  latest + 1
}

// The last day on which a piece needs its shelf, if that's known.
pub fn needed_until(piece: Piece, leaving: Leaving, diary: Diary) -> Day? {
  plan = plan_for(piece, leaving, diary)
  if plan.collecting is :earned(window) { return window.last() }

  // A piece that earns no days only holds the shelf until it has been fired.
  match (plan.first_firing, plan.second_firing) {
    (:booked(day), _) | (_, :booked(day)) => day
    (:not_posted, _) | (_, :not_posted) => none
    else => leaving.last_day
  }
}

// `allowance` only applies to someone's first notice.
pub fn Shelf.give_notice(edit self, last_day: Day, allowance: Allowance, diary: Diary) {
  claim identical(self, Shelf { ..old self, leaving: @leaving })
  claim @leaving is some(notice) and notice.last_day == last_day and match old @leaving {
    some(earlier) => is_change_of_date(earlier, notice, diary.today, diary.calendar)
    none => is_first_notice(notice, diary.today, allowance, diary.calendar)
  }

  claim if gains_nothing_by_leaving_sooner(old self, self, diary) returns is_kept { is_kept }

  if @last_day() == last_day { return }
  @leaving = match @leaving {
    some(earlier) => earlier.changed_to(last_day, diary.today, diary.calendar)
    none => Leaving { last_day, given_on: diary.today, allowance }
  }

  prove if gains_nothing_by_leaving_sooner(old self, self, diary) returns is_kept { is_kept } by {
    promises.leaving_sooner_gains_nothing(old self, self, diary)
  }
}

// ## Changing its pieces
// Each of these claims what `State.rules` asks of it. That's proved far sooner here than inside a
// mutation.

pub fn Shelf.add(edit self, take piece: Piece) {
  claim identical(self, Shelf { ..old self, pieces: @pieces })
  claim every today: Day {
    (@leaving is some(leaving) and piece.begun_on <= leaving.last_day < today)
      or gains_no_late_days(old self, self, today)
  }

  claim every diary: Diary {
    if is_fresh(piece, diary.today) { keeps_history(old self, self, diary) }
  }

  if @pieces.any(it => it.id == piece.id) or @past.any(it => it.piece.id == piece.id) {
    panic("no id is used twice")
  }

  @pieces.push(piece)
}

// Adds a piece for each id. They're recorded `today`, so they get nothing from the original's wait.
pub fn Shelf.add_like(edit self, original: Piece, ids: [Text], today: Day) {
  proved require original.begun_on <= today
  claim only_adds_like(old self, self, original, ids.size, today)
  claim (@leaving is some(leaving) and original.begun_on <= leaving.last_day < today)
    or gains_no_late_days(old self, self, today)
  claim every diary: Diary {
    if diary.today == today { keeps_history(old self, self, diary) }
  }

  for done, id in ids {
    invariant only_adds_like(old self, self, original, done, today)

    name = naming.next_name(original.description.name, @names())
    @add(Piece {
      id,
      description: Description { ..original.description, name },
      begun_on: original.begun_on,
      progress: progress_at(original.stage(), today),
    })
  }
}

pub fn Shelf.describe(edit self, position: Int, take description: Description) {
  claim identical(self, Shelf { ..old self, pieces: @pieces })
  claim every today: Day { gains_no_late_days(old self, self, today) }
  claim every diary: Diary { keeps_history(old self, self, diary) }

  @pieces[position].description = description
}

pub fn Shelf.set_progress(edit self, position: Int, progress: Progress) {
  require 0 <= position < @pieces.size
  claim identical(self, Shelf { ..old self, pieces: @pieces })
  claim every today: Day { gains_no_late_days(old self, self, today) }
  claim every diary: Diary {
    if may_become((old @pieces)[position].progress, progress, diary.today) {
      keeps_history(old self, self, diary)
    }
  }

  @pieces[position].progress = progress
}

pub fn Shelf.take_off(edit self, position: Int, outcome: Outcome, today: Day) {
  claim identical(self, Shelf { ..old self, pieces: @pieces, past: @past })
  claim gains_no_late_days(old self, self, today)
  claim every diary: Diary {
    if diary.today == today { keeps_history(old self, self, diary) }
  }

  @past.insert(0, PastPiece { piece: @pieces.remove(position), outcome, on: today })
  @past.truncate(max_past_pieces)
}

// It wasn't the kiln that held up a piece which missed a firing meanwhile, so its wait begins
// again.
pub fn Shelf.put_back(edit self, position: Int, diary: Diary) {
  require 0 <= position < @past.size
  claim identical(self, Shelf { ..old self, pieces: @pieces, past: @past })
  claim (@membership_has_ended(diary.today) and (old @past)[position].on != diary.today)
    or gains_no_late_days(old self, self, diary.today)
  claim keeps_history(old self, self, diary)

  // It can't go into a firing for all of whose day it was away.
  claim @pieces.last() is some(back) and every firing in diary.firings {
    if firing.status is :planned and (old @past)[position].on < firing.day < diary.today {
      not waits_for(back, firing)
    }
  }

  past = @past.remove(position)
  var piece = past.piece
  if diary.has_gone_without(piece, past.on) { piece.restart_wait(diary.today) }
  @pieces.push(piece)
}

// ## Firing

pub fn Shelf.load_for(self, firing: Firing, diary: Diary) -> List<Piece> {
  @pieces.filter(piece => diary.wait_of(piece) is some(wait) and firing.loads(wait, diary.today))
}

// Moves on the pieces that were in a firing. `diary` still has it as planned.
pub fn Shelf.fire(edit self, firing: Firing, left_out: [Text], diary: Diary) {
  proved require firing.status is :planned
  claim is_fired(old self, self, firing, left_out, diary)

  for at, edit piece in @pieces {
    invariant @pieces.size == (old @pieces).size and @pieces[at..] == (old @pieces)[at..]
    invariant every i in 0..at {
      follows((old @pieces)[i], @pieces[i], firing, left_out, diary)
    }

    (kind, since) = piece.awaited() else continue
    if not firing.can_take(kind, since) or left_out.has(piece.id) { continue }

    due = diary.first_due(piece.id, kind, since) else panic("this firing could take it")
    fired = Fired { on: diary.today, due }
    piece.progress = if kind is :bisque { :bisqued(fired) } else { :finished(fired) }
  }
}

// ## Releasing

// Why a shelf can't be released.
pub type Hold = already_released | awaits_firing(piece_name: Text) | staying | no_date | until(Day)

pub fn Shelf.hold(self, diary: Diary) -> Hold? {
  // The rules would all hold if no shelf were ever released, so this claims exactly when one can
  // be.
  claim (result is none)
    == (@released_on is none
      and @clear_on(diary) is some(day)
      and day <= diary.today
      and every piece in @pieces { piece.progress is :bisqued(_) | :finished(_) })

  if @released_on is not none { return :already_released }
  if @pieces.first_where(piece => piece.awaited() is not none) is some(waiting) {
    return :awaits_firing(waiting.description.name)
  }

  if @leaving is none { return :staying }
  clear_on = @clear_on(diary) else return :no_date
  if diary.today < clear_on { :until(clear_on) } else { none }
}

pub fn Shelf.release(edit self, today: Day) {
  claim @released_on == today and @pieces.is_empty() and @leaving == old @leaving
  claim every diary: Diary {
    if old @released_on is none and diary.today == today { keeps_history(old self, self, diary) }
  }

  left_behind = @pieces.map(piece => PastPiece { piece, outcome: :left_behind, on: today })
  @past = left_behind + @past
  @past.truncate(max_past_pieces)
  @pieces.clear()
  @label = ""
  @released_on = today
}
