// Puts a change of plans into words, for the member whose shelf it is.
import /share/days { Day, date_text, day_text }
import /share/opening { Calendar, open_range_text }
import /share/plan { KilnStep, Plan, Visit }
import /share/pottery { Stage }
import ./firing { Diary }
import ./piece { Piece }
import ./planner { plan_for }
import ./shelf { Shelf }

// Says where each piece stands if its plan isn't what it `was`, and then when the shelf can be
// cleared. It's none if no plan has changed.
pub fn changes(shelf: Shelf, was: [Plan], old_calendar: Calendar, diary: Diary) -> List<Text>? {
  claim every i, piece in shelf.pieces {
    was.get(i) == plan_for(piece, shelf.leaving, diary)
      or (result is some(lines) and any line in lines { line.contains(piece.description.name) })
  }

  var remarks = List<Remark>()
  has_new_calendar = diary.calendar != old_calendar
  for i, plan in shelf.plans(diary) {
    invariant every j in 0..i {
      was.get(j) == plan_for(shelf.pieces[j], shelf.leaving, diary)
        or any it in remarks { it.name == shelf.pieces[j].description.name }
    }

    if was.get(i) != plan
        or (has_new_calendar and has_other_days(plan, old_calendar, diary.calendar)) {
      remarks.push(standing(shelf.pieces[i], plan, diary.today))
    }
  }

  if remarks.is_empty() { none } else { lines_of(remarks) + clearing(shelf, diary) }
}

// A new last day can move the day for clearing by itself, so that's given even if no plan changed.
pub fn last_day_changed(was: Shelf, now: Shelf, diary: Diary) -> List<Text> {
  changes(now, was.plans(diary), diary.calendar, diary) else clearing(now, diary)
}

// What an update says of one piece.
data Remark { name: Text, text: Text }

// Pieces of which the same is said share a line, which goes where the first of them would.
fn lines_of(remarks: [Remark]) -> List<Text> {
  claim every remark in remarks {
    any line in result { line.contains(remark.name) }
  }

  var names = Map<Text, List<Text>>()
  for done, remark in remarks {
    invariant every it in remarks[..done] {
      names.get(it.text) is some(sharing) and sharing.has(it.name)
    }

    names.get_or_insert(remark.text, []).push(remark.name)
  }

  names.map((text, sharing) => line_for(sharing, text))
}

fn line_for(names: [Text], text: Str) -> Text {
  claim every name in names { result.contains(name) }

  "{names.join(", ")}: {text}."
}

// A step can keep its dates and its number of days when one opening day is swapped for another.
fn has_other_days(plan: Plan, before: Calendar, after: Calendar) -> Bool {
  for visit in [plan.glazing, plan.collecting] {
    :earned(window) = visit else continue
    span = window.span else continue
    for day in span.first..=span.last {
      if before.is_open(day) != after.is_open(day) { return true }
    }
  }

  false
}

// Says where one piece stands, whether or not its plan has changed.
pub fn plan_of(piece: Piece, shelf: Shelf, diary: Diary) -> List<Text> {
  lines_of([standing(piece, plan_for(piece, shelf.leaving, diary), diary.today)])
    + clearing(shelf, diary)
}

// The headline and the lines for pieces whose glazing days have run out.
pub fn missed_glazing(pieces: [Piece], shelf: Shelf, diary: Diary) -> (Text, List<Text>) {
  remarks = pieces.map(piece => {
    remark = standing(piece, plan_for(piece, shelf.leaving, diary), diary.today)
    Remark { ..remark, text: "glazing days are over, {remark.text}" }
  })

  (subject, object) = if pieces.size == 1 {
    ("A piece wasn't", "it")
  } else {
    ("{pieces.size} pieces weren't", "them")
  }

  advice = "If you did glaze {object}, tell staff."
  ("{subject} marked glazed in time.", lines_of(remarks) + [advice] + clearing(shelf, diary))
}

// Says when the shelf can be cleared. It's empty if its owner is staying.
fn clearing(shelf: Shelf, diary: Diary) -> List<Text> {
  if shelf.leaving is none { return [] }
  day = shelf.clear_on(diary)
    else return ["Your shelf is kept until the firings it needs are posted."]
  ["Your shelf can be cleared from {day_text(day, diary.today)}."]
}

fn standing(piece: Piece, plan: Plan, today: Day) -> Remark {
  Remark { name: piece.description.name, text: next_steps(piece.stage(), plan, today) }
}

fn next_steps(stage: Stage, plan: Plan, today: Day) -> Text {
  steps = [
    firing_text("first firing", plan.first_firing, today),
    visit_text("glaze", plan.glazing, stage is :bisqued, today),
    firing_text("second firing", plan.second_firing, today),
    visit_text("collect", plan.collecting, stage is :finished, today),
  ]
  said = steps.filter_map(step => step)
  if said.is_empty() { "out of the kiln, with no extra days" } else { said.join(", ") }
}

fn firing_text(name: Str, step: KilnStep, today: Day) -> Text? {
  match step {
    :booked(day) => "{name} {date_text(day, today)}"
    :not_posted => "{name} not posted yet"
    else => none
  }
}

fn visit_text(verb: Str, visit: Visit, is_next: Bool, today: Day) -> Text? {
  match visit {
    :any_day if is_next => "ready to {verb}"
    :earned(window) => match window.span {
      some(span) => "{verb} {open_range_text(span.first, span.last, window.days, today)}"
      none => "{window.days.with_noun("day", "days")} to {verb}"
    }
    else => none
  }
}
