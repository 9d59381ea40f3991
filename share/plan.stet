// The steps that a piece has left, and their days. src/model/planner.stet works them out.
import ./days { Day }

pub data Plan { first_firing: KilnStep, glazing: Visit, second_firing: KilnStep, collecting: Visit }

pub type KilnStep =
  | done
  | booked(Day)
  | not_posted   // Staff haven't posted a firing that it could go into.
  | once_glazed  // Its date depends on when the piece is glazed.
  | skipped      // There are no days left for glazing, so it won't happen.

// The days on which a piece's owner may come in for one step.
pub type Visit =
  | done
  | any_day  // They have no leaving date.
  | earned(Window)
  | missed
  | not_earned

// A number of open days. They have no `span` while they wait for a firing that has no date.
pub data Window { days: Int, span: Span? }

// Both of these days are open, but some between them may be closed.
pub data Span { first: Day, last: Day }

pub fn Window.last(self) -> Day? { @span?.last }

pub fn Visit.days(self) -> Int {
  if self is :earned(window) { window.days } else { 0 }
}

pub fn Visit.spans(self, day: Day) -> Bool {
  self is :earned(window) and window.span is some(span) and span.first <= day <= span.last
}
