// How the planner's tests and the scenes write the days that they expect.

// Every day from `first` to `last`, which are all open.
pub fn between(first: Day, last: Day) -> Visit { open_days(last - first + 1, first, last) }

// The same, if the studio is only open on this many of them.
pub fn open_days(days: Int, first: Day, last: Day) -> Visit {
  :earned(Window { days, span: Span { first, last } })
}
