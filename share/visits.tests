import ./plan { Span, Window }

type SmallDay = Int where 0 <= it <= 20
type Length = Int where 1 <= it <= 6
data Stretch { from: SmallDay, days: Length }

fn earned(stretch: Stretch, calendar: Calendar) -> Visit {
  first = calendar.next_open(stretch.from - 1)
  :earned(Window {
    days: stretch.days,
    span: Span { first, last: calendar.nth_open(first - 1, stretch.days) },
  })
}

test "the runs have each extra day once, no closed day is offered, and none could be joined" (
  stretches: List<(Stretch, Stretch)>,
  last_day: SmallDay,
  closed: List<SmallDay>,
) {
  calendar = Calendar { closed: Map.of(closed, day => (Int(day), 0)) }
  plans = stretches.map(((glazing, collecting)) => Plan {
    first_firing: :done,
    glazing: earned(glazing, calendar),
    second_firing: :done,
    collecting: earned(collecting, calendar),
  })

  runs = extra_days(plans, last_day, calendar)
  for day in closed {
    expect purposes_on(plans, day, calendar).is_empty()
    expect runs.all(run => run.first != day and run.last != day)
  }

  for purpose in Purpose.all {
    for day in 0..30 {
      if not calendar.is_open(day) { continue }
      is_extra = day > last_day and purposes_on(plans, day, calendar).has(purpose)
      times = runs.count(run => run.purpose == purpose and run.first <= day <= run.last)
      expect times == if is_extra { 1 } else { 0 }
    }

    own = runs.filter(run => run.purpose == purpose)
    for i in 1..own.size { expect calendar.next_open(own[i - 1].last) < own[i].first }
  }
}
