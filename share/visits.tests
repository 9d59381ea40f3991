import ./plan { Span, Window }

type SmallDay = Int where 0 <= it <= 20
type Length = Int where 1 <= it <= 6
data Stretch { first: SmallDay, days: Length }

fn earned(stretch: Stretch) -> Visit {
  :earned(Window {
    days: stretch.days,
    span: Span { first: stretch.first, last: stretch.first + stretch.days - 1 },
  })
}

test "the runs have each extra day once, and none could be joined" (
  stretches: List<(Stretch, Stretch)>,
  last_day: SmallDay,
) {
  plans = stretches.map(((glazing, collecting)) => Plan {
    first_firing: :done,
    glazing: earned(glazing),
    second_firing: :done,
    collecting: earned(collecting),
  })

  runs = extra_days(plans, last_day)
  for purpose in Purpose.all {
    for day in 0..30 {
      is_extra = day > last_day and purposes_on(plans, day).has(purpose)
      times = runs.count(run => run.purpose == purpose and run.first <= day <= run.last)
      expect times == if is_extra { 1 } else { 0 }
    }

    own = runs.filter(run => run.purpose == purpose)
    for i in 1..own.size { expect own[i - 1].last + 1 < own[i].first }
  }
}
