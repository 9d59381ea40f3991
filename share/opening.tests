import ./days { weekday }

// Day 4 was a Monday.
fn weekends_from(from: Day) -> OpeningDays { OpeningDays { from, weekdays: [:saturday, :sunday] } }

fn open_days(calendar: Calendar, first: Day, last: Day, notice_on: Day? = none) -> List<Day> {
  List
    .filled_by(max(0, last - first + 1), i => first + i)
    .filter(day => calendar.is_open(day, notice_on))
}

test "each weekday falls on the days that have its name" {
  for chosen in Weekday.all {
    calendar = Calendar { openings: [OpeningDays { from: -7, weekdays: [chosen] }] }
    names = open_days(calendar, -7, 6).map(day => weekday(day))
    expect names.size == 2 and names.all(name => chosen.title.starts_with(name))
  }
}

test "a choice of opening days applies from its day until the next one's" {
  calendar = Calendar {
    openings: [weekends_from(6), OpeningDays { from: 17, weekdays: [:monday] }],
  }

  expect open_days(calendar, 4, 25) == [4, 5, 9, 10, 16, 18, 25]
}

test "a closure is left out for a notice that was given by the day on which it was posted" {
  calendar = Calendar { openings: [weekends_from(0)], closed: Map.of([8, 9], day => (day, 5)) }
  expect open_days(calendar, 4, 10) == [10] and open_days(calendar, 4, 10, 6) == [10]
  expect open_days(calendar, 4, 10, each(4, 5)) == [9, 10]
}

test weekdays_text {
  [:monday]                        => "on Monday"
  [:tuesday, :thursday, :saturday] => "on Tuesday, Thursday and Saturday"
  Weekday.all.list()               => "every day"
}

type SmallDay = Int where -5 <= it <= 25
type Count = Int where 1 <= it <= 12

test "counting agrees with a list of the open days" (
  choices: List<(SmallDay, Weekdays)>,
  closed: List<(SmallDay, SmallDay)>,
  notice_on: SmallDay?,
  after: SmallDay,
  through: SmallDay,
  count: Count,
) {
  calendar = Calendar {
    openings: choices.map(((from, weekdays)) => OpeningDays { from, weekdays }),
    closed: Map.of(closed, it => (Int(it.0), Int(it.1))),
  }

  notice = notice_on.map(day => Int(day))
  expect calendar.count_open(after, through, notice)
    == open_days(calendar, after + 1, through, notice).size
  expect calendar.nth_open(after, count, notice)
    == open_days(calendar, after + 1, 120, notice)[count - 1]
}
