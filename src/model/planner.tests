// Plans that were worked out by hand. Days are small numbers, the last day is 20, and the allowance
// is 5 days for glazing and 7 for collecting.
import /share/opening { OpeningDays }
import /share/plan { between, open_days }
import /share/pottery { Description, FiringStatus }
import ./firing { Firing }
import ./leaving { Promise }
import ./piece { Fired, Progress }
import ./studio { Allowance }

const notice = Leaving { last_day: 20, given_on: 1, allowance: Allowance {} }

fn pot(progress: Progress, begun_on: Day = 0) -> Piece {
  Piece { id: "pot", description: Description { name: "Pot" }, begun_on, progress }
}

fn at(kind: FiringKind, day: Day, status: FiringStatus = :planned) -> Firing {
  Firing { kind, day, status }
}

fn undated(days: Int) -> Visit { :earned(Window { days, span: none }) }

fn plan_on(today: Day, piece: Piece, firings: List<Firing>) -> Plan {
  plan_for(piece, notice, Diary { firings, today })
}

test "a raw piece gets a firing, days to glaze, the next firing after those, and days to collect" {
  firings = [at(:glaze, 40), at(:glaze, 23), at(:bisque, 25), at(:glaze, 24), at(:bisque, 18)]
  expect plan_on(2, pot(:raw(2)), firings) == Plan {
    first_firing: :booked(18),
    glazing: between(19, 23),
    second_firing: :booked(24),
    collecting: between(25, 31),
  }
}

test "a piece that's ready in good time needs no days after the last" {
  expect plan_on(2, pot(:raw(2)), [at(:bisque, 5)]).glazing == between(6, 20)
  expect plan_on(6, pot(:finished(Fired { on: 5, due: 5 })), []).collecting == between(6, 20)
}

test "a canceled firing moves all of a piece's days, even those within the membership" {
  firings = [at(:bisque, 5, :canceled), at(:bisque, 12), at(:glaze, 18, :canceled), at(:glaze, 30)]
  expect plan_on(2, pot(:raw(2)), firings).glazing == between(13, 27)
  expect plan_on(9, pot(:glazed(9, Fired { on: 1, due: 1 })), firings).collecting == between(31, 37)
}

test "with no firing to wait for, a piece keeps its number of days" {
  expect plan_on(2, pot(:raw(2)), [at(:bisque, 5, :canceled), at(:glaze, 30)]) == Plan {
    first_firing: :not_posted,
    glazing: undated(15),
    second_firing: :once_glazed,
    collecting: undated(7),
  }
}

test "an overdue firing doesn't use up anyone's days" {
  expect plan_on(22, pot(:raw(2)), [at(:bisque, 18)]).glazing == between(23, 27)
}

test "a piece can go into a firing on the day that it's ready, but not an earlier one" {
  firings = [at(:bisque, 4), at(:bisque, 5), at(:bisque, 9)]
  expect plan_on(5, pot(:raw(5)), firings).first_firing == :booked(5)
  expect plan_on(5, pot(:raw(5)), [at(:bisque, 5, :done), at(:bisque, 9)]).glazing
    == between(10, 20)
}

test "a piece that isn't glazed in time can be collected unglazed" {
  bisqued = pot(:bisqued(Fired { on: 18, due: 18 }))
  expect plan_on(23, bisqued, []).glazing == between(19, 23)
  expect plan_on(24, bisqued, [at(:glaze, 30)]) == Plan {
    first_firing: :done,
    glazing: :missed,
    second_firing: :skipped,
    collecting: between(24, 30),
  }
}

test "short notice still gives the whole allowance" {
  sudden = Leaving { ..notice, given_on: 20 }
  plan = plan_for(pot(:bisqued(Fired { on: 3, due: 3 })), sudden, Diary { firings: [], today: 20 })
  expect plan.glazing == between(4, 25)
}

test "a piece has its whole allowance after a delay, even if little of that follows the notice" {
  sudden = Leaving { ..notice, given_on: 18 }
  late = pot(:finished(Fired { on: 19, due: 5 }))
  expect plan_for(late, sudden, Diary { firings: [], today: 19 }).collecting == between(20, 26)
}

// The studio's day goes back if an admin chooses a time zone that's further west.
test "a cancellation takes no days from a notice that's dated tomorrow" {
  (ahead, firings) = (Leaving { ..notice, given_on: 3 }, [at(:bisque, 2), at(:bisque, 9)])
  was = plan_for(pot(:raw(2)), ahead, Diary { firings, today: 2 })
  canceled = Diary { firings: [at(:bisque, 2, :canceled), at(:bisque, 9)], today: 2 }
  expect was.glazing.days() == 17
  expect plan_for(pot(:raw(2)), ahead, canceled).glazing == between(10, 26)

  on_time = pot(:bisqued(Fired { on: 2, due: 2 }))
  expect plan_for(on_time, ahead, Diary { firings: [], today: 2 }).glazing == between(3, 20)
}

test "a piece begun on the last day earns days, and one begun a day later doesn't" {
  firings = [at(:bisque, 22), at(:glaze, 40)]
  expect plan_on(21, pot(:raw(21), begun_on: 20), firings).glazing == between(23, 27)
  expect plan_on(21, pot(:raw(21), begun_on: 21), firings) == Plan {
    first_firing: :booked(22),
    glazing: :not_earned,
    second_firing: :skipped,
    collecting: :not_earned,
  }
}

test "a member who is staying may come in on any day" {
  expect plan_for(pot(:raw(2)), none, Diary { firings: [at(:bisque, 5)], today: 2 }) == Plan {
    first_firing: :booked(5),
    glazing: :any_day,
    second_firing: :once_glazed,
    collecting: :any_day,
  }
}

// Such a row has no `carried_over`, and its `given_on` is the day of its latest change.
test "a date that an earlier release saved keeps its promise, and can be changed like any other" {
  saved = Leaving { last_day: 19, given_on: 19, allowance: Allowance {} }
  calendar = Calendar {}
  expect saved.promised(calendar) == Promise { glazing: 24, collecting: 26 }
  expect saved.changed_to(18, 30, calendar).promised(calendar) == saved.promised(calendar)
  expect saved.changed_to(25, 30, calendar).promised(calendar)
    == Promise { glazing: 25, collecting: 26 }
}

// ## Closed days

// These are days 2 and 3, 9 and 10, 16 and 17, 23 and 24, and so on.
fn weekends() -> Calendar {
  Calendar { openings: [OpeningDays { from: 0, weekdays: [:saturday, :sunday] }] }
}

fn closed(first: Day, last: Day, posted_on: Day) -> Calendar {
  var calendar = Calendar {}
  for day in first..=last { calendar.closed[day] = posted_on }
  calendar
}

test "each step has its allowance of open days, and a firing can be on a closed one" {
  firings = [at(:bisque, 18), at(:glaze, 37), at(:glaze, 39)]
  expect plan_for(pot(:raw(2)), notice, Diary { firings, today: 2, calendar: weekends() }) == Plan {
    first_firing: :booked(18),
    glazing: open_days(5, 23, 37),
    second_firing: :booked(39),
    collecting: open_days(7, 44, 65),
  }
}

test "a last day that's closed promises the next open one, and a delay adds just its open days" {
  diary = Diary { firings: [], today: 10, calendar: weekends() }
  glazing_if_out_on =
    [2, 3, 8, 10].map(on => plan_for(pot(:bisqued(Fired { on, due: 2 })), notice, diary).glazing)
  expect glazing_if_out_on
    == [open_days(6, 3, 23), open_days(6, 9, 24), open_days(6, 9, 24), open_days(6, 16, 31)]
}

test "a closure is made up unless it was posted before the day of the notice" {
  finished = pot(:finished(Fired { on: 5, due: 5 }))
  collecting_if_posted_on = [0, 1, 2].map(posted_on => {
    plan_for(finished, notice, Diary {
      firings: [],
      today: 6,
      calendar: closed(18, 22, posted_on),
    }).collecting
  })

  expect collecting_if_posted_on
    == [open_days(13, 6, 23), open_days(15, 6, 25), open_days(15, 6, 25)]
}

test "a change of date counts open days, and the day that it carries over isn't counted again" {
  changed = Leaving { ..notice, last_day: 90 }.changed_to(5, 4, weekends())
  expect changed.promised(weekends()) == Promise { glazing: 23, collecting: 30 }
  expect changed.promised(Calendar {}) == Promise { glazing: 23, collecting: 30 }

  mondays = Calendar { openings: [OpeningDays { from: 5, weekdays: [:monday] }] }
  expect changed.promised(mondays) == Promise { glazing: 25, collecting: 32 }
}

test "a closure is only made up once, though the date is changed after it's posted" {
  calendar = closed(6, 15, 2)
  changed = notice.changed_to(5, 4, calendar)
  plan = plan_for(pot(:finished(Fired { on: 1, due: 1 })), changed, Diary {
    firings: [],
    today: 4,
    calendar,
  })

  expect plan.collecting == open_days(10, 2, 21)
}
