// The days on which the studio is open, and how to count them.
import ./days { Day, range_text }

pub table Weekday | title: Str {
  monday          | "Monday"
  tuesday         | "Tuesday"
  wednesday       | "Wednesday"
  thursday        | "Thursday"
  friday          | "Friday"
  saturday        | "Saturday"
  sunday          | "Sunday"
}

pub type Weekdays = List<Weekday> where not it.is_empty(), "Choose at least one day."

// As in "on Tuesday, Thursday and Saturday".
pub fn weekdays_text(weekdays: Weekdays) -> Text {
  names = weekdays.map(it => Text(it.title))
  match names.size {
    1 => "on {names[0]}"
    7 => "every day"
    else => "on {names[..names.size - 1].join(", ")} and {names[names.size - 1]}"
  }
}

// The weekdays on which the studio opens, `from` that day until a later choice applies.
pub data OpeningDays { from: Day, weekdays: Weekdays }

pub data Calendar {
  // In the order that they were chosen. Before the first, every day is an opening day.
  openings: List<OpeningDays> = [],

  // Each day that a closure covers, with the day on which that was posted.
  closed: Map<Day, Day> = Map(),
}

pub fn Calendar.weekdays_on(self, day: Day) -> Weekdays {
  @openings.last_where(it => it.from <= day)?.weekdays else Weekday.all.list()
}

// Day 0 was a Thursday.
fn OpeningDays.has(self, day: Day) -> Bool {
  @weekdays.any(weekday => Int(weekday) == (day.floor_mod(7) + 3) % 7)
}

// With `notice_on`, this and the functions below answer as if no closure had been posted on or
// after that day. That's how a departing member's days are counted, so those closures are made up.
pub fn Calendar.is_open(self, day: Day, notice_on: Day? = none) -> Bool {
  claim result == @opens_on(day, notice_on)

  if @openings.last_where(it => it.from <= day) is some(opening) and not opening.has(day) {
    return false
  }

  posted_on = @closed.get(day) else return true
  notice_on is some(given_on) and given_on <= posted_on
}

pub fn Calendar.never_closes(self) -> Bool { @openings.is_empty() and @closed.is_empty() }

// The number of open days `after` one day, `through` another.
pub fn Calendar.count_open(self, after: Day, through: Day, notice_on: Day? = none) -> Int {
  claim result == max(0, @number(through, notice_on) - @number(after, notice_on))

  if through <= after { return 0 }
  if @never_closes() {
    proof every_day_counts_if_never_closed(self, after, notice_on)
    proof every_day_counts_if_never_closed(self, through, notice_on)
    return through - after
  }

  var count = 0
  for day in after..through {
    invariant count == @number(day, notice_on) - @number(after, notice_on)

    if @is_open(day + 1, notice_on) { count += 1 }
  }

  count
}

// The last of the `count` open days that come `after` that one.
pub fn Calendar.nth_open(self, after: Day, count: Int, notice_on: Day? = none) -> Day {
  require count >= 1
  claim result > after and @has_number(result, @number(after, notice_on) + count, notice_on)

  if @never_closes() {
    proof every_day_counts_if_never_closed(self, after, notice_on)
    proof every_day_counts_if_never_closed(self, after + count, notice_on)
    return after + count
  }

  // This ends, since every closure does, and every week has an opening day.
  var day = after, left = count
  while left > 0 {
    invariant left >= 0 and @number(day, notice_on) + left == @number(after, notice_on) + count
    invariant left > 0 or @opens_on(day, notice_on)

    day += 1
    if @is_open(day, notice_on) { left -= 1 }
  }

  day
}

pub fn Calendar.next_open(self, after: Day) -> Day { @nth_open(after, 1) }

// This is none if the studio is open today.
pub fn Calendar.reopens_on(self, today: Day) -> Day? {
  if @is_open(today) { none } else { @next_open(today) }
}

pub fn Calendar.open_between(self, first: Day, last: Day) -> Int { @count_open(first - 1, last) }

// As in "Mar 8–12", or "Mar 13–27 (5 open days)" if some of them are closed.
pub fn open_range_text(first: Day, last: Day, open_days: Int, today: Day) -> Text {
  dates = range_text(first, last, today)
  if open_days == last - first + 1 { dates } else { "{dates} ({open_days} open days)" }
}

// ## The words that claims use
// The open days are numbered in order, so a rule about counting them is plain arithmetic.

pub spec fn Calendar.opens_on(self, day: Int, notice_on: Int?) -> Bool {
  opaque

  is_opening_day = match @openings.last_where(it => it.from <= day) {
    some(opening) => any weekday in opening.weekdays { Int(weekday) == (day + 3).floor_mod(7) }
    none => true
  }

  is_opening_day
    and if @closed.get(day) is some(posted_on) {
      notice_on is some(given_on) and posted_on >= given_on
    }
}

// The number of the latest open day, up to this one.
pub spec fn Calendar.number(self, day: Int, notice_on: Int?) -> Int {
  opaque

  decreases day.abs()

  if day > 0 {
    return @number(day - 1, notice_on) + if @opens_on(day, notice_on) { 1 } else { 0 }
  }

  if day == 0 { return 0 }
  @number(day + 1, notice_on) - if @opens_on(day + 1, notice_on) { 1 } else { 0 }
}

// Whether this is the open day that has that number.
pub spec fn Calendar.has_number(self, day: Int, number: Int, notice_on: Int?) -> Bool {
  @opens_on(day, notice_on) and @number(day, notice_on) == number
}

pub proof fn open_day_takes_next_number(calendar: Calendar, day: Int, notice_on: Int?) {
  about calendar.opens_on(day, notice_on)
  claim calendar.number(day, notice_on) - calendar.number(day - 1, notice_on)
    == if calendar.opens_on(day, notice_on) { 1 } else { 0 }
}

pub proof fn numbers_rise(calendar: Calendar, early: Int, late: Int, notice_on: Int?) {
  decreases max(0, late - early)

  about calendar.number(early, notice_on), calendar.number(late, notice_on)
  claim if early <= late {
    calendar.number(early, notice_on) <= calendar.number(late, notice_on)
  }

  if early < late {
    numbers_rise(calendar, early, late - 1, notice_on)
    open_day_takes_next_number(calendar, late, notice_on)
  }
}

// So in a studio that never closes, each claim about open days is one about calendar days.
pub proof fn every_day_counts_if_never_closed(calendar: Calendar, day: Int, notice_on: Int?) {
  require calendar.openings.is_empty() and calendar.closed.is_empty()
  decreases day.abs()
  claim calendar.has_number(day, day, notice_on)

  if day != 0 {
    every_day_counts_if_never_closed(calendar, if day > 0 { day - 1 } else { day + 1 }, notice_on)
  }
}

// If one way of counting opens on no day that another doesn't, it counts no more days.
pub proof fn counts_no_more(
  fewer: Calendar,
  fewer_notice: Int?,
  more: Calendar,
  more_notice: Int?,
  after: Int,
  through: Int,
) {
  require every day in after + 1..through + 1 {
    if fewer.opens_on(day, fewer_notice) { more.opens_on(day, more_notice) }
  }

  decreases max(0, through - after)
  claim if after <= through {
    fewer.number(through, fewer_notice) - fewer.number(after, fewer_notice)
      <= more.number(through, more_notice) - more.number(after, more_notice)
  }

  if after < through {
    counts_no_more(fewer, fewer_notice, more, more_notice, after, through - 1)
    open_day_takes_next_number(fewer, through, fewer_notice)
    open_day_takes_next_number(more, through, more_notice)
  }
}

pub proof fn made_up_days_count_too(calendar: Calendar, notice_on: Int, after: Int, through: Int) {
  claim if after <= through {
    calendar.number(through, none) - calendar.number(after, none)
      <= calendar.number(through, notice_on) - calendar.number(after, notice_on)
  }

  counts_no_more(calendar, none, calendar, notice_on, after, through)
}
