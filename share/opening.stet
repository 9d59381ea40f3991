// The days on which the studio is open, and how to count them.
import ./days { Day }

pub table Weekday | title: Str {
  monday          | "Monday"
  tuesday         | "Tuesday"
  wednesday       | "Wednesday"
  thursday        | "Thursday"
  friday          | "Friday"
  saturday        | "Saturday"
  sunday          | "Sunday"
}

pub type Weekdays = List<Weekday> where not it.is_empty(), "Choose at least one day."

// The weekdays on which the studio opens, `from` that day until a later choice applies.
pub data OpeningDays { from: Day, weekdays: Weekdays }

pub data Calendar {
  // In the order that they were chosen. Before the first, every day is an opening day.
  openings: List<OpeningDays> = [],

  // Each day that a closure covers, with the day on which that was posted.
  closed: Map<Day, Day> = Map(),
}

// Day 0 was a Thursday.
fn OpeningDays.has(self, day: Day) -> Bool {
  @weekdays.any(weekday => Int(weekday) == (day.floor_mod(7) + 3) % 7)
}

// With `notice_on`, this and the functions below answer as if no closure had been posted on or
// after that day. That's how a departing member's days are counted, so those closures are made up.
pub fn Calendar.is_open(self, day: Day, notice_on: Day? = none) -> Bool {
  if @openings.last_where(it => it.from <= day) is some(opening) and not opening.has(day) {
    return false
  }

  posted_on = @closed.get(day) else return true
  notice_on is some(given_on) and given_on <= posted_on
}

fn Calendar.never_closes(self) -> Bool { @openings.is_empty() and @closed.is_empty() }

// The number of open days `after` one day, `through` another.
pub fn Calendar.count_open(self, after: Day, through: Day, notice_on: Day? = none) -> Int {
  if through <= after { return 0 }
  if @never_closes() { return through - after }

  var count = 0
  for day in after..through {
    if @is_open(day + 1, notice_on) { count += 1 }
  }

  count
}

// The last of the `count` open days that come `after` that one.
pub fn Calendar.nth_open(self, after: Day, count: Int, notice_on: Day? = none) -> Day {
  require count >= 1

  if @never_closes() { return after + count }

  // This ends, since every closure does, and every week has an opening day.
  var day = after, left = count
  while left > 0 {
    day += 1
    if @is_open(day, notice_on) { left -= 1 }
  }

  day
}

pub fn Calendar.next_open(self, after: Day) -> Day { @nth_open(after, 1) }
