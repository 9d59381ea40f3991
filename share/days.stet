// Calendar days. They're plain numbers, so that a plan is simple arithmetic.
import time

// The number of days since 1970-01-01.
pub type Day = Int

pub fn day_of(date: time.Date) -> Day { date.day_number() }
pub fn date_of(day: Day) -> time.Date { time.Date.from_day_number(day) }

// As in "Mar 4".
pub fn month_and_day(day: Day) -> Text {
  date = date_of(day)
  "{time.month_names[date.month - 1].first_bytes(3)} {date.day}"
}

pub fn weekday(day: Day) -> Text {
  ["Mon", "Tue", "Wed", "Thu", "Fri", "Sat", "Sun"][date_of(day).weekday() - 1]
}

// As in "Thu, Mar 4". The page, the server's refusals and its mail all write a day like this.
pub fn day_text(day: Day) -> Text { "{weekday(day)}, {month_and_day(day)}" }

pub fn distance_text(day: Day, today: Day) -> Text {
  match day - today {
    0 => "today"
    1 => "tomorrow"
    -1 => "yesterday"
    else => if day > today { "in {day - today} days" } else { "{today - day} days ago" }
  }
}

expect day_text(0) == "Thu, Jan 1" and day_text(364) == "Thu, Dec 31"

expect [7, 9, 10, 11, 13].map(day => distance_text(day, 10)).join("/")
  == "3 days ago/yesterday/today/tomorrow/in 3 days"

// As in "Mar 4–9" or "Mar 30 – Apr 2".
pub fn range_text(first: Day, last: Day) -> Text {
  if first == last { return month_and_day(first) }
  if date_of(first).year_month() == date_of(last).year_month() {
    "{month_and_day(first)}–{date_of(last).day}"
  } else {
    "{month_and_day(first)} – {month_and_day(last)}"
  }
}

expect range_text(3, 3) == "Jan 4" and range_text(3, 8) == "Jan 4–9"
expect range_text(29, 32) == "Jan 30 – Feb 2"

// The same, but with years if either day isn't in this one, so that a slip in the year is seen.
pub fn far_range_text(first: Day, last: Day, today: Day) -> Text {
  (from, until) = (date_of(first).year, date_of(last).year)
  if from != until {
    return "{month_and_day(first)}, {from} – {month_and_day(last)}, {until}"
  }

  if from == date_of(today).year {
    range_text(first, last)
  } else {
    "{range_text(first, last)}, {from}"
  }
}

expect far_range_text(3, 8, 0) == "Jan 4–9" and far_range_text(365, 366, 0) == "Jan 1–2, 1971"
expect far_range_text(3, 373, 0) == "Jan 4, 1970 – Jan 9, 1971"
