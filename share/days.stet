// Calendar days. They're plain numbers, so that a plan is simple arithmetic.
import time

// The number of days since 1970-01-01.
pub type Day = Int

pub fn day_of(date: time.Date) -> Day { date.day_number() }
pub fn date_of(day: Day) -> time.Date { time.Date.from_day_number(day) }

// The page, the server's refusals and its mail all write dates with the functions below. Each that
// writes a whole date takes the studio's `today`, and gives the year if it isn't this one.

pub fn month(day: Day) -> Text { time.month_names[date_of(day).month - 1].first_bytes(3) }

pub fn weekday(day: Day) -> Text {
  ["Mon", "Tue", "Wed", "Thu", "Fri", "Sat", "Sun"][date_of(day).weekday() - 1]
}

fn month_and_day(day: Day) -> Text { "{month(day)} {date_of(day).day}" }

// As in "Mar 4" or "Mar 4, 2028".
pub fn date_text(day: Day, today: Day) -> Text { range_text(day, day, today) }

// As in "Thu, Mar 4" or "Sat, Mar 4, 2028".
pub fn day_text(day: Day, today: Day) -> Text { "{weekday(day)}, {date_text(day, today)}" }

expect day_text(0, 364) == "Thu, Jan 1" and day_text(364, 0) == "Thu, Dec 31"
expect day_text(365, 364) == "Fri, Jan 1, 1971" and day_text(364, 365) == "Thu, Dec 31, 1970"

pub fn distance_text(day: Day, today: Day) -> Text {
  match day - today {
    0 => "today"
    1 => "tomorrow"
    -1 => "yesterday"
    else => if day > today { "in {day - today} days" } else { "{today - day} days ago" }
  }
}

expect [7, 9, 10, 11, 13].map(day => distance_text(day, 10)).join("/")
  == "3 days ago/yesterday/today/tomorrow/in 3 days"

// As in "Mar 4–9", "Mar 30 – Apr 2, 2028" or "Dec 30, 2027 – Jan 2, 2028".
pub fn range_text(first: Day, last: Day, today: Day) -> Text {
  (from, until) = (date_of(first), date_of(last))
  if from.year != until.year {
    return "{month_and_day(first)}, {from.year} – {month_and_day(last)}, {until.year}"
  }

  dates = if first == last {
    month_and_day(first)
  } else if from.month == until.month {
    "{month_and_day(first)}–{until.day}"
  } else {
    "{month_and_day(first)} – {month_and_day(last)}"
  }

  if from.year == date_of(today).year { dates } else { "{dates}, {from.year}" }
}

expect range_text(3, 3, 0) == "Jan 4" and range_text(3, 8, 0) == "Jan 4–9"
expect range_text(29, 32, 0) == "Jan 30 – Feb 2" and range_text(365, 366, 0) == "Jan 1–2, 1971"
expect range_text(3, 373, 0) == "Jan 4, 1970 – Jan 9, 1971"
