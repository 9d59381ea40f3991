// The studio's settings.
import tzdata
import /share/days { Day, day_of }
import /share/opening { Calendar, OpeningDays, Weekdays }

pub type DayCount = Int where 1 <= it <= 60, "Choose from 1 to 60 days."

// The fewest days that a departing member gets for glazing a piece, and for collecting it.
pub data Allowance { glazing: DayCount = 5, collecting: DayCount = 7 }

pub data Studio {
  time_zone: Text = "UTC",
  allowance: Allowance = Allowance {},
  openings: List<OpeningDays> = [],
}

pub fn Studio.today(self, now: Moment) -> Day {
  zone = tzdata.load(@time_zone) else panic("a time zone is checked before it's saved")
  day_of(zone.to_local(now).date)
}

// The choice applies from tomorrow, and replaces any other that has yet to apply.
pub fn Studio.open_on(edit self, weekdays: Weekdays, today: Day) {
  @openings.retain(it => it.from <= today)
  if weekdays != Calendar { openings: @openings }.weekdays_on(today) {
    @openings.push(OpeningDays { from: today + 1, weekdays })
  }
}
