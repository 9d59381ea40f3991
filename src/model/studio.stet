// The studio's settings.
import tzdata
import /share/days { Day, day_of }

pub type DayCount = Int where 1 <= it <= 60, "Choose from 1 to 60 days."

// The fewest days that a departing member gets for glazing a piece, and for collecting it.
pub data Allowance { glazing: DayCount = 5, collecting: DayCount = 7 }

pub data Studio { time_zone: Text = "UTC", allowance: Allowance = Allowance {} }

pub fn Studio.today(self, now: Moment) -> Day {
  zone = tzdata.load(@time_zone) else panic("a time zone is checked before it's saved")
  day_of(zone.to_local(now).date)
}
