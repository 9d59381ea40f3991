// The settings that an admin chooses.
import calls { Edit }
import tzdata
import server/backend { Now, Staff, Tx }
import ../share/days { day_text }
import ../share/opening { Weekday, Weekdays, weekdays_text }
import ./model/studio { Allowance, DayCount, Studio }
import ./news
import ./roles
import ./state { State }

pub data Settings { time_zone: Text, glazing_days: DayCount, collecting_days: DayCount }

fn Settings.new(saved: Studio) -> Settings {
  Settings {
    time_zone: saved.time_zone,
    glazing_days: saved.allowance.glazing,
    collecting_days: saved.allowance.collecting,
  }
}

export query current(staff: Staff, db: State) -> Settings {
  roles.check_at_least(staff.role, :admin)
  Settings(db.studio)
}

export query time_zones(_staff: Staff) -> List<Text> { tzdata.names() }

export mutation update(staff: Staff, edit db: State, change: Edit<Settings>) -> Settings {
  roles.check_at_least(staff.role, :admin)
  Settings { time_zone, glazing_days, collecting_days } = change.over(Settings(db.studio))
  if tzdata.load(time_zone) is none {
    fail calls.invalid("Choose a time zone from the list.", field: "time_zone")
  }

  allowance = Allowance { glazing: glazing_days, collecting: collecting_days }
  db.studio = Studio { ..db.studio, time_zone, allowance }
  Settings(db.studio)
}

// These are the ones that apply from tomorrow.
export query opening_days(staff: Staff, db: State, now: Now) -> Weekdays {
  roles.check_at_least(staff.role, :admin)
  db.calendar().weekdays_on(db.today(now) + 1)
}

export mutation set_opening_days(
  staff: Staff,
  edit db: State,
  edit tx: Tx,
  change: Edit<Weekdays>,
) -> Weekdays {
  roles.check_at_least(staff.role, :admin)
  today = db.today(tx.now)
  chosen = change.over(db.calendar().weekdays_on(today + 1))
  weekdays: Weekdays = Weekday.all.filter(it => chosen.has(it))

  earlier = news.plans_now(db, staff, tx.now)
  db.studio.open_on(weekdays, today)
  headline = "From {day_text(today + 1, today)}, the studio opens {weekdays_text(weekdays)}."
  news.tell_those_affected(edit db, edit tx, staff, earlier, headline)
  weekdays
}
