// The settings that an admin chooses.
import calls { Edit }
import tzdata
import server/backend { Staff }
import ./model/studio { Allowance, DayCount, Studio }
import ./roles
import ./state { State }

pub data Settings { time_zone: Text, glazing_days: DayCount, collecting_days: DayCount }

fn Settings.new(saved: Studio) -> Settings {
  Settings {
    time_zone: saved.time_zone,
    glazing_days: saved.allowance.glazing,
    collecting_days: saved.allowance.collecting,
  }
}

export query current(staff: Staff, db: State) -> Settings {
  roles.check_at_least(staff.role, :admin)
  Settings(db.studio)
}

export query time_zones(_staff: Staff) -> List<Text> { tzdata.names() }

export mutation update(staff: Staff, edit db: State, change: Edit<Settings>) -> Settings {
  roles.check_at_least(staff.role, :admin)
  Settings { time_zone, glazing_days, collecting_days } = change.over(Settings(db.studio))
  if tzdata.load(time_zone) is none {
    fail calls.invalid("Choose a time zone from the list.", field: "time_zone")
  }

  allowance = Allowance { glazing: glazing_days, collecting: collecting_days }
  db.studio = Studio { time_zone, allowance }
  Settings(db.studio)
}
