// The building's name, and the time zone that decides what "the same day" means there.
import calls { Edit }
import tzdata
import server/backend { Staff }
import ./access
import ./state { State }

pub type BuildingName = state.BuildingName

// `time_zone` is none until a manager has chosen one.
pub data Settings { name: BuildingName, time_zone: Text? }

fn Settings.new(saved: state.Building) -> Settings {
  Settings { name: saved.name, time_zone: saved.chosen_zone() }
}

export query settings(staff: Staff, db: State) -> Settings {
  access.check_manager(staff.role)
  Settings(db.building)
}

export query time_zones(staff: Staff) -> List<Text> {
  access.check_manager(staff.role)
  tzdata.names()
}

export mutation update(staff: Staff, edit db: State, change: Edit<Settings>) -> Settings {
  access.check_manager(staff.role)
  saved = Settings(db.building)
  Settings { name, time_zone } = change.over(saved)
  is_allowed = if time_zone is some(zone) {
    tzdata.load(zone) is not none
  } else {
    saved.time_zone is none
  }

  if not is_allowed {
    fail calls.invalid("Choose a time zone from the list, such as America/Chicago.")
  }

  db.building = state.Building {
    name,
    time_zone: time_zone else "UTC",
    chose_utc: time_zone == "UTC",
  }

  Settings(db.building)
}
