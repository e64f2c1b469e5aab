// The building's name, and the time zone that decides what "the same day" means there.
import calls { Edit }
import tzdata
import server/backend { Staff }
import ./access
import ./state { State }

pub type BuildingName = state.BuildingName

pub data Settings { name: BuildingName, time_zone: Text }

fn Settings.new(saved: state.Building) -> Settings {
  Settings { name: saved.name, time_zone: saved.time_zone }
}

export query settings(staff: Staff, db: State) -> Settings {
  access.check_manager(staff.role)
  Settings(db.building)
}

export query time_zones(staff: Staff) -> List<Text> {
  access.check_manager(staff.role)
  tzdata.names()
}

export mutation update(staff: Staff, edit db: State, change: Edit<Settings>) -> Settings {
  access.check_manager(staff.role)
  Settings { name, time_zone } = change.over(Settings(db.building))
  if tzdata.load(time_zone) is none {
    fail calls.invalid("Choose a time zone from the list, such as America/Chicago.")
  }

  db.building = state.Building { name, time_zone }
  Settings(db.building)
}
