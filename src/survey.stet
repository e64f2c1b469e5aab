// The whole building as staff see it: each apartment's condition, and the visits that it needs.
import time
import server/backend { Now, Staff }
import ../share/places { Place }
import ./access
import ./account
import ./condition { Condition }
import ./facts
import ./grouping { Unit }
import ./logs { Log }
import ./reports { Room }
import ./state { State }

// `open_sightings` are those that make it affected, and `rooms` is where they were. `visit` is the
// number of the one that it's in.
pub data Surveyed {
  key id: Text,
  name: Text,
  place: Place,
  tenants: List<Text>,
  condition: Condition,
  open_sightings: List<Moment>,
  rooms: List<Room>,
  booked: time.Date?,
  visit: Int? = none,
}

// `group_count` is over 1 if overlapping rings have joined several groups.
pub data Visit { key number: Int, group_count: Int, first_seen: Moment }

// The apartments go floor by floor from the bottom. The visit that has waited longest is first.
pub data Survey {
  building: Text,
  is_set_up: Bool,
  today: time.Date,
  apartments: List<Surveyed>,
  visits: List<Visit>,
}

export query current(staff: Staff, db: State, now: Now) -> Survey { Survey(staff, db, now) }

pub fn Survey.new(staff: Staff, db: State, now: Moment) -> Survey {
  var apartments = List<Surveyed>()
  for row in db.apartments.all_by(it => it.place) {
    apartments.push(surveyed(staff, db, now, row.key(), row.value()))
  }

  units = apartments.map(it => Unit { place: it.place, is_affected: it.condition is :sighted(_) })
  proposed = grouping.visits(units).sorted_by(members => first_seen(apartments, members))
  var visits = List<Visit>()
  for index, members in proposed {
    number = index + 1
    group_count = grouping.count_groups(members.map(i => copy units[i]))
    visits.push(Visit { number, group_count, first_seen: first_seen(apartments, members) })
    for i in members { apartments[i].visit = number }
  }

  Survey {
    building: db.building.name,
    is_set_up: db.building != state.Building {},
    today: db.building.day_of(now),
    apartments,
    visits,
  }
}

fn surveyed(staff: Staff, db: State, now: Moment, id: Str, saved: state.Apartment) -> Surveyed {
  claim result.id == id and result.name == saved.name and result.place == saved.place
  claim result.visit is none and result.booked == db.bookings.row(id)
  claim facts.is_in_condition(db, id, now, result.condition)
  claim facts.are_open_sightings(db, id, now, result.open_sightings)

  log = Log(db, access.staff_reader(staff, id))
  proof logs.condition_follows_rows(log, db, id, now)
  history = log.history()
  open_sightings = history.open_sightings(now)
  tenant_ids = db.homes.all_with_key(it => it.apartment, id).keys()
  Surveyed {
    id,
    name: saved.name,
    place: saved.place,
    tenants: tenant_ids.map(tenant_id => account.name_of(db, tenant_id)),
    condition: history.condition(now),
    open_sightings,
    rooms: open_sightings.min().map(earliest => log.rooms_seen_since(earliest)) else [],
    booked: db.bookings.get(id),
  }
}

fn first_seen(apartments: [Surveyed], members: [Size]) -> Moment {
  sightings = members.flat_map(i => copy apartments[i].open_sightings)
  sightings.min() else panic("every visit has an affected apartment")
}
