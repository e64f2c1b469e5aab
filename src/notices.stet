// What a booked apartment's tenants are told, on the notice under their door and on their page.
import time
import zone { Zone }
import server/backend { Now, Staff }
import ./access
import ./logs { Log }
import ./state { FailedTry, Reason, Room, State }

pub data Sighting { day: time.Date, rooms: List<Room> }

// Why staff couldn't get in, and what they added.
pub data Cause { reason: Reason, note: Text }

// The tries since the latest treatment. `day` and `cause` are the latest one's, and `cause` is none
// for a reader who moved in after it.
pub data ShutOut { count: Int, day: time.Date, cause: Cause? }

// These come from the apartment's own entries alone, so `sighting` is none if it's booked because
// of a neighbor.
pub data Lines { sighting: Sighting?, shut_out: ShutOut? }

pub data Notice { key apartment_id: Text, name: Text, lines: Lines }

// The notices go floor by floor from the bottom.
pub data Batch { building: Text, notices: List<Notice> }

export query for_day(staff: Staff, db: State, now: Now, day: time.Date) -> Batch {
  building = db.building.name
  if day < db.building.day_of(now) { return Batch { building, notices: [] } }

  local = db.building.zone()
  notices = db.apartments_in_order()
    .filter(((id, _)) => is_still_booked(staff, db, local, id, day))
    .map(((id, apartment)) => notice_for(staff, db, now, local, id, apartment.name))
  Batch { building, notices }
}

fn is_still_booked(staff: Staff, db: State, local: Zone, id: Str, day: time.Date) -> Bool {
  if db.bookings.get(id) != day { return false }
  log = Log(db, access.staff_reader(staff, id))
  logs.open_booking(db, id, log.last_treated_on(db, id, local)) == day
}

fn notice_for(staff: Staff, db: State, now: Moment, local: Zone, id: Str, name: Str) -> Notice {
  log = Log(db, access.staff_reader(staff, id))
  lines = Lines(log, local, now, tried => access.may_print_words(db, id, tried.author_id, tried.at))
  Notice { apartment_id: id, name, lines }
}

pub fn Lines.new(log: Log, local: Zone, now: Moment, may_read: fn(FailedTry) -> Bool) -> Lines {
  Lines { sighting: sighting_in(log, local, now), shut_out: shut_out_of(log, local, may_read) }
}

fn sighting_in(log: Log, local: Zone, now: Moment) -> Sighting? {
  :sighted(at) = log.history().condition(now) else return none
  latest = log.reports.values().last_where(it => it.finding is :cockroaches and it.at == at)
    else panic("the condition comes from these reports")
  Sighting { day: local.to_local(at).date, rooms: latest.rooms }
}

fn shut_out_of(log: Log, local: Zone, may_read: fn(FailedTry) -> Bool) -> ShutOut? {
  count = try log.tries()?.count
  latest = try log.latest_try()
  cause = if may_read(latest) { Cause { reason: latest.reason, note: latest.note } } else { none }
  ShutOut { count, day: local.to_local(latest.at).date, cause }
}
