// What a booked apartment's tenants are told, on the notice under their door and on their page.
part lemmas/notices

import time
import zone { Zone }
import server/backend { Now, Staff }
import ./access
import ./facts
import ./logs { Log }
import ./state { FailedTry, Report, Room, State }
import ./try_summaries { TriesForTenant }

pub data Sighting { day: time.Date, rooms: List<Room> }

// These come from the apartment's own entries alone, so `sighting` is none if it's booked because
// of a neighbor.
pub data Lines { sighting: Sighting?, shut_out: TriesForTenant? }

pub data Notice { key apartment_id: Text, name: Text, lines: Lines }

// The notices go floor by floor from the bottom.
pub data Batch { building: Text, notices: List<Notice> }

export query for_day(staff: Staff, db: State, now: Now, day: time.Date) -> Batch {
  spec has_passed = day < db.building.day_of(now)

  // There's exactly one notice for each apartment that's still booked, and none for any other.
  claim succeeds and result.notices.all_distinct(it => it.apartment_id)
  claim succeeds and every id: Text {
    (any it in result.notices { it.apartment_id == id })
      == (not has_passed
        and db.apartments.row(id) is not none
        and facts.open_booking(db, id) == day)
  }

  claim succeeds and result.building == db.building.name
  claim succeeds and every it in result.notices {
    db.apartments.row(it.apartment_id)?.name == it.name and is_for_door(it, db, now)
  }

  // A tenant never finds someone else's reason or note from before their time under their door.
  claim succeeds and every it in result.notices { spares_newcomers(it, db) }

  building = db.building.name
  if day < db.building.day_of(now) { return Batch { building, notices: [] } }

  local = db.building.zone()
  apartments = db.apartments_in_order()
  var notices = List<Notice>()
  for done, (id, apartment) in apartments {
    invariant notices.all_distinct(it => it.apartment_id)
    invariant every other: Text {
      (any it in notices { it.apartment_id == other })
        == (facts.open_booking(db, other) == day and any k in 0..done { apartments[k].0 == other })
    }

    invariant every it in notices {
      db.apartments.row(it.apartment_id)?.name == it.name and is_for_door(it, db, now)
    }

    if is_still_booked(staff, db, local, id, day) {
      notices.push(notice_for(staff, db, now, local, id, apartment.name))
    }
  }

  prove every it in notices { spares_newcomers(it, db) } by {
    door_rule_spares_newcomers(it, db, now)
  }

  Batch { building, notices }
}

fn is_still_booked(staff: Staff, db: State, local: Zone, id: Str, day: time.Date) -> Bool {
  proved require facts.is_zone_of(db, local)
  claim result == (facts.open_booking(db, id) == day)

  if db.bookings.get(id) != day { return false }
  log = Log(db, access.staff_reader(staff, id))
  logs.open_booking(db, id, log.last_treated_on(db, id, local)) == day
}

fn notice_for(staff: Staff, db: State, now: Moment, local: Zone, id: Str, name: Str) -> Notice {
  proved require facts.is_zone_of(db, local)
  claim result.apartment_id == id and result.name == name
  claim is_for_door(result, db, now)

  log = Log(db, access.staff_reader(staff, id))
  has_cause = log.latest_try() is some(it) and access.may_print_words(db, id, it.author_id, it.at)
  proof lines_follow_rows(log, local, now, has_cause, db, id)
  Notice { apartment_id: id, name, lines: Lines(log, local, now, has_cause) }
}

// `has_cause` says whether the reader may have the latest try's reason and note.
pub fn Lines.new(log: Log, local: Zone, now: Moment, has_cause: Bool) -> Lines {
  Lines {
    sighting: sighting_in(log, local, now),
    shut_out: try_summaries.for_tenant(log, local, has_cause),
  }
}

fn sighting_in(log: Log, local: Zone, now: Moment) -> Sighting? {
  if log.history().condition(now) is not :sighted(_) { return none }
  latest = try log.latest_sighting()
  Sighting { day: local.to_local(latest.at).date, rooms: latest.rooms }
}

// Whether `shown` is the apartment's latest sighting, or none if it isn't affected.
pub spec fn is_sighting_of(shown: Sighting?, db: State, id: Str, now: Moment) -> Bool {
  opaque

  sighting = shown else return not facts.is_affected(db, id, now)
  facts.is_affected(db, id, now) and any it: Report {
    facts.is_latest_sighting(db, id, it)
      and facts.day_of(db, it.at) == sighting.day
      and it.rooms == sighting.rooms
  }
}

// The latest try's reason and note are printed exactly when all who live there may read them.
spec fn is_for_door(notice: Notice, db: State, now: Moment) -> Bool {
  opaque

  (id, lines) = (notice.apartment_id, notice.lines)
  is_sighting_of(lines.sighting, db, id, now)
    and try_summaries.is_for_tenant(lines.shut_out, db, id)
    and every it: FailedTry {
      if lines.shut_out is some(shut_out) and facts.is_latest_try(db, id, it) {
        (shut_out.cause is not none) == every user_id: Text {
          if db.homes.row(user_id) is some(home) and home.apartment_id == id {
            it.author_id == user_id or home.since <= it.at
          }
        }
      }
    }
}

// The harm that the rule above is there to prevent. It's worded from each tenant's side, and shares
// none of that rule's logic, so a slip there which let a note out would make this false.
spec fn spares_newcomers(notice: Notice, db: State) -> Bool {
  opaque

  cause = notice.lines.shut_out?.cause else return true
  every user_id: Text {
    if db.homes.row(user_id) is some(home) and home.apartment_id == notice.apartment_id {
      any number: Int {
        facts.saved(db.failed_tries, home.apartment_id, number) is some(it)
          and it.reason == cause.reason
          and it.note == cause.note
          and (it.author_id == user_id or (home.since <= it.at and home.since <= it.entered_at))
      }
    }
  }
}
