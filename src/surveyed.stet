// Each apartment as staff see it, read from its saved rows.
part lemmas/surveyed

import time
import zone { Zone }
import server/backend { Staff }
import server/members { Members }
import ../share/places { Place }
import ./access
import ./account
import ./condition { Condition, History }
import ./facts
import ./go_back { LocatedHistory, Missed }
import ./logs { Log }
import ./reports { Room }
import ./state { State }
import ./try_summaries { TriesForStaff }

// `open_sightings` are those that make it affected, `seen_today` is the latest of today's, and
// `rooms` is where they were. `visit` is the number of the one that it's in, and `follow_up` is the
// day that a check is due.
pub data Surveyed {
  key id: Text,
  name: Text,
  place: Place,
  tenants: List<Text>,
  condition: Condition,
  open_sightings: List<Moment>,
  seen_today: Moment?,
  rooms: List<Room>,
  last_treated_on: time.Date?,
  booked: time.Date?,
  tries: TriesForStaff?,
  follow_up: time.Date?,
  missed: Missed? = none,
  visit: Int? = none,
}

// Floor by floor from the bottom, and in no visit yet.
pub fn all_surveyed(staff: Staff, db: State, accounts: Members, now: Moment) -> List<Surveyed> {
  claim lists_the_building(result, db, now)
  claim every it in result { it.visit is none }

  local = db.building.zone()
  readings = db.apartments_in_order()
    .map(((id, apartment)) => reading_of(staff, db, accounts, now, local, id, apartment))
  misses = go_back.misses(readings.map(it => it.located()), local, proof_only(db))
  List.filled_by(readings.size, i => Surveyed { ..readings[i].shown, missed: misses[i] })
}

// What an apartment's own rows say. Its miss and its visit also depend on its neighbors'.
data Reading { shown: Surveyed, history: History }

fn Reading.located(self) -> LocatedHistory {
  LocatedHistory { id: @shown.id, name: @shown.name, place: @shown.place, history: @history }
}

fn reading_of(
  staff: Staff,
  db: State,
  accounts: Members,
  now: Moment,
  local: Zone,
  id: Str,
  saved: state.Apartment,
) -> Reading {
  proved require facts.is_zone_of(db, local)
  claim logs.is_history_of(result.history, db, id)
  claim result.shown.id == id
    and result.shown.name == saved.name
    and result.shown.place == saved.place
  claim result.shown.visit is none and result.shown.booked == facts.open_booking(db, id)
  claim facts.was_last_treated_on(db, id, result.shown.last_treated_on)
  claim facts.is_in_condition(db, id, now, result.shown.condition)
  claim facts.are_open_sightings(db, id, now, result.shown.open_sightings)
  claim facts.is_seen_today(db, id, now, result.shown.seen_today)
  claim facts.is_follow_up(db, id, now, result.shown.follow_up)
  claim try_summaries.is_for_staff(result.shown.tries, db, id)

  log = Log(db, access.staff_reader(staff, id))
  proof logs.condition_follows_rows(log, db, id, now)
  proof try_summaries.for_staff_follows_rows(log, db, id)
  history = log.history()
  proof go_back.follow_up_follows_rows(history, local, now, db, id)
  open_sightings = history.open_sightings(now)
  last_treated_on = log.last_treated_on(db, id, local)
  shown = Surveyed {
    id,
    name: saved.name,
    place: saved.place,
    tenants: tenants_of(db, accounts, id),
    condition: history.condition(now),
    open_sightings,
    seen_today: log.seen_today(db, id, local, now),
    rooms: open_sightings.min().map(earliest => log.rooms_seen_since(earliest)) else [],
    last_treated_on,
    booked: logs.open_booking(db, id, last_treated_on),
    tries: try_summaries.for_staff(log),
    follow_up: go_back.follow_up(history, local, now),
  }

  Reading { shown, history }
}

// Leaves out anyone who is disabled, since staff would knock and ask for someone who has gone.
fn tenants_of(db: State, accounts: Members, apartment_id: Str) -> List<Text> {
  housed = db.homes.all_with_key(it => it.apartment, apartment_id).keys()
  housed.filter(id => accounts.get(id)?.disabled != true).map(id => account.name_of(db, id))
}

// Each saved apartment is listed once, as its saved rows describe it, and no other is.
pub spec fn lists_the_building(apartments: [Surveyed], db: State, now: Moment) -> Bool {
  (every it in apartments { describes(it, db, now) })
    and (every id: Text {
      db.apartments.row(id) is none or any it in apartments { it.id == id }
    })
    and apartments.all_distinct(it => it.id)
}

spec fn describes(it: Surveyed, db: State, now: Moment) -> Bool {
  facts.is_apartment(db, it.id, it.name, it.place)
    and facts.was_last_treated_on(db, it.id, it.last_treated_on)
    and it.booked == facts.open_booking(db, it.id)
    and facts.is_in_condition(db, it.id, now, it.condition)
    and facts.are_open_sightings(db, it.id, now, it.open_sightings)
    and facts.is_seen_today(db, it.id, now, it.seen_today)
    and facts.is_follow_up(db, it.id, now, it.follow_up)
    and go_back.is_miss_of(it.missed, db, it.id)
    and try_summaries.is_for_staff(it.tries, db, it.id)
}

// If nothing is entered, an apartment is still on its lists at any later time.
pub proof fn silence_ends_nothing(a: Surveyed, b: Surveyed, db: State, now: Moment, later: Moment) {
  require a.id == b.id and describes(a, db, now) and describes(b, db, later) and now <= later
  claim if a.missed is not none { b.missed is not none }
  claim if a.follow_up is not none { b.follow_up == a.follow_up }
}

// No failed try, in any apartment, counts as a treatment or a check.
pub proof fn tries_settle_nothing(a: Surveyed, b: Surveyed, db: State, tried: State, now: Moment) {
  require identical(tried, State { ..db, failed_tries: tried.failed_tries })
  require a.id == b.id and describes(a, db, now) and describes(b, tried, now)
  claim a.condition == b.condition
  claim a.booked == b.booked
  claim (a.missed is none) == (b.missed is none)
  claim a.follow_up == b.follow_up

  tries_leave_events(db, tried)
  same_condition(db, tried, a.id, now, a.condition, b.condition)
  same_miss(db, tried, a.id, a.missed, b.missed)
  same_follow_up(db, tried, a.id, now, a.follow_up, b.follow_up)
}
