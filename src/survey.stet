// The whole building as staff see it: each apartment's condition, and the visits that it needs.
part lemmas/survey

import time
import zone { Zone }
import server/backend { Now, Staff }
import server/members { Members }
import server/saved_state { Database }
import ../share/places { Place }
import ./access
import ./account
import ./condition { Condition, History }
import ./facts
import ./go_back { LocatedHistory, Missed }
import ./grouping { Unit }
import ./logs { Log, Tries }
import ./reports { Room }
import ./state { database, State }

// `open_sightings` are those that make it affected, `seen_today` is the latest of today's, and
// `rooms` is where they were. `visit` is the number of the one that it's in, and `follow_up` is the
// day that a check is due.
pub data Surveyed {
  key id: Text,
  name: Text,
  place: Place,
  tenants: List<Text>,
  condition: Condition,
  open_sightings: List<Moment>,
  seen_today: Moment?,
  rooms: List<Room>,
  last_treated_on: time.Date?,
  booked: time.Date?,
  tries: Tries?,
  follow_up: time.Date?,
  missed: Missed? = none,
  visit: Int? = none,
}

// `group_count` is over 1 if overlapping rings have joined several groups.
pub data Visit { key number: Int, group_count: Int, first_seen: Moment }

// The apartments go floor by floor from the bottom. The visit that has waited longest is first.
pub data Survey {
  building: Text,
  is_named: Bool,
  has_time_zone: Bool,
  today: time.Date,
  apartments: List<Surveyed>,
  visits: List<Visit>,
}

// Who is disabled is kept with the accounts, which a query that takes `db` can't read. So the
// claims name the saved rows by the one call that reads them.
export query current(staff: Staff, now: Now) -> Survey {
  claim Database.state.calls.size == 1
  claim succeeds
    and any Database<State>.state(_) returned db {
      lists_the_building(result.apartments, db, now)
        and leaves_no_neighbor_out(result.apartments, db, now)
    }

  claim succeeds and rings_are_whole(result.apartments)
  claim succeeds and visits_are_needed(result.apartments)
  claim succeeds and visits_are_smallest(result.apartments)
  claim succeeds and are_numbered(result.apartments, result.visits)
  claim succeeds and are_oldest_first(result.apartments, result.visits)

  Survey(staff, database.state(), database.members(), now)
}

pub fn Survey.new(staff: Staff, db: State, accounts: Members, now: Moment) -> Survey {
  claim succeeds and lists_the_building(result.apartments, db, now)
  claim succeeds and rings_are_whole(result.apartments)
  claim succeeds and visits_are_needed(result.apartments)
  claim succeeds and visits_are_smallest(result.apartments)
  claim succeeds and are_numbered(result.apartments, result.visits)
  claim succeeds and are_oldest_first(result.apartments, result.visits)
  claim succeeds and leaves_no_neighbor_out(result.apartments, db, now)

  var apartments = all_surveyed(staff, db, accounts, now)
  visits = number_visits(edit apartments)
  Survey {
    building: db.building.name,
    is_named: db.building.name != state.Building {}.name,
    has_time_zone: db.building.chosen_zone() is not none,
    today: db.building.day_of(now),
    apartments,
    visits,
  }
}

fn all_surveyed(staff: Staff, db: State, accounts: Members, now: Moment) -> List<Surveyed> {
  claim lists_the_building(result, db, now)
  claim every it in result { it.visit is none }

  local = db.building.zone()
  readings = db.apartments_in_order()
    .map(((id, apartment)) => reading_of(staff, db, accounts, now, local, id, apartment))
  misses = go_back.misses(readings.map(it => it.located()), local, proof_only(db))
  List.filled_by(readings.size, i => Surveyed { ..readings[i].shown, missed: misses[i] })
}

// What an apartment's own rows say. Its miss and its visit also depend on its neighbors'.
data Reading { shown: Surveyed, history: History }

fn Reading.located(self) -> LocatedHistory {
  LocatedHistory { id: @shown.id, name: @shown.name, place: @shown.place, history: @history }
}

fn reading_of(
  staff: Staff,
  db: State,
  accounts: Members,
  now: Moment,
  local: Zone,
  id: Str,
  saved: state.Apartment,
) -> Reading {
  proved require facts.is_zone_of(db, local)
  claim logs.is_history_of(result.history, db, id)
  claim result.shown.id == id
    and result.shown.name == saved.name
    and result.shown.place == saved.place
  claim result.shown.visit is none and result.shown.booked == facts.open_booking(db, id)
  claim facts.was_last_treated_on(db, id, result.shown.last_treated_on)
  claim facts.is_in_condition(db, id, now, result.shown.condition)
  claim facts.are_open_sightings(db, id, now, result.shown.open_sightings)
  claim facts.is_seen_today(db, id, now, result.shown.seen_today)
  claim facts.is_follow_up(db, id, now, result.shown.follow_up)

  log = Log(db, access.staff_reader(staff, id))
  proof logs.condition_follows_rows(log, db, id, now)
  history = log.history()
  proof go_back.follow_up_follows_rows(history, local, now, db, id)
  open_sightings = history.open_sightings(now)
  last_treated_on = log.last_treated_on(db, id, local)
  shown = Surveyed {
    id,
    name: saved.name,
    place: saved.place,
    tenants: tenants_of(db, accounts, id),
    condition: history.condition(now),
    open_sightings,
    seen_today: log.seen_today(db, id, local, now),
    rooms: open_sightings.min().map(earliest => log.rooms_seen_since(earliest)) else [],
    last_treated_on,
    booked: logs.open_booking(db, id, last_treated_on),
    tries: log.tries(),
    follow_up: go_back.follow_up(history, local, now),
  }

  Reading { shown, history }
}

// Leaves out anyone who is disabled, since staff would knock and ask for someone who has gone.
fn tenants_of(db: State, accounts: Members, apartment_id: Str) -> List<Text> {
  housed = db.homes.all_with_key(it => it.apartment, apartment_id).keys()
  housed.filter(id => accounts.get(id)?.disabled != true).map(id => account.name_of(db, id))
}

data Proposal { members: List<Size>, first_seen: Moment }

// Gives each apartment that needs treating the number of its visit.
fn number_visits(edit apartments: List<Surveyed>) -> List<Visit> {
  proved require every it in apartments { it.visit is none }
  proved require every it in apartments {
    it.condition is not :sighted(_) or not it.open_sightings.is_empty()
  }

  claim apartments.size == old apartments.size
  claim every i, it in apartments {
    identical(it, Surveyed { ..(old apartments)[i], visit: it.visit })
  }

  claim rings_are_whole(apartments)
  claim visits_are_needed(apartments)
  claim visits_are_smallest(apartments)
  claim are_numbered(apartments, result)
  claim are_oldest_first(apartments, result)

  units = apartments.map(it => Unit { place: it.place, is_affected: it.condition is :sighted(_) })
  proposed = oldest_first(apartments, grouping.visits(units))
  mark_members(edit apartments, proposed)
  prove every i, it in apartments {
    it.visit is none
      or units[i].is_affected
      or any center in 0..units.size { grouping.must_share_day(units, center, i) }
  }

  prove every i in 0..units.size {
    every j in 0..units.size {
      grouping.must_share_day(units, i, j) == is_in_ring(apartments[i], apartments[j])
    }
  }

  prove every k, proposal in proposed {
    any i in proposal.members {
      apartments[i].open_sightings.has(proposal.first_seen) and apartments[i].visit == k + 1
    }
  }

  List.filled_by(proposed.size, index => Visit {
    number: index + 1,
    group_count: grouping.count_groups(proposed[index].members.map(i => copy units[i])),
    first_seen: proposed[index].first_seen,
  })
}

fn oldest_first(apartments: [Surveyed], groups: [List<Size>]) -> List<Proposal> {
  proved require every members in groups {
    (every i in members { i < apartments.size })
      and any i in members { not apartments[i].open_sightings.is_empty() }
  }

  claim is_permutation(result.map(it => it.members), groups)
  claim every k in 1..result.size { result[k - 1].first_seen <= result[k].first_seen }
  claim every it in result { is_earliest(it.first_seen, apartments, it.members) }

  dated = groups.map(members => Proposal { first_seen: first_seen(apartments, members), members })
  dated.sorted_by(it => it.first_seen)
}

spec fn is_earliest(at: Moment, apartments: [Surveyed], members: [Size]) -> Bool {
  (every i in members {
    i < apartments.size and every seen in apartments[i].open_sightings { at <= seen }
  }) and any i in members { apartments[i].open_sightings.has(at) }
}

fn mark_members(edit apartments: List<Surveyed>, proposed: [Proposal]) {
  proved require every it in apartments { it.visit is none }
  proved require every a in 0..proposed.size {
    every b in 0..proposed.size {
      a == b or every i in proposed[a].members { not proposed[b].members.has(i) }
    }
  }

  claim apartments.size == old apartments.size
  claim every i, it in apartments {
    identical(it, Surveyed { ..(old apartments)[i], visit: it.visit })
  }

  claim every k, proposal in proposed {
    every i in proposal.members { i < apartments.size and apartments[i].visit == k + 1 }
  }

  claim every i, it in apartments {
    if it.visit is some(n) { 1 <= n <= proposed.size and proposed[n - 1].members.has(i) }
  }

  for index, proposal in proposed {
    for i in proposal.members { apartments[i].visit = index + 1 }
  }
}

fn first_seen(apartments: [Surveyed], members: [Size]) -> Moment {
  proved require every i in members { i < apartments.size }
  proved require any i in members { not apartments[i].open_sightings.is_empty() }
  claim is_earliest(result, apartments, members)

  sightings = members.flat_map(i => copy apartments[i].open_sightings)
  sightings.min() else panic("every visit has an affected apartment")
}

spec fn is_in_ring(center: Surveyed, other: Surveyed) -> Bool {
  center.condition is :sighted(_) and facts.adjoin(center.place, other.place)
}

// Every affected apartment is in a visit, together with all of its neighbors.
pub spec fn rings_are_whole(apartments: [Surveyed]) -> Bool {
  every center in apartments {
    (center.condition is not :sighted(_) or center.visit is not none)
      and every other in apartments {
        if is_in_ring(center, other) { other.visit == center.visit }
      }
  }
}

// Cockroaches are never driven into a home that's left out, whether or not it has reported.
spec fn leaves_no_neighbor_out(apartments: [Surveyed], db: State, now: Moment) -> Bool {
  every id: Text {
    every next_door: Text {
      if facts.is_affected(db, id, now) and facts.are_neighbors(db, id, next_door) {
        any a in apartments {
          any b in apartments {
            a.id == id and b.id == next_door and a.visit is not none and a.visit == b.visit
          }
        }
      }
    }
  }
}

// No apartment is in a visit unless it's affected or adjoins one that is.
pub spec fn visits_are_needed(apartments: [Surveyed]) -> Bool {
  every it in apartments {
    it.visit is none
      or it.condition is :sighted(_)
      or any center in apartments { is_in_ring(center, it) }
  }
}

// Any plan that treats each affected apartment on the same day as its neighbors has a whole visit
// on one day.
spec fn visits_are_smallest(apartments: [Surveyed]) -> Bool {
  every days: List<Int> {
    if days.size == apartments.size and every i, center in apartments {
      every j, other in apartments {
        if is_in_ring(center, other) { days[i] == days[j] }
      }
    } {
      every i, a in apartments {
        every j, b in apartments {
          if a.visit is not none and a.visit == b.visit { days[i] == days[j] }
        }
      }
    }
  }
}

// The visits are numbered from 1, and are just those that the apartments are in.
spec fn are_numbered(apartments: [Surveyed], visits: [Visit]) -> Bool {
  (every it in apartments {
    if it.visit is some(number) { 1 <= number <= visits.size }
  })
    and every k, visit in visits {
      visit.number == k + 1 and any it in apartments { it.visit == visit.number }
    }
}

// A visit was first seen at the earliest of its open sightings, and the earliest visit is first.
spec fn are_oldest_first(apartments: [Surveyed], visits: [Visit]) -> Bool {
  (every k in 1..visits.size { visits[k - 1].first_seen <= visits[k].first_seen })
    and every visit in visits {
      (any it in apartments {
        it.visit == visit.number and it.open_sightings.has(visit.first_seen)
      })
        and every it in apartments {
          it.visit != visit.number or every seen in it.open_sightings { visit.first_seen <= seen }
        }
    }
}

// Each saved apartment is listed once, as its saved rows describe it, and no other is.
pub spec fn lists_the_building(apartments: [Surveyed], db: State, now: Moment) -> Bool {
  (every it in apartments { describes(it, db, now) })
    and (every id: Text {
      db.apartments.row(id) is none or any it in apartments { it.id == id }
    })
    and apartments.all_distinct(it => it.id)
}

spec fn describes(it: Surveyed, db: State, now: Moment) -> Bool {
  facts.is_apartment(db, it.id, it.name, it.place)
    and facts.was_last_treated_on(db, it.id, it.last_treated_on)
    and it.booked == facts.open_booking(db, it.id)
    and facts.is_in_condition(db, it.id, now, it.condition)
    and facts.are_open_sightings(db, it.id, now, it.open_sightings)
    and facts.is_seen_today(db, it.id, now, it.seen_today)
    and facts.is_follow_up(db, it.id, now, it.follow_up)
    and go_back.is_miss_of(it.missed, db, it.id)
    and any log: Log { log.is_of(db, it.id) and log.has_tries(it.tries) }
}

// If nothing is entered, an apartment is still on its lists at any later time.
pub proof fn silence_ends_nothing(a: Surveyed, b: Surveyed, db: State, now: Moment, later: Moment) {
  require a.id == b.id and describes(a, db, now) and describes(b, db, later) and now <= later
  claim if a.missed is not none { b.missed is not none }
  claim if a.follow_up is not none { b.follow_up == a.follow_up }
}

// No failed try, in any apartment, counts as a treatment or a check.
pub proof fn tries_settle_nothing(a: Surveyed, b: Surveyed, db: State, tried: State, now: Moment) {
  require identical(tried, State { ..db, failed_tries: tried.failed_tries })
  require a.id == b.id and describes(a, db, now) and describes(b, tried, now)
  claim a.condition == b.condition
  claim a.booked == b.booked
  claim (a.missed is none) == (b.missed is none)
  claim a.follow_up == b.follow_up

  tries_leave_events(db, tried)
  same_condition(db, tried, a.id, now, a.condition, b.condition)
  same_miss(db, tried, a.id, a.missed, b.missed)
  same_follow_up(db, tried, a.id, now, a.follow_up, b.follow_up)
}
