// Where staff have to go back, after a treatment that answered a sighting.
part lemmas/go_back

import time
import zone { Zone }
import ../share/places { Place }
import ./condition { History }
import ./facts
import ./logs
import ./state { State }

// Eggs hatch later, so a check that comes sooner than this settles nothing.
const days_to_wait = 14

// A treatment that answered a sighting, and the apartment that had it.
pub data AnsweringTreatment { apartment_id: Text, name: Text, at: Moment, day: time.Date }

// `after` is oldest first, and `is_seen_since` goes by the oldest.
pub data Missed { after: List<AnsweringTreatment>, is_seen_since: Bool }

// An apartment, and what has happened in it.
pub data LocatedHistory { id: Str, name: Str, place: Place, history: read History }

// Takes all of the building's apartments, and returns each one's miss, in the same order.
pub fn misses(apartments: [LocatedHistory], local: Zone, db: ProofOnly<State>) -> List<Missed?> {
  proved require is_whole_building(apartments, db) and facts.is_zone_of(db, local)
  claim result.size == apartments.size
  claim every i, it in apartments { is_miss_of(result[i], db, it.id) }

  by_place = treatments_by_place(apartments, local, db)
  apartments.map(apartment => miss_of(apartment, by_place, local, db))
}

// By floor and position.
type TreatmentsByPlace = Map<(Int, Int), List<AnsweringTreatment>>

fn treatments_by_place(
  apartments: [LocatedHistory],
  local: Zone,
  db: ProofOnly<State>,
) -> TreatmentsByPlace {
  proved require is_whole_building(apartments, db) and facts.is_zone_of(db, local)
  claim has_all_treatments(result, db)

  var found: TreatmentsByPlace = Map()
  for done, apartment in apartments {
    invariant every spot: (Int, Int) {
      every it: AnsweringTreatment {
        is_filed(found, spot, it)
          == (is_saved_at(db, spot, it)
            and any k in 0..done { apartments[k].id == it.apartment_id })
      }
    }

    place = apartment.place
    found.get_or_insert((place.floor, place.position), [])
      .append(treatments_in(apartment, local, db))
  }

  found
}

fn treatments_in(
  apartment: LocatedHistory,
  local: Zone,
  db: ProofOnly<State>,
) -> List<AnsweringTreatment> {
  proved require is_as_saved(apartment, db) and facts.is_zone_of(db, local)
  claim every it: AnsweringTreatment {
    result.has(it) == (it.apartment_id == apartment.id and is_saved(it, db))
  }

  LocatedHistory { id, name, history, .. } = apartment
  proof answers_follow_rows(history, db, id)
  history.answering_treatments()
    .map(at => AnsweringTreatment { apartment_id: id, name, at, day: local.to_local(at).date })
}

fn miss_of(
  apartment: LocatedHistory,
  by_place: TreatmentsByPlace,
  local: Zone,
  db: ProofOnly<State>,
) -> Missed? {
  proved require is_as_saved(apartment, db) and has_all_treatments(by_place, db)
  proved require facts.is_zone_of(db, local)
  claim is_miss_of(result, db, apartment.id)

  next_door = next_to(apartment.place, by_place)
  proof miss_follows_rows(apartment.history, next_door, local, db, apartment.id)
  missed(apartment.history, next_door, local)
}

fn next_to(place: Place, by_place: TreatmentsByPlace) -> List<AnsweringTreatment> {
  claim every it: AnsweringTreatment {
    result.has(it) == any spot: (Int, Int) {
      (spot.0 - place.floor).abs() + (spot.1 - place.position).abs() == 1
        and is_filed(by_place, spot, it)
    }
  }

  (floor, position) = (Int(place.floor), Int(place.position))
  sides = [
    (floor - 1, position),
    (floor, position - 1),
    (floor, position + 1),
    (floor + 1, position),
  ]
  sides.flat_map(side => copy by_place.get(side) else [])
}

// `next_door` has the answering treatments of all of the apartment's neighbors.
fn missed(own: History, next_door: [AnsweringTreatment], local: Zone) -> Missed? {
  (treated, checked) = (last_day(own.treatments, local), last_day(own.checks, local))
  after = next_door.filter(it => not has_ended(it.day, treated, checked)).sorted_by(it => it.at)
  oldest = try after.first()?.at
  Missed { after, is_seen_since: own.sightings.any(seen => seen > oldest) }
}

fn has_ended(missed_on: time.Date, treated: time.Date?, checked: time.Date?) -> Bool {
  if treated is some(day) and day >= missed_on { return true }
  checked is some(day) and time.days_between(missed_on, day) >= days_to_wait
}

// The day that the apartment's follow-up is due. That's none while it's affected, since it then
// needs a visit and not a check.
pub fn follow_up(history: History, local: Zone, now: Moment) -> time.Date? {
  if history.condition(now) is :sighted(_) { return none }
  opened = try history.answering_treatments().max()
  if history.checks.any(at => at > opened and was_due(history, at, local)) { return none }
  treated = try history.treatments.max()
  local.to_local(treated).date.plus_days(days_to_wait) else panic("no treatment is in the future")
}

// Whether the check is on or after the day that was then due. Later treatments don't matter.
fn was_due(history: History, checked: Moment, local: Zone) -> Bool {
  treated = history.last_treatment_before(checked) else return false
  time.days_between(local.to_local(treated).date, local.to_local(checked).date) >= days_to_wait
}

fn last_day(times: [Moment], local: Zone) -> time.Date? {
  times.map(at => local.to_local(at).date).max()
}

spec fn is_saved(treatment: AnsweringTreatment, db: State) -> Bool {
  db.apartments.row(treatment.apartment_id)?.name == treatment.name
    and facts.answers_sighting(db, treatment.apartment_id, treatment.at)
    and facts.day_of(db, treatment.at) == treatment.day
}

// Whether `shown` has just the treatments that the apartment is still missed after.
pub spec fn is_miss_of(shown: Missed?, db: State, id: Str) -> Bool {
  opaque

  after = shown?.after else []
  (every it in after {
    is_saved(it, db) and facts.is_missed_after(db, id, it.apartment_id, it.at)
  })
    and (every next_door: Text {
      every done: Moment {
        if facts.is_missed_after(db, id, next_door, done) {
          any it in after { it.apartment_id == next_door and it.at == done }
        }
      }
    })
    and if shown is some(miss) {
      after.first() is some(oldest)
        and (every it in after { oldest.at <= it.at })
        and miss.is_seen_since == any seen: Moment {
          facts.was_reported(db, id, :cockroaches, seen) and seen > oldest.at
        }
    } else {
      true
    }
}
