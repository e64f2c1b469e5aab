// Where staff have to go back, after a treatment that answered a sighting.
part lemmas/go_back

import time
import zone { Zone }
import ./condition { History }
import ./facts
import ./logs
import ./state { State }

// Eggs hatch later, so a check that comes sooner than this settles nothing.
const days_to_wait = 14

// A treatment that answered a sighting, and the apartment that had it.
pub data Answer { apartment_id: Text, name: Text, at: Moment, day: time.Date }

// `after` is oldest first, and `is_seen_since` goes by the oldest.
pub data Missed { after: List<Answer>, is_seen_since: Bool }

// `next_door` has the answers of all of the apartment's neighbors.
pub fn missed(own: History, next_door: [Answer], local: Zone) -> Missed? {
  (treated, checked) = (last_day(own.treatments, local), last_day(own.checks, local))
  after = next_door.filter(it => not has_ended(it.day, treated, checked)).sorted_by(it => it.at)
  oldest = try after.first()?.at
  Missed { after, is_seen_since: own.sightings.any(seen => seen > oldest) }
}

fn has_ended(missed_on: time.Date, treated: time.Date?, checked: time.Date?) -> Bool {
  if treated is some(day) and day >= missed_on { return true }
  checked is some(day) and time.days_between(missed_on, day) >= days_to_wait
}

// The day that the apartment's follow-up is due. That's none while it's affected, since it then
// needs a visit and not a check.
pub fn follow_up(history: History, local: Zone, now: Moment) -> time.Date? {
  if history.condition(now) is :sighted(_) { return none }
  opened = try history.answers().max()
  if history.checks.any(at => at > opened and was_due(history, at, local)) { return none }
  treated = try history.treatments.max()
  local.to_local(treated).date.plus_days(days_to_wait) else panic("no treatment is in the future")
}

// Whether the check is on or after the day that was then due. Later treatments don't matter.
fn was_due(history: History, checked: Moment, local: Zone) -> Bool {
  treated = history.last_treatment_before(checked) else return false
  time.days_between(local.to_local(treated).date, local.to_local(checked).date) >= days_to_wait
}

fn last_day(times: [Moment], local: Zone) -> time.Date? {
  times.map(at => local.to_local(at).date).max()
}

pub spec fn is_saved(answer: Answer, db: State) -> Bool {
  db.apartments.row(answer.apartment_id)?.name == answer.name
    and facts.answers_sighting(db, answer.apartment_id, answer.at)
    and facts.day_of(db, answer.at) == answer.day
}

// Whether `shown` has just the treatments that the apartment is still missed after.
pub spec fn is_miss_of(shown: Missed?, db: State, id: Str) -> Bool {
  opaque

  after = shown?.after else []
  (every it in after {
    is_saved(it, db) and facts.is_missed_after(db, id, it.apartment_id, it.at)
  })
    and (every next_door: Text {
      every done: Moment {
        if facts.is_missed_after(db, id, next_door, done) {
          any it in after { it.apartment_id == next_door and it.at == done }
        }
      }
    })
    and if shown is some(miss) {
      after.first() is some(oldest)
        and (every it in after { oldest.at <= it.at })
        and miss.is_seen_since == any seen: Moment {
          facts.was_reported(db, id, :cockroaches, seen) and seen > oldest.at
        }
    } else {
      true
    }
}
