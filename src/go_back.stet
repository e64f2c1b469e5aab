// Where staff have to go back, after a treatment that answered a sighting.
import time
import zone { Zone }
import ./condition { History }

// Eggs hatch later, so a check that comes sooner than this settles nothing.
const days_to_wait = 14

// A treatment that answered a sighting, and the apartment that had it.
pub data Answer { apartment_id: Text, name: Text, at: Moment, day: time.Date }

// `after` is oldest first, and `is_seen_since` goes by the oldest.
pub data Missed { after: List<Answer>, is_seen_since: Bool }

// `next_door` has the answers of all of the apartment's neighbors.
pub fn missed(own: History, next_door: [Answer], local: Zone) -> Missed? {
  (treated, checked) = (last_day(own.treatments, local), last_day(own.checks, local))
  after = next_door.filter(it => not has_ended(it.day, treated, checked)).sorted_by(it => it.at)
  oldest = try after.first()?.at
  Missed { after, is_seen_since: own.sightings.any(seen => seen > oldest) }
}

fn has_ended(missed_on: time.Date, treated: time.Date?, checked: time.Date?) -> Bool {
  if treated is some(day) and day >= missed_on { return true }
  checked is some(day) and time.days_between(missed_on, day) >= days_to_wait
}

// The day that the apartment's follow-up is due. That's none while it's affected, since it then
// needs a visit and not a check.
pub fn follow_up(history: History, local: Zone, now: Moment) -> time.Date? {
  if history.condition(now) is :sighted(_) { return none }
  opened = try history.answers().max()
  if history.checks.any(at => at > opened and was_due(history, at, local)) { return none }
  due_after(try history.treatments.max(), local)
}

// Whether the check is on or after the day that was then due. Later treatments don't matter.
fn was_due(history: History, checked: Moment, local: Zone) -> Bool {
  treated = history.last_treatment_before(checked) else return false
  local.to_local(checked).date >= due_after(treated, local)
}

fn due_after(treated: Moment, local: Zone) -> time.Date {
  local.to_local(treated).date.plus_days(days_to_wait) else panic("no treatment is in the future")
}

pub fn last_day(times: [Moment], local: Zone) -> time.Date? {
  times.map(at => local.to_local(at).date).max()
}
