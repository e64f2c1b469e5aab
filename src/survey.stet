// The whole building as staff see it: each apartment's condition, and the visits that it needs.
import time
import server/backend { Now, Staff }
import server/members { Members }
import server/saved_state { Database }
import ./state { database, State }
import ./surveyed { Surveyed, all_surveyed }
import ./visits { Visit, number_visits }

// The apartments go floor by floor from the bottom. The visit that has waited longest is first.
pub data Survey {
  building: Text,
  is_named: Bool,
  has_time_zone: Bool,
  today: time.Date,
  apartments: List<Surveyed>,
  visits: List<Visit>,
}

// Who is disabled is kept with the accounts, which a query that takes `db` can't read. So the
// claims name the saved rows by the one call that reads them.
export query current(staff: Staff, now: Now) -> Survey {
  claim Database.state.calls.size == 1
  claim succeeds and any Database<State>.state(_) returned db { is_survey_of(result, db, now) }

  Survey(staff, database.state(), database.members(), now)
}

pub fn Survey.new(staff: Staff, db: State, accounts: Members, now: Moment) -> Survey {
  claim succeeds and is_survey_of(result, db, now)

  var apartments = all_surveyed(staff, db, accounts, now)
  numbered = number_visits(edit apartments)
  Survey {
    building: db.building.name,
    is_named: db.building.name != state.Building {}.name,
    has_time_zone: db.building.chosen_zone() is not none,
    today: db.building.day_of(now),
    apartments,
    visits: numbered,
  }
}

spec fn is_survey_of(shown: Survey, db: State, now: Moment) -> Bool {
  surveyed.lists_the_building(shown.apartments, db, now)
    and visits.rings_are_whole(shown.apartments)
    and visits.leaves_no_neighbor_out(shown.apartments, db, now)
    and visits.are_needed(shown.apartments)
    and visits.are_smallest(shown.apartments)
    and visits.are_numbered(shown.apartments, shown.visits)
    and visits.are_oldest_first(shown.apartments, shown.visits)
}
