// Where sightings appeared next door after an apartment was treated alone.
part lemmas/spread

import time
import server/backend { Now, Staff }
import ../share/places { Place }
import ./access
import ./condition
import ./facts
import ./logs { Log }
import ./lone_treatments { Past, Treated }
import ./state { State }

// `sightings` are those that followed the treatment, oldest first. A neighbor may have none.
pub data Neighbor {
  key id: Text,
  name: Text,
  place: Place,
  sightings: List<Moment>,
  had_sightings_before: Bool,
}

pub data Case {
  apartment_id: Text,
  name: Text,
  place: Place,
  treated_at: Moment,
  neighbors: List<Neighbor>,
}

// The latest treatment is first.
export query cases(staff: Staff, db: State) -> List<Case> {
  claim succeeds and every case in result { is_real(case, db) }
  claim succeeds and misses_none(result, db)
  claim succeeds and every k in 1..result.size { result[k - 1].treated_at >= result[k].treated_at }

  all_cases(staff, db)
}

// A sighting at `to`, after the apartment at `from` was treated alone.
pub data Arrow { from: Place, to: Place }

// The drawing of the building only shows the sightings from the last thirty days.
export query arrows(staff: Staff, db: State, now: Now) -> List<Arrow> {
  claim succeeds and every arrow: Arrow { result.has(arrow) == is_recent_spread(arrow, db, now) }

  all = all_cases(staff, db)
  drawn = arrows_of(all, now)
  prove every arrow: Arrow { drawn.has(arrow) == is_recent_spread(arrow, db, now) } by {
    arrow_is_right(all, arrow, db, now)
  }

  drawn
}

fn arrows_of(all: [Case], now: Moment) -> List<Arrow> {
  claim every arrow: Arrow {
    result.has(arrow) == any case in all { has_arrow(case, arrow, now) }
  }

  var found = Set<Arrow>()
  for done, case in all {
    invariant every arrow: Arrow {
      found.has(arrow) == any k in 0..done { has_arrow(all[k], arrow, now) }
    }

    spec earlier = found
    for i, neighbor in case.neighbors {
      invariant every arrow: Arrow {
        found.has(arrow)
          == (earlier.has(arrow)
            or (case.place == arrow.from and any k in 0..i {
              case.neighbors[k].place == arrow.to
                and any seen in case.neighbors[k].sightings { now - seen <= 720h }
            }))
      }

      if neighbor.sightings.any(seen => condition.is_recent(seen, now)) {
        found.add(Arrow { from: case.place, to: neighbor.place })
      }
    }
  }

  found.into_list()
}

data Site { id: Text, name: Text, place: Place, past: Past }

fn all_cases(staff: Staff, db: State) -> List<Case> {
  claim every case in result { is_real(case, db) }
  claim misses_none(result, db)
  claim every k in 1..result.size { result[k - 1].treated_at >= result[k].treated_at }

  sites = db.apartments_in_order().map(((id, apartment)) => site_of(staff, db, id, apartment))
  found = sites.flat_map(site => cases_at(db, site, sites))
  prove every site in sites { has_cases_of(found, db, site.id) } by {
    more_cases_miss_none(cases_at(db, site, sites), found, db, site.id)
  }

  prove misses_none(found, db)
  prove every case in found { is_real(case, db) }
  found.sorted_by(case => case.treated_at).reversed()
}

fn cases_at(db: State, site: Site, sites: [Site]) -> List<Case> {
  proved require is_saved(site, db) and are_all_saved(sites, db)
  claim every case in result { is_real(case, db) }
  claim has_cases_of(result, db, site.id)

  if site.past.treatments.is_empty() { return [] }
  neighbors = sites.filter(other => other.place.adjoins(site.place))
  prove are_neighbors_of(neighbors, db, site.id)
  saved: ProofOnly<State> = proof_only(db)
  site.past.treatments.filter_map(treatment => case_of(site, treatment, neighbors, saved))
}

fn site_of(staff: Staff, db: State, id: Str, apartment: state.Apartment) -> Site {
  claim result.id == id and result.name == apartment.name and result.place == apartment.place
  claim is_past_of(result.past, db, id)

  log = Log(db, access.staff_reader(staff, id))
  zone = db.building.zone()
  treatments = log.treatments.map((_, it) => Treated { at: it.at, day: zone.to_local(it.at).date })
  proof treatments_follow_rows(log, treatments, db, id)
  past = Past { sightings: log.history().sightings.sorted(), treatments }
  Site { id, name: apartment.name, place: apartment.place, past }
}

fn case_of(site: Site, treatment: Treated, neighbors: [Site], db: ProofOnly<State>) -> Case? {
  proved require is_saved(site, db) and are_neighbors_of(neighbors, db, site.id)
  claim (result is not none) == was_followed(db, site.id, treatment)
  claim if result is some(case) {
    case.apartment_id == site.id and describes(case, db, treatment)
  }

  followed =
    lone_treatments.sightings_after(treatment, site.past, neighbors.map(it => copy it.past))
  proof followed_is_spread(site, treatment, neighbors, followed, db)
  if followed.all(sightings => sightings.is_empty()) { return none }
  var case = Case {
    apartment_id: site.id,
    name: site.name,
    place: site.place,
    treated_at: treatment.at,
    neighbors: [],
  }

  for i, neighbor in neighbors {
    invariant case.neighbors.size == i and every k, it in case.neighbors {
      it.id == neighbors[k].id
        and it.name == neighbors[k].name
        and it.place == neighbors[k].place
        and it.sightings == followed[k]
        and it.had_sightings_before == facts.was_seen_before(db, it.id, treatment.at)
    }

    case.neighbors.push(Neighbor {
      id: neighbor.id,
      name: neighbor.name,
      place: neighbor.place,
      sightings: followed[i],
      had_sightings_before: neighbor.past.had_sightings_before(treatment.at),
    })
  }

  case
}

// The case is about a treatment that's saved.
spec fn is_real(case: Case, db: State) -> Bool {
  any lone: Treated {
    facts.has_treatment(db, case.apartment_id, lone) and describes(case, db, lone)
  }
}

// The case has each of the apartment's neighbors, with just the sightings that followed `lone`.
spec fn describes(case: Case, db: State, lone: Treated) -> Bool {
  opaque

  id = case.apartment_id
  facts.is_apartment(db, id, case.name, case.place)
    and case.treated_at == lone.at
    and (any it in case.neighbors { not it.sightings.is_empty() })
    and (every other: Text {
      facts.are_neighbors(db, id, other) == any it in case.neighbors { it.id == other }
    })
    and every it in case.neighbors {
      facts.is_apartment(db, it.id, it.name, it.place)
        and it.had_sightings_before == facts.was_seen_before(db, it.id, lone.at)
        and every seen: Moment {
          it.sightings.has(seen) == facts.has_spread(db, id, lone, it.id, seen)
        }
    }
}

// Each lone treatment that was followed by a sighting next door has a case.
spec fn misses_none(cases: [Case], db: State) -> Bool {
  every id: Text { has_cases_of(cases, db, id) }
}

spec fn has_cases_of(cases: [Case], db: State, id: Str) -> Bool {
  every lone: Treated {
    if facts.has_treatment(db, id, lone) and was_followed(db, id, lone) {
      any case in cases { case.apartment_id == id and describes(case, db, lone) }
    }
  }
}

spec fn was_followed(db: State, id: Str, lone: Treated) -> Bool {
  any next_door: Text {
    any seen: Moment { facts.has_spread(db, id, lone, next_door, seen) }
  }
}

spec fn is_recent_spread(arrow: Arrow, db: State, now: Moment) -> Bool {
  any id: Text {
    any next_door: Text {
      db.apartments.row(id)?.place == arrow.from
        and db.apartments.row(next_door)?.place == arrow.to
        and any lone: Treated {
          facts.has_treatment(db, id, lone) and any seen: Moment {
            facts.has_spread(db, id, lone, next_door, seen) and now - seen <= 720h
          }
        }
    }
  }
}
