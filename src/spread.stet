// Where sightings appeared next door after an apartment was treated alone.
import server/backend { Now, Staff }
import ../share/places { Place }
import ./access
import ./condition
import ./logs { Log }
import ./lone_treatments { Past, Treated }
import ./state { State }

// `sightings` are those that followed the treatment, oldest first. A neighbor may have none.
pub data Neighbor {
  key id: Text,
  name: Text,
  place: Place,
  sightings: List<Moment>,
  had_sightings_before: Bool,
}

pub data Case {
  apartment_id: Text,
  name: Text,
  place: Place,
  treated_at: Moment,
  neighbors: List<Neighbor>,
}

// The latest treatment is first.
export query cases(staff: Staff, db: State) -> List<Case> { all_cases(staff, db) }

// A sighting at `to`, after the apartment at `from` was treated alone.
pub data Arrow { from: Place, to: Place }

// The drawing of the building only shows the sightings from the last thirty days.
export query arrows(staff: Staff, db: State, now: Now) -> List<Arrow> {
  var found = Set<Arrow>()
  for case in all_cases(staff, db) {
    for neighbor in case.neighbors {
      if neighbor.sightings.any(seen => condition.is_recent(seen, now)) {
        found.add(Arrow { from: case.place, to: neighbor.place })
      }
    }
  }

  found.into_list()
}

data Site { id: Text, name: Text, place: Place, past: Past }

fn all_cases(staff: Staff, db: State) -> List<Case> {
  sites =
    db.apartments.all_by(it => it.place).map(row => site_of(staff, db, row.key(), row.value()))
  var found = List<Case>()
  for site in sites {
    if site.past.treatments.is_empty() { continue }
    neighbors = sites.filter(other => other.place.adjoins(site.place))
    found.append(site.past.treatments.filter_map(treatment => case_of(site, treatment, neighbors)))
  }

  found.sorted_by(case => case.treated_at).reversed()
}

fn site_of(staff: Staff, db: State, id: Str, apartment: state.Apartment) -> Site {
  log = Log(db, access.staff_reader(staff, id))
  treatments = log.treatments.map((_, it) => Treated { at: it.at, day: it.day })
  past = Past { sightings: log.history().sightings.sorted(), treatments }
  Site { id, name: apartment.name, place: apartment.place, past }
}

fn case_of(site: Site, treatment: Treated, neighbors: [Site]) -> Case? {
  followed =
    lone_treatments.sightings_after(treatment, site.past, neighbors.map(it => copy it.past))
  if followed.all(sightings => sightings.is_empty()) { return none }
  var case = Case {
    apartment_id: site.id,
    name: site.name,
    place: site.place,
    treated_at: treatment.at,
    neighbors: [],
  }

  for i, neighbor in neighbors {
    case.neighbors.push(Neighbor {
      id: neighbor.id,
      name: neighbor.name,
      place: neighbor.place,
      sightings: followed[i],
      had_sightings_before: neighbor.past.had_sightings_before(treatment.at),
    })
  }

  case
}
