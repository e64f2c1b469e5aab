// Numbers the visits that grouping.stet finds, starting with the one that has waited longest.
import ./facts
import ./grouping { Unit }
import ./state { State }
import ./surveyed { Surveyed }

// `group_count` is over 1 if overlapping rings have joined several groups.
pub data Visit { key number: Int, group_count: Int, first_seen: Moment }

// Gives each apartment that needs treating the number of its visit.
pub fn number_visits(edit apartments: List<Surveyed>) -> List<Visit> {
  proved require every it in apartments { it.visit is none }
  proved require every it in apartments {
    it.condition is not :sighted(_) or not it.open_sightings.is_empty()
  }

  claim apartments.size == old apartments.size
  claim every i, it in apartments {
    identical(it, Surveyed { ..(old apartments)[i], visit: it.visit })
  }

  claim rings_are_whole(apartments)
  claim are_needed(apartments)
  claim are_smallest(apartments)
  claim are_numbered(apartments, result)
  claim are_oldest_first(apartments, result)

  units = apartments.map(it => Unit { place: it.place, is_affected: it.condition is :sighted(_) })
  proposed = oldest_first(apartments, grouping.visits(units))
  mark_members(edit apartments, proposed)
  prove every i, it in apartments {
    it.visit is none
      or units[i].is_affected
      or any center in 0..units.size { grouping.must_share_day(units, center, i) }
  }

  prove every i in 0..units.size {
    every j in 0..units.size {
      grouping.must_share_day(units, i, j) == is_in_ring(apartments[i], apartments[j])
    }
  }

  prove every k, proposal in proposed {
    any i in proposal.members {
      apartments[i].open_sightings.has(proposal.first_seen) and apartments[i].visit == k + 1
    }
  }

  List.filled_by(proposed.size, index => Visit {
    number: index + 1,
    group_count: grouping.count_groups(proposed[index].members.map(i => copy units[i])),
    first_seen: proposed[index].first_seen,
  })
}

data Proposal { members: List<Size>, first_seen: Moment }

fn oldest_first(apartments: [Surveyed], groups: [List<Size>]) -> List<Proposal> {
  proved require every members in groups {
    (every i in members { i < apartments.size })
      and any i in members { not apartments[i].open_sightings.is_empty() }
  }

  claim is_permutation(result.map(it => it.members), groups)
  claim every k in 1..result.size { result[k - 1].first_seen <= result[k].first_seen }
  claim every it in result { is_earliest(it.first_seen, apartments, it.members) }

  dated = groups.map(members => Proposal { first_seen: first_seen(apartments, members), members })
  dated.sorted_by(it => it.first_seen)
}

fn first_seen(apartments: [Surveyed], members: [Size]) -> Moment {
  proved require every i in members { i < apartments.size }
  proved require any i in members { not apartments[i].open_sightings.is_empty() }
  claim is_earliest(result, apartments, members)

  sightings = members.flat_map(i => copy apartments[i].open_sightings)
  sightings.min() else panic("every visit has an affected apartment")
}

fn mark_members(edit apartments: List<Surveyed>, proposed: [Proposal]) {
  proved require every it in apartments { it.visit is none }
  proved require every a in 0..proposed.size {
    every b in 0..proposed.size {
      a == b or every i in proposed[a].members { not proposed[b].members.has(i) }
    }
  }

  claim apartments.size == old apartments.size
  claim every i, it in apartments {
    identical(it, Surveyed { ..(old apartments)[i], visit: it.visit })
  }

  claim every k, proposal in proposed {
    every i in proposal.members { i < apartments.size and apartments[i].visit == k + 1 }
  }

  claim every i, it in apartments {
    if it.visit is some(n) { 1 <= n <= proposed.size and proposed[n - 1].members.has(i) }
  }

  for index, proposal in proposed {
    for i in proposal.members { apartments[i].visit = index + 1 }
  }
}

spec fn is_in_ring(center: Surveyed, other: Surveyed) -> Bool {
  center.condition is :sighted(_) and facts.adjoin(center.place, other.place)
}

// Every affected apartment is in a visit, together with all of its neighbors.
pub spec fn rings_are_whole(apartments: [Surveyed]) -> Bool {
  every center in apartments {
    (center.condition is not :sighted(_) or center.visit is not none)
      and every other in apartments {
        if is_in_ring(center, other) { other.visit == center.visit }
      }
  }
}

// Cockroaches are never driven into a home that's left out, whether or not it has reported.
pub spec fn leaves_no_neighbor_out(apartments: [Surveyed], db: State, now: Moment) -> Bool {
  every id: Text {
    every next_door: Text {
      if facts.is_affected(db, id, now) and facts.are_neighbors(db, id, next_door) {
        any a in apartments {
          any b in apartments {
            a.id == id and b.id == next_door and a.visit is not none and a.visit == b.visit
          }
        }
      }
    }
  }
}

// No apartment is in a visit unless it's affected or adjoins one that is.
pub spec fn are_needed(apartments: [Surveyed]) -> Bool {
  every it in apartments {
    it.visit is none
      or it.condition is :sighted(_)
      or any center in apartments { is_in_ring(center, it) }
  }
}

// Any plan that treats each affected apartment on the same day as its neighbors has a whole visit
// on one day.
pub spec fn are_smallest(apartments: [Surveyed]) -> Bool {
  every days: List<Int> {
    if days.size == apartments.size and every i, center in apartments {
      every j, other in apartments {
        if is_in_ring(center, other) { days[i] == days[j] }
      }
    } {
      every i, a in apartments {
        every j, b in apartments {
          if a.visit is not none and a.visit == b.visit { days[i] == days[j] }
        }
      }
    }
  }
}

// The visits are numbered from 1, and are just those that the apartments are in.
pub spec fn are_numbered(apartments: [Surveyed], visits: [Visit]) -> Bool {
  (every it in apartments {
    if it.visit is some(number) { 1 <= number <= visits.size }
  })
    and every k, visit in visits {
      visit.number == k + 1 and any it in apartments { it.visit == visit.number }
    }
}

// A visit was first seen at the earliest of its open sightings, and the earliest visit is first.
pub spec fn are_oldest_first(apartments: [Surveyed], visits: [Visit]) -> Bool {
  (every k in 1..visits.size { visits[k - 1].first_seen <= visits[k].first_seen })
    and every visit in visits {
      (any it in apartments {
        it.visit == visit.number and it.open_sightings.has(visit.first_seen)
      })
        and every it in apartments {
          it.visit != visit.number or every seen in it.open_sightings { visit.first_seen <= seen }
        }
    }
}

spec fn is_earliest(at: Moment, apartments: [Surveyed], members: [Size]) -> Bool {
  (every i in members {
    i < apartments.size and every seen in apartments[i].open_sightings { at <= seen }
  }) and any i in members { apartments[i].open_sightings.has(at) }
}
