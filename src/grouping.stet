// Decides which apartments have to be treated on the same day. An apartment is known here by its
// index in the list of units.
import ../share/places { Place }

pub data Unit { place: Place, is_affected: Bool }

// Returns the apartments in each visit. A visit is a group of affected apartments that adjoin, with
// the ring of their neighbors, and with any other group whose ring overlaps that.
pub fn visits(units: [Unit]) -> List<List<Size>> {
  claim every visit in result {
    not visit.is_empty() and every i in visit { i < units.size }
  }

  // Every affected apartment is in a visit, and so are all of its neighbors, on the same day.
  claim every i in 0..units.size {
    if units[i].is_affected {
      any visit in result { has_ring(units, visit, i) }
    }
  }

  // No apartment is in two visits, so rings that overlap are always in the same one.
  claim every a in 0..result.size {
    every b in 0..result.size {
      a == b or every i in result[a] { not result[b].has(i) }
    }
  }

  // Nobody's home is treated without a sighting in it or next to it.
  claim every visit in result {
    every i in visit {
      units[i].is_affected or any center in 0..units.size { must_share_day(units, center, i) }
    }
  }

  // No visit is larger than it has to be: any plan that treats each affected apartment on the same
  // day as its neighbors has the whole visit on one day.
  claim every days: List<Int> {
    if keeps_rings_together(units, days) {
      every visit in result {
        every i in visit {
          every j in visit { days[i] == days[j] }
        }
      }
    }
  }

  leaders = find_leaders(units)
  var found = List<List<Size>>()
  for leader in 0..units.size {
    // The visits so far are those of the earlier leaders, one each.
    invariant every visit in found {
      not visit.is_empty() and every i in visit {
        i < units.size and leaders[i] < leader and leaders[i] == leaders[visit[0]]
      }
    }

    invariant every i in 0..units.size {
      if units[i].is_affected and leaders[i] < leader {
        any visit in found { has_ring(units, visit, i) }
      }
    }

    if not leaders.has(leader) { continue }
    members = members_of(units, leaders, leader)
    if not members.is_empty() { found.push(members) }
  }

  found
}

fn members_of(units: [Unit], leaders: [Size], leader: Size) -> List<Size> {
  require leaders.size == units.size
  claim every i: Size {
    result.has(i) == (i < units.size and leaders[i] == leader and needs_treatment(units, i))
  }

  var members = List<Size>()
  for i in 0..units.size {
    if leaders[i] == leader and needs_treatment(units, i) { members.push(i) }
  }

  members
}

// How many groups of adjoining affected apartments there are, before their rings join any.
pub fn count_groups(units: [Unit]) -> Int { visits(units.filter(unit => unit.is_affected)).size }

// Gives each apartment a leader, which it shares with those that need treating on the same day.
fn find_leaders(units: [Unit]) -> List<Size> {
  claim result.size == units.size and every leader in result { leader < units.size }
  claim every i in 0..units.size {
    every j in 0..units.size {
      if must_share_day(units, i, j) { result[i] == result[j] }
    }
  }

  claim every days: List<Int> {
    if keeps_rings_together(units, days) {
      every i in 0..units.size { days[result[i]] == days[i] }
    }
  }

  var leaders: List<Size> = List.filled_by(units.size, i => i)
  for i in 0..units.size {
    if not units[i].is_affected { continue }
    for j in 0..units.size {
      if is_in_ring(units, i, j) and leaders[i] != leaders[j] {
        (kept, merged) = (leaders[i], leaders[j])
        leaders = leaders.map(leader => if leader == merged { kept } else { leader })
      }
    }
  }

  leaders
}

// Whether the apartment `neighbor` adjoins the apartment `center`, which is affected.
fn is_in_ring(units: [Unit], center: Int, neighbor: Int) -> Bool {
  require 0 <= center < units.size and 0 <= neighbor < units.size

  units[center].is_affected and units[center].place.adjoins(units[neighbor].place)
}

fn needs_treatment(units: [Unit], i: Int) -> Bool {
  require 0 <= i < units.size

  units[i].is_affected
    or units.any(other => other.is_affected and other.place.adjoins(units[i].place))
}

// The claims use this in place of the two helpers above, so that a slip in those can't hide.
pub spec fn must_share_day(units: [Unit], center: Int, other: Int) -> Bool {
  require 0 <= center < units.size and 0 <= other < units.size

  (a, b) = (units[center].place, units[other].place)
  units[center].is_affected and (a.floor - b.floor).abs() + (a.position - b.position).abs() == 1
}

spec fn has_ring(units: [Unit], visit: [Size], center: Int) -> Bool {
  require 0 <= center < units.size

  visit.has(center) and every j in 0..units.size {
    if must_share_day(units, center, j) { visit.has(j) }
  }
}

spec fn keeps_rings_together(units: [Unit], days: [Int]) -> Bool {
  days.size == units.size and every i in 0..units.size {
    every j in 0..units.size {
      if must_share_day(units, i, j) { days[i] == days[j] }
    }
  }
}
