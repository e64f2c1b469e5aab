// Finds where cockroaches were seen next door after an apartment was treated alone.
import time
import ./condition { is_recent, thirty_days }

pub data Treated { at: Moment, day: time.Date }

// What has happened in one apartment, in any order.
pub data Past { sightings: List<Moment> = [], treatments: List<Treated> = [] }

// Returns each neighbor's sightings that followed `treatment`, which is one of `own`'s. They're all
// empty unless it was treated alone.
pub fn sightings_after(treatment: Treated, own: Past, neighbors: [Past]) -> List<List<Moment>> {
  spec was_alone = every neighbor in neighbors {
    every other in neighbor.treatments { other.day != treatment.day }
  }

  claim result.size == neighbors.size
  claim every i in 0..neighbors.size {
    every seen: Moment {
      result[i].has(seen)
        == (was_alone
          and neighbors[i].sightings.has(seen)
          and 0s < seen - treatment.at <= 720h
          and every other in own.treatments { other.at <= treatment.at or seen <= other.at })
    }
  }

  had_company = neighbors.any(neighbor => neighbor.treatments.any(it => it.day == treatment.day))
  neighbors.map(
    neighbor => neighbor.sightings.filter(seen => not had_company and follows(seen, treatment, own))
  )
}

// A sighting follows only the latest treatment before it, so it's never put down to two.
fn follows(seen: Moment, treatment: Treated, own: Past) -> Bool {
  treatment.at < seen
    and seen - treatment.at <= thirty_days
    and not own.treatments.any(other => treatment.at < other.at < seen)
}

// If so, the neighbor's cockroaches needn't have come from the treated apartment.
pub fn Past.had_sightings_before(self, at: Moment) -> Bool {
  @sightings.any(seen => seen <= at and is_recent(seen, at))
}
