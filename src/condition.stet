// What's known about one apartment, worked out from when things happened there.

pub const thirty_days = 720h

// The times may be in any order. `checks` are those that found no cockroaches.
pub data History {
  sightings: List<Moment> = [],
  checks: List<Moment> = [],
  treatments: List<Moment> = [],
}

// Each time is that of the latest such event. There's no case for "pest-free", which nobody knows.
pub type Condition = sighted(Moment) | none_found(Moment) | treated(Moment) | unknown

pub fn History.condition(self, now: Moment) -> Condition {
  // An apartment is affected exactly when it has a sighting from the last thirty days that came
  // after every treatment.
  claim (result is :sighted(_)) == (any seen in @sightings {
    now - seen <= 720h and every done in @treatments { done < seen }
  })

  // Silence is never shown as pest-free. That takes a recent check, with nothing since.
  claim if result is :none_found(checked) {
    @checks.has(checked)
      and now - checked <= 720h
      and (every seen in @sightings { seen < checked })
      and every done in @treatments { done < checked }
  }

  // Nothing is called unknown while there's any news from the last thirty days.
  claim (result is :unknown)
    == ((every seen in @sightings { now - seen > 720h })
      and (every checked in @checks { now - checked > 720h })
      and every done in @treatments { now - done > 720h })

  treated = @treatments.max()
  if @sightings.max() is some(seen) and still_counts(seen, treated, now) { return :sighted(seen) }
  if @checks.max() is some(checked) and still_counts(checked, treated, now) {
    return :none_found(checked)
  }

  if treated is some(done) and is_recent(done, now) { :treated(done) } else { :unknown }
}

// The sightings that make the apartment affected.
pub fn History.open_sightings(self, now: Moment) -> List<Moment> {
  treated = @treatments.max()
  @sightings.filter(seen => still_counts(seen, treated, now))
}

pub fn is_recent(at: Moment, now: Moment) -> Bool { now - at <= thirty_days }

fn still_counts(reported: Moment, latest_treatment: Moment?, now: Moment) -> Bool {
  if latest_treatment is some(treated) and reported <= treated { return false }
  is_recent(reported, now)
}
