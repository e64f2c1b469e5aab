// What's known about one apartment, worked out from when things happened there.

pub const thirty_days = 720h

// The times may be in any order. `checks` are those that found no cockroaches.
pub data History {
  sightings: List<Moment> = [],
  checks: List<Moment> = [],
  treatments: List<Moment> = [],
}

// Each time is that of the latest such event. There's no case for "pest-free", which nobody knows.
pub type Condition = sighted(Moment) | none_found(Moment) | treated(Moment) | unknown

pub fn History.condition(self, now: Moment) -> Condition {
  // An apartment is affected exactly when it has a sighting from the last thirty days that came
  // after every treatment.
  claim (result is :sighted(_)) == (any seen in @sightings {
    now - seen <= 720h and every done in @treatments { done < seen }
  })

  // Silence is never shown as pest-free. That takes a recent check, with nothing since.
  claim if result is :none_found(checked) {
    @checks.has(checked)
      and now - checked <= 720h
      and (every seen in @sightings { seen < checked })
      and every done in @treatments { done < checked }
  }

  // A check that still counts is shown, unless the apartment is affected.
  claim if result is not :sighted(_) {
    (result is :none_found(_)) == any checked in @checks {
      now - checked <= 720h and every done in @treatments { done < checked }
    }
  }

  // The time that's shown is that of the latest such event, in the last thirty days.
  claim match result {
    :sighted(at) => is_latest(at, @sightings) and now - at <= 720h
    :none_found(at) => is_latest(at, @checks) and now - at <= 720h
    :treated(at) => is_latest(at, @treatments) and now - at <= 720h
    :unknown => true
  }

  // "Treated, not checked since" is never said of an apartment that has reported since.
  claim if result is :treated(done) {
    (every seen in @sightings { seen <= done }) and every checked in @checks { checked <= done }
  }

  // Nothing is called unknown while there's any news from the last thirty days.
  claim (result is :unknown)
    == ((every seen in @sightings { now - seen > 720h })
      and (every checked in @checks { now - checked > 720h })
      and every done in @treatments { now - done > 720h })

  treated = @treatments.max()
  if @sightings.max() is some(seen) and still_counts(seen, treated, now) { return :sighted(seen) }
  if @checks.max() is some(checked) and still_counts(checked, treated, now) {
    return :none_found(checked)
  }

  if treated is some(done) and is_recent(done, now) { :treated(done) } else { :unknown }
}

// The sightings that make the apartment affected.
pub fn History.open_sightings(self, now: Moment) -> List<Moment> {
  claim result == @sightings.filter(seen => {
    now - seen <= 720h and every done in @treatments { done < seen }
  })

  claim result.is_empty() == (@condition(now) is not :sighted(_))

  treated = @treatments.max()
  @sightings.filter(seen => still_counts(seen, treated, now))
}

// The treatments without which the apartment would have been affected at that moment.
pub fn History.answering_treatments(self) -> List<Moment> {
  claim every done: Moment {
    result.has(done)
      == (@treatments.has(done) and any seen in @sightings {
        0s <= done - seen <= 720h and every other in @treatments { other < seen or other >= done }
      })
  }

  @treatments.filter(done => {
    seen = @sightings.filter(it => it <= done).max() else return false
    still_counts(seen, @last_treatment_before(done), done)
  })
}

pub fn History.last_treatment_before(self, at: Moment) -> Moment? {
  @treatments.filter(done => done < at).max()
}

pub fn is_recent(at: Moment, now: Moment) -> Bool { now - at <= thirty_days }

fn still_counts(reported: Moment, latest_treatment: Moment?, now: Moment) -> Bool {
  if latest_treatment is some(treated) and reported <= treated { return false }
  is_recent(reported, now)
}

spec fn is_latest(at: Moment, times: [Moment]) -> Bool {
  times.has(at) and every other in times { other <= at }
}
