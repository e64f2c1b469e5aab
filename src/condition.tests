const now = Moment.epoch() + 2400h

fn days_ago(days: Int) -> Moment { now - 24h * days }

test "an apartment that has said nothing for thirty days is unknown" {
  expect History {}.condition(now) is :unknown
  long_ago = [days_ago(31)]
  expect History { checks: long_ago }.condition(now) is :unknown
  expect History { treatments: long_ago }.condition(now) is :unknown
}

test "a sighting counts for exactly thirty days" {
  history = History { sightings: [days_ago(30)] }
  expect history.condition(now) == :sighted(days_ago(30))
  expect history.condition(now + 1ms) is :unknown
}

test "only sightings after the latest treatment count, in whatever order they were entered" {
  history = History {
    sightings: [days_ago(3), days_ago(8), days_ago(1), days_ago(5)],
    treatments: [days_ago(5), days_ago(20)],
  }

  expect history.condition(now) == :sighted(days_ago(1))
  expect history.open_sightings(now) == [days_ago(3), days_ago(1)]
}

test "a treatment ends a sighting, but only a later check says that none were found" {
  var history = History {
    sightings: [days_ago(9)],
    checks: [days_ago(7)],
    treatments: [days_ago(6)],
  }

  expect history.condition(now) == :treated(days_ago(6))
  history.checks.push(days_ago(2))
  expect history.condition(now) == :none_found(days_ago(2))
}

test "finding none doesn't cancel a sighting" {
  history = History { sightings: [days_ago(9)], checks: [days_ago(each(1, 9))] }
  expect history.condition(now) == :sighted(days_ago(9))
}

test "a sighting that seems to be in the future, as after the clock is set back, still counts" {
  expect History { sightings: [days_ago(-400)] }.condition(now) is :sighted(_)
}

test "only the first treatment from a sighting's own moment on answers it, for thirty days" {
  treatments = [days_ago(2), days_ago(40), days_ago(5)]
  expect History { sightings: [days_ago(each(5, 6, 35))], treatments }.answering_treatments()
    == [days_ago(5)]
  too_old = days_ago(35) - 1ms
  expect History { sightings: [days_ago(1), too_old], treatments }.answering_treatments().is_empty()
}
