fn at_day(day: Int, hour: Int = 12) -> Moment { Moment.epoch() + 24h * day + 1h * hour }

fn treated_on(day: Int, hour: Int = 12) -> Treated {
  Treated { at: at_day(day, hour), day: time.date(at_day(day, hour)) }
}

test "only sightings in the thirty days after a lone treatment follow it" {
  own = Past { treatments: [treated_on(10)] }
  neighbor = Past { sightings: [at_day(41), at_day(9), at_day(40), at_day(10), at_day(11)] }
  expect sightings_after(treated_on(10), own, [neighbor, Past {}]) == [[at_day(40), at_day(11)], []]
}

test "a treatment isn't alone if any neighbor was treated that day, but is if that was the next" {
  (own, left) = (Past { treatments: [treated_on(10)] }, Past { sightings: [at_day(15)] })
  same_day = Past { treatments: [treated_on(10, each(0, 23))] }
  expect sightings_after(treated_on(10), own, [copy left, same_day]) == [[], []]
  next_day = Past { treatments: [treated_on(11, 0)] }
  expect sightings_after(treated_on(10), own, [left, next_day]) == [[at_day(15)], []]
}

test "a sighting is put down to the latest treatment before it" {
  own = Past { treatments: [treated_on(20), treated_on(10)] }
  neighbor = Past { sightings: [at_day(15), at_day(25)] }
  expect sightings_after(treated_on(10), own, [copy neighbor]) == [[at_day(15)]]
  expect sightings_after(treated_on(20), own, [neighbor]) == [[at_day(25)]]
}

test "earlier sightings are mentioned only if they were recent" {
  expect Past { sightings: [at_day(each(10, 40))] }.had_sightings_before(at_day(40))
  expect not Past { sightings: [at_day(9), at_day(41)] }.had_sightings_before(at_day(40))
}
