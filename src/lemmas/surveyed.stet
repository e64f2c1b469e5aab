// The steps between the saved rows and the claims about tries in surveyed.stet.
part of surveyed

spec fn have_same_events(a: State, b: State) -> Bool {
  every id: Text {
    (every other: Text {
      facts.are_neighbors(a, id, other) == facts.are_neighbors(b, id, other)
    })
      and (every day: time.Date {
        facts.was_treated_on(a, id, day) == facts.was_treated_on(b, id, day)
      })
      and every at: Moment {
        facts.day_of(a, at) == facts.day_of(b, at)
          and facts.was_treated(a, id, at) == facts.was_treated(b, id, at)
          and every found: state.Finding {
            facts.was_reported(a, id, found, at) == facts.was_reported(b, id, found, at)
          }
      }
  }
}

proof fn tries_leave_events(db: State, tried: State) {
  require identical(tried, State { ..db, failed_tries: tried.failed_tries })
  claim have_same_events(db, tried)

  prove every at: Moment { facts.day_of(db, at) == facts.day_of(tried, at) }
}

proof fn same_condition(
  a: State,
  b: State,
  id: Str,
  now: Moment,
  in_a: Condition,
  in_b: Condition,
) {
  require have_same_events(a, b)
  require facts.is_in_condition(a, id, now, in_a) and facts.is_in_condition(b, id, now, in_b)
  claim in_a == in_b
}

proof fn same_answers(a: State, b: State) {
  require have_same_events(a, b)
  claim every id: Text {
    every at: Moment {
      facts.answers_sighting(a, id, at) == facts.answers_sighting(b, id, at)
    }
  }
}

proof fn same_miss(a: State, b: State, id: Str, in_a: Missed?, in_b: Missed?) {
  require have_same_events(a, b)
  require go_back.is_miss_of(in_a, a, id) and go_back.is_miss_of(in_b, b, id)
  claim (in_a is none) == (in_b is none)

  same_answers(a, b)
  prove every day: time.Date {
    facts.has_ended_miss(a, id, day) == facts.has_ended_miss(b, id, day)
  }

  prove every other: Text {
    every at: Moment {
      facts.is_missed_after(a, id, other, at) == facts.is_missed_after(b, id, other, at)
    }
  }
}

proof fn same_follow_up(
  a: State,
  b: State,
  id: Str,
  now: Moment,
  in_a: time.Date?,
  in_b: time.Date?,
) {
  require have_same_events(a, b)
  require facts.is_follow_up(a, id, now, in_a) and facts.is_follow_up(b, id, now, in_b)
  claim in_a == in_b

  same_answers(a, b)
  prove every at: Moment { facts.was_due(a, id, at) == facts.was_due(b, id, at) }
  prove facts.has_follow_up(a, id) == facts.has_follow_up(b, id)
  prove facts.is_affected(a, id, now) == facts.is_affected(b, id, now)
}
