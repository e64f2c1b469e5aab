// The steps between the saved rows and the functions in logs.stet.
part of logs

pub spec fn is_history_of(history: History, db: State, id: Str) -> Bool {
  every at: Moment {
    history.sightings.has(at) == facts.was_reported(db, id, :cockroaches, at)
      and history.checks.has(at) == facts.was_reported(db, id, :none_found, at)
      and history.treatments.has(at) == facts.was_treated(db, id, at)
  }
}

// A log that was read from the saved rows gives the condition that those rows call for.
pub proof fn condition_follows_rows(log: Log, db: State, id: Str, now: Moment) {
  require log.is_of(db, id)
  claim is_history_of(log.history(), db, id)
  claim facts.is_in_condition(db, id, now, log.history().condition(now))
  claim facts.are_open_sightings(db, id, now, log.history().open_sightings(now))

  follows_history(log.history(), db, id, now)
}

proof fn follows_history(history: History, db: State, id: Str, now: Moment) {
  require is_history_of(history, db, id)
  claim facts.is_in_condition(db, id, now, history.condition(now))
  claim facts.are_open_sightings(db, id, now, history.open_sightings(now))
}
