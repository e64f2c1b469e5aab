// The steps between the saved rows and the claims in notices.stet.
part of notices

pub proof fn lines_follow_rows(
  log: Log,
  local: Zone,
  now: Moment,
  has_cause: Bool,
  db: State,
  id: Str,
) {
  require log.is_of(db, id) and facts.is_zone_of(db, local)
  claim is_sighting_of(sighting_in(log, local, now), db, id, now)
  claim try_summaries.is_for_tenant(try_summaries.for_tenant(log, local, has_cause), db, id)
  claim every it: FailedTry {
    facts.is_latest_try(db, id, it) == identical(log.latest_try(), some(it))
  }

  logs.condition_follows_rows(log, db, id, now)
  try_summaries.for_tenant_follows_rows(log, local, has_cause, db, id)
}

proof fn door_rule_spares_newcomers(notice: Notice, db: State, now: Moment) {
  require is_for_door(notice, db, now)
  claim spares_newcomers(notice, db)
}
