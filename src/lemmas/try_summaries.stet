// The steps between the saved rows and the functions in try_summaries.stet.
part of try_summaries

pub proof fn for_staff_follows_rows(log: Log, db: State, id: Str) {
  require log.is_of(db, id)
  claim is_for_staff(for_staff(log), db, id)
}

pub proof fn for_tenant_follows_rows(log: Log, local: Zone, has_cause: Bool, db: State, id: Str) {
  require log.is_of(db, id) and facts.is_zone_of(db, local)
  claim is_for_tenant(for_tenant(log, local, has_cause), db, id)
}
