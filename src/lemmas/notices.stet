// The steps between the saved rows and the claims in notices.stet.
part of notices

proof fn door_rule_spares_newcomers(notice: Notice, db: State, now: Moment) {
  require is_for_door(notice, db, now)
  claim spares_newcomers(notice, db)
}
