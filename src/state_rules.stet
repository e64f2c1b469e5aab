// The rules that every change has to follow, table by table. `State.rules` runs them all.
part of state

fn rules_for_names(before: State, after: State, edit tx: saved_state.Tx) {
  only_own_name = after.names.all_changes(before.names, (id, _, _) => id == tx.user_id)
  kept_only_own_name =
    tx.keeps_rule("only a manager can set someone else's name", only_own_name or is_manager(tx))
  proved require kept_only_own_name
}

// Its name and time zone, and the table of apartments.
fn rules_for_building(before: State, after: State, edit tx: saved_state.Tx) {
  same_apartments = after.apartments.all_changes(before.apartments, (_, _, _) => false)
  same_building = same_apartments and after.building == before.building
  kept_only_manager =
    tx.keeps_rule("only a manager can change the building", same_building or is_manager(tx))
  proved require kept_only_manager
}

fn rules_for_homes(before: State, after: State, edit tx: saved_state.Tx) {
  same_homes = after.homes.all_changes(before.homes, (_, _, _) => false)
  kept_only_manager =
    tx.keeps_rule("only a manager says who lives where", same_homes or is_manager(tx))
  proved require kept_only_manager

  // Earlier tenants' names and notes are withheld by this time.
  starts_now =
    after.homes.all_changes(before.homes, (_, _, home) => home is none or home?.since == tx.now)
  kept_starts_now = tx.keeps_rule("nobody's move into an apartment is backdated", starts_now)
  proved require kept_starts_now
}

fn rules_for_invitations(before: State, after: State, edit tx: saved_state.Tx) {
  in_own_name = after.invitations.all_changes(before.invitations, (_, _, invited) => {
    invited is not some(:sent_by(_)) or invited == :sent_by(tx.user_id)
  })

  kept_in_own_name = tx.keeps_rule("an invitation has its real sender", in_own_name)
  proved require kept_in_own_name

  only_accepts = after.invitations.all_changes(before.invitations, (id, was, invited) => {
    id == tx.user_id and was != :ended and invited is none
  })

  kept_only_accepts = tx.keeps_rule(
    "only a manager changes an invitation, though its invitee can accept it until it ends",
    only_accepts or is_manager(tx),
  )
  proved require kept_only_accepts
}

fn rules_for_reports(before: State, after: State, edit tx: saved_state.Tx) {
  only_own_home = after.reports.all_changes(
    before.reports,
    (key, _, _) => is_staff(tx) or before.homes.get(tx.user_id)?.apartment_id == key.0,
  )
  kept_only_own_home = tx.keeps_rule("a tenant reports only for their own apartment", only_own_home)
  proved require kept_only_own_home

  signed = are_signed(before.reports, after.reports, tx, it => (it.author_id, it.entered_at))
  kept_signed = tx.keeps_rule("a report has its real author and time", signed)
  proved require kept_signed

  only_author_removes = after.reports.all_changes(before.reports, (_, saved, replacement) => {
    report = opened(saved else return true)
    replacement is none and report.author_id == tx.user_id
  })

  kept_only_author_removes = tx.keeps_rule(
    "nobody rewrites a report, and only its author takes it back",
    only_author_removes,
  )
  proved require kept_only_author_removes

  only_new_go =
    after.reports.all_old_rows(before.reports, saved => tx.now - opened(saved).entered_at <= 24h)
  kept_only_new_go = tx.keeps_rule("a report is only taken back within 24 hours", only_new_go)
  proved require kept_only_new_go

  // Staff's screens read every report, and only its author can remove one. Having to be the next in
  // its apartment keeps one change from adding several.
  no_flood = after.reports.all_changes(before.reports, (key, _, added) => {
    if added is none { return true }
    earlier = Log(before, private_rows.read_as(key.0)).reports
    key == new_entries.next_key(before.reports, key.0)
      and earlier.count((_, it) => it.author_id == tx.user_id and tx.now - it.entered_at < 24h) < 50
  })

  kept_no_flood = tx.keeps_rule("nobody adds over 50 reports to an apartment in 24 hours", no_flood)
  proved require kept_no_flood
}

fn rules_for_treatments(before: State, after: State, edit tx: saved_state.Tx) {
  same_treatments = after.treatments.all_changes(before.treatments, (_, _, _) => false)
  kept_only_staff =
    tx.keeps_rule("only staff record or remove a treatment", same_treatments or is_staff(tx))
  proved require kept_only_staff

  signed = are_signed(before.treatments, after.treatments, tx, it => (it.author_id, it.entered_at))
  kept_signed = tx.keeps_rule("a treatment has its real author and time", signed)
  proved require kept_signed

  one_a_day = after.treatments.all_changes(before.treatments, (key, _, added) => {
    after.is_only_treatment_on(key, after.building.day_of(opened(added else return true).at))
  })

  kept_one_a_day = tx.keeps_rule("an apartment has at most one treatment a day", one_a_day)
  proved require kept_one_a_day
}

// Whether no other treatment of the same apartment is on that day.
fn State.is_only_treatment_on(self, key: LogKey, day: time.Date) -> Bool {
  claim result == facts.is_only_treatment_on(self, key, day)

  local = @building.zone()
  var is_only = true
  for row in @treatments.all().under(key.0) {
    invariant is_only == every number: Int {
      _rest.rows_left().get((key.0, number)) is not none
        or number == key.1
        or facts.treatment_day(self, key.0, number) != day
    }

    other = row.value()
    if row.key().1 != key.1
        and other.owner == key.0
        and local.to_local(opened(other).at).date == day {
      is_only = false
    }
  }

  is_only
}

fn rules_for_failed_tries(before: State, after: State, edit tx: saved_state.Tx) {
  same_tries = after.failed_tries.all_changes(before.failed_tries, (_, _, _) => false)
  kept_only_staff =
    tx.keeps_rule("only staff record or remove a failed try", same_tries or is_staff(tx))
  proved require kept_only_staff

  signed =
    are_signed(before.failed_tries, after.failed_tries, tx, it => (it.author_id, it.entered_at))
  kept_signed = tx.keeps_rule("a failed try has its real author and time", signed)
  proved require kept_signed
}

fn rules_for_bookings(before: State, after: State, edit tx: saved_state.Tx) {
  same_bookings = after.bookings.all_changes(before.bookings, (_, _, _) => false)
  kept_only_staff =
    tx.keeps_rule("only staff book a visit or cancel one", same_bookings or is_staff(tx))
  proved require kept_only_staff

  booked_ahead = after.bookings.all_new_values(
    before.bookings,
    day => day,
    day => day >= after.building.day_of(tx.now),
  )
  kept_booked_ahead = tx.keeps_rule("no visit is booked for a day that has passed", booked_ahead)
  proved require kept_booked_ahead
}

fn is_staff(tx: saved_state.Tx) -> Bool { tx.role >= Role.maintenance.rank() }

fn is_manager(tx: saved_state.Tx) -> Bool { tx.role >= Role.manager.rank() }

// Whether each entry that this change writes names its real author and time. `signature` reads
// those two from an entry.
fn are_signed<T: store.Row + Copy + Equal + Owned>(
  before: store.Table<LogKey, Private<T>>,
  after: store.Table<LogKey, Private<T>>,
  tx: saved_state.Tx,
  signature: fn(T) -> (Text, Moment),
) -> Bool {
  after.all_changes(before, (_, _, added) => {
    (author_id, entered_at) = signature(opened(added else return true))
    author_id == tx.user_id and entered_at == tx.now
  })
}

// This is only for the rules, as the claim in main.stet shows.
fn opened<T: Copy + Owned>(stored: Private<T>) -> T {
  stored.read(private_rows.read_as(stored.owner)) else panic("its owner can read it")
}
