// These tests break each rule in `State.rules` on purpose. The mutations never do, so nothing else
// would notice if a rule were weakened or removed.

fn apartment_at(position: places.Position) -> Apartment {
  Apartment { name: "10{position}", place: Place { floor: 1, position } }
}

// The building has the apartments "a", where Ann lives and has made a report, "b", which has been
// treated, and "spare".
fn sample_state() -> State {
  var sample = State {}
  sample.apartments.insert("a", apartment_at(1))
  sample.apartments.insert("b", apartment_at(2))
  sample.apartments.insert("spare", apartment_at(9))
  sample.homes.insert("ann", home_in("a"))
  sample.reports.insert(("a", 1), report_by("ann", "a"))
  sample.treatments.insert(("b", 1), treatment_by("mo", "b"))
  sample
}

fn report_by(
  author_id: Str,
  apartment_id: Str,
  note: Note = "",
  at: Moment = Moment.epoch(),
) -> Private<Report> {
  Private(apartment_id, Report {
    finding: :cockroaches,
    rooms: [],
    note,
    at,
    author_id,
    entered_at: at,
  })
}

fn home_in(apartment_id: Str) -> Home { Home { apartment_id, since: Moment.epoch() } }

fn is_allowed(
  user_id: Str,
  role: Role,
  now: Moment = Moment.epoch(),
  before: State = sample_state(),
  make_edit: fn(edit State),
) -> Bool {
  var after = copy before, tx = saved_state.fake_tx(user_id, now, role.rank())
  make_edit(edit after)
  saved_state.run_rules(before, after, edit tx)
  tx.broken_rule is none
}

test "only a manager can set someone else's name" {
  role = each(Role.all)
  expect is_allowed("ann", role, db => db.names.put("ann", "Ann"))
  expect is_allowed("bo", role, db => db.names.put("ann", "Ann")) == (role is :manager)
}

test "only a manager can change the building" {
  role = each(Role.all)
  expect is_allowed("bo", role, db => { db.building.time_zone = "Asia/Tokyo" })
    == (role is :manager)
  expect is_allowed("bo", role, db => db.apartments.put(each("b", "c"), apartment_at(3)))
    == (role is :manager)
  expect is_allowed("bo", role, db => db.apartments.remove("spare")) == (role is :manager)
}

test "only a manager says who lives where" {
  role = each(Role.all)
  expect is_allowed("ann", role, db => db.homes.put(each("ann", "bo"), home_in("b")))
    == (role is :manager)
  expect is_allowed("bo", role, db => db.homes.remove("ann")) == (role is :manager)
}

test "nobody's move into an apartment is backdated" {
  later = Moment.epoch() + 1ms
  expect not is_allowed(
    "mo",
    :manager,
    now: later,
    db => db.homes.put(each("ann", "bo"), home_in("b")),
  )
  expect is_allowed("mo", :manager, now: later, db => db.homes.put("ann", Home {
    apartment_id: "b",
    since: later,
  }))
}

test "only a manager sends an invitation, under their own name" {
  role = each(Role.all)
  expect is_allowed("bo", role, db => db.invitations.put("pat", :sent_by("bo")))
    == (role is :manager)
  expect not is_allowed("bo", role, db => db.invitations.put("pat", :sent_by("max")))
}

test "only its invitee accepts an invitation, and not once it has ended" {
  (user_id, invited) = (each("pat", "bo"), each(Invited.sent_by("max"), :ended))
  var before = sample_state()
  before.invitations.put("pat", invited)
  expect is_allowed(user_id, :tenant, before: before, db => db.invitations.remove("pat"))
    == (user_id == "pat" and invited != :ended)
}

test "the building's time zone exists" {
  expect not is_allowed("mo", :manager, db => { db.building.time_zone = each("", "Mars/Olympus") })
}

test "nobody is left living in an apartment that doesn't exist" {
  expect not is_allowed("bo", :manager, db => db.homes.put("ann", home_in("c")))
  expect not is_allowed("bo", :manager, db => db.apartments.remove("a"))
}

test "a tenant reports only for their own apartment" {
  expect is_allowed("ann", :tenant, db => db.reports.put(("a", 2), report_by("ann", "a")))
  expect not is_allowed("ann", :tenant, db => db.reports.put(("b", 1), report_by("ann", "b")))
  expect not is_allowed("bo", :tenant, db => db.reports.put(("b", 1), report_by("bo", "b")))
  expect is_allowed("mo", :maintenance, db => db.reports.put(("b", 1), report_by("mo", "b")))
}

test "a report has its real author and time" {
  expect not is_allowed("mo", :manager, db => db.reports.put(("a", 2), report_by("ann", "a")))
  tomorrows = report_by("ann", "a", at: Moment.epoch() + 24h)
  expect not is_allowed("ann", :tenant, db => db.reports.put(("a", 2), tomorrows))
}

test "nobody rewrites a report, and only its author takes it back" {
  expect is_allowed("ann", :tenant, db => db.reports.remove(("a", 1)))
  expect not is_allowed("mo", :manager, db => db.reports.remove(("a", 1)))
  expect not is_allowed("ann", :tenant, db => db.reports.put(("a", 1), report_by("ann", "a", "Oh")))
}

test "a report is only taken back within 24 hours" {
  deadline = Moment.epoch() + 24h
  expect is_allowed("ann", :tenant, now: deadline, db => db.reports.remove(("a", 1)))
  expect not is_allowed("ann", :tenant, now: deadline + 1ms, db => db.reports.remove(("a", 1)))
}

test "nobody adds over 50 reports to an apartment in 24 hours" {
  (saved, waited) = (each(49, 50), each(24h - 1ms, 24h))
  var before = sample_state()
  for number in 2..=saved { before.reports.put(("a", number), report_by("ann", "a")) }
  now = Moment.epoch() + waited
  another = report_by("ann", "a", at: now)
  expect is_allowed(
    "ann",
    :tenant,
    now: now,
    before: before,
    db => db.reports.put(("a", saved + 1), another),
  ) == (saved < 50 or waited == 24h)
  expect not is_allowed("ann", :tenant, db => {
    for number in 2..=51 { db.reports.put(("a", number), report_by("ann", "a")) }
  })
}

test "a private row is kept under the apartment that owns it, which stays in the building" {
  expect not is_allowed("ann", :tenant, db => db.reports.put(("a", 2), report_by("ann", "b")))
  expect not is_allowed("mo", :manager, db => db.reports.put(("c", 1), report_by("mo", "c")))
  expect not is_allowed("mo", :manager, db => {
    db.homes.remove("ann")
    db.apartments.remove("a")
  })
}

fn treatment_by(
  author_id: Str,
  apartment_id: Str,
  at: Moment = Moment.epoch(),
) -> Private<Treatment> {
  Private(apartment_id, Treatment {
    methods: [],
    note: "",
    at,
    author_id,
    entered_at: Moment.epoch(),
  })
}

test "only staff record or remove a treatment, under their own name and the right apartment" {
  role = each(Role.all)
  expect is_allowed("ann", role, db => db.treatments.put(("a", 1), treatment_by("ann", "a")))
    == (role is not :tenant)
  expect is_allowed("ann", role, db => db.treatments.remove(("b", 1))) == (role is not :tenant)
  expect not is_allowed("ann", role, db => db.treatments.put(("a", 1), treatment_by("mo", "a")))
  expect not is_allowed("mo", role, db => db.treatments.put(("a", 1), treatment_by("mo", "b")))
  expect not is_allowed("mo", role, db => db.apartments.remove("b"))
}

test "an apartment has at most one treatment a day" {
  expect not is_allowed(
    "mo",
    :manager,
    db => db.treatments.put(("b", each(0, 2)), treatment_by("mo", "b")),
  )
  expect not is_allowed("mo", :manager, db => {
    for number in 1..=2 { db.treatments.put(("a", number), treatment_by("mo", "a")) }
  })

  day_before = treatment_by("mo", "b", at: Moment.epoch() - 1ms)
  expect is_allowed("mo", :manager, db => db.treatments.put(("b", 2), day_before))
}

test "only staff book a visit, for an apartment that exists and a day that hasn't passed" {
  (role, today) = (each(Role.all), time.date(Moment.epoch()))
  expect is_allowed("ann", role, db => db.bookings.put("a", today)) == (role is not :tenant)
  expect not is_allowed("mo", role, db => db.bookings.put("a", time.date(Moment.epoch() - 1ms)))
  expect not is_allowed("mo", role, db => db.bookings.put("c", today))
}

fn try_by(author_id: Str, apartment_id: Str) -> Private<FailedTry> {
  at = Moment.epoch()
  Private(apartment_id, FailedTry { reason: :refused, note: "", at, author_id, entered_at: at })
}

test "only staff record a failed try, under their own name, the real time and the right apartment" {
  role = each(Role.all)
  expect is_allowed("ann", role, db => db.failed_tries.put(("a", 1), try_by("ann", "a")))
    == (role is not :tenant)
  expect not is_allowed("ann", role, db => db.failed_tries.put(("a", 1), try_by("mo", "a")))
  expect not is_allowed("mo", role, db => db.failed_tries.put(("a", 1), try_by("mo", "b")))
  later = Moment.epoch() + 1ms
  expect not is_allowed(
    "mo",
    role,
    now: later,
    db => db.failed_tries.put(("a", 1), try_by("mo", "a")),
  )
}

test "only staff remove a failed try, and its apartment stays until then" {
  role = each(Role.all)
  var before = sample_state()
  before.failed_tries.put(("a", 1), try_by("mo", "a"))
  before.failed_tries.put(("spare", 1), try_by("mo", "spare"))
  expect is_allowed("ann", role, before: before, db => db.failed_tries.remove(("a", 1)))
    == (role is not :tenant)
  expect not is_allowed("mo", role, before: before, db => db.apartments.remove("spare"))
}
