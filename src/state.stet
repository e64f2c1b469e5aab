// What the server saves, and the rules that every change has to follow.
import calls
import time
import tzdata
import unicode
import zone { Zone }
import server/members
import server/private_rows { Private }
import server/saved_state
import server/store
import ../share/places { Place }
import ./facts
import ./logs { Log }
import ./roles { Role }

// A form shows the message that follows each `where`.
pub type UserName = Text
  where not it.is_blank() and it.char_count() <= 100, "Enter a name of up to 100 characters."

pub type ApartmentName = Text
  where not it.is_blank() and it.char_count() <= 12, "Enter a name of up to 12 characters."

pub type BuildingName = Text
  where not it.is_blank() and it.char_count() <= 80, "Enter a name of up to 80 characters."

// Days go by UTC until a manager chooses a zone, so `chose_utc` tells that from a choice of UTC.
pub data Building {
  name: BuildingName = "Our building",
  time_zone: Text = "UTC",
  chose_utc: Bool = false,
}

pub fn Building.chosen_zone(self) -> Text? {
  if @time_zone != "UTC" or @chose_utc { copy @time_zone } else { none }
}

// Loading a zone is slow, so keep it for a loop over many moments.
pub fn Building.zone(self) -> Zone {
  tzdata.load(@time_zone) else panic("only a known zone is saved")
}

// The date that the building's calendar shows at that moment.
pub fn Building.day_of(self, at: Moment) -> time.Date { @zone().to_local(at).date }

pub data Apartment { name: ApartmentName, place: Place }

pub data ApartmentIndexes { place: store.Index<(Int, Int)>, name: store.Index<Text> }

pub ApartmentIndexes is store.Indexes<Text, Apartment> {
  fn add_keys(edit self, _id: Text, apartment: Apartment) {
    @place.add_unique((apartment.place.floor, apartment.place.position))
    @name.add_unique(unicode.name_key(apartment.name))
  }
}

// Where someone lives, and when a manager said so.
pub data Home { apartment_id: Text, since: Moment }

pub data HomeIndexes { apartment: store.Index<Text> }

pub HomeIndexes is store.Indexes<Text, Home> {
  fn add_keys(edit self, _user_id: Text, home: Home) { @apartment.add(home.apartment_id) }
}

// An invitation that hasn't been accepted, with the id of the last manager to send it.
pub type Invited = sent_by(Text) | ended

pub data InvitedIndexes { sender: store.Index<Text> }

pub InvitedIndexes is store.Indexes<Text, Invited> {
  fn add_keys(edit self, _user_id: Text, invited: Invited) {
    if invited is :sent_by(sender_id) { @sender.add(sender_id) }
  }
}

pub type Note = Text where it.char_count() <= 500, "Keep the note to 500 characters."
pub type Finding = cockroaches | none_found
pub type Room = kitchen | bathroom | bedroom | living_room | hallway

// `at` is when they saw the cockroaches or checked, which may be before they said so.
pub data Report {
  finding: Finding,
  rooms: List<Room>,
  note: Note,
  at: Moment,
  author_id: Text,
  entered_at: Moment,
} where at <= entered_at

pub type Method = gel_bait | spray | dust | traps | sealing

// Its day isn't saved, since that changes if a manager corrects the building's time zone.
pub data Treatment {
  methods: List<Method>,
  note: Note,
  at: Moment,
  author_id: Text,
  entered_at: Moment,
} where at <= entered_at

pub Treatment is store.Row { removed = ["day"] }

pub type Reason = nobody_home | refused | not_prepared

// Staff couldn't get into the apartment.
pub data FailedTry { reason: Reason, note: Note, at: Moment, author_id: Text, entered_at: Moment }
  where at <= entered_at

// An apartment's id, and an entry's number in that apartment.
pub type LogKey = (Text, Int)

// The owner of each private row is its apartment.
pub type State {
  pub building: Building = Building {},
  // By user id. Show these to others, and not email addresses.
  pub names: store.Table<Text, UserName> = store.Table(),
  pub apartments: store.Table<Text, Apartment, store.InMemory, ApartmentIndexes> = store.Table(),
  pub homes: store.Table<Text, Home, store.InMemory, HomeIndexes> = store.Table(),  // by user id
  pub reports: store.Table<LogKey, Private<Report>> = store.Table(),
  pub treatments: store.Table<LogKey, Private<Treatment>> = store.Table(),
  // By apartment id. One that a treatment has ended stays here, so show `logs.open_booking`.
  pub bookings: store.Table<Text, time.Date> = store.Table(),
  pub failed_tries: store.Table<LogKey, Private<FailedTry>> = store.Table(),
  // By the invitee's user id. One that was sent before senders were saved has no row.
  pub invitations: store.Table<Text, Invited, store.InMemory, InvitedIndexes> = store.Table(),
}

pub State is store.Tables

pub fn State.apartment(self, id: Str) -> Apartment {
  @apartments.get(id) else fail calls.not_found("That apartment has been removed.")
}

// Each apartment with its id, floor by floor from the bottom, and from left to right.
pub fn State.apartments_in_order(self) -> List<(Text, Apartment)> {
  claim every (id, apartment) in result { identical(@apartments.row(id), some(apartment)) }
  claim every id: Text {
    @apartments.row(id) is none or any row in result { row.0 == id }
  }

  claim result.all_distinct(row => row.0)

  @apartments.all().to_list().sorted_by(((_, it)) => (it.place.floor, it.place.position))
}

pub fn State.is_in_use(self, apartment_id: Str) -> Bool {
  // The rule and the mutation both call this, so only this claim would notice a slip in it.
  spec has_tenants = @homes.count_by(it => it.apartment, apartment_id) != 0
  spec has_history = @reports.count_under(apartment_id) + @treatments.count_under(apartment_id) != 0
    or @failed_tries.count_under(apartment_id) != 0
  claim result == (has_tenants or has_history or @bookings.row(apartment_id) is not none)

  @homes.count_by(it => it.apartment, apartment_id) > 0
    or @reports.count_under(apartment_id) > 0
    or @treatments.count_under(apartment_id) > 0
    or @failed_tries.count_under(apartment_id) > 0
    or @bookings.has(apartment_id)
}

pub const database = saved_state.Database<State>.new()

// Users sign in with an email address that they've shown is theirs. Their session is in a cookie.
pub const store_options: saved_state.Options = saved_state.Options {
  members: members.Options {
    token_transport: :cookie,
    names: :confirmed_emails,
    // So that a manager who leaves can be removed by another.
    top_role: Role.manager.rank(),
  },
}

pub State is saved_state.Stored {
  keeps_members = true
  keeps_jobs = true
  staff_role = Role.maintenance.rank()  // The lowest rank for an export that takes `Staff`.

  // This runs after every change. If a rule is broken, nothing is saved.
  fn rules(before: State, after: State, edit tx: saved_state.Tx) {
    State {
      building,
      names,
      apartments,
      homes,
      reports,
      treatments,
      bookings,
      failed_tries,
      invitations,
    } = after

    is_staff = tx.role >= Role.maintenance.rank()
    is_manager = tx.role >= Role.manager.rank()

    only_own_name = names.all_changes(before.names, (member_id, _, _) => member_id == tx.user_id)
    kept_2 =
      tx.keeps_rule("only a manager can set someone else's name", only_own_name or is_manager)
    proved require kept_2

    same_apartments = apartments.all_changes(before.apartments, (_, _, _) => false)
    same_building = same_apartments and building == before.building
    kept_3 = tx.keeps_rule("only a manager can change the building", same_building or is_manager)
    proved require kept_3

    same_homes = homes.all_changes(before.homes, (_, _, _) => false)
    kept_4 = tx.keeps_rule("only a manager says who lives where", same_homes or is_manager)
    proved require kept_4

    // Earlier tenants' names and notes are withheld by this time.
    starts_now =
      homes.all_changes(before.homes, (_, _, home) => home is none or home?.since == tx.now)
    kept_starts_now = tx.keeps_rule("nobody's move into an apartment is backdated", starts_now)
    proved require kept_starts_now

    in_own_name = invitations.all_changes(before.invitations, (_, _, invited) => {
      invited is not some(:sent_by(_)) or invited == :sent_by(tx.user_id)
    })

    kept_in_own_name = tx.keeps_rule("an invitation has its real sender", in_own_name)
    proved require kept_in_own_name

    only_accepts = invitations.all_changes(before.invitations, (id, was, invited) => {
      id == tx.user_id and was != :ended and invited is none
    })

    kept_only_accepts = tx.keeps_rule(
      "only a manager changes an invitation, though its invitee can accept it until it ends",
      only_accepts or is_manager,
    )
    proved require kept_only_accepts

    only_own_home = reports.all_changes(
      before.reports,
      (key, _, _) => is_staff or before.homes.get(tx.user_id)?.apartment_id == key.0,
    )
    kept_only_own_home =
      tx.keeps_rule("a tenant reports only for their own apartment", only_own_home)
    proved require kept_only_own_home

    is_signed = reports.all_changes(before.reports, (_, _, added) => {
      report = opened(added else return true)
      report.author_id == tx.user_id and report.entered_at == tx.now
    })

    kept_is_signed = tx.keeps_rule("a report has its real author and time", is_signed)
    proved require kept_is_signed

    only_author_removes = reports.all_changes(before.reports, (_, saved, replacement) => {
      report = opened(saved else return true)
      replacement is none and report.author_id == tx.user_id
    })

    kept_only_author_removes = tx.keeps_rule(
      "nobody rewrites a report, and only its author takes it back",
      only_author_removes,
    )
    proved require kept_only_author_removes

    only_new_go =
      reports.all_old_rows(before.reports, saved => tx.now - opened(saved).entered_at <= 24h)
    kept_only_new_go = tx.keeps_rule("a report is only taken back within 24 hours", only_new_go)
    proved require kept_only_new_go

    // Staff's screens read every report, and only its author can remove one. Having to be the next
    // in its apartment keeps one change from adding several.
    no_flood = reports.all_changes(before.reports, (key, _, added) => {
      if added is none { return true }
      earlier = Log(before, private_rows.read_as(key.0)).reports
      key == logs.next_key(before.reports, key.0)
        and earlier.count((_, it) => it.author_id == tx.user_id and tx.now - it.entered_at < 24h)
          < 50
    })

    kept_no_flood =
      tx.keeps_rule("nobody adds over 50 reports to an apartment in 24 hours", no_flood)
    proved require kept_no_flood

    same_treatments = treatments.all_changes(before.treatments, (_, _, _) => false)
    kept_8 = tx.keeps_rule("only staff record or remove a treatment", same_treatments or is_staff)
    proved require kept_8

    treatment_is_signed = treatments.all_changes(before.treatments, (_, _, added) => {
      treatment = opened(added else return true)
      treatment.author_id == tx.user_id and treatment.entered_at == tx.now
    })

    kept_treatment_is_signed =
      tx.keeps_rule("a treatment has its real author and time", treatment_is_signed)
    proved require kept_treatment_is_signed

    one_a_day = treatments.all_changes(before.treatments, (key, _, added) => {
      after.is_only_treatment_on(key, building.day_of(opened(added else return true).at))
    })

    kept_one_a_day = tx.keeps_rule("an apartment has at most one treatment a day", one_a_day)
    proved require kept_one_a_day

    same_tries = failed_tries.all_changes(before.failed_tries, (_, _, _) => false)
    kept_same_tries =
      tx.keeps_rule("only staff record or remove a failed try", same_tries or is_staff)
    proved require kept_same_tries

    try_is_signed = failed_tries.all_changes(before.failed_tries, (_, _, added) => {
      tried = opened(added else return true)
      tried.author_id == tx.user_id and tried.entered_at == tx.now
    })

    kept_try_is_signed = tx.keeps_rule("a failed try has its real author and time", try_is_signed)
    proved require kept_try_is_signed

    same_bookings = bookings.all_changes(before.bookings, (_, _, _) => false)
    kept_10 = tx.keeps_rule("only staff book a visit or cancel one", same_bookings or is_staff)
    proved require kept_10

    booked_ahead =
      bookings.all_new_values(before.bookings, day => day, day => day >= building.day_of(tx.now))
    kept_booked_ahead = tx.keeps_rule("no visit is booked for a day that has passed", booked_ahead)
    proved require kept_booked_ahead
  }

  // A release also tests these on the rows that it starts with.
  fn invariants(before: State, after: State, edit checks: saved_state.Checks) {
    State { building, apartments, homes, reports, treatments, bookings, failed_tries, .. } = after
    zone_is_known =
      building.time_zone == before.building.time_zone or tzdata.load(building.time_zone) is not none
    kept_zone_is_known = checks.keeps_rule("the building's time zone exists", zone_is_known)
    proved require kept_zone_is_known

    homes_exist =
      homes.all_new_values(before.homes, home => home.apartment_id, id => apartments.has(id))
    kept_homes_exist = checks.keeps_rule("a home is an apartment in the building", homes_exist)
    proved require kept_homes_exist

    are_filed = reports.all_changes(
      before.reports,
      (key, _, row) => after.is_filed(key.0, row?.owner),
    )
      and treatments.all_changes(
        before.treatments,
        (key, _, row) => after.is_filed(key.0, row?.owner),
      )
      and failed_tries.all_changes(
        before.failed_tries,
        (key, _, row) => after.is_filed(key.0, row?.owner),
      )
    kept_are_filed =
      checks.keeps_rule("a private row is kept under the apartment that owns it", are_filed)
    proved require kept_are_filed

    bookings_exist =
      bookings.all_changes(before.bookings, (id, _, day) => day is none or apartments.has(id))
    kept_bookings_exist =
      checks.keeps_rule("a booking is for an apartment in the building", bookings_exist)
    proved require kept_bookings_exist

    only_unused_go = apartments.all_changes(
      before.apartments,
      (id, _, kept) => kept is not none or not after.is_in_use(id),
    )
    kept_only_unused_go =
      checks.keeps_rule("an apartment that's in use isn't removed", only_unused_go)
    proved require kept_only_unused_go
  }
}

// `owner` is none for a row that has been removed.
fn State.is_filed(self, apartment_id: Str, owner: Text?) -> Bool {
  owner is none or (owner == apartment_id and @apartments.has(apartment_id))
}

// Whether no other treatment of the same apartment is on that day.
fn State.is_only_treatment_on(self, key: LogKey, day: time.Date) -> Bool {
  claim result == facts.is_only_treatment_on(self, key, day)

  local = @building.zone()
  var is_only = true
  for row in @treatments.all().under(key.0) {
    invariant is_only == every number: Int {
      _rest.rows_left().get((key.0, number)) is not none
        or number == key.1
        or facts.treatment_day(self, key.0, number) != day
    }

    other = row.value()
    if row.key().1 != key.1
        and other.owner == key.0
        and local.to_local(opened(other).at).date == day {
      is_only = false
    }
  }

  is_only
}

// This is only for the rules, as the claim in main.stet shows.
fn opened<T: Copy + Owned>(stored: Private<T>) -> T {
  stored.read(private_rows.read_as(stored.owner)) else panic("its owner can read it")
}
