// What the server saves, and the rules that every change has to follow.
part state_rules

import calls
import time
import tzdata
import unicode
import zone { Zone }
import server/members
import server/private_rows { Private }
import server/saved_state
import server/store
import ../share/places { Place }
import ./facts
import ./logs { Log }
import ./new_entries
import ./roles { Role }

// A form shows the message that follows each `where`.
pub type UserName = Text
  where not it.is_blank() and it.char_count() <= 100, "Enter a name of up to 100 characters."

pub type ApartmentName = Text
  where not it.is_blank() and it.char_count() <= 12, "Enter a name of up to 12 characters."

pub type BuildingName = Text
  where not it.is_blank() and it.char_count() <= 80, "Enter a name of up to 80 characters."

// Days go by UTC until a manager chooses a zone, so `chose_utc` tells that from a choice of UTC.
pub data Building {
  name: BuildingName = "Our building",
  time_zone: Text = "UTC",
  chose_utc: Bool = false,
}

pub fn Building.chosen_zone(self) -> Text? {
  if @time_zone != "UTC" or @chose_utc { copy @time_zone } else { none }
}

// Loading a zone is slow, so keep it for a loop over many moments.
pub fn Building.zone(self) -> Zone {
  tzdata.load(@time_zone) else panic("only a known zone is saved")
}

// The date that the building's calendar shows at that moment.
pub fn Building.day_of(self, at: Moment) -> time.Date { @zone().to_local(at).date }

pub data Apartment { name: ApartmentName, place: Place }

pub data ApartmentIndexes { place: store.Index<(Int, Int)>, name: store.Index<Text> }

pub ApartmentIndexes is store.Indexes<Text, Apartment> {
  fn add_keys(edit self, _id: Text, apartment: Apartment) {
    @place.add_unique((apartment.place.floor, apartment.place.position))
    @name.add_unique(unicode.name_key(apartment.name))
  }
}

// Where someone lives, and when a manager said so.
pub data Home { apartment_id: Text, since: Moment }

pub data HomeIndexes { apartment: store.Index<Text> }

pub HomeIndexes is store.Indexes<Text, Home> {
  fn add_keys(edit self, _user_id: Text, home: Home) { @apartment.add(home.apartment_id) }
}

// An invitation that hasn't been accepted, with the id of the last manager to send it.
pub type Invited = sent_by(Text) | ended

pub data InvitedIndexes { sender: store.Index<Text> }

pub InvitedIndexes is store.Indexes<Text, Invited> {
  fn add_keys(edit self, _user_id: Text, invited: Invited) {
    if invited is :sent_by(sender_id) { @sender.add(sender_id) }
  }
}

pub type Note = Text where it.char_count() <= 500, "Keep the note to 500 characters."
pub type Finding = cockroaches | none_found
pub type Room = kitchen | bathroom | bedroom | living_room | hallway

// `at` is when they saw the cockroaches or checked, which may be before they said so.
pub data Report {
  finding: Finding,
  rooms: List<Room>,
  note: Note,
  at: Moment,
  author_id: Text,
  entered_at: Moment,
} where at <= entered_at

pub type Method = gel_bait | spray | dust | traps | sealing

// Its day isn't saved, since that changes if a manager corrects the building's time zone.
pub data Treatment {
  methods: List<Method>,
  note: Note,
  at: Moment,
  author_id: Text,
  entered_at: Moment,
} where at <= entered_at

pub Treatment is store.Row { removed = ["day"] }

pub type Reason = nobody_home | refused | not_prepared

// Staff couldn't get into the apartment.
pub data FailedTry { reason: Reason, note: Note, at: Moment, author_id: Text, entered_at: Moment }
  where at <= entered_at

// An apartment's id, and an entry's number in that apartment.
pub type LogKey = (Text, Int)

// The owner of each private row is its apartment.
pub type State {
  pub building: Building = Building {},
  // By user id. Show these to others, and not email addresses.
  pub names: store.Table<Text, UserName> = store.Table(),
  pub apartments: store.Table<Text, Apartment, store.InMemory, ApartmentIndexes> = store.Table(),
  pub homes: store.Table<Text, Home, store.InMemory, HomeIndexes> = store.Table(),  // by user id
  pub reports: store.Table<LogKey, Private<Report>> = store.Table(),
  pub treatments: store.Table<LogKey, Private<Treatment>> = store.Table(),
  // By apartment id. One that a treatment has ended stays here, so show `logs.open_booking`.
  pub bookings: store.Table<Text, time.Date> = store.Table(),
  pub failed_tries: store.Table<LogKey, Private<FailedTry>> = store.Table(),
  // By the invitee's user id. One that was sent before senders were saved has no row.
  pub invitations: store.Table<Text, Invited, store.InMemory, InvitedIndexes> = store.Table(),
}

pub State is store.Tables

pub fn State.apartment(self, id: Str) -> Apartment {
  @apartments.get(id) else fail calls.not_found("That apartment has been removed.")
}

// Each apartment with its id, floor by floor from the bottom, and from left to right.
pub fn State.apartments_in_order(self) -> List<(Text, Apartment)> {
  claim every (id, apartment) in result { identical(@apartments.row(id), some(apartment)) }
  claim every id: Text {
    @apartments.row(id) is none or any row in result { row.0 == id }
  }

  claim result.all_distinct(row => row.0)

  @apartments.all().to_list().sorted_by(((_, it)) => (it.place.floor, it.place.position))
}

pub fn State.is_in_use(self, apartment_id: Str) -> Bool {
  // The rule and the mutation both call this, so only this claim would notice a slip in it.
  spec has_tenants = @homes.count_by(it => it.apartment, apartment_id) != 0
  spec has_history = @reports.count_under(apartment_id) + @treatments.count_under(apartment_id) != 0
    or @failed_tries.count_under(apartment_id) != 0
  claim result == (has_tenants or has_history or @bookings.row(apartment_id) is not none)

  @homes.count_by(it => it.apartment, apartment_id) > 0
    or @reports.count_under(apartment_id) > 0
    or @treatments.count_under(apartment_id) > 0
    or @failed_tries.count_under(apartment_id) > 0
    or @bookings.has(apartment_id)
}

pub const database = saved_state.Database<State>.new()

// Users sign in with an email address that they've shown is theirs. Their session is in a cookie.
pub const store_options: saved_state.Options = saved_state.Options {
  members: members.Options {
    token_transport: :cookie,
    names: :confirmed_emails,
    // So that a manager who leaves can be removed by another.
    top_role: Role.manager.rank(),
  },
}

pub State is saved_state.Stored {
  keeps_members = true
  keeps_jobs = true
  staff_role = Role.maintenance.rank()  // The lowest rank for an export that takes `Staff`.

  // This runs after every change. If a rule is broken, nothing is saved.
  fn rules(before: State, after: State, edit tx: saved_state.Tx) {
    // A new table won't compile until it's listed here, so that it gets its rules.
    State {
      building: _,
      names: _,
      apartments: _,
      homes: _,
      reports: _,
      treatments: _,
      bookings: _,
      failed_tries: _,
      invitations: _,
    } = after

    rules_for_names(before, after, edit tx)
    rules_for_building(before, after, edit tx)
    rules_for_homes(before, after, edit tx)
    rules_for_invitations(before, after, edit tx)
    rules_for_reports(before, after, edit tx)
    rules_for_treatments(before, after, edit tx)
    rules_for_failed_tries(before, after, edit tx)
    rules_for_bookings(before, after, edit tx)

    // A function only passes its helpers' `proved require` lines on to its callers, which are the
    // changes, if it has one of its own.
    proved require true
  }

  // A release also tests these on the rows that it starts with.
  fn invariants(before: State, after: State, edit checks: saved_state.Checks) {
    State { building, apartments, homes, reports, treatments, bookings, failed_tries, .. } = after
    zone_is_known =
      building.time_zone == before.building.time_zone or tzdata.load(building.time_zone) is not none
    kept_zone_is_known = checks.keeps_rule("the building's time zone exists", zone_is_known)
    proved require kept_zone_is_known

    homes_exist =
      homes.all_new_values(before.homes, home => home.apartment_id, id => apartments.has(id))
    kept_homes_exist = checks.keeps_rule("a home is an apartment in the building", homes_exist)
    proved require kept_homes_exist

    are_filed = reports.all_changes(
      before.reports,
      (key, _, row) => after.is_filed(key.0, row?.owner),
    )
      and treatments.all_changes(
        before.treatments,
        (key, _, row) => after.is_filed(key.0, row?.owner),
      )
      and failed_tries.all_changes(
        before.failed_tries,
        (key, _, row) => after.is_filed(key.0, row?.owner),
      )
    kept_are_filed =
      checks.keeps_rule("a private row is kept under the apartment that owns it", are_filed)
    proved require kept_are_filed

    bookings_exist =
      bookings.all_changes(before.bookings, (id, _, day) => day is none or apartments.has(id))
    kept_bookings_exist =
      checks.keeps_rule("a booking is for an apartment in the building", bookings_exist)
    proved require kept_bookings_exist

    only_unused_go = apartments.all_changes(
      before.apartments,
      (id, _, kept) => kept is not none or not after.is_in_use(id),
    )
    kept_only_unused_go =
      checks.keeps_rule("an apartment that's in use isn't removed", only_unused_go)
    proved require kept_only_unused_go
  }
}

// `owner` is none for a row that has been removed.
fn State.is_filed(self, apartment_id: Str, owner: Text?) -> Bool {
  owner is none or (owner == apartment_id and @apartments.has(apartment_id))
}
