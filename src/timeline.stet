// One apartment's condition and history, for its tenants and for staff.
import time
import server/backend { Now, User }
import ./access
import ./account
import ./condition { Condition }
import ./facts
import ./logs { Log }
import ./state { Report, State, Treatment }

// Says which entry is meant. A number can be used again once its entry has been removed, so the
// time is compared too.
pub data Stamp { apartment_id: Text, number: Int, entered_at: Moment }

pub type Kind = sighting | check | treatment

// Who wrote an entry, and what they added.
pub data Words { author: Text, note: Text }

// `words` is none for an entry from before the tenant moved in.
pub data Entry {
  stamp: Stamp,
  kind: Kind,
  at: Moment,
  rooms: List<state.Room> = [],
  methods: List<state.Method> = [],
  words: Words?,
  may_remove: Bool,
}

// The entries are newest first. `booked` is none once its day has passed.
pub data Timeline {
  apartment_id: Text,
  name: Text,
  building: Text,
  condition: Condition,
  booked: time.Date?,
  entries: List<Entry>,
}

// This is none for someone who hasn't been given an apartment.
export query mine(user: User, db: State, now: Now) -> Timeline? {
  home = try db.homes.get(user.id)
  timeline_for(user, db, now, home.apartment_id)
}

export query of(user: User, db: State, now: Now, apartment_id: Text) -> Timeline {
  timeline_for(user, db, now, apartment_id)
}

fn timeline_for(user: User, db: State, now: Moment, apartment_id: Str) -> Timeline {
  claim if succeeds {
    facts.is_in_condition(db, apartment_id, now, result.condition)
  }

  log = Log(db, access.reader(db, user, apartment_id))
  proof logs.condition_follows_rows(log, db, apartment_id, now)
  var entries = List<Entry>()
  for number, report in log.reports {
    stamp = Stamp { apartment_id, number, entered_at: report.entered_at }
    entries.push(report_entry(user, db, now, stamp, report))
  }

  for number, treatment in log.treatments {
    stamp = Stamp { apartment_id, number, entered_at: treatment.entered_at }
    entries.push(treatment_entry(user, db, stamp, treatment))
  }

  entries.sort_by(entry => entry.at)
  Timeline {
    apartment_id,
    name: db.apartment(apartment_id).name,
    building: db.building.name,
    condition: log.history().condition(now),
    booked: upcoming_booking(db, now, apartment_id),
    entries: entries.reversed(),
  }
}

fn upcoming_booking(db: State, now: Moment, apartment_id: Str) -> time.Date? {
  day = try db.bookings.get(apartment_id)
  if day < db.building.day_of(now) { none } else { day }
}

fn report_entry(user: User, db: State, now: Moment, stamp: Stamp, report: Report) -> Entry {
  Entry {
    stamp,
    kind: if report.finding is :cockroaches { :sighting } else { :check },
    at: report.at,
    rooms: report.rooms,
    words: words_for(user, db, stamp, report.author_id, report.note),
    may_remove: access.take_back_refusal(user, report, now) is none,
  }
}

fn treatment_entry(user: User, db: State, stamp: Stamp, treatment: Treatment) -> Entry {
  Entry {
    stamp,
    kind: :treatment,
    at: treatment.at,
    methods: treatment.methods,
    words: words_for(user, db, stamp, treatment.author_id, treatment.note),
    may_remove: access.is_staff(user),
  }
}

fn words_for(user: User, db: State, stamp: Stamp, author_id: Str, note: Str) -> Words? {
  if not access.may_read_words(db, user, author_id, stamp.entered_at) { return none }
  Words { author: account.name_of(db, author_id), note }
}
