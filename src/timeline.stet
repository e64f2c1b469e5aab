// One apartment's condition and history, for its tenants and for staff.
import time
import zone { Zone }
import server/backend { Now, User }
import ./access
import ./account
import ./condition { Condition }
import ./facts
import ./go_back
import ./logs { Log }
import ./notices { Lines }
import ./roles { Role }
import ./state { FailedTry, Report, State, Treatment }
import ./try_summaries

// Says which entry is meant. A number can be used again once its entry has been removed, so the
// time is compared too.
pub data Stamp { apartment_id: Text, number: Int, entered_at: Moment }

pub type Kind = sighting | check | treatment | failed_try

// Who wrote an entry, and what they added.
pub data Words { author: Text, note: Text }

// `words` is none for someone else's entry about the time before the tenant moved in, and so is a
// failed try's `reason`.
pub data Entry {
  stamp: Stamp,
  kind: Kind,
  at: Moment,
  rooms: List<state.Room> = [],
  methods: List<state.Method> = [],
  reason: state.Reason? = none,
  words: Words?,
  may_remove: Bool,
}

// The entries are newest first. `booked` is none once its day has passed, and `lines` are shown
// with it.
pub data Timeline {
  apartment_id: Text,
  name: Text,
  building: Text,
  condition: Condition,
  booked: time.Date?,
  lines: Lines,
  is_check_due: Bool,
  entries: List<Entry>,
}

// This is none for someone who hasn't been given an apartment.
export query mine(user: User, db: State, now: Now) -> Timeline? {
  claim match db.homes.row(user.id) {
    some(home) => if db.apartments.row(home.apartment_id) is not none {
      succeeds and result is some(shown) and is_timeline_of(shown, db, user, now, home.apartment_id)
    }
    none => succeeds and result is none
  }

  home = try db.homes.get(user.id)
  timeline_for(user, db, now, home.apartment_id)
}

export query of(user: User, db: State, now: Now, apartment_id: Text) -> Timeline {
  claim succeeds == facts.may_open(db, user, apartment_id)
  claim if succeeds { is_timeline_of(result, db, user, now, apartment_id) }

  // A tenant is never sent someone else's name, note or reason about the time before they moved in.
  claim if succeeds and user.role <= Role.tenant.rank() {
    db.homes.row(user.id) is some(home) and every entry in result.entries {
      entry.stamp.apartment_id == home.apartment_id
        and ((entry.words is none and entry.reason is none)
          or (home.since <= entry.at and home.since <= entry.stamp.entered_at)
          or author_of(entry, db) == user.id)
    }
  }

  timeline_for(user, db, now, apartment_id)
}

fn timeline_for(user: User, db: State, now: Moment, apartment_id: Str) -> Timeline {
  claim succeeds == facts.may_open(db, user, apartment_id)
  claim if succeeds { is_timeline_of(result, db, user, now, apartment_id) }

  log = Log(db, access.reader(db, user, apartment_id))
  proof logs.condition_follows_rows(log, db, apartment_id, now)
  history = log.history()
  local = db.building.zone()
  follow_up = go_back.follow_up(history, local, now)
  proof go_back.follow_up_follows_rows(history, local, now, db, apartment_id)
  Timeline {
    apartment_id,
    name: db.apartment(apartment_id).name,
    building: db.building.name,
    condition: history.condition(now),
    booked: upcoming_booking(db, now, apartment_id, log),
    lines: lines_for(user, db, now, apartment_id, log, local),
    is_check_due: follow_up is some(due) and due <= db.building.day_of(now),
    entries: entries_of(user, db, now, apartment_id, log),
  }
}

fn entries_of(user: User, db: State, now: Moment, apartment_id: Str, log: Log) -> List<Entry> {
  proved require log.is_of(db, apartment_id)
  claim are_entries_of(result, db, user, now, apartment_id)

  reports = log.reports.map((number, report) => {
    report_entry(
      user,
      db,
      now,
      Stamp { apartment_id, number, entered_at: report.entered_at },
      report,
    )
  })

  treatments = log.treatments.map((number, treatment) => {
    treatment_entry(
      user,
      db,
      Stamp { apartment_id, number, entered_at: treatment.entered_at },
      treatment,
    )
  })

  tries = log.failed_tries.map((number, tried) => {
    try_entry(user, db, Stamp { apartment_id, number, entered_at: tried.entered_at }, tried)
  })

  (reports + tries + treatments).sorted_by(entry => entry.at).reversed()
}

fn upcoming_booking(db: State, now: Moment, apartment_id: Str, log: Log) -> time.Date? {
  proved require log.is_of(db, apartment_id)

  day = try logs.open_booking(
    db,
    apartment_id,
    log.last_treated_on(db, apartment_id, db.building.zone()),
  )
  if day < db.building.day_of(now) { none } else { day }
}

fn lines_for(user: User, db: State, now: Moment, id: Str, log: Log, local: Zone) -> Lines {
  proved require log.is_of(db, id) and facts.is_zone_of(db, local)
  claim are_lines_of(result, db, user, now, id)

  has_cause = log.latest_try() is some(it) and access.may_read_words(db, user, it.author_id, it.at)
  proof notices.lines_follow_rows(log, local, now, has_cause, db, id)
  Lines(log, local, now, has_cause)
}

fn report_entry(user: User, db: State, now: Moment, stamp: Stamp, report: Report) -> Entry {
  Entry {
    stamp,
    kind: if report.finding is :cockroaches { :sighting } else { :check },
    at: report.at,
    rooms: report.rooms,
    words: words_for(user, db, report.at, report.author_id, report.note),
    may_remove: access.take_back_refusal(user, report, now) is none,
  }
}

fn treatment_entry(user: User, db: State, stamp: Stamp, treatment: Treatment) -> Entry {
  Entry {
    stamp,
    kind: :treatment,
    at: treatment.at,
    methods: treatment.methods,
    words: words_for(user, db, treatment.at, treatment.author_id, treatment.note),
    may_remove: access.is_staff(user),
  }
}

fn try_entry(user: User, db: State, stamp: Stamp, tried: FailedTry) -> Entry {
  words = words_for(user, db, tried.at, tried.author_id, tried.note)
  Entry {
    stamp,
    kind: :failed_try,
    at: tried.at,
    reason: if words is none { none } else { tried.reason },
    words,
    may_remove: access.is_staff(user),
  }
}

fn words_for(user: User, db: State, at: Moment, author_id: Str, note: Str) -> Words? {
  if not access.may_read_words(db, user, author_id, at) { return none }
  Words { author: account.name_of(db, author_id), note }
}

spec fn is_timeline_of(shown: Timeline, db: State, user: User, now: Moment, id: Str) -> Bool {
  booked = facts.open_booking(db, id)
  is_ahead = booked is some(day) and day >= db.building.day_of(now)
  shown.apartment_id == id
    and db.apartments.row(id)?.name == shown.name
    and shown.building == db.building.name
    and facts.is_in_condition(db, id, now, shown.condition)
    and shown.booked == (if is_ahead { booked } else { none })
    and (any due: time.Date? {
      facts.is_follow_up(db, id, now, due)
        and shown.is_check_due == (due is some(day) and day <= db.building.day_of(now))
    })
    and are_lines_of(shown.lines, db, user, now, id)
    and are_entries_of(shown.entries, db, user, now, id)
}

// A try's reason and note go to just those who'd get them in the history.
spec fn are_lines_of(lines: Lines, db: State, user: User, now: Moment, id: Str) -> Bool {
  opaque

  notices.is_sighting_of(lines.sighting, db, id, now)
    and try_summaries.is_for_tenant(lines.shut_out, db, id)
    and every it: FailedTry {
      may_read = facts.may_read_words(db, user, it.author_id, it.at, it.entered_at)
      if lines.shut_out is some(shut_out) and facts.is_latest_try(db, id, it) {
        (shut_out.cause is not none) == may_read
      }
    }
}

// These are all of the apartment's entries, and no others, newest first.
spec fn are_entries_of(entries: [Entry], db: State, user: User, now: Moment, id: Str) -> Bool {
  (every entry in entries {
    entry.stamp.apartment_id == id and is_saved(entry, db, user, now)
  })
    and (every number: Int {
      facts.saved(db.reports, id, number) is none or any entry in entries {
        entry.kind is :sighting | :check and entry.stamp.number == number
      }
    })
    and (every number: Int {
      facts.saved(db.treatments, id, number) is none
        or any entry in entries { entry.kind is :treatment and entry.stamp.number == number }
    })
    and (every number: Int {
      facts.saved(db.failed_tries, id, number) is none
        or any entry in entries { entry.kind is :failed_try and entry.stamp.number == number }
    })
    and every k in 1..entries.size { entries[k - 1].at >= entries[k].at }
}

spec fn is_saved(entry: Entry, db: State, user: User, now: Moment) -> Bool {
  Stamp { apartment_id, number, entered_at } = entry.stamp
  if entry.kind is :treatment {
    it = facts.saved(db.treatments, apartment_id, number) else return false
    return entry.at == it.at
      and entered_at == it.entered_at
      and entry.methods == it.methods
      and entry.rooms.is_empty()
      and entry.reason is none
      and has_words(entry, db, user, it.author_id, it.note)
      and entry.may_remove == (user.role > Role.tenant.rank())
  }

  if entry.kind is :failed_try {
    it = facts.saved(db.failed_tries, apartment_id, number) else return false
    return entry.at == it.at
      and entered_at == it.entered_at
      and entry.reason == (if entry.words is none { none } else { some(it.reason) })
      and entry.rooms.is_empty()
      and entry.methods.is_empty()
      and has_words(entry, db, user, it.author_id, it.note)
      and entry.may_remove == (user.role > Role.tenant.rank())
  }

  it = facts.saved(db.reports, apartment_id, number) else return false
  (entry.kind is :sighting) == (it.finding is :cockroaches)
    and entry.at == it.at
    and entered_at == it.entered_at
    and entry.rooms == it.rooms
    and entry.methods.is_empty()
    and entry.reason is none
    and has_words(entry, db, user, it.author_id, it.note)
    and entry.may_remove == (it.author_id == user.id and now - entered_at <= 24h)
}

// The entry has the name and the note exactly if the user may read them.
spec fn has_words(entry: Entry, db: State, user: User, author_id: Str, note: Str) -> Bool {
  may_read = facts.may_read_words(db, user, author_id, entry.at, entry.stamp.entered_at)
  words = entry.words else return not may_read
  may_read and words.note == note and words.author == (db.names.row(author_id) else "")
}

spec fn author_of(entry: Entry, db: State) -> Text? {
  Stamp { apartment_id, number, .. } = entry.stamp
  match entry.kind {
    :sighting | :check => facts.saved(db.reports, apartment_id, number)?.author_id
    :treatment => facts.saved(db.treatments, apartment_id, number)?.author_id
    :failed_try => facts.saved(db.failed_tries, apartment_id, number)?.author_id
  }
}
