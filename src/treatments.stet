// Recording what staff have treated. They record what really happened, even if it isn't the visit
// that was proposed.
import calls { Seen }
import time
import server/backend { Staff, Tx }
import server/private_rows { Private }
import ./access
import ./facts { was_treated_on }
import ./logs { Log }
import ./new_entries
import ./reports { Note }
import ./state { State, Treatment }
import ./timeline { Stamp }

pub type Method = state.Method

// Each apartment gets a row of its own, so that its tenants can't tell who else was treated.
// With no `at` it's dated now, and `is_just_now` says that staff chose that, and didn't just leave
// it.
export mutation record(
  staff: Staff,
  edit db: State,
  edit tx: Tx,
  apartment_ids: List<Text>,
  methods: List<Method> = [],
  note: Note = "",
  at: Moment? = none,
  is_just_now: Bool = false,
) {
  spec is_dated = at is not none or is_just_now
  spec when = at else (old tx).now
  spec day = (old db).building.day_of(when)
  claim succeeds
    == (not apartment_ids.is_empty()
      and facts.is_in_last_year(when, old tx.now)
      and every id in apartment_ids {
        may_treat(old db, id, day)
          and (is_dated
            or not (facts.is_overdue(old db, id, day) or facts.was_seen_today(old db, id, when)))
      })

  // A time that nobody chose never ends a booking from an earlier day, along with the sightings
  // since then.
  claim if succeeds and not is_dated {
    every id: Text {
      if facts.open_booking(old db, id) is some(booked) and booked < day {
        facts.agree_on(old db, db, id)
      }
    }
  }

  // Nor does it end a sighting from today, which may have come after the work.
  claim if succeeds and not is_dated {
    every id: Text {
      every seen: Moment {
        if facts.counts_from_today(old db, id, seen, when) {
          facts.still_counts(db, id, :cockroaches, seen, when)
        }
      }
    }
  }

  // The apartments that were named each get the treatment as it was entered, and no other changes.
  claim if succeeds {
    any it: Treatment {
      it.at == when
        and it.note == note
        and (every method in Method.all { it.methods.has(method) == methods.has(method) })
        and has_treated(old db, db, apartment_ids, it)
    }
  }

  // So removing the treatment undoes all that it did.
  claim identical(db, State { ..old db, treatments: db.treatments })

  if apartment_ids.is_empty() {
    fail calls.invalid("Choose the apartments that were treated.")
  }

  if at is none and not is_just_now {
    check_none_overdue(staff, db, apartment_ids, db.building.day_of(tx.now))
    check_none_seen_today(staff, db, apartment_ids, tx.now)
  }

  treatment = Treatment {
    methods: Method.all.filter(method => methods.has(method)),
    note,
    at: new_entries.time_of(at, tx.now),
    author_id: tx.user_id,
    entered_at: tx.now,
  }

  treat_all(staff, edit db, apartment_ids, treatment, db.building.day_of(treatment.at))
}

// The work may have been done on the booked day, and dating it now would hide the sightings since.
// The form asks too, but it may not have heard that the day is over.
fn check_none_overdue(staff: Staff, db: State, ids: [Text], today: time.Date) {
  claim succeeds == every id in ids { not facts.is_overdue(db, id, today) }

  for id in Set.of(ids) {
    if is_overdue(staff, db, id, today) {
      fail calls.invalid("This booking is overdue, so say when it was done.")
    }
  }
}

fn is_overdue(staff: Staff, db: State, id: Str, today: time.Date) -> Bool {
  claim result == facts.is_overdue(db, id, today)

  if not db.bookings.has(id) { return false }
  last_treated_on =
    Log(db, access.staff_reader(staff, id)).last_treated_on(db, id, db.building.zone())
  logs.open_booking(db, id, last_treated_on) is some(booked) and booked < today
}

// The work may have been done before the sighting. The form asks too, but it may not have heard of
// the sighting yet.
fn check_none_seen_today(staff: Staff, db: State, ids: [Text], now: Moment) {
  claim succeeds == every id in ids { not facts.was_seen_today(db, id, now) }

  local = db.building.zone()
  for id in Set.of(ids) {
    if Log(db, access.staff_reader(staff, id)).seen_today(db, id, local, now) is not none {
      fail calls.invalid("Cockroaches were seen today, so say when it was done.")
    }
  }
}

fn treat_all(staff: Staff, edit db: State, ids: [Text], treatment: Treatment, day: time.Date) {
  proved require facts.day_of(db, treatment.at) == day
  claim succeeds == every id in ids { may_treat(old db, id, day) }
  claim if succeeds { has_treated(old db, db, ids, treatment) }
  claim if succeeds {
    every key: state.LogKey {
      identical(db.treatments.row(key), (old db).treatments.row(key))
        or (identical(db.treatments.row(key), some(Private(key.0, treatment)))
          and facts.is_only_treatment_on(db, key, day))
    }
  }

  claim identical(db, State { ..old db, treatments: db.treatments })

  distinct = Set.of(ids)
  for id in distinct {
    invariant every other: Text {
      if ids.has(other) and not _rest.has(other) {
        may_treat(old db, other, day) and is_treated(old db, db, other, treatment)
      } else {
        facts.agree_on(old db, db, other)
      }
    }

    treat(staff, edit db, id, treatment, day)
  }
}

fn treat(staff: Staff, edit db: State, id: Str, treatment: Treatment, day: time.Date) {
  claim succeeds == may_treat(old db, id, day)
  claim if succeeds { is_treated(old db, db, id, treatment) }
  claim every other: Text { other == id or facts.agree_on(old db, db, other) }
  claim identical(db, State { ..old db, treatments: db.treatments })

  check_first_that_day(staff, db, id, day)
  db.treatments.insert(new_entries.next_key(db.treatments, id), Private(id, treatment))
}

// If a second person recorded the same visit later on, that would hide any sighting in between.
fn check_first_that_day(staff: Staff, db: State, apartment_id: Str, day: time.Date) {
  claim succeeds
    == (db.apartments.row(apartment_id) is not none and not was_treated_on(db, apartment_id, day))

  name = db.apartment(apartment_id).name
  log = Log(db, access.staff_reader(staff, apartment_id))
  zone = db.building.zone()
  if log.treatments.any((_, earlier) => zone.to_local(earlier.at).date == day) {
    fail calls.invalid("Apartment {name} already has a treatment recorded for that day.")
  }
}

// For one that was recorded by mistake. The sightings and the booking that it had ended count
// again.
export mutation remove(staff: Staff, edit db: State, seen: Seen<Stamp>) {
  spec key = (seen.value.apartment_id, seen.value.number)
  claim succeeds
    == (facts.saved(old db.treatments, key.0, key.1)?.entered_at == seen.value.entered_at)
  claim if succeeds {
    db.treatments.row(key) is none and db.treatments.differs_only_at(old db.treatments, key)
  }

  Stamp { apartment_id, number, .. } = seen.value
  treatment = logs.entry(db.treatments, access.staff_reader(staff, apartment_id), number)
    else fail calls.not_found("That treatment has been removed.")
  seen.check_unchanged(Stamp { apartment_id, number, entered_at: treatment.entered_at })
  db.treatments.remove((apartment_id, number))
}

spec fn may_treat(db: State, id: Str, day: time.Date) -> Bool {
  db.apartments.row(id) is not none and not was_treated_on(db, id, day)
}

spec fn has_treated(before: State, after: State, ids: [Text], treatment: Treatment) -> Bool {
  every id: Text {
    if ids.has(id) {
      is_treated(before, after, id, treatment)
    } else {
      facts.agree_on(before, after, id)
    }
  }
}

// The apartment has gained just this treatment.
spec fn is_treated(before: State, after: State, id: Str, treatment: Treatment) -> Bool {
  any added: Int {
    before.treatments.row((id, added)) is none
      and identical(after.treatments.row((id, added)), some(Private(id, treatment)))
      and every number: Int {
        number == added
          or identical(after.treatments.row((id, number)), before.treatments.row((id, number)))
      }
  }
}
