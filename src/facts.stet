// What the saved rows say, in the words of the brief. The claims in other files are stated in these
// terms. Nothing here is compiled, and nothing here calls the code that it judges.
import time
import tzdata
import zone { Zone }
import server/backend { User }
import server/private_rows { Private }
import server/store
import ../share/places { Place }
import ./condition { Condition }
import ./lone_treatments { Treated }
import ./roles { Role }
import ./state { FailedTry, Finding, LogKey, Report, State }

// An apartment's report, treatment or failed try with that number.
pub spec fn saved<T: store.Row + Copy + Owned>(
  rows: store.Table<LogKey, Private<T>>,
  id: Str,
  number: Int,
) -> T? {
  stored = try rows.row((id, number))
  stored.read(private_rows.read_as(id))
}

pub spec fn was_reported(db: State, id: Str, finding: Finding, at: Moment) -> Bool {
  opaque

  any number: Int {
    saved(db.reports, id, number) is some(report) and report.finding == finding and report.at == at
  }
}

pub spec fn was_treated(db: State, id: Str, at: Moment) -> Bool {
  opaque

  any number: Int {
    saved(db.treatments, id, number) is some(treatment) and treatment.at == at
  }
}

// Whether such a report is from the last thirty days, and came after every treatment.
pub spec fn still_counts(db: State, id: Str, finding: Finding, at: Moment, now: Moment) -> Bool {
  was_reported(db, id, finding, at) and now - at <= 720h and every done: Moment {
    if was_treated(db, id, done) { done < at }
  }
}

pub spec fn is_affected(db: State, id: Str, now: Moment) -> Bool {
  any seen: Moment { still_counts(db, id, :cockroaches, seen, now) }
}

// Whether that's a sighting which still counts, and is dated today by the building's day.
pub spec fn counts_from_today(db: State, id: Str, seen: Moment, now: Moment) -> Bool {
  still_counts(db, id, :cockroaches, seen, now) and day_of(db, seen) == day_of(db, now)
}

// Whether `shown` is the latest of today's sightings that still count, or none if there are none.
pub spec fn is_seen_today(db: State, id: Str, now: Moment, shown: Moment?) -> Bool {
  opaque

  latest = shown else return not was_seen_today(db, id, now)
  counts_from_today(db, id, latest, now) and every seen: Moment {
    if counts_from_today(db, id, seen, now) { seen <= latest }
  }
}

pub spec fn was_seen_today(db: State, id: Str, now: Moment) -> Bool {
  any seen: Moment { counts_from_today(db, id, seen, now) }
}

pub spec fn are_open_sightings(db: State, id: Str, now: Moment, times: [Moment]) -> Bool {
  every at: Moment { times.has(at) == still_counts(db, id, :cockroaches, at, now) }
}

// Whether `shown` is the apartment's condition. Only one condition fits.
pub spec fn is_in_condition(db: State, id: Str, now: Moment, shown: Condition) -> Bool {
  is_checked = any checked: Moment { still_counts(db, id, :none_found, checked, now) }
  is_quiet = not is_affected(db, id, now) and not is_checked
  match shown {
    :sighted(at) => is_latest_report(db, id, :cockroaches, at, now)
    :none_found(at) =>
      not is_affected(db, id, now) and is_latest_report(db, id, :none_found, at, now)
    :treated(at) => is_quiet
      and was_treated(db, id, at)
      and now - at <= 720h
      and every done: Moment {
        if was_treated(db, id, done) { done <= at }
      }
    :unknown => is_quiet and every done: Moment {
      if was_treated(db, id, done) { now - done > 720h }
    }
  }
}

spec fn is_latest_report(db: State, id: Str, finding: Finding, at: Moment, now: Moment) -> Bool {
  still_counts(db, id, finding, at, now) and every other: Moment {
    if was_reported(db, id, finding, other) { other <= at }
  }
}

// Whether that's the apartment's latest sighting. Of two at one moment, it's the one entered last.
pub spec fn is_latest_sighting(db: State, id: Str, it: Report) -> Bool {
  it.finding is :cockroaches and any number: Int {
    identical(saved(db.reports, id, number), some(it)) and every other: Int {
      if saved(db.reports, id, other) is some(rival) and rival.finding is :cockroaches {
        rival.at < it.at or (rival.at == it.at and other <= number)
      }
    }
  }
}

pub spec fn is_latest_try(db: State, id: Str, it: FailedTry) -> Bool {
  any number: Int {
    identical(saved(db.failed_tries, id, number), some(it)) and every other: Int {
      if saved(db.failed_tries, id, other) is some(rival) {
        rival.at < it.at or (rival.at == it.at and other <= number)
      }
    }
  }
}

pub spec fn is_apartment(db: State, id: Str, name: Str, place: Place) -> Bool {
  db.apartments.row(id) is some(it) and it.name == name and it.place == place
}

// Whether the two share a wall, a floor or a ceiling.
pub spec fn adjoin(a: Place, b: Place) -> Bool {
  (a.floor - b.floor).abs() + (a.position - b.position).abs() == 1
}

pub spec fn are_neighbors(db: State, id: Str, other_id: Str) -> Bool {
  opaque

  db.apartments.row(id) is some(own)
    and db.apartments.row(other_id) is some(other)
    and adjoin(own.place, other.place)
}

// The date of a moment, in the time zone that the building has now.
pub spec fn day_of(db: State, at: Moment) -> time.Date? {
  opaque

  tzdata.load(db.building.time_zone)?.to_local(at).date
}

pub spec fn is_zone_of(db: State, local: Zone) -> Bool {
  every at: Moment { day_of(db, at) == local.to_local(at).date }
}

pub spec fn treatment_day(db: State, id: Str, number: Int) -> time.Date? {
  day_of(db, (try saved(db.treatments, id, number)).at)
}

pub spec fn was_treated_on(db: State, id: Str, day: time.Date) -> Bool {
  opaque

  any number: Int { treatment_day(db, id, number) == day }
}

// Whether `last` is the latest day on which the apartment was treated, or none if it never was.
pub spec fn was_last_treated_on(db: State, id: Str, last: time.Date?) -> Bool {
  latest = last else return every day: time.Date { not was_treated_on(db, id, day) }
  was_treated_on(db, id, latest) and every day: time.Date {
    if was_treated_on(db, id, day) { day <= latest }
  }
}

// The day that the apartment is still waiting for. A treatment on that day or a later one ends it.
pub spec fn open_booking(db: State, id: Str) -> time.Date? {
  booked = try db.bookings.row(id)
  is_done = any day: time.Date { was_treated_on(db, id, day) and day >= booked }
  if is_done { none } else { booked }
}

pub spec fn is_overdue(db: State, id: Str, today: time.Date) -> Bool {
  open_booking(db, id) is some(booked) and booked < today
}

// Whether no other treatment of the same apartment is on that day.
pub spec fn is_only_treatment_on(db: State, key: LogKey, day: time.Date) -> Bool {
  every number: Int { number == key.1 or treatment_day(db, key.0, number) != day }
}

// Whether none of the apartment's neighbors was treated that day.
pub spec fn was_alone(db: State, id: Str, day: time.Date) -> Bool {
  every other: Text {
    not (are_neighbors(db, id, other) and was_treated_on(db, other, day))
  }
}

// Whether cockroaches were seen next door, within thirty days of this apartment's lone treatment
// and before its next one.
pub spec fn has_spread(db: State, id: Str, lone: Treated, next_door: Str, seen: Moment) -> Bool {
  are_neighbors(db, id, next_door)
    and was_alone(db, id, lone.day)
    and was_reported(db, next_door, :cockroaches, seen)
    and 0s < seen - lone.at <= 720h
    and every done: Moment {
      if was_treated(db, id, done) { done <= lone.at or seen <= done }
    }
}

pub spec fn has_treatment(db: State, id: Str, treated: Treated) -> Bool {
  opaque

  any number: Int {
    saved(db.treatments, id, number) is some(it)
      and it.at == treated.at
      and day_of(db, it.at) == treated.day
  }
}

// Whether cockroaches were seen there in the thirty days up to `at`.
pub spec fn was_seen_before(db: State, id: Str, at: Moment) -> Bool {
  any seen: Moment {
    was_reported(db, id, :cockroaches, seen) and 0s <= at - seen <= 720h
  }
}

// Whether the apartment was treated at that moment, and would otherwise have been affected.
pub spec fn answers_sighting(db: State, id: Str, done: Moment) -> Bool {
  opaque

  was_treated(db, id, done) and any seen: Moment {
    was_reported(db, id, :cockroaches, seen) and 0s <= done - seen <= 720h and every other: Moment {
      if was_treated(db, id, other) { other < seen or other >= done }
    }
  }
}

// Whether the apartment is still missed, after the treatment that `next_door` had at that moment.
pub spec fn is_missed_after(db: State, id: Str, next_door: Str, done: Moment) -> Bool {
  are_neighbors(db, id, next_door)
    and answers_sighting(db, next_door, done)
    and day_of(db, done) is some(day)
    and not has_ended_miss(db, id, day)
}

// Whether it was treated on that day or later, or a check found none 14 or more days after it.
pub spec fn has_ended_miss(db: State, id: Str, missed_on: time.Date) -> Bool {
  opaque

  any at: Moment {
    day_of(db, at) is some(day)
      and ((was_treated(db, id, at) and day >= missed_on)
        or (was_reported(db, id, :none_found, at) and time.days_between(missed_on, day) >= 14))
  }
}

// Whether a treatment opened a follow-up that no check has closed.
pub spec fn has_follow_up(db: State, id: Str) -> Bool {
  any opened: Moment {
    answers_sighting(db, id, opened) and not any checked: Moment {
      was_reported(db, id, :none_found, checked) and checked > opened and was_due(db, id, checked)
    }
  }
}

// Whether that's 14 or more days after the day of the latest treatment before it.
pub spec fn was_due(db: State, id: Str, checked: Moment) -> Bool {
  opaque

  any done: Moment {
    was_treated(db, id, done)
      and done < checked
      and (every other: Moment {
        if was_treated(db, id, other) { other <= done or other >= checked }
      })
      and day_of(db, done) is some(first)
      and day_of(db, checked) is some(last)
      and time.days_between(first, last) >= 14
  }
}

// Whether `shown` is the day that the apartment's follow-up is due, or none if it has none to list.
pub spec fn is_follow_up(db: State, id: Str, now: Moment, shown: time.Date?) -> Bool {
  opaque

  is_listed = has_follow_up(db, id) and not is_affected(db, id, now)
  due = shown else return not is_listed
  is_listed and any done: Moment {
    was_treated(db, id, done)
      and (every other: Moment {
        if was_treated(db, id, other) { other <= done }
      })
      and day_of(db, done) is some(day)
      and time.days_between(day, due) == 14
  }
}

// Staff may open any apartment in the building, and a tenant only the one that they live in.
pub spec fn may_open(db: State, user: User, id: Str) -> Bool {
  lives_there = db.homes.row(user.id) is some(home) and home.apartment_id == id
  db.apartments.row(id) is not none and (lives_there or user.role > Role.tenant.rank())
}

// Who gets an entry's name and note, and a try's reason: staff, its author, and those who had moved
// in both when it happened and when it was entered.
pub spec fn may_read_words(
  db: State,
  user: User,
  author_id: Str,
  at: Moment,
  entered_at: Moment,
) -> Bool {
  had_moved_in =
    db.homes.row(user.id) is some(home) and home.since <= at and home.since <= entered_at
  user.role > Role.tenant.rank() or author_id == user.id or had_moved_in
}

// Whether the apartment has the same entries and booking in both.
pub spec fn agree_on(a: State, b: State, id: Str) -> Bool {
  identical(a.bookings.row(id), b.bookings.row(id)) and every number: Int {
    identical(a.reports.row((id, number)), b.reports.row((id, number)))
      and identical(a.treatments.row((id, number)), b.treatments.row((id, number)))
      and identical(a.failed_tries.row((id, number)), b.failed_tries.row((id, number)))
  }
}

pub spec fn is_in_last_year(at: Moment, now: Moment) -> Bool { 0s <= now - at <= 8760h }
