// Reads what has happened in one apartment. That takes a Reader, which only access.stet gives out.
part lemmas/logs

import time
import zone { Zone }
import server/private_rows { Private, Reader }
import server/store
import ./condition { History }
import ./facts { saved }
import ./state { FailedTry, LogKey, Report, Room, State, Treatment }

// Each entry is under its number.
pub data Log {
  reports: Map<Int, Report>,
  treatments: Map<Int, Treatment>,
  failed_tries: Map<Int, FailedTry>,
}

pub fn Log.new(db: State, reader: Reader) -> Log {
  claim result.is_of(db, reader.owner)
  claim is_in_order(result.reports) and is_in_order(result.treatments)
  claim is_in_order(result.failed_tries)

  Log {
    reports: entries(db.reports, reader),
    treatments: entries(db.treatments, reader),
    failed_tries: entries(db.failed_tries, reader),
  }
}

// Whether this has all of that apartment's saved entries, and no others.
pub spec fn Log.is_of(self, db: State, id: Str) -> Bool {
  every number: Int {
    identical(@reports.get(number), saved(db.reports, id, number))
      and identical(@treatments.get(number), saved(db.treatments, id, number))
      and identical(@failed_tries.get(number), saved(db.failed_tries, id, number))
  }
}

pub fn Log.history(self) -> History {
  claim every at: Moment {
    result.sightings.has(at) == any _, it in @reports { it.finding is :cockroaches and it.at == at }
  }

  claim every at: Moment {
    result.checks.has(at) == any _, it in @reports { it.finding is :none_found and it.at == at }
  }

  claim every at: Moment {
    result.treatments.has(at) == any _, it in @treatments { it.at == at }
  }

  var history = History { treatments: @treatments.map((_, treatment) => treatment.at) }
  for _, report in @reports {
    match report.finding {
      :cockroaches => history.sightings.push(report.at)
      :none_found => history.checks.push(report.at)
    }
  }

  history
}

pub fn Log.last_treated_on(self, db: State, id: Str, local: Zone) -> time.Date? {
  proved require @is_of(db, id) and facts.is_zone_of(db, local)
  claim facts.was_last_treated_on(db, id, result)

  @treatments.map((_, it) => local.to_local(it.at).date).max()
}

// The latest of today's sightings that still count.
pub fn Log.seen_today(self, db: State, id: Str, local: Zone, now: Moment) -> Moment? {
  proved require @is_of(db, id) and facts.is_zone_of(db, local)
  claim facts.is_seen_today(db, id, now, result)

  proof condition_follows_rows(self, db, id, now)
  today = local.to_local(now).date
  @history().open_sightings(now).filter(seen => local.to_local(seen).date == today).max()
}

// A booking is hidden and not removed, so that it's back if the treatment was a mistake.
pub fn open_booking(db: State, id: Str, last_treated_on: time.Date?) -> time.Date? {
  proved require facts.was_last_treated_on(db, id, last_treated_on)
  claim result == facts.open_booking(db, id)

  booked = try db.bookings.get(id)
  if last_treated_on is some(day) and day >= booked { none } else { booked }
}

pub fn Log.rooms_seen_since(self, earliest: Moment) -> List<Room> {
  Room.all.filter(room => @reports.any((_, report) => {
    report.finding is :cockroaches and report.at >= earliest and report.rooms.has(room)
  }))
}

// Of two at one moment, this is the one that was entered last.
pub fn Log.latest_try(self) -> FailedTry? {
  claim (result is none) == (@failed_tries.size == 0)
  claim result is none or any number, it in @failed_tries {
    identical(result, some(it)) and every other, rival in @failed_tries {
      rival.at < it.at or (rival.at == it.at and other <= number)
    }
  }

  @failed_tries[try @failed_tries.keys().max_by(number => (@failed_tries[number].at, number))]
}

// Of two at one moment, this is the one that was entered last.
pub fn Log.latest_sighting(self) -> Report? {
  claim (result is none) == every _, it in @reports { it.finding is :none_found }
  claim result is none or any number, it in @reports {
    identical(result, some(it)) and it.finding is :cockroaches and every other, rival in @reports {
      rival.finding is :none_found or rival.at < it.at or (rival.at == it.at and other <= number)
    }
  }

  sightings = @reports.keys().filter(number => @reports[number].finding is :cockroaches)
  @reports[try sightings.max_by(number => (@reports[number].at, number))]
}

pub fn entry<T: store.Row + Copy + Owned>(
  rows: store.Table<LogKey, Private<T>>,
  reader: Reader,
  number: Int,
) -> T? {
  claim identical(result, saved(rows, reader.owner, number))

  stored = try rows.get((reader.owner, number))
  copy try stored.read(reader)
}

fn entries<T: store.Row + Copy + Owned>(
  rows: store.Table<LogKey, Private<T>>,
  reader: Reader,
) -> Map<Int, T> {
  claim every number: Int {
    identical(result.get(number), saved(rows, reader.owner, number))
  }

  claim is_in_order(result)

  var found = Map<Int, T>()
  for row in rows.all().under(reader.owner) {
    invariant every number: Int {
      is_done = _rest.rows_left().get((reader.owner, number)) is none
      identical(found.get(number), if is_done { saved(rows, reader.owner, number) } else { none })
    }

    invariant is_in_order(found)

    invariant every done, _ in found {
      every number: Int {
        _rest.rows_left().get((reader.owner, number)) is none or done < number
      }
    }

    stored = row.value()
    found[row.key().1] = stored.read(reader) else panic("a row is kept under its owner's id")
  }

  found
}

pub spec fn is_in_order<T: Copy + Owned>(numbered: Map<Int, T>) -> Bool {
  every j in 0..numbered.size {
    every i in 0..j { numbered.keys()[i] < numbered.keys()[j] }
  }
}
