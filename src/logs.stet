// Reads what has happened in one apartment. That takes a Reader, which only access.stet gives out.
import calls
import server/private_rows { Private, Reader }
import server/store
import ./condition { History }
import ./state { LogKey, Report, Room, State, Treatment }

// Each entry is under its number.
pub data Log { reports: Map<Int, Report>, treatments: Map<Int, Treatment> }

pub fn Log.new(db: State, reader: Reader) -> Log {
  Log { reports: entries(db.reports, reader), treatments: entries(db.treatments, reader) }
}

pub fn Log.history(self) -> History {
  var history = History { treatments: @treatments.map((_, treatment) => treatment.at) }
  for _, report in @reports {
    match report.finding {
      :cockroaches => history.sightings.push(report.at)
      :none_found => history.checks.push(report.at)
    }
  }

  history
}

pub fn Log.rooms_seen_since(self, earliest: Moment) -> List<Room> {
  Room.all.filter(room => @reports.any((_, report) => {
    report.finding is :cockroaches and report.at >= earliest and report.rooms.has(room)
  }))
}

pub fn entry<T: store.Row + Copy + Owned>(
  rows: store.Table<LogKey, Private<T>>,
  reader: Reader,
  number: Int,
) -> T? {
  stored = try rows.get((reader.owner, number))
  copy try stored.read(reader)
}

fn entries<T: store.Row + Copy + Owned>(
  rows: store.Table<LogKey, Private<T>>,
  reader: Reader,
) -> Map<Int, T> {
  var found = Map<Int, T>()
  for row in rows.all().under(reader.owner) {
    stored = row.value()
    found[row.key().1] = stored.read(reader) else panic("a row is kept under its owner's id")
  }

  found
}

// Each apartment numbers its own entries. An id from `tx.new_id()` starts with a counter, from
// which a tenant could tell how often the neighbors report.
pub fn next_key<T: store.Row + Copy + Owned>(
  rows: store.Table<LogKey, Private<T>>,
  apartment_id: Str,
) -> LogKey {
  latest = rows.all().under(apartment_id).reversed().limit(1).keys().first()?.1 else 0
  (apartment_id, latest + 1)
}

const one_year = 24h * 365

// Returns when an entry happened. With no time given, that's now.
pub fn time_of(given: Moment?, now: Moment) -> Moment {
  claim if succeeds { result <= now and result == (given else now) }

  at = given else return now
  if at > now {
    fail calls.invalid("That time hasn't come yet.", field: "at")
  }

  if now - at > one_year {
    fail calls.invalid("That's over a year ago. Check the date.", field: "at")
  }

  at
}
