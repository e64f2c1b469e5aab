// Gives a new report, treatment or failed try its number and its time.
import calls
import server/private_rows { Private }
import server/store
import ./facts
import ./state { LogKey }

// Each apartment numbers its own entries. An id from `tx.new_id()` starts with a counter, from
// which a tenant could tell how often the neighbors report.
pub fn next_key<T: store.Row + Copy + Owned>(
  rows: store.Table<LogKey, Private<T>>,
  apartment_id: Str,
) -> LogKey {
  claim result.0 == apartment_id
  claim every number: Int {
    rows.row((apartment_id, number)) is none or number < result.1
  }

  claim rows.row((apartment_id, result.1 - 1)) is not none
    or (result.1 == 1 and every number: Int { rows.row((apartment_id, number)) is none })

  latest = rows.all().under(apartment_id).reversed().limit(1).keys().first()?.1 else 0
  (apartment_id, latest + 1)
}

const one_year = 24h * 365

// Returns when an entry happened. With no time given, that's now.
pub fn time_of(given: Moment?, now: Moment) -> Moment {
  claim succeeds == facts.is_in_last_year(given else now, now)
  claim if succeeds { result <= now and result == (given else now) }

  at = given else return now
  if at > now {
    fail calls.invalid("That time hasn't come yet.", field: "at")
  }

  if now - at > one_year {
    fail calls.invalid("That's over a year ago. Check the date.", field: "at")
  }

  at
}
