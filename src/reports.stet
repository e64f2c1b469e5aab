// Reporting cockroaches, or a check that found none.
import calls { Seen }
import server/backend { Tx, User }
import server/private_rows { Private }
import ./access
import ./facts
import ./logs { Log }
import ./new_entries
import ./state { Report, State }
import ./timeline { Stamp }

pub type Finding = state.Finding
pub type Note = state.Note
pub type Room = state.Room

const max_reports_a_day = 50

// The page names the apartment, so a tenant who has just been moved can't report for the wrong one.
export mutation add(
  user: User,
  edit db: State,
  edit tx: Tx,
  apartment_id: Text,
  finding: Finding,
  rooms: List<Room> = [],
  note: Note = "",
  at: Moment? = none,
) {
  spec when = at else (old tx).now
  spec made_today = Log(old db, private_rows.read_as(apartment_id)).reports.count((_, it) => {
    it.author_id == user.id and (old tx).now - it.entered_at < 24h
  })

  claim succeeds
    == (facts.may_open(old db, user, apartment_id)
      and facts.is_in_last_year(when, (old tx).now)
      and made_today < 50)

  // The apartment gains the report as it was entered, and no other report changes.
  claim if succeeds {
    any number: Int {
      (old db).reports.row((apartment_id, number)) is none
        and db.reports.differs_only_at(old db.reports, (apartment_id, number))
        and facts.saved(db.reports, apartment_id, number) is some(it)
        and (it.finding, it.at) == (finding, when)
        and it.note == note
        and every room in Room.all { it.rooms.has(room) == rooms.has(room) }
    }
  }

  check_no_flood(Log(db, access.reader(db, user, apartment_id)), user, tx.now)
  report = Report {
    finding,
    rooms: Room.all.filter(room => rooms.has(room)),
    note,
    at: new_entries.time_of(at, tx.now),
    author_id: user.id,
    entered_at: tx.now,
  }

  db.reports.insert(new_entries.next_key(db.reports, apartment_id), Private(apartment_id, report))
}

// Staff's screens read every report, so without a limit one tenant could put them out of use.
fn check_no_flood(log: Log, user: User, now: Moment) {
  made_today = log.reports.count((_, it) => it.author_id == user.id and now - it.entered_at < 24h)
  if made_today >= max_reports_a_day {
    fail calls.invalid(
      "You've made {max_reports_a_day} reports for this apartment in 24 hours. Try again tomorrow."
    )
  }
}

export mutation take_back(user: User, edit db: State, edit tx: Tx, seen: Seen<Stamp>) {
  spec key = (seen.value.apartment_id, seen.value.number)
  spec is_own_and_new = facts.saved(old db.reports, key.0, key.1) is some(it)
    and it.entered_at == seen.value.entered_at
    and it.author_id == user.id
    and (old tx).now - it.entered_at <= 24h
  claim succeeds == (facts.may_open(old db, user, key.0) and is_own_and_new)
  claim if succeeds {
    db.reports.row(key) is none and db.reports.differs_only_at(old db.reports, key)
  }

  Stamp { apartment_id, number, .. } = seen.value
  report = logs.entry(db.reports, access.reader(db, user, apartment_id), number)
    else fail calls.not_found("That report has been taken back.")
  seen.check_unchanged(Stamp { apartment_id, number, entered_at: report.entered_at })
  if access.take_back_refusal(user, report, tx.now) is some(reason) { fail calls.forbidden(reason) }
  db.reports.remove((apartment_id, number))
}
