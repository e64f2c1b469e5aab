// Reporting cockroaches, or a check that found none.
import calls { Seen }
import server/backend { Tx, User }
import server/private_rows { Private }
import ./access
import ./logs
import ./state { Report, State }
import ./timeline { Stamp }

pub type Finding = state.Finding
pub type Note = state.Note
pub type Room = state.Room

// The page names the apartment, so a tenant who has just been moved can't report for the wrong one.
export mutation add(
  user: User,
  edit db: State,
  edit tx: Tx,
  apartment_id: Text,
  finding: Finding,
  rooms: List<Room> = [],
  note: Note = "",
  at: Moment? = none,
) {
  _ = access.reader(db, user, apartment_id)
  report = Report {
    finding,
    rooms: Room.all.filter(room => rooms.has(room)),
    note,
    at: logs.time_of(at, tx.now),
    author_id: user.id,
    entered_at: tx.now,
  }

  db.reports.insert(logs.next_key(db.reports, apartment_id), Private(apartment_id, report))
}

export mutation take_back(user: User, edit db: State, edit tx: Tx, seen: Seen<Stamp>) {
  Stamp { apartment_id, number, .. } = seen.value
  report = logs.entry(db.reports, access.reader(db, user, apartment_id), number)
    else fail calls.not_found("That report has been taken back.")
  seen.check_unchanged(Stamp { apartment_id, number, entered_at: report.entered_at })
  if access.take_back_refusal(user, report, tx.now) is some(reason) { fail calls.forbidden(reason) }
  db.reports.remove((apartment_id, number))
}
