// Who may see and do what. Queries and mutations ask these functions, and don't test the user
// themselves.
import calls
import server/backend { Staff, User }
import server/private_rows { Reader }
import ./facts
import ./roles { Role }
import ./state { Report, State }

pub fn check_manager(rank: Int) {
  claim succeeds == (rank >= Role.manager.rank())

  if rank < Role.manager.rank() { fail calls.forbidden("Only a manager can do that.") }
}

pub fn is_staff(user: User) -> Bool { user.role >= Role.maintenance.rank() }

// Gives the right to read what has happened in an apartment, and to report for it. A tenant gets
// the same refusal for any apartment but theirs, whether it exists or not.
pub fn reader(db: State, user: User, apartment_id: Str) -> Reader {
  claim succeeds == facts.may_open(db, user, apartment_id)
  claim if succeeds { result.owner == apartment_id }

  if not is_staff(user) and db.homes.get(user.id)?.apartment_id != apartment_id {
    fail calls.not_found("You can only see and report for your own apartment.")
  }

  _ = db.apartment(apartment_id)
  private_rows.read_as(apartment_id)
}

// Staff may read every apartment. Only the server can make a `Staff`, for a caller of that rank.
pub fn staff_reader(_staff: Staff, apartment_id: Str) -> Reader {
  private_rows.read_as(apartment_id)
}

// An apartment's history goes with it, but the names and notes from before a tenant's time don't.
// `at` is when the entry happened, which is never after it was entered.
pub fn may_read_words(db: State, user: User, author_id: Str, at: Moment) -> Bool {
  claim every entered_at: Moment {
    if at <= entered_at {
      result == facts.may_read_words(db, user, author_id, at, entered_at)
    }
  }

  if is_staff(user) or author_id == user.id { return true }
  db.homes.get(user.id) is some(home) and home.since <= at
}

// Anyone who lives in the apartment may pick up what's slipped under its door.
pub fn may_print_words(db: State, apartment_id: Str, author_id: Str, at: Moment) -> Bool {
  claim result == every user_id: Text {
    if db.homes.row(user_id) is some(home) and home.apartment_id == apartment_id {
      author_id == user_id or home.since <= at
    }
  }

  household = db.homes.all_with_key(it => it.apartment, apartment_id).to_list()
  household.all(((user_id, home)) => user_id == author_id or home.since <= at)
}

// Returns why `user` may not take back this report, or none if they may.
pub fn take_back_refusal(user: User, report: Report, now: Moment) -> Str? {
  claim (result is none) == (report.author_id == user.id and now - report.entered_at <= 24h)

  if report.author_id != user.id { return "Only the person who made a report can take it back." }
  if now - report.entered_at > 24h { return "A report can only be taken back for 24 hours." }
  none
}
