// Proves that a tenant can't learn what has happened in any other apartment. Nothing calls this
// code.
import calls { Seen }
import server/backend { Now, Tx, User }
import server/private_rows
import ./account
import ./facts { agree_on }
import ./logs { Log }
import ./reports { Finding, Note, Room }
import ./roles { Role }
import ./state { State }
import ./timeline { Stamp }

// Whether two states differ only in the entries and bookings of apartments that `user` doesn't live
// in. Those may differ in any way.
spec fn look_alike(a: State, b: State, user: User) -> Bool {
  user.role <= Role.tenant.rank()
    and identical(b, State {
      ..a,
      reports: b.reports,
      treatments: b.treatments,
      bookings: b.bookings,
      failed_tries: b.failed_tries,
    })
    and if a.homes.row(user.id) is some(home) { agree_on(a, b, home.apartment_id) } else { true }
}

type Outcome<T, E> = replied(T) | refused(E)

fn outcome<T, E>(call: fn() -> T fails E) -> Outcome<T, E> {
  :replied(call() catch refusal { return :refused(refusal) })
}

pub fn any_timeline_is_the_same(
  a: State,
  b: State,
  user: User,
  now: Now,
  asked_id: Text,
) -> ProofOnly<Bool> fails nothing {
  claim result

  proof logs_agree(a, b, asked_id)
  first = outcome(() => timeline.of(user, a, now, asked_id))
  second = outcome(() => timeline.of(user, b, now, asked_id))
  proof_only(if look_alike(a, b, user) { identical(first, second) })
}

pub fn own_timeline_is_the_same(a: State, b: State, user: User, now: Now) -> ProofOnly<Bool>
    fails nothing {
  claim result

  proof logs_agree(a, b, a.homes.row(user.id)?.apartment_id else "")
  first = outcome(() => timeline.mine(user, a, now))
  second = outcome(() => timeline.mine(user, b, now))
  proof_only(if look_alike(a, b, user) { identical(first, second) })
}

pub fn own_account_is_the_same(a: State, b: State, user: User) -> ProofOnly<Bool> fails nothing {
  claim result

  first = outcome(() => account.me(user, a))
  second = outcome(() => account.me(user, b))
  proof_only(if look_alike(a, b, user) { identical(first, second) })
}

// After a mutation the states still look alike, so no series of calls can tell them apart either.
pub fn reporting_is_the_same(
  edit a: State,
  edit b: State,
  user: User,
  edit tx: Tx,
  apartment_id: Text,
  finding: Finding,
  rooms: List<Room>,
  note: Note,
  at: Moment?,
) -> ProofOnly<Bool> fails nothing {
  claim result

  proof logs_agree(a, b, apartment_id)
  spec looked_alike = look_alike(a, b, user)
  first = outcome(() => reports.add(user, edit a, edit tx, apartment_id, finding, rooms, note, at))
  second = outcome(() => reports.add(user, edit b, edit tx, apartment_id, finding, rooms, note, at))
  proof_only(if looked_alike { identical(first, second) and look_alike(a, b, user) })
}

pub fn taking_back_is_the_same(
  edit a: State,
  edit b: State,
  user: User,
  edit tx: Tx,
  seen: Seen<Stamp>,
) -> ProofOnly<Bool> fails nothing {
  claim result

  spec looked_alike = look_alike(a, b, user)
  first = outcome(() => reports.take_back(user, edit a, edit tx, seen))
  second = outcome(() => reports.take_back(user, edit b, edit tx, seen))
  proof_only(if looked_alike { identical(first, second) and look_alike(a, b, user) })
}

proof fn logs_agree(a: State, b: State, id: Str) {
  claim if Log(a, private_rows.read_as(id)) returns first {
    if Log(b, private_rows.read_as(id)) returns second {
      if agree_on(a, b, id) { identical(first, second) }
    }
  }

  if Log(a, private_rows.read_as(id)) returns first
      and Log(b, private_rows.read_as(id)) returns second
      and agree_on(a, b, id) {
    maps_agree(first.reports, second.reports)
    maps_agree(first.treatments, second.treatments)
    maps_agree(first.failed_tries, second.failed_tries)
  }
}

proof fn maps_agree<T: Copy + Owned>(a: Map<Int, T>, b: Map<Int, T>) {
  require logs.is_in_order(a) and logs.is_in_order(b)
  require every number: Int { identical(a.get(number), b.get(number)) }
  claim identical(a, b)

  maps_go_by_entries()
  same_members_sorted(a.keys(), b.keys(), (x, y) => x < y)
}
