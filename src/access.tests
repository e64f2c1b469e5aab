import calls { Edit, Seen }
import server/access_test { Customer }
import server/scenarios { TestClient, anonymous }
import server/two_worlds
import ../share/places { Place }
import ./account { joined, signed_in }
import ./apartments { Apartment, Details }
import ./bookings { Slot, march }
import ./house { House }
import ./main { play }
import ./people { invited }
import ./reports
import ./timeline { Stamp }

// This fails if a user can see or change what's another's, or use what's only for staff. It finds
// each export by itself.
test "each route keeps users apart" with scenarios {
  set_time_limit(5m)
  access_test.run(play, set_up_users, [
    :shared("/_calls/account/join"),
    :shared("/_calls/reset/*"),
  ])
}

// The test above lets a `:shared` route send anything. This one plays a scene twice, changing only
// a secret, and fails if any route then sends an outsider something different.
test "only a manager can tell what a tenant's email address is" with scenarios {
  set_time_limit(5m)
  two_worlds.run(play, worlds => {
    (manager, (bo, _)) = (signed_in("manager"), invited("bo"))
    _ = worlds.secretly_either(
      owner: manager,
      outsiders: [bo, anonymous()],
      () => manager.post_call(Server.people.invite("Ann", "ann@example.com", :tenant)),
      () => manager.post_call(Server.people.invite("Ann", "amy@example.com", :tenant)),
    )

    try_guarded_writes(bo, "any-id")
  })
}

// Ann lives between the two apartments, so each secret changes the visit that she's in.
test "a tenant can't tell what the neighbors have reported, or who else was treated"
    with scenarios {
  set_time_limit(5m)
  two_worlds.run(play, worlds => {
    house = House(1, 3)
    (ann, bo) = (house.tenant("ann", "102"), house.tenant("bo", "101"))
    outsiders = [copy ann, joined("mal"), anonymous()]
    _ = worlds.secretly(owner: bo, outsiders: outsiders, () => {
      house.treat(["103"], days_ago: 2)
      bo.post_call(Server.reports.add(house.id("101"), :cockroaches, [:kitchen], "Dozens"))
    })

    house.treat(["101", "102"])
    ann.send(Server.reports.add(house.id("102"), :none_found))
    own = copy (ann.send(Server.timeline.mine()) else panic("she has a home")).entries[0].stamp
    guess = Stamp { ..own, apartment_id: house.id("101") }
    expect ann.send(Server.reports.take_back(Seen.of(guess))) fails e and e.kind is :not_found
    ann.send(Server.reports.take_back(Seen.of(own)))
    try_guarded_writes(ann, house.id("101"))
  })
}

// two_worlds can't make up the arguments for these by itself.
fn try_guarded_writes(tenant: TestClient, apartment_id: Str) {
  details = Details { name: "101", place: Place { floor: 1, position: 1 } }
  update = Server.apartments.update(apartment_id, Edit.of(details, details))
  expect tenant.send(update) fails e and e.kind is :forbidden
  booking = Server.bookings.book(Seen.of([Slot { apartment_id, day: none }]), march(4))
  expect tenant.send(booking) fails e and e.kind is :forbidden
}

const only_for_staff = "/_calls/bookings/* /_calls/spread/* /_calls/survey/* /_calls/treatments/*"
const only_for_managers = "/_calls/people/* /_calls/apartments/* /_calls/building/*"

// This is called for each of two users, on one server. If the test can't make an export work, it
// prints a line to add here, and a release waits for that.
fn set_up_users(name: Str) -> Customer {
  (signed_out, manager) = (joined("old-{name}"), signed_in("manager"))
  position = if name == access_test.names[0] { 1 } else { 2 }
  home = add_apartment(manager, name, 1, position).id
  (user, _) = invited(name, home: home)
  user.send(Server.reports.add(home, :cockroaches, [:kitchen], "Seen by {name}"))
  expect signed_out.post("/_calls/sign_out", "").status() == 204
  ((worker, _), (leaver, leaver_id)) =
    (invited("worker-{name}", :maintenance), invited("left-{name}", home: home))
  leaver.send(Server.reports.add(home, :none_found, [:kitchen], "Checked by left-{name}"))
  spare = add_apartment(manager, "{name}-2", 2, position)
  manager.send(Server.apartments.remove(Seen.of(spare)))
  Customer {
    people: [user],
    staff: [copy manager, copy worker],  // They may see every user's data.
    staff_only: [only_for_managers, only_for_staff],
    refused: [(signed_out, "/_calls/account/me"), (worker, only_for_managers)],
    leavers: [(leaver, manager.new_call(Server.people.set_disabled(leaver_id, true)))],
  }
}

fn add_apartment(manager: TestClient, name: Str, floor: Int, position: Int) -> Apartment {
  manager.send(Server.apartments.add(Details { name, place: Place { floor, position } }))
  listed = manager.send(Server.apartments.list())
  listed.first_where(it => it.details.name == name) else panic("it has just been added")
}
