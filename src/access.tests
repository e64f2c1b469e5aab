import server/access_test { Customer }
import server/scenarios { TestClient, anonymous }
import server/two_worlds
import ./account { joined, signed_in }
import ../share/places { Place }
import ./apartments { Apartment, Details }
import ./main { play }
import ./people { invited }
import ./reports

// This fails if a user can see or change what's another's, or use what's only for staff. It finds
// each export by itself.
test "each route keeps users apart" with scenarios {
  set_time_limit(5m)
  access_test.run(play, set_up_users, [
    :shared("/_calls/account/join"),
    :shared("/_calls/reset/*"),
  ])
}

// The test above lets a `:shared` route send anything. This one plays a scene twice, changing only
// a secret, and fails if any route then sends an outsider something different.
test "only a manager can tell what a tenant's email address is" with scenarios {
  set_time_limit(5m)
  two_worlds.run(play, worlds => {
    (manager, (bo, _)) = (signed_in("manager"), invited("bo"))
    _ = worlds.secretly_either(
      owner: manager,
      outsiders: [bo, anonymous()],
      () => manager.post_call(Server.people.invite("Ann", "ann@example.com", :tenant)),
      () => manager.post_call(Server.people.invite("Ann", "amy@example.com", :tenant)),
    )
  })
}

const only_for_staff = "/_calls/bookings/* /_calls/spread/* /_calls/survey/* /_calls/treatments/*"
const only_for_managers = "/_calls/people/* /_calls/apartments/* /_calls/building/*"

// This is called for each of two users, on one server. If the test can't make an export work, it
// prints a line to add here, and a release waits for that.
fn set_up_users(name: Str) -> Customer {
  (signed_out, manager) = (joined("old-{name}"), signed_in("manager"))
  position = if name == access_test.names[0] { 1 } else { 2 }
  home = add_apartment(manager, name, 1, position).id
  spare = add_apartment(manager, "{name}-2", 2, position)
  manager.send(Server.apartments.remove(calls.Seen.of(spare)))
  (user, _) = invited(name, home: home)
  user.send(Server.reports.add(home, :cockroaches, [:kitchen], "Seen by {name}"))
  expect signed_out.post("/_calls/sign_out", "").status() == 204
  ((worker, _), (leaver, leaver_id)) =
    (invited("worker-{name}", :maintenance), invited("left-{name}", home: home))
  Customer {
    people: [user],
    staff: [copy manager, copy worker],  // They may see every user's data.
    staff_only: [only_for_managers, only_for_staff],
    refused: [(signed_out, "/_calls/account/me"), (worker, only_for_managers)],
    leavers: [(leaver, manager.new_call(Server.people.set_disabled(leaver_id, true)))],
  }
}

fn add_apartment(manager: TestClient, name: Str, floor: Int, position: Int) -> Apartment {
  manager.send(Server.apartments.add(Details { name, place: Place { floor, position } }))
  listed = manager.send(Server.apartments.list())
  listed.first_where(it => it.details.name == name) else panic("it has just been added")
}
