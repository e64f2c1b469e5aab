import calls { Edit, Seen }
import server/access_test { Customer }
import server/scenarios { TestClient, anonymous, wait }
import server/two_worlds
import ../share/places { Place }
import ./account { signed_in }
import ./apartments { Apartment, Details }
import ./bookings { Slot }
import ./calendar { march, now }
import ./failed_tries
import ./house { House }
import ./main { play }
import ./people { Standing, invited, move_to }
import ./reports
import ./roles { Role }
import ./timeline { Stamp }
import ./treatments

// This fails if a user can see or change what's another's, or use what's only for staff. It finds
// each export by itself.
test "each route keeps users apart" with scenarios {
  set_time_limit(5m)
  access_test.run(play, set_up_users, [
    :shared("/_calls/account/join"),
    :shared("/_calls/reset/*"),
  ])
}

// When it has staff, the access test finds no id that works for a tenant who is about to leave. So
// the leaver above is a manager, and this one has no staff, and leaves their routes to that test.
test "a tenant who is moved out or disabled keeps nothing of their apartment" with scenarios {
  set_time_limit(5m)
  access_test.run(play, set_up_household, [
    :shared("/_calls/account/join"),
    :shared("/_calls/reset/*"),
    :untested("{only_for_staff} {only_for_managers}"),
  ])
}

type Leaving = moved_out | moved_next_door | disabled | demoted

// Neither test above notices if a leaver can still open an apartment by its id alone.
test "the ids that someone used stop working when they leave, even for their own report"
    with scenarios {
  play(() => {
    (leaving, house) = (each(Leaving.all), House(1, 2))
    (home, role) = (house.id("101"), if leaving is :demoted { Role.maintenance } else { :tenant })
    (ann, ann_id) = invited("ann", role, if leaving is :demoted { none } else { copy home })
    ann.send(Server.reports.add(home, :cockroaches))
    own = Seen.of(ann.send(Server.timeline.of(home)).entries[0].stamp)
    match leaving {
      :moved_out => move_to("ann", none)
      :moved_next_door => move_to("ann", house.id("102"))
      :disabled => house.manager.send(Server.people.set_disabled(ann_id, true))
      :demoted => {
        was = Standing { role, apartment_id: none }
        _ = house.manager.send(Server.people.update(ann_id, Edit.of(was, Standing {
          ..was,
          role: :tenant,
        })))
      }
    }

    refusal: calls.CallErrorKind = if leaving is :disabled { :signed_out } else { :not_found }
    expect ann.send(Server.timeline.of(home)) fails e and e.kind == refusal
    expect ann.send(Server.reports.add(home, :none_found)) fails e and e.kind == refusal
    expect ann.send(Server.reports.take_back(own)) fails e and e.kind == refusal
    expect house.timeline("101").entries.size == 1
  })
}

// The access test lets a `:shared` route send anything. This one plays a scene twice, changing only
// a secret, and fails if any route then sends an outsider something different.
test "only a manager can tell what a tenant's email address is" with scenarios {
  set_time_limit(5m)
  two_worlds.run(play, worlds => {
    (manager, (bo, _)) = (signed_in("manager"), invited("bo"))
    _ = worlds.secretly_either(
      owner: manager,
      outsiders: [bo, anonymous()],
      () => manager.post_call(Server.people.invite("Ann", "ann@example.com", :tenant)),
      () => manager.post_call(Server.people.invite("Ann", "amy@example.com", :tenant)),
    )

    try_guarded_writes(bo, "any-id")
  })
}

// Ann lives between the two apartments, so each secret changes the visit that she's in.
test "a tenant can't tell what the neighbors have reported, or who else was treated"
    with scenarios {
  set_time_limit(5m)
  two_worlds.run(play, worlds => {
    house = House(1, 3)
    (ann, bo) = (house.tenant("ann", "102"), house.tenant("bo", "101"))
    outsiders = [copy ann, invited("mal").0, anonymous()]
    _ = worlds.secretly(owner: bo, outsiders: outsiders, () => {
      house.treat(["103"], days_ago: 2)
      house.knock("101", :refused)
      bo.post_call(Server.reports.add(house.id("101"), :cockroaches, [:kitchen], "Dozens"))
    })

    house.treat(["101", "102"])
    ann.send(Server.reports.add(house.id("102"), :none_found))
    own = copy (ann.send(Server.timeline.mine()) else panic("she has a home")).entries[0].stamp
    guess = Stamp { ..own, apartment_id: house.id("101") }
    expect ann.send(Server.reports.take_back(Seen.of(guess))) fails e and e.kind is :not_found
    ann.send(Server.reports.take_back(Seen.of(own)))
    try_guarded_writes(ann, house.id("101"))
  })
}

test "a tenant who is booked can't tell which neighbor reported, or who else is in the visit"
    with scenarios {
  set_time_limit(5m)
  two_worlds.run(play, worlds => {
    house = House(1, 4)
    ann = house.tenant("ann", "102")
    _ = worlds.secretly_either(
      owner: house.manager,
      outsiders: [copy ann, anonymous()],
      () => house.manager.post_call(Server.reports.add(house.id("101"), :cockroaches)),
      () => house.manager.post_call(Server.reports.add(house.id("103"), :cockroaches)),
    )

    house.book(march(4))
    expect ann.send(Server.timeline.mine())?.booked == march(4)
    try_guarded_writes(ann, house.id("101"))
    try_taking_back(ann, house.id("102"))
  })
}

test "a new tenant can't tell who wrote what before they moved in" with scenarios {
  set_time_limit(5m)
  two_worlds.run(play, worlds => {
    house = House(1, 1)
    (ann, amy, bo) = (house.tenant("ann", "101"), house.tenant("amy", "101"), invited("bo").0)
    (mo, jo, home) = (house.worker("mo"), house.worker("jo"), house.id("101"))
    earlier = now() - 1h
    _ = worlds.secretly_either(
      owner: house.manager,
      outsiders: [copy bo],
      () => {
        mo.send(Server.treatments.record([copy home], [], "Ann has a cat", earlier))
        ann.post_call(Server.reports.add(home, :cockroaches, [], "By my insulin", earlier))
      },
      () => {
        jo.send(Server.treatments.record([copy home], [], "Amy has a dog", earlier))
        amy.post_call(Server.reports.add(home, :cockroaches, [], "In my cupboard", earlier))
      },
    )

    wait(1m)
    move_to("bo", home)
    entries = bo.send(Server.timeline.mine())?.entries else []
    expect entries.map(entry => entry.kind) == [:treatment, :sighting]
    taking_back = Server.reports.take_back(Seen.of(entries[1].stamp))
    expect bo.send(taking_back) fails e and e.kind is :forbidden
    try_guarded_writes(bo, home)
    try_taking_back(bo, home)
  })
}

test "a new tenant can't tell what staff enter later about the time before they moved in"
    with scenarios {
  set_time_limit(5m)
  two_worlds.run(play, worlds => {
    house = House(1, 1)
    (mo, jo, home, earlier) = (house.worker("mo"), house.worker("jo"), house.id("101"), now())
    wait(1m)
    bo = house.tenant("bo", "101")
    _ = worlds.secretly_either(
      owner: house.manager,
      outsiders: [copy bo],
      () => {
        mo.send(Server.treatments.record([copy home], [], "Ann has a cat", earlier))
        mo.post_call(Server.reports.add(home, :cockroaches, [], "By Ann's insulin", earlier))
      },
      () => {
        jo.send(Server.treatments.record([copy home], [], "Amy has a dog", earlier))
        jo.post_call(Server.reports.add(home, :cockroaches, [], "In Amy's cupboard", earlier))
      },
    )

    expect bo.send(Server.timeline.mine())?.entries.size == 2
    try_guarded_writes(bo, home)
    try_taking_back(bo, home)
  })
}

test "a new tenant can't tell why staff couldn't get in before they came" with scenarios {
  set_time_limit(5m)
  two_worlds.run(play, worlds => {
    house = House(1, 1)
    (mo, jo, home, earlier) = (house.worker("mo"), house.worker("jo"), house.id("101"), now())
    wait(1m)
    bo = house.tenant("bo", "101")
    _ = worlds.secretly_either(
      owner: house.manager,
      outsiders: [copy bo],
      () => mo.post_call(Server.failed_tries.record(home, :refused, "Ann was ill", earlier)),
      () => jo.post_call(Server.failed_tries.record(home, :not_prepared, "Amy forgot", earlier)),
    )

    expect bo.send(Server.timeline.mine())?.entries.size == 1
    try_guarded_writes(bo, home)
    try_taking_back(bo, home)
  })
}

fn try_taking_back(tenant: TestClient, home: Str) {
  tenant.send(Server.reports.add(home, :none_found))
  own = copy (tenant.send(Server.timeline.mine()) else panic("they have a home")).entries[0].stamp
  tenant.send(Server.reports.take_back(Seen.of(own)))
}

// two_worlds can't make up the arguments for these by itself.
fn try_guarded_writes(tenant: TestClient, apartment_id: Str) {
  details = Details { name: "101", place: Place { floor: 1, position: 1 } }
  update = Server.apartments.update(apartment_id, Edit.of(details, details))
  expect tenant.send(update) fails e and e.kind is :forbidden
  booking = Server.bookings.book(Seen.of([Slot { apartment_id, day: none }]), march(4))
  expect tenant.send(booking) fails e and e.kind is :forbidden
}

const only_for_staff = "/_calls/bookings/* /_calls/failed_tries/* /_calls/notices/* /_calls/spread/* /_calls/survey/* /_calls/treatments/*"

const only_for_managers = "/_calls/people/* /_calls/apartments/* /_calls/building/*"

// This is called for each of two users, on one server. If the test can't make an export work, it
// prints a line to add here, and a release waits for that.
fn set_up_users(name: Str) -> Customer {
  (signed_out, manager) = (invited("old-{name}").0, signed_in("manager"))
  (user, _) = tenant_with_report(manager, name)
  expect signed_out.post("/_calls/sign_out", "").status() == 204
  ((worker, _), (leaver, leaver_id)) =
    (invited("worker-{name}", :maintenance), invited("left-{name}", :manager))
  spare = add_apartment(manager, "{name}-2", 2, position_of(name))
  manager.send(Server.apartments.remove(Seen.of(spare)))
  Customer {
    people: [user],
    staff: [copy manager, copy worker],  // They may see every user's data.
    staff_only: [only_for_managers, only_for_staff],
    refused: [(signed_out, "/_calls/account/me"), (worker, only_for_managers)],
    leavers: [(leaver, manager.new_call(Server.people.set_disabled(leaver_id, true)))],
  }
}

fn set_up_household(name: Str) -> Customer {
  manager = signed_in("manager")
  (user, home) = tenant_with_report(manager, name)
  ((mover, mover_id), (leaver, leaver_id)) =
    (invited("moved-{name}", home: home), invited("left-{name}", home: home))
  for roommate in [copy mover, copy leaver] {
    roommate.send(Server.reports.add(home, :none_found, [:kitchen], "Checked in {name}"))
  }

  housed = Standing { role: :tenant, apartment_id: home }
  moving_out = Edit.of(housed, Standing { ..housed, apartment_id: none })
  Customer {
    people: [user],
    leavers: [
      (mover, manager.new_call(Server.people.update(mover_id, moving_out))),
      (leaver, manager.new_call(Server.people.set_disabled(leaver_id, true))),
    ],
  }
}

// Returns them and their apartment's id.
fn tenant_with_report(manager: TestClient, name: Str) -> (TestClient, Text) {
  home = add_apartment(manager, name, 1, position_of(name)).id
  (user, _) = invited(name, home: home)
  user.send(Server.reports.add(home, :cockroaches, [:kitchen], "Seen by {name}"))
  (user, home)
}

fn position_of(name: Str) -> Int {
  if name == access_test.names[0] { 1 } else { 2 }
}

fn add_apartment(manager: TestClient, name: Str, floor: Int, position: Int) -> Apartment {
  manager.send(Server.apartments.add(Details { name, place: Place { floor, position } }))
  listed = manager.send(Server.apartments.list())
  listed.first_where(it => it.details.name == name) else panic("it has just been added")
}
