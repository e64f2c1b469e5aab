import test_tabs { css, open_tab }
import server/scenarios { TestClient, anonymous, checkpoint, wait }
import ./account { mailed_code, signed_in }
import ./house { House }
import ./main { play }
import ./people
import ./reset
import ./roles { Role }
import ./apartments
import ./timeline

// Returns someone whom the manager has invited, and their account's id.
pub fn invited(name: Str, role: Role = :tenant, home: Text? = none) -> (TestClient, Text) {
  (manager, since) = (signed_in("manager"), checkpoint())
  manager.send(Server.people.invite(name, "{name}@example.com", role, home))
  anonymous().send(Server.reset.set_password(mailed_code(name, since), "a-password"))
  (signed_in(name), id_of(manager, name))
}

// Gives someone another apartment, or none.
pub fn move_to(name: Str, apartment_id: Text?) {
  manager = signed_in("manager")
  person = person_named(manager, name)
  change = Edit.of(person.standing, Standing { ..person.standing, apartment_id })
  _ = manager.send(Server.people.update(person.id, change))
}

pub fn set_role(manager: TestClient, name: Str, role: Role) {
  person = person_named(manager, name)
  change = Edit.of(person.standing, Standing { ..person.standing, role })
  _ = manager.send(Server.people.update(person.id, change))
}

pub fn id_of(staff: TestClient, name: Str) -> Text { person_named(staff, name).id }

pub fn person_named(staff: TestClient, name: Str) -> Person {
  everyone = staff.send(Server.people.list())
  everyone.first_where(it => it.email == "{name}@example.com") else panic("not listed")
}

test "a manager invites another, demotes them, and disables them" with scenarios, test_tabs {
  play(() => {
    (office, since) = (signed_in("manager").open_tab("/"), checkpoint())
    office.click("People")
    office.click("Invite someone")
    office.type("Their name", "ann")
    office.type("Their email", "ann@example.com")
    office.type("Their role", "Manager")
    office.click("Invite")
    anonymous().send(Server.reset.set_password(mailed_code("ann", since), "a-password"))

    ann = signed_in("ann")
    expect ann.send(Server.people.list()).size == 2
    office.click("Change ann@example.com")
    office.click("Apartment and role")
    office.type("Their role", "Tenant")
    office.click("Save")
    expect ann.send(Server.people.list()) fails e and e.kind is :forbidden
    office.click("Change ann@example.com")
    office.click("Disable")
    expect ann.send(Server.people.list()) fails e and e.kind is :signed_out
  })
}

test "maintenance staff can't invite anyone, or change an account" with scenarios {
  play(() => {
    ((ann, _), _, _) = (invited("ann", :maintenance), invited("bo", :maintenance), invited("di"))
    for role in Role.all {
      inviting = Server.people.invite("cy", "cy@example.com", role)
      expect ann.send(inviting) fails e and e.kind is :forbidden
    }

    for person in signed_in("manager").send(Server.people.list()) {
      expect ann.send(Server.people.set_disabled(person.id, true)) fails e and e.kind is :forbidden
    }
  })
}

test "a manager can disable another, even the first, but not themselves" with scenarios {
  play(() => {
    ((ann, ann_id), first) = (invited("ann", :manager), signed_in("manager"))
    ann.send(Server.people.set_disabled(id_of(ann, "manager"), true))
    expect first.send(Server.people.list()) fails e and e.kind is :signed_out
    expect ann.send(Server.people.set_disabled(ann_id, true)) fails e and e.kind is :forbidden
  })
}

test "a manager houses a newcomer, invites a tenant and moves one out" with scenarios, test_tabs {
  play(() => {
    (manager, _) = (signed_in("manager"), invited("ann"))
    _ = manager.send(Server.apartments.add_floors(1, 1, 2))
    tab = manager.open_tab("/people")
    expect tab.is_visible("1 tenant has no apartment.")
    set_apartment(tab, "ann", "102")
    expect not tab.is_visible("1 tenant has no apartment.")

    tab.click("Invite someone")
    tab.type("Their name", "bo")
    tab.type("Their email", "bo@example.com")
    tab.type("Their apartment", "101")
    tab.click("Invite")
    expect tab.texts(css("tbody tr")) == [
      "ann ann@example.com 102 Tenant Active",
      "bo bo@example.com 101 Tenant Invited",
      "Manager manager@example.com Manager Active",
    ]

    set_apartment(tab, "ann", "")
    expect tab.texts(css("tbody tr"))[0] == "ann ann@example.com Tenant No apartment"
  })
}

fn set_apartment(tab: test_tabs.BrowserTab, name: Str, apartment: Str) {
  tab.click("Change {name}@example.com")
  tab.click("Apartment and role")
  tab.type("Their apartment", apartment)
  tab.click("Save")
}

test "an apartment can be removed only once its tenant has left" with scenarios {
  play(() => {
    manager = signed_in("manager")
    _ = manager.send(Server.apartments.add_floors(1, 1, 1))
    apartment = copy manager.send(Server.apartments.list())[0]
    _ = invited("ann", home: apartment.id)
    removal = Server.apartments.remove(calls.Seen.of(apartment))
    expect manager.send(removal) fails e and e.message.contains("has tenants")
    move_to("ann", none)
    manager.send(removal)
    expect move_to("ann", apartment.id) fails e and e.message == "That apartment has been removed."
  })
}

test "a manager can't demote themselves, and a tenant can't move or promote anyone" with scenarios {
  play(() => {
    (manager, (ann, ann_id)) = (signed_in("manager"), invited("ann"))
    (high, low) = (
      Standing { role: :manager, apartment_id: none },
      Standing { role: :tenant, apartment_id: none },
    )
    expect manager.send(Server.people.update(id_of(manager, "manager"), Edit.of(high, low))) fails e
      and e.kind is :forbidden
    expect ann.send(Server.people.update(ann_id, Edit.of(low, high))) fails e
      and e.kind is :forbidden
  })
}

test "withdrawing an invitation leaves its apartment without that tenant"
    with scenarios, test_tabs {
  play(() => {
    house = House(1, 1)
    house.manager.send(Server.people.invite("ann", "ann@example.com", :tenant, house.id("101")))
    tab = house.manager.open_tab("/people")
    tab.click("Change ann@example.com")
    tab.click("Withdraw the invitation")
    expect tab.count(css("tbody tr")) == 1
    expect house.survey().apartments[0].tenants.is_empty()
  })
}

test "inviting someone again replaces the apartment and the role that they were given"
    with scenarios {
  play(() => {
    (house, second) = (House(1, 2), each(none, some("102")))
    house.manager.send(Server.people.invite("ann", "ann@example.com", :manager, house.id("101")))
    wait(1h)
    (ann, _) = invited("ann", :tenant, second.map(name => house.id(name)))
    expect ann.send(Server.timeline.mine())?.name == second
    expect ann.send(Server.timeline.of(house.id("101"))) fails e and e.kind is :not_found
  })
}
