// What becomes of an invitation when its sender stops being a manager.
import test_tabs { css }
import server/scenarios { Checkpoint, TestClient, anonymous, checkpoint, kill, start, wait }
import ./account { mailed_code, signed_in }
import ./house { House }
import ./main { play }
import ./people { id_of, invited, set_role }
import ./reset
import ./roles { Role }
import ./timeline

with scenarios

// Returns the code in their link.
fn invite(sender: TestClient, name: Str, role: Role = :tenant, home: Text? = none) -> Text {
  since = checkpoint()
  sender.send(Server.people.invite(name, "{name}@example.com", role, home))
  mailed_code(name, since)
}

fn accepts(code: Str) -> Bool {
  anonymous().send(Server.reset.set_password(code, "a-password")) catch e {
    expect e.code == "bad-link"
    return false
  }

  true
}

// Returns the code in the link that they're sent, if any. At most one is sent every ten minutes.
fn ask_for_link(name: Str) -> Text? {
  wait(11m)
  since = checkpoint()
  anonymous().send(Server.reset.send_link("{name}@example.com"))
  wait(20s)
  if has_mail(name, since) { mailed_code(name, since) } else { none }
}

fn has_mail(name: Str, since: Checkpoint) -> Bool {
  not since.outgoing_calls("MAIL {name}@example.com").is_empty()
}

type Removal = disabled | demoted(Role)

fn remove_manager(name: Str, removal: Removal) {
  manager = signed_in("manager")
  match removal {
    :disabled => manager.send(Server.people.set_disabled(id_of(manager, name), true))
    :demoted(role) => set_role(manager, name, role)
  }
}

fn restore_manager(name: Str) {
  manager = signed_in("manager")
  manager.send(Server.people.set_disabled(id_of(manager, name), false))
  set_role(manager, name, :manager)
}

fn restart() {
  kill()
  start([])
}

test "a former manager's invitations end, and only a new one lets those people in" with test_tabs {
  set_time_limit(2m)
  play(() => {
    removal = each(Removal.disabled, :demoted(:maintenance), :demoted(:tenant))
    (restarts, house, (max, _)) = (each(false, true), House(1, 2), invited("max", :manager))
    old_links = [invite(max, "pat", :manager), invite(max, "ann", home: house.id("101"))]
    expect accepts(invite(max, "bo", home: house.id("102")))

    for is_restored in [false, true] {
      if restarts { restart() }
      if is_restored { restore_manager("max") } else { remove_manager("max", removal) }
      if restarts { restart() }
      for code in old_links { expect not accepts(code) }
      expect ask_for_link("pat") is none and ask_for_link("ann") is none
      expect signed_in("bo").send(Server.timeline.mine())?.name == "102"
      rows = house.manager.open_tab("/people").texts(css("tbody tr"))
      expect rows.filter(row => not row.lower_ascii().starts_with("ma")) == [
        "ann ann@example.com 101 Tenant Needs inviting again",
        "bo bo@example.com 102 Tenant Active",
        "pat pat@example.com Manager Needs inviting again",
      ]
    }

    new_link = invite(house.manager, "ann", home: house.id("101"))
    if restarts { restart() }
    for code in old_links { expect not accepts(code) }
    expect accepts(new_link)
    expect signed_in("ann").send(Server.timeline.mine())?.name == "101"
  })
}

test "an invitation that another manager was the last to send still works" {
  play(() => {
    (manager, (max, _)) = (signed_in("manager"), invited("max", :manager))
    _ = invite(max, "ann")
    links = [invite(manager, "ann"), invite(manager, "bo")]
    remove_manager("max", :disabled)
    for code in links { expect accepts(code) }
  })
}
