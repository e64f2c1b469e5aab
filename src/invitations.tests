// What becomes of an invitation when its sender stops being a manager.
import test_tabs { css }
import server/scenarios { Checkpoint, TestClient, anonymous, checkpoint, kill, start, wait }
import ./account { mailed_code, signed_in }
import ./house { House }
import ./main { play }
import ./people { id_of, invited, set_role }
import ./reset
import ./roles { Role }
import ./timeline

with scenarios

// Returns the code in their link.
fn invite(sender: TestClient, name: Str, role: Role = :tenant, home: Text? = none) -> Text {
  since = checkpoint()
  sender.send(Server.people.invite(name, "{name}@example.com", role, home))
  mailed_code(name, since)
}

fn accepts(code: Str) -> Bool {
  anonymous().send(Server.reset.set_password(code, "a-password")) catch e {
    expect e.code == "bad-link"
    return false
  }

  true
}

// Returns the code in the link that they're sent, if any. At most one is sent every ten minutes.
fn ask_for_link(name: Str) -> Text? {
  wait(11m)
  since = checkpoint()
  anonymous().send(Server.reset.send_link("{name}@example.com"))
  wait(20s)
  if has_mail(name, since) { mailed_code(name, since) } else { none }
}

fn has_mail(name: Str, since: Checkpoint) -> Bool {
  not since.outgoing_calls("MAIL {name}@example.com").is_empty()
}

type Removal = disabled | demoted(Role)

fn remove_manager(name: Str, removal: Removal) {
  manager = signed_in("manager")
  match removal {
    :disabled => manager.send(Server.people.set_disabled(id_of(manager, name), true))
    :demoted(role) => set_role(manager, name, role)
  }
}

fn restore_manager(name: Str) {
  manager = signed_in("manager")
  manager.send(Server.people.set_disabled(id_of(manager, name), false))
  set_role(manager, name, :manager)
}

fn restart() {
  kill()
  start([])
}

test "a former manager's invitations end, and only a new one lets those people in" with test_tabs {
  set_time_limit(2m)
  play(() => {
    removal = each(Removal.disabled, :demoted(:maintenance), :demoted(:tenant))
    (restarts, house, (max, _)) = (each(false, true), House(1, 2), invited("max", :manager))
    old_links = [invite(max, "pat", :manager), invite(max, "ann", home: house.id("101"))]
    expect accepts(invite(max, "bo", home: house.id("102")))

    for is_restored in [false, true] {
      if restarts { restart() }
      if is_restored { restore_manager("max") } else { remove_manager("max", removal) }
      if restarts { restart() }
      for code in old_links { expect not accepts(code) }
      expect ask_for_link("pat") is none and ask_for_link("ann") is none
      expect signed_in("bo").send(Server.timeline.mine())?.name == "102"
      rows = house.manager.open_tab("/people").texts(css("tbody tr"))
      expect rows.filter(row => not row.lower_ascii().starts_with("ma")) == [
        "ann ann@example.com 101 Tenant Needs inviting again",
        "bo bo@example.com 102 Tenant Active",
        "pat pat@example.com Manager Needs inviting again",
      ]
    }

    new_link = invite(house.manager, "ann", home: house.id("101"))
    if restarts { restart() }
    for code in old_links { expect not accepts(code) }
    expect accepts(new_link)
    expect signed_in("ann").send(Server.timeline.mine())?.name == "101"
  })
}

test "an invitation that another manager was the last to send still works" {
  play(() => {
    (manager, (max, _)) = (signed_in("manager"), invited("max", :manager))
    _ = invite(max, "ann")
    links = [invite(manager, "ann"), invite(manager, "bo")]
    remove_manager("max", :disabled)
    for code in links { expect accepts(code) }
  })
}

type Sender = max | kim
type Guest = ann | pat

type Step =
  | invite(Sender, Guest, Role)
  | remove(Sender, Removal)
  | restore(Sender)
  | ask_for_link(Guest)
  | accept(Guest)
  | restart

type Steps = List<Step> where it.size <= 8

// `sender` is the last to have sent it, until they stop being an enabled manager.
data Invitee { sender: Sender?, codes: List<Text>, has_joined: Bool = false }

fn try_every_link(edit invitee: Invitee) {
  if invitee.has_joined { return }
  invitee.has_joined = invitee.codes.any(code => accepts(code))
  expect invitee.has_joined == (invitee.sender is not none)
}

test "an invitation works exactly if its sender has been an enabled manager ever since" (
  steps: Steps,
) {
  set_time_limit(2m)
  play(() => {
    for sender in Sender.all { _ = invited(sender.name, :manager) }
    var managers = Set.of(Sender.all)
    var invitees = [
      Invitee { sender: :max, codes: [invite(signed_in("max"), "ann")] },
      Invitee { sender: :kim, codes: [invite(signed_in("kim"), "pat", :manager)] },
    ]

    for step in steps {
      match step {
        :invite(sender, guest, role) => {
          edit invitee = invitees[Int(guest)]
          if not managers.has(sender) or invitee.has_joined { continue }
          invitee.codes.push(invite(signed_in(sender.name), guest.name, role))
          invitee.sender = sender
        }
        :remove(sender, removal) => {
          remove_manager(sender.name, removal)
          if removal == :demoted(:manager) { continue }
          _ = managers.swap_remove(sender)
          for edit invitee in invitees {
            if invitee.sender == sender { invitee.sender = none }
          }
        }
        :restore(sender) => {
          restore_manager(sender.name)
          _ = managers.add(sender)
        }
        :ask_for_link(guest) => if ask_for_link(guest.name) is some(code) {
          invitees[Int(guest)].codes.push(code)
        }
        :accept(guest) => try_every_link(edit invitees[Int(guest)])
        :restart => restart()
      }
    }

    for guest in Guest.all {
      edit invitee = invitees[Int(guest)]
      try_every_link(edit invitee)
      signing_in = Server.account.sign_in("{guest.name}@example.com", "a-password")
      expect (anonymous().post_call(signing_in).status() == 200) == invitee.has_joined
    }
  })
}
