// Accepting an invitation, and what becomes of one when its sender stops being a manager.
import calls { Edit }
import sim
import test_tabs { css }
import server/scenarios { Checkpoint, TestClient, anonymous, checkpoint, set_peer, wait }
import ./account { mailed_code, signed_in }
import ./calendar { now }
import ./house { House, at_once }
import ./main { play, restart }
import ./people { Standing, id_of, invited, person_named, set_role }
import ./reports
import ./reset
import ./roles { Role }
import ./timeline { Words }

with scenarios

// Returns the code in their link.
fn invite(sender: TestClient, name: Str, role: Role = :tenant, home: Text? = none) -> Text {
  since = checkpoint()
  sender.send(Server.people.invite(name, "{name}@example.com", role, home))
  mailed_code(name, since)
}

fn accepts(code: Str) -> Bool {
  anonymous().send(Server.reset.set_password(code, "a-password")) catch e {
    expect e.code == "bad-link"
    return false
  }

  true
}

// Returns the code in the link that they're sent, if any. At most one is sent every ten minutes.
fn ask_for_link(name: Str) -> Text? {
  wait(11m)
  since = checkpoint()
  anonymous().send(Server.reset.send_link("{name}@example.com"))
  wait(20s)
  if has_mail(name, since) { mailed_code(name, since) } else { none }
}

fn has_mail(name: Str, since: Checkpoint) -> Bool {
  not since.outgoing_calls("MAIL {name}@example.com").is_empty()
}

type Removal = disabled | demoted(Role)

fn remove_manager(name: Str, removal: Removal) {
  manager = signed_in("manager")
  match removal {
    :disabled => manager.send(Server.people.set_disabled(id_of(manager, name), true))
    :demoted(role) => set_role(manager, name, role)
  }
}

fn restore_manager(name: Str) {
  manager = signed_in("manager")
  manager.send(Server.people.set_disabled(id_of(manager, name), false))
  set_role(manager, name, :manager)
}

fn people_shown(house: House) -> List<Text> {
  tab = house.manager.open_tab("/people")
  rows = tab.texts(css("tbody tr"))
  tab.close()
  rows
}

test "a former manager's invitations end, and only a new one lets those people in" with test_tabs {
  set_time_limit(2m)
  play(() => {
    removal = each(Removal.disabled, :demoted(:maintenance), :demoted(:tenant))
    (restarts, house, (max, _)) = (each(false, true), House(1, 2), invited("max", :manager))
    old_links = [invite(max, "pat", :manager), invite(max, "ann", home: house.id("101"))]
    expect accepts(invite(max, "bo", home: house.id("102")))

    for is_restored in [false, true] {
      if restarts { restart() }
      if is_restored { restore_manager("max") } else { remove_manager("max", removal) }
      if restarts { restart() }
      for code in old_links { expect not accepts(code) }
      expect ask_for_link("pat") is none and ask_for_link("ann") is none
      expect signed_in("bo").send(Server.timeline.mine())?.name == "102"
      expect people_shown(house).filter(row => not row.lower_ascii().starts_with("ma")) == [
        "ann ann@example.com 101 Tenant Needs inviting again",
        "bo bo@example.com 102 Tenant Active",
        "pat pat@example.com Manager Needs inviting again",
      ]
    }

    new_link = invite(house.manager, "ann", home: house.id("101"))
    if restarts { restart() }
    for code in old_links { expect not accepts(code) }
    expect accepts(new_link)
    expect signed_in("ann").send(Server.timeline.mine())?.name == "101"
  })
}

test "an invitation that another manager was the last to send still works" {
  play(() => {
    (manager, (max, _)) = (signed_in("manager"), invited("max", :manager))
    _ = invite(max, "ann")
    links = [invite(manager, "ann"), invite(manager, "bo")]
    remove_manager("max", :disabled)
    for code in links { expect accepts(code) }
  })
}

test "a tenant's time starts when they're invited, and not when they accept" {
  play(() => {
    house = House(1, 2)
    home = house.id("101")
    link = invite(house.manager, "bo", home: home)
    house.manager.send(Server.reports.add(home, :cockroaches, [], "By the stove"))
    house.manager.send(Server.reports.add(home, :cockroaches, [], "Under the sink", now() - 24h))
    wait(1h)
    expect accepts(link)

    entries = signed_in("bo").send(Server.timeline.mine())?.entries else []
    expect entries.map(it => it.kind) == [:sighting, :sighting]
    expect entries[0].words == Words { author: "Manager", note: "By the stove" }
    expect entries[1].words is none
  })
}

test "an invitation whose mail is held up ends too" {
  play(() => {
    ((max, _), since) = (invited("max", :manager), checkpoint())
    set_peer("smtp", each(scenarios.PeerResponse.down, :slow(5s), :status(550)))

    // The server sends eight at a time, so behind these Pat's mail may not have been tried at all.
    for n in 0..each(0, 8) {
      max.send(Server.people.invite("Other", "{n}@example.com", :tenant))
    }

    max.send(Server.people.invite("pat", "pat@example.com", :manager))
    wait(2s)
    remove_manager("max", :disabled)
    set_peer("smtp", :ok)
    wait(2m)
    if has_mail("pat", since) { expect not accepts(mailed_code("pat", since)) }
    expect ask_for_link("pat") is none
    expect accepts(invite(signed_in("manager"), "pat", :manager))
  })
}

test "enabling an invitee doesn't bring back an invitation that has ended, but it can be withdrawn" {
  play(() => {
    (manager, (max, _)) = (signed_in("manager"), invited("max", :manager))
    (first_link, pat_id) = (invite(max, "pat", :manager), id_of(manager, "pat"))
    second_link = ask_for_link("pat") else panic("the invitation still works")
    disabling = Server.people.set_disabled(pat_id, true)
    if each(true, false) { manager.send(disabling) }
    remove_manager("max", :disabled)
    manager.send(disabling)
    manager.send(Server.people.set_disabled(pat_id, false))
    expect not accepts(first_link) and not accepts(second_link) and ask_for_link("pat") is none
    set_role(manager, "pat", :tenant)
    manager.send(Server.people.withdraw(pat_id))
    expect accepts(invite(manager, "pat"))
  })
}

test "a manager who invites someone while they're being removed leaves no way in" (seed: sim.Seed) {
  play(() => {
    (manager, (max, max_id), since) = (signed_in("manager"), invited("max", :manager), checkpoint())
    was = Standing { role: :manager, apartment_id: none }
    demotion = Edit.of(was, Standing { ..was, role: :maintenance })
    calls = [
      max.new_call(Server.people.invite("pat", "pat@example.com", :manager)),
      if Sim.below(2) == 0 {
        manager.new_call(Server.people.set_disabled(max_id, true))
      } else {
        manager.new_call(Server.people.update(max_id, demotion))
      },
    ]
    replies = at_once(seed, 2, i => calls[i].send())
    expect replies[1].status() == 200
    wait(20s)
    if has_mail("pat", since) { expect not accepts(mailed_code("pat", since)) }
    ended = manager.send(Server.people.list()).count(it => it.needs_inviting_again)
    expect ended == if replies[0].status() == 200 { 1 } else { 0 }
  })
}

test "someone who accepts while their sender is being disabled joins first, or not at all" (
  seed: sim.Seed,
) {
  play(() => {
    (manager, (max, max_id)) = (signed_in("manager"), invited("max", :manager))
    calls = [
      anonymous().new_call(Server.reset.set_password(invite(max, "pat", :manager), "a-password")),
      manager.new_call(Server.people.set_disabled(max_id, true)),
    ]
    replies = at_once(seed, 2, i => calls[i].send())
    expect replies[1].status() == 200
    (pat, has_joined) = (person_named(manager, "pat"), replies[0].status() == 200)
    expect pat.is_invited != has_joined and pat.needs_inviting_again != has_joined
  })
}

type Sender = max | kim
type Guest = ann | pat

type Step =
  | invite(Sender, Guest, Role)
  | remove(Sender, Removal)
  | restore(Sender)
  | ask_for_link(Guest)
  | accept(Guest)
  | restart

type Steps = List<Step> where it.size <= 8

// `sender` is the last to have sent it, until they stop being an enabled manager.
data Invitee { sender: Sender?, codes: List<Text>, has_joined: Bool = false }

fn try_every_link(edit invitee: Invitee) {
  if invitee.has_joined { return }
  invitee.has_joined = invitee.codes.any(code => accepts(code))
  expect invitee.has_joined == (invitee.sender is not none)
}

test "an invitation works exactly if its sender has been an enabled manager ever since" (
  steps: Steps,
) {
  set_time_limit(2m)
  play(() => {
    for sender in Sender.all { _ = invited(sender.name, :manager) }
    var managers = Set.of(Sender.all)
    var invitees = [
      Invitee { sender: :max, codes: [invite(signed_in("max"), "ann")] },
      Invitee { sender: :kim, codes: [invite(signed_in("kim"), "pat", :manager)] },
    ]

    for step in steps {
      match step {
        :invite(sender, guest, role) => {
          edit invitee = invitees[Int(guest)]
          if not managers.has(sender) or invitee.has_joined { continue }
          invitee.codes.push(invite(signed_in(sender.name), guest.name, role))
          invitee.sender = sender
        }
        :remove(sender, removal) => {
          remove_manager(sender.name, removal)
          if removal == :demoted(:manager) { continue }
          _ = managers.swap_remove(sender)
          for edit invitee in invitees {
            if invitee.sender == sender { invitee.sender = none }
          }
        }
        :restore(sender) => {
          restore_manager(sender.name)
          _ = managers.add(sender)
        }
        :ask_for_link(guest) => if ask_for_link(guest.name) is some(code) {
          invitees[Int(guest)].codes.push(code)
        }
        :accept(guest) => try_every_link(edit invitees[Int(guest)])
        :restart => restart()
      }
    }

    for guest in Guest.all {
      edit invitee = invitees[Int(guest)]
      try_every_link(edit invitee)
      listed = person_named(signed_in("manager"), guest.name)
      expect listed.needs_inviting_again != invitee.has_joined
      signing_in = Server.account.sign_in("{guest.name}@example.com", "a-password")
      expect (anonymous().post_call(signing_in).status() == 200) == invitee.has_joined
    }
  })
}
