import sim
import test_tabs { BrowserTab, css }
import server/scenarios { wait }
import ./calendar { march, now }
import ./house { House, at_once }
import ./main { play, restart }
import ./try_summaries { TriesForStaff }

with scenarios

fn history(tab: BrowserTab) -> List<Text> { tab.texts(css(".timeline li > div")) }

test "a tenant sees each try, and one who came later gets no reason, name or note" with test_tabs {
  play(() => {
    house = House(1, 2)
    (ann, mo) = (house.tenant("ann", "101"), house.worker("mo"))
    mo.send(Server.failed_tries.record(house.id("101"), :refused, "Ann was ill"))
    house.knock("102", :not_prepared)
    wait(1h)
    bo = house.tenant("bo", "101")
    mo.send(Server.failed_tries.record(house.id("101"), :nobody_home, "Ann was out", now() - 30m))

    tab = ann.open_tab("/")
    expect history(tab) == [
      "Staff couldn't get in · Nobody home Mar 1, 2027, 9:30 AM · mo Ann was out",
      "Staff couldn't get in · Refused Mar 1, 2027, 9:00 AM · mo Ann was ill",
    ]

    expect tab.is_visible("No recent report") and tab.count(css(".timeline button")) == 0
    expect history(bo.open_tab("/")) == [
      "Staff couldn't get in Mar 1, 2027, 9:30 AM · Before you joined",
      "Staff couldn't get in Mar 1, 2027, 9:00 AM · Before you joined",
    ]

    for word in ["refused", "nobody_home", "Ann"] {
      expect ann.post_call(Server.timeline.mine()).contains(word)
      expect not bo.post_call(Server.timeline.mine()).contains(word)
    }
  })
}

test "a try is dated in the last year, for an apartment in the building" {
  play(() => {
    house = House(1, 1)
    expect house.knock("101", :refused, days_ago: -1) fails e
      and e.message == "That time hasn't come yet."
    expect house.knock("101", :refused, days_ago: 366) fails e
      and e.message == "That's over a year ago. Check the date."
    expect house.manager.send(Server.failed_tries.record("gone", :refused)) fails e
      and e.kind is :not_found
    house.knock("101", :refused, days_ago: 364)
    restart()
    expect house.timeline("101").entries.map(it => it.kind) == [:failed_try]
  })
}

test "any of the staff can remove a try, however old, and a tenant can't" with test_tabs {
  play(() => {
    house = House(1, 1)
    ann = house.tenant("ann", "101")
    house.treat(["101"], days_ago: 1)
    house.knock("101", :refused)
    removal = Server.failed_tries.remove(Seen.of(house.timeline("101").entries[0].stamp))
    expect ann.send(removal) fails e and e.kind is :forbidden
    expect ann.send(Server.failed_tries.record(house.id("101"), :refused)) fails e
      and e.kind is :forbidden

    wait(48h)
    tab = house.worker("mo").open_tab("/apartments/{house.id("101")}")
    tab.click("Remove the try of Mar 1, 2027, 9:00 AM")
    tab.click("Remove it")
    expect history(tab) == ["Treated Feb 28, 2027, 9:00 AM · Manager"]

    // The next try gets the same number.
    house.knock("101", :nobody_home)
    expect house.manager.send(removal) fails e and e.code == "changed_elsewhere"
  })
}

test "a try changes no condition, visit or booking" {
  play(() => {
    house = House(1, 3)
    house.sight("101", days_ago: 1)
    house.book(march(1))
    before = house.survey()
    for name in ["101", "102", "103"] { house.knock(name, :nobody_home) }
    after = house.survey()
    expect after.visits == before.visits
    expect after.apartments.map(it => (it.condition, it.visit, it.booked))
      == before.apartments.map(it => (it.condition, it.visit, it.booked))
  })
}

test "staff record a try from the apartment's page, with a reason that they chose" with test_tabs {
  play(() => {
    house = House(1, 1)
    tab = house.worker("mo").open_tab("/apartments/{house.id("101")}")
    tab.click("Couldn't get in")
    tab.click("Record this try")
    expect house.timeline("101").entries.is_empty()

    tab.click("Not prepared")
    tab.click("Earlier")
    tab.type("Date and time", "2027-03-01T10:00")
    tab.type("Note for the tenants", "Please empty the cabinets")
    tab.click("Record this try")
    expect tab.is_visible("That time hasn't come yet.")

    tab.type("Date and time", "2027-02-28T10:00")
    tab.set_network(each(:ok, :lost_reply(1)))
    tab.click("Record this try")
    wait(45s)
    expect history(tab) == [
      "Staff couldn't get in · Not prepared Feb 28, 2027, 10:00 AM · mo Please empty the cabinets",
    ]
  })
}

test "the door list counts the tries since the latest treatment, by when they happened"
    with test_tabs {
  play(() => {
    house = House(1, 3)
    treated_at = now() - 120h
    house.sight("102")
    house.knock("101", :refused, days_ago: 1)
    house.knock("101", :nobody_home, days_ago: 2)
    house.knock("101", :not_prepared, days_ago: 6)
    house.knock("102", :not_prepared, days_ago: 300)
    house.manager.send(Server.failed_tries.record(house.id("103"), :refused, "", treated_at))
    for name in ["101", "103"] { house.treat_at(name, treated_at) }
    house.treat(["101"], days_ago: 9)

    tab = house.manager.open_tab("/apartments?visit_of={house.id("102")}")
    expect tab.texts(css("tbody td:last-child"))
      == ["2 tries, latest: refused", "1 try: not prepared", ""]
  })
}

test "of two tries at one moment, the latest is the one that was entered last" {
  play(() => {
    (house, at) = (House(1, 1), now() - 1h)
    for reason in [Reason.refused, :nobody_home] {
      house.manager.send(Server.failed_tries.record(house.id("101"), reason, "", at))
    }

    expect house.survey().apartments[0].tries == TriesForStaff { count: 2, latest: :nobody_home }
  })
}

test "tries that two people record at once are both kept" (seed: sim.Seed) {
  play(() => {
    house = House(1, 1)
    workers = [house.worker("mo"), house.worker("jo")]
    call = Server.failed_tries.record(house.id("101"), :refused)
    expect at_once(seed, 2, i => workers[i].post_call(call)).all(reply => reply.status() == 200)
    authors = house.timeline("101").entries.filter_map(it => copy it.words?.author)
    expect authors.sorted() == ["jo", "mo"]
  })
}
