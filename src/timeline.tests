// A tenant's screen.
import test_tabs { BrowserTab, becomes_true, css, wait }
import server/scenarios
import ./calendar { now }
import ./house { House }
import ./main { play }
import ./people { invited, move_to }
import ./reports
import ./treatments

with scenarios, test_tabs

fn status(tab: BrowserTab) -> Text { tab.texts(css(".condition h2")).join("") }

test "a tenant reports cockroaches, reads the report and takes it back" {
  play(() => {
    tab = House(1, 2).tenant("ann", "102").open_tab("/")
    expect tab.is_visible("Apartment 102") and status(tab) == "No recent report"
    tab.click("I saw cockroaches")
    tab.click("Bathroom")
    tab.click("Kitchen")
    tab.type("Anything else?", "Two by the sink")
    tab.click("Send report")
    expect status(tab) == "Cockroaches seen"
    expect tab.texts(css(".timeline li > div"))
      == ["Cockroaches seen · Kitchen, Bathroom Mar 1, 2027, 9:00 AM · ann Two by the sink"]

    tab.click(css(".timeline button"))
    tab.click("Take it back")
    expect status(tab) == "No recent report" and tab.count(css(".timeline li")) == 0
  })
}

test "a check can be dated earlier but not later, and is unknown again after thirty days" {
  play(() => {
    tab = House(1, 1).tenant("ann", "101").open_tab("/")
    tab.click("I checked and found none")
    tab.click("Earlier")
    tab.type("Date and time", "2027-03-02T08:00")
    tab.click("Send report")
    expect tab.is_visible("That time hasn't come yet.")

    tab.type("Date and time", "2027-01-30T10:00")
    tab.click("Send report")
    expect status(tab) == "Checked, none found"
    expect tab.has_text(css(".condition"), "None were found on Jan 30.")
    wait(61m)
    expect becomes_true(1m, () => status(tab) == "No recent report")
  })
}

test "the history goes by when things happened, and leaves out the neighbors'" {
  play(() => {
    house = House(1, 2)
    ann = house.tenant("ann", "101")
    wait(36h)
    house.sight("101", days_ago: 2)
    house.find_none("101", days_ago: 1)
    house.find_none("101", days_ago: 9)
    house.sight("102")
    tab = ann.open_tab("/")
    expect status(tab) == "Cockroaches seen"
    expect tab.texts(css(".timeline li > div")) == [
      "Checked, none found Mar 1, 2027, 9:00 PM · Manager",
      "Cockroaches seen Feb 28, 2027, 9:00 PM · Before you joined",
      "Checked, none found Feb 21, 2027, 9:00 PM · Before you joined",
    ]
  })
}

test "a newcomer sees an apartment once the manager gives them one" {
  play(() => {
    house = House(1, 1)
    tab = invited("ann").0.open_tab("/")
    expect tab.is_visible("You don't have an apartment here yet")
    move_to("ann", house.id("101"))
    expect becomes_true(10s, () => tab.is_visible("Apartment 101"))
  })
}

test "a report is sent once, whatever the network does" {
  play(() => {
    house = House(1, 1)
    tab = house.tenant("ann", "101").open_tab("/")
    tab.click("I saw cockroaches")
    tab.set_network(each(:lost_request(1), :lost_reply(1), :repeat(5s)))
    tab.click("Send report")
    wait(45s)
    expect house.timeline("101").entries.size == 1 and status(tab) == "Cockroaches seen"
  })
}

test "a new tenant gets no name or note from what staff enter late about the time before" {
  play(() => {
    house = House(1, 4)
    wait(219h)
    (home, mo, bo) = (house.id("101"), house.worker("mo"), house.tenant("bo", "101"))
    noon = now()
    wait(1h)
    mo.send(Server.reports.add(home, :cockroaches, [], "Ann's kitchen", noon - 216h))
    mo.send(Server.treatments.record([copy home], [], "Ann has a cat", noon - 1m))
    mo.send(Server.reports.add(home, :none_found, [], "All clear", noon + 30m))
    bo.send(Server.reports.add(home, :cockroaches, [], "At the viewing", noon - 24h))

    tab = bo.open_tab("/")
    expect tab.texts(css(".timeline li > div")) == [
      "Checked, none found Mar 10, 2027, 12:30 PM · mo All clear",
      "Treated Mar 10, 2027, 11:59 AM · Before you joined",
      "Cockroaches seen Mar 9, 2027, 12:00 PM · bo At the viewing",
      "Cockroaches seen Mar 1, 2027, 12:00 PM · Before you joined",
    ]

    expect tab.received_text().contains("All clear") and not tab.received_text().contains("Ann")
    expect house.timeline("101").entries.filter_map(it => it.words.map(w => "{w.author}: {w.note}"))
      == ["mo: All clear", "mo: Ann has a cat", "bo: At the viewing", "mo: Ann's kitchen"]
  })
}
