// The staff's drawing of the building, and the visits beside it.
import calls { Edit }
import test_tabs { BrowserTab, becomes_true, css }
import server/scenarios { wait }
import ./account { signed_in }
import ./apartments { Details, details }
import ./calendar { now }
import ./house { House }
import ./main { play }
import ./people { invited }
import ./reports
import ./timeline

with scenarios, test_tabs

pub fn visit_cards(tab: BrowserTab) -> List<Text> { tab.texts(css(".visit .members")) }

// In the order that they're drawn, which is from the top left.
fn outlined(tab: BrowserTab, side: Str = "") -> Text {
  tab.texts(css(".slot:has(.outline{side}) b")).join(" ")
}

test "a building where nobody has reported is unknown, and not pest-free" {
  play(() => {
    tab = House(1, 2).worker("mo").open_tab("/")
    expect tab.address() == "/building"
    expect tab.texts(css(".unit")) == ["101 No report", "102 No report"]
    expect tab.has_text(css("aside"), "That doesn't mean that the building is free of cockroaches.")
  })
}

test "staff see each condition, and each visit with its ring, the oldest first" {
  play(() => {
    house = House(3, 6)
    house.sight("101", days_ago: 2)
    house.sight("101", days_ago: 4)
    house.sight("202", days_ago: 1)
    house.sight("306", days_ago: 9)
    house.sight("104", days_ago: 31)
    house.find_none("102")
    house.find_none("105")
    tab = house.worker("mo").open_tab("/building")

    expect visit_cards(tab)
      == ["Seen in 306 Next door 206 305", "Seen in 101 202 Next door 102 201 203 302"]
    expect tab.texts(css(".visit > .row:first-child"))
      == ["1 3 apartments First seen Feb 20", "2 6 apartments First seen Feb 25"]
    expect tab.texts(css(".visit > p")) == ["This joins 2 groups, since they share a neighbor."]
    expect tab.texts(css(".stats dd")) == ["9", "3", "0", "2", "13"]
    expect tab.texts(css(".unit.is-sighted")) == ["306 Seen", "202 Seen", "101 Seen ×2"]
    expect tab.texts(css(".unit.is-none_found")) == ["102 None found", "105 None found"]
    expect outlined(tab) == "302 305 306 201 202 203 206 101 102"
    expect outlined(tab, ".top") == "302 305 306 201 203"
    expect outlined(tab, ".right") == "302 306 203 206 102"
    expect outlined(tab, ".bottom") == "305 203 206 101 102"
    expect outlined(tab, ".left") == "302 305 201 206 101"
    expect tab.texts(css(".slot:has(.visit-number)")) == ["2 302 No report", "1 305 No report"]
  })
}

test "an open screen shows a new sighting, and drops it after thirty days" {
  play(() => {
    house = House(1, 3)
    tab = house.worker("mo").open_tab("/building")
    almost_thirty_days_ago = now() - 720h + 30s
    house.sight_at("101", almost_thirty_days_ago)
    expect becomes_true(5s, () => visit_cards(tab) == ["Seen in 101 Next door 102"])
    expect becomes_true(1m, () => visit_cards(tab).is_empty())
  })
}

test "a visit follows the layout when a manager moves an apartment" {
  play(() => {
    house = House(1, 4)
    house.sight("101")
    tab = house.worker("mo").open_tab("/building")
    expect visit_cards(tab) == ["Seen in 101 Next door 102"]

    moving = Edit.of(details("104", 1, 4), details("104", 2, 1))
    _ = house.manager.send(Server.apartments.update(house.id("104"), moving))
    expect becomes_true(5s, () => visit_cards(tab) == ["Seen in 101 Next door 102 104"])
  })
}

test "staff open an apartment, see its neighbors and enter a sighting" {
  play(() => {
    house = House(3, 3)
    _ = house.tenant("ann", "202")
    house.find_none("201", days_ago: 1)
    tab = house.worker("mo").open_tab("/building")
    tab.click("202: No recent report")
    expect tab.is_visible("Floor 2 · ann")
    expect tab.texts(css(".neighbors > div")) == [
      "Above 302 No report",
      "Left 201 None found Feb 28",
      "Right 203 No report",
      "Below 102 No report",
    ]

    tab.click("Enter a sighting")
    tab.click("Send report")
    expect house.timeline("202").entries[0].words?.author == "mo"
  })
}

test "a tenant who opens the staff's screens is refused" {
  play(() => {
    house = House(1, 2)
    house.sight("102")
    tab = house.tenant("ann", "101").open_tab(each("/building", "/apartments/{house.id("102")}"))
    expect tab.is_visible("Go to the first page") and not tab.screen().contains("102")
  })
}

test "a visit's door list has its tenants, and the rooms of the sightings that still count" {
  play(() => {
    house = House(1, 4)
    (ann, home) = (house.tenant("ann", "102"), house.id("102"))
    ann.send(Server.reports.add(home, :cockroaches, [:bedroom], "", now() - 240h))
    house.treat(["102", "103"], days_ago: 5)
    ann.send(Server.reports.add(home, :cockroaches, [:bathroom], "", now() - 48h))
    ann.send(Server.reports.add(home, :cockroaches, [:kitchen], "", now() - 24h))
    ann.send(Server.reports.add(home, :none_found, [:hallway]))
    tab = house.worker("mo").open_tab("/building")
    tab.click("Door list for visit 1")
    expect tab.texts(css("tbody tr")) == [
      "101 No recent report Visit 1",
      "102 ann Cockroaches seen Feb 28 Kitchen, Bathroom Visit 1",
      "103 Treated, not checked since Feb 24 Visit 1",
    ]

    tab.click("Apartments")
    expect tab.texts(css("tbody tr")).last() == "104 No recent report"
  })
}

fn doors(tab: BrowserTab) -> Text { tab.texts(css("tbody .row-link")).join(" ") }

test "a door list keeps its doors when another crew records an earlier visit" {
  play(() => {
    house = House(1, 9)
    for (name, days_ago) in [("101", 3), ("105", 2), ("109", 1)] {
      house.sight(name, days_ago: days_ago)
    }

    tab = house.manager.open_tab("/building")
    tab.click("Door list for visit 2")
    house.treat(["101", "102"])
    tab.reload()
    expect doors(tab) == "104 105 106" and tab.screen().contains("to knock on for visit 1.")

    tab.type("Search", "106")
    wait(2s)
    expect doors(tab) == "106" and tab.address().contains("visit_of=")
    tab.type("Search", "")
    house.treat(["104", "105", "106"])
    expect becomes_true(5s, () => tab.screen().contains("This visit has changed or been recorded."))
    tab.click("Show all apartments")
    expect tab.count(css("tbody tr")) == 9
  })
}

test "each of a visit's links stays with its apartments when the visits are renumbered" {
  play(() => {
    (house, link) = (House(1, 9), each("Door list for visit 2", "Record visit 2"))
    house.sight("101", days_ago: 3)
    house.sight("105", days_ago: 2)
    tab = house.manager.open_tab("/building")
    address = tab.attribute(link, "href") else panic("it's a link")
    if each(true, false) { house.treat(["101"]) } else { house.sight("109", days_ago: 9) }

    tab.visit(address)
    shown = tab.texts(css("tbody .row-link, .unit[aria-pressed=true] b"))
    expect shown == ["104", "105", "106"]
  })
}

// A scene starts at 09:00 UTC on March 1, which is still the day before in Honolulu.
test "today is the building's date, and not the server's" {
  play(() => {
    house = House(1, 1)
    house.set_time_zone("Pacific/Honolulu")
    expect house.survey().today == time.Date.of(2027, 2, 28)
  })
}

test "staff are given the names of all who live in an apartment" {
  play(() => {
    house = House(1, 2)
    for (name, home) in [("ann", "101"), ("bo", "102"), ("cy", "101")] {
      _ = house.tenant(name, home)
    }

    apartments = house.survey().apartments
    expect apartments.map(it => it.tenants.sorted().join(" ")) == ["ann cy", "bo"]
  })
}

test "a disabled tenant isn't listed until they're enabled, and keeps their home and entries" {
  play(() => {
    house = House(1, 4)
    home = house.id("101")
    ((ann, ann_id), bo) = (invited("ann", home: home), house.tenant("bo", "101"))
    ann.send(Server.reports.add(home, :cockroaches, [], "By the stove"))
    bo.send(Server.reports.add(home, :none_found, [], "Not in the bath"))
    seen_before = ann.send(Server.timeline.mine())
    mo = house.worker("mo")
    tables = [mo.open_tab("/apartments?visit_of={home}"), mo.open_tab("/apartments")]
    page = mo.open_tab("/apartments/{home}")

    for (is_disabled, listed) in [(true, "bo"), (false, "ann, bo")] {
      house.manager.send(Server.people.set_disabled(ann_id, is_disabled))
      expect becomes_true(5s, () => page.is_visible("Floor 1 · {listed}"))
      row = "101 {listed} Cockroaches seen Mar 1 Visit 1"
      expect becomes_true(5s, () => tables.all(tab => tab.texts(css("tbody tr")).first() == row))
      expect page.texts(css(".timeline li.is-sighted > div"))
        == ["Cockroaches seen Mar 1, 2027, 9:00 AM · ann By the stove"]
      person = house.manager.open_tab("/people").texts(css("tbody tr"))[0]
      expect person
        == "ann ann@example.com 101 Tenant {if is_disabled { "Disabled" } else { "Active" }}"
    }

    expect signed_in("ann").send(Server.timeline.mine()) == seen_before
  })
}

pub fn covered_names(tab: BrowserTab) -> List<Text> {
  marks = tab.bounding_boxes(css(".slot :is(.arrow, .missed-mark, .visit-number, .tick)"))
  names = tab.texts(css(".unit b"))
  var covered = List<Text>()
  for i, box in tab.bounding_boxes(css(".unit b")) {
    if marks.any(mark => mark.overlaps(box)) { covered.push(names[i]) }
  }

  covered
}

pub fn lengthen_names(house: House) {
  for it in house.manager.send(Server.apartments.list()) {
    longest = Details { ..it.details, name: "{it.details.name} WWWWWWWW" }
    _ = house.manager.send(Server.apartments.update(it.id, Edit.of(it.details, longest)))
  }
}

// The widths give roomy tiles, the narrowest, and a building that scrolls.
test "on a phone, no arrow or mark covers a name, and none of them moves the drawing down" {
  set_time_limit(2m)
  play(() => {
    house = House(3, each(5, 8, 10))
    lengthen_names(house)
    tab = house.worker("mo").open_tab("/building")
    (width, height) = each((320, 640), (390, 800), (844, 390))
    tab.resize(width, height)
    top = tab.bounding_box(css(".facade")).y
    for name in ["202", "204"] { house.sight(name, days_ago: 9) }
    house.treat(["202", "204"], days_ago: 5)
    for name in ["102", "201", "203", "302"] { house.sight(name, days_ago: 1) }
    tab.reload()
    expect tab.count(css(".slot .arrow")) == 5 and tab.count(css(".slot .missed-mark")) == 7
    expect tab.bounding_box(css(".facade")).y == top and not tab.overflows_horizontally(css("main"))

    for address in ["/building", "/treat?visit_of={house.id("201")}", "/spread"] {
      tab.visit(address)
      expect covered_names(tab) == []
    }
  })
}

test "on a phone, the figures line up, and take little room above the drawing" {
  play(() => {
    house = House(3, 5)
    house.sight("202")
    tab = house.worker("mo").open_tab("/building")
    (width, height) = each((320, 640), (390, 800), (844, 390))
    tab.resize(width, height)
    expect tab.texts(css(".stats > div")) == [
      "Apartments to treat 5",
      "Cockroaches seen 1",
      "Treated, not checked since 0",
      "Checked, none found 0",
      "No recent report 14",
    ]

    numbers = tab.bounding_boxes(css(".stats dd"))
    expect numbers[0].y == numbers[1].y and numbers[2].y == numbers[3].y
    expect Set.of(numbers.map(box => (box.x + box.width).to_fixed(0))).size == 2
    expect tab.bounding_box(css(".facade")).y - tab.bounding_box(css(".stats")).y < 105
    expect not tab.overflows_horizontally(css("main"))
  })
}
