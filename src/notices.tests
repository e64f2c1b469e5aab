// Who gets a notice and what's in it, and then how it reads on paper and on the tenant's page.
import calls { Edit, Seen }
import sim
import test_tabs { BrowserTab, becomes_true, css }
import server/scenarios { TestClient, wait }
import ./account { signed_in }
import ./bookings
import ./building { Settings }
import ./calendar { march, now, on, wait_until }
import ./failed_tries
import ./house { House, after_the_visit, at_once }
import ./main { play }
import ./people { invited, move_to }
import ./reports
import ./treatments
import ./try_summaries { Cause }

with scenarios

fn notices_on(house: House, day: Int) -> List<Notice> {
  house.manager.send(Server.notices.for_day(march(day))).notices
}

fn doors_on(house: House, day: Int) -> Text {
  notices_on(house, day).map(it => copy it.name).join(" ")
}

test "just those that are still booked for the day get a notice, from the bottom floor up" {
  play(() => {
    house = House(11, 3)
    house.sight("1001", days_ago: 2)
    house.book(march(2))
    house.sight("103", days_ago: 3)
    house.book(march(3))
    expect doors_on(house, 1) == "" and doors_on(house, 2) == "901 1001 1002 1101"
    expect doors_on(house, 3) == "102 103 203"

    house.treat(["901"])
    wait_until(on("03-02T23:59"))
    house.treat(["1002"])
    expect doors_on(house, 2) == "901 1001 1101"
    wait_until(on("03-03T00:00"))
    expect doors_on(house, 2) == "" and doors_on(house, 3) == "102 103 203"
  })
}

fn bookings_of(house: House) -> List<Text> {
  house.survey().apartments.filter_map(it => "{it.name} on {try it.booked}")
}

test "a missed apartment keeps its booking and its notice when a check ends the miss" {
  play(() => {
    house = House(1, 2)
    house.sight_at("101", on("02-14T09:00"))
    house.treat_at("101", on("02-15T09:00"))
    expect house.survey().apartments[1].missed is not none
    house.book_alone("102", march(3))

    house.find_none("102")
    expect house.survey().apartments[1].missed is none
    expect bookings_of(house) == ["102 on 2027-03-03"] and doors_on(house, 3) == "102"
  })
}

test "removing a treatment brings back its booking and its notice, though the day was canceled"
    with test_tabs {
  play(() => {
    house = House(1, 4)
    for name in ["101", "104"] { house.sight_at(name, on("02-25T09:00")) }
    for number in [1, 2] { house.book(march(1), visit: number) }
    expect doors_on(house, 1) == "101 102 103 104"

    house.treat(["101"])
    tab = house.worker("mo").open_tab("/building")
    tab.click("Cancel Mon, Mar 1")
    tab.click("Cancel it")
    expect bookings_of(house).is_empty() and doors_on(house, 1) == ""

    house.manager.send(Server.treatments.remove(Seen.of(house.timeline("101").entries[0].stamp)))
    expect bookings_of(house) == ["101 on 2027-03-01"] and doors_on(house, 1) == "101"
  })
}

test "a notice gives the latest sighting by when it happened, and then by when it was entered" {
  play(() => {
    house = House(1, 1)
    id = house.id("101")
    for (room, when) in [(Room.kitchen, "02-27T10:00"), (:bedroom, "02-27T10:00")] {
      house.manager.send(Server.reports.add(id, :cockroaches, [room], "", on(when)))
    }

    house.manager.send(Server.reports.add(id, :none_found, [:bathroom], "", on("02-27T10:00")))
    house.manager.send(Server.reports.add(id, :cockroaches, [:hallway], "", on("02-26T10:00")))
    house.book(march(5))
    expect notices_on(house, 5)[0].lines.sighting
      == Sighting { day: time.date(on("02-27T10:00")), rooms: [:bedroom] }
  })
}

test "a notice gives no sighting that's a neighbor's, too old or already treated" {
  play(() => {
    house = House(2, 3)
    house.sight("102")
    house.sight("101", days_ago: 31)
    house.sight("103", days_ago: 2)
    house.treat(["103"], days_ago: 2)
    house.book(march(5))
    expect doors_on(house, 5) == "101 102 103 202"
    expect notices_on(house, 5).map(it => it.lines.sighting is not none)
      == [false, true, false, false]
  })
}

test "a notice counts the tries since the latest treatment, and describes the one that came last" {
  play(() => {
    (house, at) = (House(1, 2), now() - 24h)
    house.sight("101")
    house.manager.send(Server.failed_tries.record(house.id("101"), :refused, "First", at))
    house.manager.send(Server.failed_tries.record(house.id("101"), :not_prepared, "Second", at))
    house.knock("101", :nobody_home, days_ago: 2)
    for name in ["101", "102"] { house.knock(name, :nobody_home, days_ago: 6) }
    house.treat(["101", "102"], days_ago: 5)
    house.book(march(5))
    cause = Cause { reason: :not_prepared, note: "Second" }
    expect notices_on(house, 5).map(it => it.lines.shut_out)
      == [some(TriesForTenant { count: 3, day: time.date(at), cause }), none]
  })
}

test "a try's reason and note aren't printed while anyone lives there who came after it" {
  play(() => {
    house = House(1, 2)
    _ = house.tenant("ann", "101")
    house.sight("101")
    house.manager.send(Server.failed_tries.record(house.id("101"), :refused, "The baby was ill"))
    house.book(march(5))
    wait(1m)
    _ = house.tenant("cy", "102")
    cause = Cause { reason: :refused, note: "The baby was ill" }
    described = TriesForTenant { count: 1, day: march(1), cause }
    expect notices_on(house, 5)[0].lines.shut_out == described

    (_, bo_id) = invited("bo", home: house.id("101"))
    if each(true, false) { house.manager.send(Server.people.set_disabled(bo_id, true)) }
    expect notices_on(house, 5)[0].lines.shut_out == TriesForTenant { ..described, cause: none }
    move_to("bo", none)
    expect notices_on(house, 5)[0].lines.shut_out == described
  })
}

test "maintenance staff get the notices, and a tenant doesn't get even their own" {
  play(() => {
    house = House(1, 2)
    house.sight("101")
    house.book(march(5))
    call = Server.notices.for_day(march(5))
    expect house.worker("mo").send(call).notices.size == 2
    expect house.tenant("ann", "101").send(call) fails e and e.kind is :forbidden
  })
}

test "printing saves and mails nothing, and leaves out the toast about the booking" with test_tabs {
  play(() => {
    house = House(1, 2)
    _ = house.tenant("ann", "101")
    house.sight("101")
    tab = house.worker("mo").open_tab("/building")
    started = scenarios.checkpoint()
    tab.click("Book visit 1")
    tab.click("Book this day")
    saved = scenarios.stored_rows()
    tab.click("Print notices for Mon, Mar 1")
    tab.click("Print")
    expect tab.screen().contains("Booked.")
    tab.set_printing(true)
    expect tab.texts(css("body")) == [tab.texts(css(".notice")).join(" ")]
    expect scenarios.stored_rows() == saved and started.outgoing_calls("").is_empty()
  })
}

test "notices that are fetched as a visit is rebooked are for all of it or none" (seed: sim.Seed) {
  play(() => {
    house = House(1, 3)
    house.sight("102")
    house.book(march(5))
    calls = [
      house.manager.new_call(Server.bookings.book(house.visit(1), march(9))),
      house.worker("mo").new_call(Server.notices.for_day(march(5))),
    ]
    replies = at_once(seed, 2, i => calls[i].send())
    expect replies.all(reply => reply.status() == 200) and doors_on(house, 9) == "101 102 103"
    expect ["101", "102", "103"].count(name => replies[1].contains(house.id(name))) is 0 | 3
  })
}

// Why we're coming, and then any tries and the latest one's note.
fn lines_in(tab: BrowserTab) -> List<Text> { tab.texts(css(".why, .shut-out p")) }

const general_line = "We're coming to keep cockroaches from spreading between apartments."

test "a tenant's booking reads the same whether they're next to a sighting or were missed"
    with test_tabs {
  play(() => {
    house = after_the_visit()
    if each(true, false) {
      house.book_alone("103", march(5))
    } else {
      house.manager.send(Server.reports.add(house.id("104"), :cockroaches, [:kitchen]))
      house.book(march(5))
    }

    expect lines_in(house.tenant("cy", "103").open_tab("/")) == [general_line]
  })
}

test "a visit that's booked far ahead stays booked, and gets the general reason once it has gone"
    with test_tabs {
  play(() => {
    var house = House(1, 2)
    house.manager.send(Server.reports.add(house.id("101"), :cockroaches, [:kitchen]))
    house.book(time.date(on("04-05T09:00")))

    wait_until(on("03-30T09:00"))
    expect lines_in(house.worker("mo").open_tab("/notices/2027-04-05"))
      == ["Cockroaches were seen in the kitchen on March 1.", general_line]

    wait_until(on("04-01T09:00"))
    house.manager = signed_in("manager")
    expect house.survey().visits.is_empty()
    expect bookings_of(house) == ["101 on 2027-04-05", "102 on 2027-04-05"]
    expect lines_in(house.manager.open_tab("/notices/2027-04-05")) == [general_line, general_line]
  })
}

test "a tenant's booking has a try's reason and note only if they lived there by then"
    with test_tabs {
  play(() => {
    house = House(1, 1)
    ann = house.tenant("ann", "101")
    house.manager.send(Server.reports.add(house.id("101"), :cockroaches, Room.all, "In my cup"))
    house.manager.send(Server.failed_tries.record(house.id("101"), :refused, "The baby was ill"))
    tab = ann.open_tab("/")
    expect lines_in(tab) == []

    house.book(march(5))
    wait(1m)
    newcomer = house.tenant("bo", "101").open_tab("/")
    rooms = "the kitchen, the bathroom, the bedroom, the living room, and the hallway"
    why = "Cockroaches were seen in {rooms} on March 1."
    expect lines_in(tab)
      == [why, "Staff couldn't get in: 1 try, on March 1 (refused).", "“The baby was ill”"]
    expect lines_in(newcomer) == [why, "Staff couldn't get in: 1 try, on March 1."]
    for word in ["refused", "baby"] { expect not newcomer.received_text().contains(word) }
  })
}

test "a try from another year is given with its year" with test_tabs {
  play(() => {
    house = House(1, 2)
    house.sight("101")
    house.knock("102", :refused, days_ago: 364)
    house.book(march(5))
    expect lines_in(house.tenant("bo", "102").open_tab("/"))
      == [general_line, "Staff couldn't get in: 1 try, on March 2, 2026."]
  })
}

data Court { house: House, staff: TestClient, tenants: List<TestClient> }

// It's noon on March 2. 101 and 102 each have a tenant and a sighting, and are booked for March 5.
// The zone's clocks are `behind` UTC.
fn elm_court(time_zone: Str = "UTC", behind: Duration = 0s) -> Court {
  house = House(1, 2)
  saved = house.manager.send(Server.building.settings())
  _ = house.manager.send(Server.building.update(Edit.of(saved, Settings {
    name: "Elm Court",
    time_zone,
  })))

  tenants = [house.tenant("ann", "101"), house.tenant("bo", "102")]
  wait_until(on("03-02T12:00") + behind)
  (first, second) = (on("03-01T10:00") + behind, on("03-02T09:00") + behind)
  tenants[0].send(Server.reports.add(house.id("101"), :cockroaches, [:kitchen], "", first))
  tenants[1].send(Server.reports.add(house.id("102"), :cockroaches, [:bathroom], "", second))
  house.book(march(5))
  Court { staff: house.worker("mo"), house, tenants }
}

// The lines on an apartment's notice for that day, which have to be those on its tenant's page.
fn Court.lines(self, name: Str, day: Int = 5) -> List<Text> {
  (printout, notice) =
    (@staff.open_tab("/notices/{march(day)}"), "[aria-label='Notice for {name}']")
  home = @tenants[if name == "101" { 0 } else { 1 }].open_tab("/")
  expect home.texts(css(".appointment")) == printout.texts(css("{notice} .appointment"))
  expect home.has_text(css(".appointment h2"), "March {day}, 2027")
  lines = lines_in(home)
  home.close()
  printout.close()
  lines
}

fn headings(tab: BrowserTab) -> List<Text> { tab.texts(css(".notice hgroup")) }

fn has_nothing_to_print(tab: BrowserTab) -> Bool {
  tab.is_visible("There's nothing to print") and headings(tab) == [] and not tab.is_visible("Print")
}

const in_kitchen = "Cockroaches were seen in the kitchen on March 1."
const in_bathroom = "Cockroaches were seen in the bathroom on March 2."

test "each door gets its own notice, and nothing else is printed" with test_tabs {
  play(() => {
    court = elm_court()
    expect court.lines("101") == [in_kitchen] and court.lines("102") == [in_bathroom]

    tab = court.staff.open_tab("/building")
    tab.click("Print notices for Fri, Mar 5")
    tab.click("Print")
    tab.set_printing(true)
    booked = "Treatment is booked for Friday, March 5, 2027"
    advice = [
      "Apartments that adjoin are treated on one day, so that cockroaches have nowhere to move to.",
      "Before then, please:",
      "Empty the cabinets under the sinks, and put food away in closed containers.",
      "Leave any bait and traps in place, and don't use your own spray.",
      "Tell the staff about children, pets, asthma or allergies.",
    ].join(" ")
    sheets = [
      "Apartment 101 Elm Court {booked} {in_kitchen} {advice}",
      "Apartment 102 Elm Court {booked} {in_bathroom} {advice}",
    ]
    expect tab.texts(css(".notice")) == sheets and tab.texts(css("body")) == [sheets.join(" ")]

    refused = court.tenants[0].open_tab(tab.address())
    expect refused.is_visible("Go to the first page") and headings(refused) == []
  })
}

test "a notice follows the latest sighting, and no check" with test_tabs {
  play(() => {
    court = elm_court()
    (tenant, home) = (copy court.tenants[0], court.house.id("101"))
    wait_until(on("03-03T08:00"))
    tenant.send(Server.reports.add(home, :cockroaches, [:bedroom, :hallway]))
    expect court.lines("101")
      == ["Cockroaches were seen in the bedroom and the hallway on March 3."]
    tenant.send(Server.reports.take_back(Seen.of(court.house.timeline("101").entries[0].stamp)))
    expect court.lines("101") == [in_kitchen]

    wait_until(on("03-03T09:00"))
    tenant.send(Server.reports.add(home, :cockroaches))
    expect court.lines("101") == ["Cockroaches were seen on March 3."]
    wait_until(on("03-03T10:00"))
    tenant.send(Server.reports.add(home, :none_found, [:kitchen]))
    expect court.lines("101") == ["Cockroaches were seen on March 3."]
  })
}

test "a rebooked visit's notice describes the latest try" with test_tabs {
  play(() => {
    court = elm_court()
    (house, note) = (copy court.house, "Please empty the cabinet under the sink")
    wait_until(on("03-05T10:00"))
    house.knock("102", :nobody_home)
    wait_until(on("03-05T15:00"))
    house.manager.send(Server.failed_tries.record(house.id("102"), :not_prepared, note))
    house.book(march(9))
    tab = court.staff.open_tab("/notices/2027-03-05")
    expect has_nothing_to_print(tab)
    tab.visit("/notices/2027-03-09")
    expect tab.texts(css(".appointment h2"))[1] == "Treatment is booked for Tuesday, March 9, 2027"

    expect court.lines("102", day: 9) == [
      in_bathroom,
      "Staff couldn't get in: 2 tries, the latest on March 5 (not prepared).",
      "“{note}”",
    ]
    expect court.lines("101", day: 9) == [in_kitchen]

    house.manager.send(Server.failed_tries.remove(Seen.of(house.timeline("102").entries[0].stamp)))
    expect court.lines("102", day: 9)
      == [in_bathroom, "Staff couldn't get in: 1 try, on March 5 (nobody home)."]
  })
}

test "a treated apartment has no notice, and nor has a day that has passed" with test_tabs {
  play(() => {
    Court { house, staff, .. } = elm_court()
    wait_until(on("03-05T10:00"))
    house.treat(["101"])
    wait_until(on("03-05T23:59"))
    tab = staff.open_tab("/building")
    tab.click("Print notices for Fri, Mar 5")
    expect headings(tab) == ["Apartment 102 Elm Court"]

    expect becomes_true(2m, () => has_nothing_to_print(tab))
    tab.click("Back to the building")
    expect tab.is_visible("Overdue") and not tab.screen().contains("Print notices")
  })
}

test "a canceled day has nothing to print" with test_tabs {
  play(() => {
    Court { house, staff, .. } = elm_court()
    wait_until(on("03-03T09:00"))
    tab = staff.open_tab("/building")
    kept = tab.attribute("Print notices for Fri, Mar 5", "href") else panic("it's a link")
    house.manager.send(Server.bookings.cancel(house.visit(1)))
    tab.visit(kept)
    expect has_nothing_to_print(tab)
  })
}

// A test's tabs are in UTC, where 23:30 in Chicago is the next day.
test "a notice's days are the building's, and not the device's" with test_tabs {
  play(() => {
    court = elm_court("America/Chicago", behind: 6h)
    wait_until(on("03-03T05:30"))
    court.tenants[0].send(Server.reports.add(court.house.id("101"), :cockroaches, [:kitchen]))
    court.house.knock("101", :refused)
    expect court.lines("101") == [
      "Cockroaches were seen in the kitchen on March 2.",
      "Staff couldn't get in: 1 try, on March 2 (refused).",
    ]

    wait_until(on("03-06T05:59"))
    expect doors_on(court.house, 5) == "101 102"
    wait_until(on("03-06T06:00"))
    expect doors_on(court.house, 5) == ""
  })
}
