// Who gets a notice, and what's in it.
import calls { Seen }
import test_tabs { BrowserTab, css }
import server/scenarios { wait }
import ./bookings { alone, first_visit, march }
import ./failed_tries
import ./go_back { after_the_visit, on, wait_until }
import ./house { House, now }
import ./main { play }
import ./people { invited, move_to }
import ./reports

with scenarios

fn notices_on(house: House, day: Int) -> List<Notice> {
  house.manager.send(Server.notices.for_day(march(day))).notices
}

fn doors_on(house: House, day: Int) -> Text {
  notices_on(house, day).map(it => copy it.name).join(" ")
}

fn book(house: House, day: Int) {
  house.manager.send(Server.bookings.book(first_visit(house), march(day)))
}

test "just those that are still booked for the day get a notice, from the bottom floor up" {
  play(() => {
    house = House(11, 3)
    house.sight("1001", days_ago: 2)
    book(house, 2)
    house.sight("103", days_ago: 3)
    book(house, 3)
    expect doors_on(house, 1) == "" and doors_on(house, 2) == "901 1001 1002 1101"
    expect doors_on(house, 3) == "102 103 203"

    house.treat(["901"])
    wait_until("03-02T23:59")
    house.treat(["1002"])
    expect doors_on(house, 2) == "901 1001 1101"
    wait_until("03-03T00:00")
    expect doors_on(house, 2) == "" and doors_on(house, 3) == "102 103 203"
  })
}

test "a notice gives the latest sighting by when it happened, and then by when it was entered" {
  play(() => {
    house = House(1, 1)
    id = house.id("101")
    for (room, when) in [(Room.kitchen, "02-27T10:00"), (:bedroom, "02-27T10:00")] {
      house.manager.send(Server.reports.add(id, :cockroaches, [room], "", on(when)))
    }

    house.manager.send(Server.reports.add(id, :none_found, [:bathroom], "", on("02-27T10:00")))
    house.manager.send(Server.reports.add(id, :cockroaches, [:hallway], "", on("02-26T10:00")))
    book(house, 5)
    expect notices_on(house, 5)[0].lines.sighting
      == Sighting { day: time.date(on("02-27T10:00")), rooms: [:bedroom] }
  })
}

test "a notice gives no sighting that's a neighbor's, too old or already treated" {
  play(() => {
    house = House(2, 3)
    house.sight("102")
    house.sight("101", days_ago: 31)
    house.sight("103", days_ago: 2)
    house.treat(["103"], days_ago: 2)
    book(house, 5)
    expect doors_on(house, 5) == "101 102 103 202"
    expect notices_on(house, 5).map(it => it.lines.sighting is not none)
      == [false, true, false, false]
  })
}

test "a notice counts the tries since the latest treatment, and describes the one that came last" {
  play(() => {
    (house, at) = (House(1, 2), now() - 24h)
    house.sight("101")
    house.manager.send(Server.failed_tries.record(house.id("101"), :refused, "First", at))
    house.manager.send(Server.failed_tries.record(house.id("101"), :not_prepared, "Second", at))
    house.knock("101", :nobody_home, days_ago: 2)
    for name in ["101", "102"] { house.knock(name, :nobody_home, days_ago: 6) }
    house.treat(["101", "102"], days_ago: 5)
    book(house, 5)
    cause = Cause { reason: :not_prepared, note: "Second" }
    expect notices_on(house, 5).map(it => it.lines.shut_out)
      == [some(ShutOut { count: 3, day: time.date(at), cause }), none]
  })
}

test "a try's reason and note aren't printed while anyone lives there who came after it" {
  play(() => {
    house = House(1, 2)
    _ = house.tenant("ann", "101")
    house.sight("101")
    house.manager.send(Server.failed_tries.record(house.id("101"), :refused, "The baby was ill"))
    book(house, 5)
    wait(1m)
    _ = house.tenant("cy", "102")
    cause = Cause { reason: :refused, note: "The baby was ill" }
    described = ShutOut { count: 1, day: march(1), cause }
    expect notices_on(house, 5)[0].lines.shut_out == described

    (_, bo_id) = invited("bo", home: house.id("101"))
    if each(true, false) { house.manager.send(Server.people.set_disabled(bo_id, true)) }
    expect notices_on(house, 5)[0].lines.shut_out == ShutOut { ..described, cause: none }
    move_to("bo", none)
    expect notices_on(house, 5)[0].lines.shut_out == described
  })
}

test "maintenance staff get the notices, and a tenant doesn't get even their own" {
  play(() => {
    house = House(1, 2)
    house.sight("101")
    book(house, 5)
    call = Server.notices.for_day(march(5))
    expect house.worker("mo").send(call).notices.size == 2
    expect house.tenant("ann", "101").send(call) fails e and e.kind is :forbidden
  })
}

// Why we're coming, and then any tries and the latest one's note.
fn lines_in(tab: BrowserTab) -> List<Text> { tab.texts(css(".why, .shut-out p")) }

const general_line = "We're coming to keep cockroaches from spreading between apartments."

test "a tenant's booking reads the same whether they're next to a sighting or were missed"
    with test_tabs {
  play(() => {
    house = after_the_visit()
    if each(true, false) {
      house.manager.send(Server.bookings.book(alone(house, "103"), march(5)))
    } else {
      house.manager.send(Server.reports.add(house.id("104"), :cockroaches, [:kitchen]))
      book(house, 5)
    }

    expect lines_in(house.tenant("cy", "103").open_tab("/")) == [general_line]
  })
}

test "a tenant's booking has a try's reason and note only if they lived there by then"
    with test_tabs {
  play(() => {
    house = House(1, 1)
    ann = house.tenant("ann", "101")
    house.manager.send(Server.reports.add(house.id("101"), :cockroaches, Room.all, "In my cup"))
    house.manager.send(Server.failed_tries.record(house.id("101"), :refused, "The baby was ill"))
    tab = ann.open_tab("/")
    expect lines_in(tab) == []

    book(house, 5)
    wait(1m)
    newcomer = house.tenant("bo", "101").open_tab("/")
    rooms = "the kitchen, the bathroom, the bedroom, the living room, and the hallway"
    why = "Cockroaches were seen in {rooms} on March 1."
    expect lines_in(tab)
      == [why, "Staff couldn't get in: 1 try, on March 1 (refused).", "“The baby was ill”"]
    expect lines_in(newcomer) == [why, "Staff couldn't get in: 1 try, on March 1."]
    for word in ["refused", "baby"] { expect not newcomer.received_text().contains(word) }
  })
}

test "a try from another year is given with its year" with test_tabs {
  play(() => {
    house = House(1, 2)
    house.sight("101")
    house.knock("102", :refused, days_ago: 364)
    book(house, 5)
    expect lines_in(house.tenant("bo", "102").open_tab("/"))
      == [general_line, "Staff couldn't get in: 1 try, on March 2, 2026."]
  })
}
