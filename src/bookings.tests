import sim
import test_tabs { BrowserTab, becomes_true, css }
import server/scenarios { wait }
import ./calendar { march, on, wait_until }
import ./house { House, at_once, booked_for_march_5 }
import ./main { play }
import ./reports
import ./timeline
import ./treatments

with scenarios

fn book_by_form(tab: BrowserTab, button: Str, day: Str) {
  tab.click(button)
  tab.type("Day", day)
  tab.click("Book this day")
}

fn booked_days(house: House) -> List<Int> {
  house.survey().apartments.map(it => Int(it.booked?.day else 0))
}

test "a visit is booked for its ring too, whose tenants see the day" with test_tabs {
  play(() => {
    house = House(1, 3)
    house.sight("101")
    (next_door, further) = (house.tenant("ann", "102"), house.tenant("bo", "103"))
    tab = house.worker("mo").open_tab("/building")
    book_by_form(tab, "Book visit 1", "2027-02-28")
    expect tab.is_visible("That day has passed.")
    tab.type("Day", "2072-03-04")
    tab.click("Book this day")
    expect tab.is_visible("That's over a year away. Check the date.")
    tab.type("Day", "2027-03-04")
    tab.click("Book this day")

    expect tab.texts(css(".booking")) == ["Booked for Thu, Mar 4"]
    expect tab.texts(css(".booked-day .names")) == ["101 102"]
    expect next_door.open_tab("/").is_visible("Treatment is booked for Thursday, March 4, 2027")
    expect further.open_tab("/").count(css(".appointment")) == 0

    tab.click("Cancel Thu, Mar 4")
    tab.click("Cancel it")
    expect booked_days(house) == [0, 0, 0]
  })
}

test "staff are told when a booked visit grows, or joins one on another day" with test_tabs {
  play(() => {
    house = House(1, 6)
    house.sight("101", days_ago: 2)
    house.sight("106", days_ago: 1)
    tab = house.worker("mo").open_tab("/building")
    book_by_form(tab, "Book visit 1", "2027-03-04")
    book_by_form(tab, "Book visit 2", "2027-03-05")
    house.sight("102")
    grown: List<Text> = ["Booked for Thu, Mar 4, without 103", "Booked for Fri, Mar 5"]
    expect becomes_true(5s, () => tab.texts(css(".booking")) == grown)

    house.sight("104")
    tab.reload()
    expect tab.texts(css(".booking")) == ["Booked on different days. Choose one for all."]
    book_by_form(tab, "Rebook visit 1", "2027-03-08")
    expect booked_days(house) == [8, 8, 8, 8, 8, 8]
  })
}

test "a day that has passed is overdue for staff, and isn't promised to tenants" with test_tabs {
  play(() => {
    house = House(1, 2)
    (ann, mo) = (house.tenant("ann", "102"), house.worker("mo"))
    house.sight("101")
    mo.send(Server.bookings.book(house.visit(1), march(1)))
    expect ann.send(Server.timeline.mine())?.booked == march(1)
    wait(24h)
    expect ann.send(Server.timeline.mine())?.booked is none
    tab = mo.open_tab("/building")
    expect tab.is_visible("Was booked for Mon, Mar 1") and tab.is_visible("Overdue")

    tab.click("Record Mon, Mar 1")
    expect tab.texts(css(".chosen")) == ["101, 102"]
    tab.click("Just now")
    tab.click("Record")
    expect booked_days(house) == [0, 0]
  })
}

test "a booking ends only for an apartment that's treated on its day or later" {
  play(() => {
    house = House(1, 2)
    house.sight("101")
    house.book(march(2))
    house.treat(["101"])
    expect booked_days(house) == [2, 2]
    wait(24h)
    house.treat(["101"])
    expect booked_days(house) == [0, 2]
  })
}

test "a neighbor that was treated this morning isn't left waiting on today's booking" {
  play(() => {
    house = House(1, 3)
    ann = house.tenant("ann", "101")
    house.treat(["101"])
    house.sight("102")
    house.book(march(1))
    expect ann.send(Server.timeline.mine())?.booked is none
    house.treat(["102", "103"])
    expect booked_days(house) == [0, 0, 0]
  })
}

test "a sighting since this morning's treatment can only be booked for another day" {
  play(() => {
    house = House(1, 2)
    house.treat(["101"])
    wait(2h)
    house.sight("101")
    expect house.book(march(1)) fails e
      and e.message == "Apartment 101 has already been treated that day. Choose a later one."
    house.book(march(2))
    expect booked_days(house) == [2, 2]
  })
}

test "when a mistaken treatment is removed, the booking that it ended is back" {
  play(() => {
    house = House(1, 2)
    house.sight("101", days_ago: 1)
    house.book(march(1))
    house.treat(["101", "102"])
    house.manager.send(Server.treatments.remove(Seen.of(house.timeline("102").entries[0].stamp)))
    expect booked_days(house) == [0, 1] and house.timeline("102").booked == march(1)
  })
}

test "staff are warned of just the neighbors that won't have been treated on the day"
    with test_tabs {
  play(() => {
    (house, left_days_ago, right_days_ago) = (House(1, 3), each(0, 1), each(0, 1))
    house.treat(["101"], days_ago: left_days_ago)
    house.treat(["103"], days_ago: right_days_ago)
    house.sight("102")
    house.book(march(1))
    tab = house.manager.open_tab("/building")
    expect tab.texts(css(".booking")) == ["Booked for Mon, Mar 1"]

    tab.visit("/treat?only={house.id("102")}")
    warned = tab.texts(css(".left-out")).join("")
    expect warned.contains("101") == (left_days_ago > 0)
    expect warned.contains("103") == (right_days_ago > 0)
  })
}

test "a visit's card warns of an affected apartment whose booking a treatment has ended"
    with test_tabs {
  play(() => {
    house = booked_for_march_5()
    wait_until(on("03-05T12:00"))
    house.treat_at("101", on("03-05T10:00"))
    house.sight_at("101", on("03-05T11:00"))
    tab = house.manager.open_tab("/building")
    expect tab.texts(css(".booking.warning")) == ["Booked for Fri, Mar 5, without 101"]
    book_by_form(tab, "Rebook visit 1", "2027-03-06")
    expect tab.texts(css(".visit .booking.primary")) == ["Booked for Sat, Mar 6"]
  })
}

test "a visit's card doesn't warn of a neighbor that was treated on the day" with test_tabs {
  play(() => {
    house = booked_for_march_5()
    wait_until(on("03-05T12:00"))
    house.treat_at("102", on("03-05T10:00"))
    tab = house.manager.open_tab("/building")
    expect tab.texts(css(".visit .booking.primary")) == ["Booked for Fri, Mar 5"]
  })
}

test "a visit that has changed or gone isn't booked, and nor is a part of one" {
  play(() => {
    house = House(1, 3)
    house.sight("101")
    late = Server.bookings.book(house.visit(1), march(4))
    part = Server.bookings.book(house.alone("101"), march(4))
    expect house.manager.send(part) fails e and e.message.contains("This visit has changed")
    house.sight("102")
    expect house.manager.send(late) fails e and e.message.contains("This visit has changed")
    house.treat(["101", "102", "103"])
    expect house.manager.send(late) fails e and e.message == "This visit is no longer needed."
  })
}

test "a late cancellation doesn't undo a newer booking, and tenants can do neither" {
  play(() => {
    house = House(1, 2)
    ann = house.tenant("ann", "101")
    house.sight("101")
    house.book(march(4))
    seen = house.visit(1)
    expect ann.send(Server.bookings.book(seen, march(5))) fails e and e.kind is :forbidden
    expect ann.send(Server.bookings.cancel(seen)) fails e and e.kind is :forbidden

    house.manager.send(Server.bookings.book(seen, march(5)))
    expect house.manager.send(Server.bookings.cancel(seen)) fails e
      and e.code == "changed_elsewhere"
    expect booked_days(house) == [5, 5]
  })
}

test "of two people who book a visit at once, one wins, and it's all on their day" (
  seed: sim.Seed,
) {
  play(() => {
    house = House(1, 3)
    house.sight("102")
    (workers, seen) = ([house.worker("mo"), house.worker("jo")], house.visit(1))
    replies = at_once(seed, 2, i => workers[i].post_call(Server.bookings.book(seen, march(4 + i))))
    expect replies.count(reply => reply.status() == 200) == 1
    day = if replies[0].status() == 200 { 4 } else { 5 }
    expect booked_days(house) == [day, day, day]
  })
}

test "a visit that grows as it's booked is booked as it was seen, or not at all" (seed: sim.Seed) {
  play(() => {
    house = House(1, 3)
    house.sight("101")
    (ann, seen) = (house.tenant("ann", "102"), house.visit(1))
    calls = [
      house.manager.new_call(Server.bookings.book(seen, march(4))),
      ann.new_call(Server.reports.add(house.id("102"), :cockroaches)),
    ]
    replies = at_once(seed, 2, i => calls[i].send())
    expect replies[1].status() == 200 and house.visit(1).value.size == 3
    if replies[0].status() == 200 {
      expect booked_days(house) == [4, 4, 0]
    } else {
      expect replies[0].contains("This visit has changed") and booked_days(house) == [0, 0, 0]
    }
  })
}

// The third of four apartments is missed.
fn house_with_a_miss() -> House {
  house = House(1, 4)
  house.sight("102", days_ago: 2)
  house.treat(["101", "102"], days_ago: 1)
  house
}

test "only a missed apartment is booked alone, and not over a booking that wasn't seen" {
  play(() => {
    house = house_with_a_miss()
    pair = Seen.of(house.alone("103").value + house.alone("104").value)
    for seen in [house.alone("102"), house.alone("104"), pair] {
      expect house.manager.send(Server.bookings.book(seen, march(4))) fails e
        and e.message == "This visit is no longer needed."
    }

    house.book_alone("103", march(4))
    expect house.book_alone("103", march(5)) fails e and e.code == "changed_elsewhere"
    expect booked_days(house) == [0, 0, 4, 0]
  })
}

test "a missed apartment that joins a visit as it's booked is booked first, or not at all" (
  seed: sim.Seed,
) {
  play(() => {
    house = house_with_a_miss()
    calls = [
      house.manager.new_call(Server.bookings.book(house.alone("103"), march(4))),
      house.tenant("ann", "104").new_call(Server.reports.add(house.id("104"), :cockroaches)),
    ]
    replies = at_once(seed, 2, i => calls[i].send())
    expect replies[1].status() == 200
    if replies[0].status() == 200 {
      expect booked_days(house) == [0, 0, 4, 0]
    } else {
      expect replies[0].contains("103 is in a visit") and booked_days(house) == [0, 0, 0, 0]
    }
  })
}
