// What opens and ends a miss or a follow-up, then the list on the staff's first screen, and a slow
// model.
import calls { Seen }
import test_tabs { BrowserTab, becomes_true, css }
import server/scenarios { TestClient, wait }
import ./account { signed_in }
import ./apartments
import ./calendar { march, now, on, wait_until }
import ./failed_tries
import ./house { House, after_the_visit, booked_for_march_5 }
import ./main { play }
import ./reports
import ./spread
import ./surveyed { Surveyed }
import ./timeline
import ./treatments
import ./try_summaries { TriesForStaff }

with scenarios

fn misses_in(house: House) -> List<Text> {
  house.survey().apartments.filter_map(it => {
    miss = try it.missed
    after = miss.after.map(done => "{done.name} on {done.day}").join(", ")
    "{it.name} after {after}{if miss.is_seen_since { ", seen since" } else { "" }}"
  })
}

fn follow_ups_in(house: House) -> List<Text> {
  house.survey().apartments.filter_map(it => "{it.name} on {try it.follow_up}")
}

fn is_asked(tenant: TestClient) -> Bool {
  tenant.send(Server.timeline.mine())?.is_check_due else panic("they have a home")
}

const still_missed: List<Text> = ["103 after 102 on 2027-03-02"]
const still_due: List<Text> = ["102 on 2027-03-16"]

test "what a visit left to do stays listed, however long nothing is entered" {
  play(() => {
    var house = after_the_visit()
    expect house.survey().visits.is_empty()
    expect misses_in(house) == still_missed and follow_ups_in(house) == still_due

    wait_until(on("06-01T09:00"))
    house.manager = signed_in("manager")
    expect house.survey().apartments.all(it => it.condition is :unknown)
    expect misses_in(house) == still_missed and follow_ups_in(house) == still_due
  })
}

test "a tenant who is missed is sent just what they were before" {
  play(() => {
    house = House(1, 4)
    cy = house.tenant("cy", "103")
    before = cy.send(Server.timeline.mine())
    house.sight("102")
    wait_until(on("03-02T10:00"))
    house.treat(["101", "102"])
    wait_until(on(each("03-02T10:01", "03-16T10:00")))
    expect misses_in(house) == still_missed and cy.send(Server.timeline.mine()) == before
  })
}

test "neither a booking nor a failed try ends a miss, and a treatment does" {
  play(() => {
    house = after_the_visit()
    cy = house.tenant("cy", "103")
    wait_until(on("03-02T10:30"))
    house.knock("103", :nobody_home)
    house.book_alone("103", march(5))
    wait_until(on("03-05T10:00"))
    house.knock("103", :refused)
    waiting = copy house.survey().apartments[2]
    expect misses_in(house) == still_missed and waiting.booked == march(5)
    expect waiting.condition is :unknown
    expect waiting.tries == TriesForStaff { count: 2, latest: :refused }

    entries = cy.send(Server.timeline.mine())?.entries else []
    expect entries.filter_map(it => it.reason) == [:refused, :nobody_home]
    recording = Server.failed_tries.record(house.id("103"), :refused)
    expect cy.send(recording) fails e and e.kind is :forbidden
    removal = Server.failed_tries.remove(Seen.of(entries[0].stamp))
    expect cy.send(removal) fails e and e.kind is :forbidden

    wait_until(on("03-06T10:00"))
    inherited = house.tenant("di", "103").send(Server.timeline.mine())?.entries else []
    expect inherited.map(it => it.kind) == [:failed_try, :failed_try]
    expect inherited.all(it => it.reason is none and it.words is none)

    wait_until(on("03-08T10:00"))
    house.treat_at("103", now())
    done = copy house.survey().apartments[2]
    expect misses_in(house).is_empty() and follow_ups_in(house) == still_due
    expect done.booked is none and done.tries is none

    house.manager.send(Server.treatments.remove(Seen.of(house.timeline("103").entries[0].stamp)))
    expect house.survey().apartments[2] == Surveyed { ..waiting, tenants: ["cy", "di"] }
  })
}

test "a missed apartment has a sighting, and its treatment misses the first one" {
  play(() => {
    house = after_the_visit()
    wait_until(on("03-06T09:00"))
    house.sight("103")
    expect misses_in(house) == ["103 after 102 on 2027-03-02, seen since"]
    expect house.survey().apartments.map(it => it.visit else 0) == [0, 1, 1, 1]
    expect house.manager.send(Server.spread.cases()).is_empty()
    expect house.book_alone("103", march(9)) fails e
      and e.message == "Apartment 103 is in a visit, and can only be booked with it."
    house.book(march(9))

    wait_until(on("03-09T09:00"))
    house.treat(["103", "104"])
    expect misses_in(house) == ["102 after 103 on 2027-03-09"]
    expect follow_ups_in(house) == ["102 on 2027-03-16", "103 on 2027-03-23"]

    wait_until(on("03-09T16:00"))
    house.treat(["102"])
    expect misses_in(house).is_empty()
    expect follow_ups_in(house) == ["102 on 2027-03-23", "103 on 2027-03-23"]
  })
}

test "a check settles nothing until the fourteenth day" {
  play(() => {
    house = after_the_visit()
    tenants = [house.tenant("ann", "101"), house.tenant("bo", "102"), house.tenant("cy", "103")]
    wait_until(on("03-15T23:59"))
    for name in ["102", "103"] {
      house.find_none(name)
      expect house.timeline(name).condition is :none_found(_)
    }

    expect misses_in(house) == still_missed and follow_ups_in(house) == still_due
    expect tenants.map(is_asked) == [false, false, false]
    wait_until(on("03-16T00:00"))
    expect tenants.map(is_asked) == [false, true, false]

    wait_until(on("03-16T08:00"))
    tenants[1].send(Server.reports.add(house.id("102"), :none_found))
    tenants[2].send(Server.reports.add(house.id("103"), :none_found))
    expect misses_in(house).is_empty()
      and follow_ups_in(house).is_empty()
      and not tenants.any(is_asked)

    if each(true, false) {
      tenants[1].send(Server.reports.take_back(Seen.of(house.timeline("102").entries[0].stamp)))
      expect misses_in(house).is_empty() and follow_ups_in(house) == still_due
      tenants[2].send(Server.reports.take_back(Seen.of(house.timeline("103").entries[0].stamp)))
      expect misses_in(house) == still_missed
    } else {
      wait_until(on("03-20T09:00"))
      house.treat(["102"])
      expect misses_in(house).is_empty() and follow_ups_in(house).is_empty()
    }
  })
}

test "a tenant's open page asks them to check from midnight, until they have" with test_tabs {
  play(() => {
    bo = after_the_visit().tenant("bo", "102")
    wait_until(on("03-15T23:59"))
    tab = bo.open_tab("/")
    expect tab.is_visible("Apartment 102") and not tab.is_visible("Please check for cockroaches")
    expect becomes_true(2m, () => tab.is_visible("Please check for cockroaches"))
    tab.click("I checked and found none")
    tab.click("Send report")
    expect not tab.is_visible("Please check for cockroaches")
  })
}

test "a follow-up is hidden by a sighting, and is back once that's too old" {
  play(() => {
    var house = after_the_visit()
    wait_until(on("03-10T12:00"))
    house.sight("102")
    expect house.survey().apartments.map(it => it.visit else 0) == [1, 1, 1, 0]
    expect misses_in(house) == still_missed and follow_ups_in(house).is_empty()

    wait_until(on("03-16T12:00"))
    bo = house.tenant("bo", "102")
    expect not is_asked(bo)

    wait_until(on("04-09T13:00"))
    house.manager = signed_in("manager")
    expect house.survey().visits.is_empty() and follow_ups_in(house) == still_due and is_asked(bo)
  })
}

test "a sighting that's entered late is answered if it was at most thirty days old" {
  play(() => {
    house = House(1, 4)
    wait_until(on("03-02T10:00"))
    house.treat_at("102", on("03-02T10:00"))
    expect misses_in(house).is_empty() and follow_ups_in(house).is_empty()

    wait_until(on("03-04T09:00"))
    house.sight_at("102", on("01-31T09:00"))
    expect misses_in(house).is_empty() and follow_ups_in(house).is_empty()

    house.sight_at("102", on("01-31T10:00"))
    expect misses_in(house) == ["101 after 102 on 2027-03-02", "103 after 102 on 2027-03-02"]
    expect follow_ups_in(house) == still_due
  })
}

test "an apartment that's entered after its neighbor's treatment is missed" {
  play(() => {
    house = House(1, 2)
    house.sight_at("102", on("02-26T09:00"))
    for name in ["101", "102"] { house.treat_at(name, on("02-27T09:00")) }
    expect misses_in(house).is_empty() and follow_ups_in(house) == ["102 on 2027-03-13"]

    expect house.manager.send(Server.apartments.add_floors(1, 1, 4)) == 2
    expect misses_in(house) == ["103 after 102 on 2027-02-27"]
    expect follow_ups_in(house) == ["102 on 2027-03-13"]
  })
}

// Chicago is six hours behind UTC, and five from March 14.
test "misses and follow-ups go by the building's days" {
  play(() => {
    house = House(2, 3)
    house.set_time_zone("America/Chicago")
    wait_until(on("03-03T06:00"))
    house.sight_at("102", on("03-01T15:00"))
    house.treat_at("103", on("03-01T21:00"))
    house.treat_at("101", on("03-02T14:00"))
    house.treat_at("102", on("03-03T05:30"))
    expect misses_in(house) == ["103 after 102 on 2027-03-02", "202 after 102 on 2027-03-02"]
    expect follow_ups_in(house) == still_due

    bo = house.tenant("bo", "102")
    wait_until(on("03-16T04:59"))
    for name in ["102", "103"] { house.find_none(name) }
    expect misses_in(house).size == 2 and follow_ups_in(house) == still_due and not is_asked(bo)
    wait_until(on("03-16T05:00"))
    expect is_asked(bo)
    for name in ["102", "103"] { house.find_none(name) }
    expect misses_in(house) == ["202 after 102 on 2027-03-02"] and follow_ups_in(house).is_empty()
  })
}

// What the cards say, without their buttons.
fn cards(tab: BrowserTab, kind: Str) -> Text {
  tab.texts(css(".{kind} :is(h4, p, .badge)")).join(" | ")
}

fn marked(tab: BrowserTab) -> List<Text> { tab.texts(css(".slot:has(.missed-mark) b")) }

test "missed apartments are listed once each, the oldest miss first" with test_tabs {
  play(() => {
    house = House(1, 5)
    tab = house.worker("mo").open_tab("/building")
    expect tab.is_visible("There are no missed apartments or follow-ups to list.")
    for name in ["101", "102", "104"] { house.sight(name, days_ago: 50) }
    house.treat(["102"], days_ago: 35)
    house.treat(["104"], days_ago: 45)
    house.sight("103", days_ago: 40)
    house.sight("105")
    tab.reload()

    expect cards(tab, "missed")
      == [
        "103 | Missed after 104 on Jan 15, 102 on Jan 25 | Cockroaches seen here since",
        "105 | Missed after 104 on Jan 15 | Cockroaches seen here since",
        "It can only be booked with visit 1.",
        "101 | Missed after 102 on Jan 25",
      ].join(" | ")
    expect tab.is_visible("Book apartment 103") and not tab.is_visible("Book apartment 105")
    expect tab.texts(css(".stats > div"))[0] == "Apartments to treat 4"
    expect marked(tab) == ["101", "103", "105"]
    expect tab.is_visible("105: Cockroaches seen, missed, in visit 1")
  })
}

test "from the list, staff record a try, book a missed apartment and treat it" with test_tabs {
  play(() => {
    house = after_the_visit()
    tab = house.worker("mo").open_tab("/building")
    expect marked(tab) == ["103"] and tab.is_visible("Missed when a neighbor was treated")
    for reason in ["Nobody home", "Refused"] {
      tab.click("Couldn't get into 103")
      tab.click(reason)
      tab.click("Record this try")
    }

    tab.click("Book apartment 103")
    tab.type("Day", "2027-03-05")
    tab.click("Book this day")
    expect cards(tab, "missed")
      == "103 | Missed after 102 on Mar 2 | 2 tries, latest: refused | Booked for Fri, Mar 5"
    home = house.tenant("cy", "103").open_tab("/")
    expect home.is_visible("Treatment is booked for Friday, March 5, 2027")
    expect not home.screen().lower_ascii().contains("miss")

    wait(30s)  // The three toasts can cover the form's button.
    tab.click("Record a treatment of 103")
    expect tab.texts(css(".chosen")) == ["103"]
    tab.click("Record")
    expect cards(tab, "go-back") == "102 | Due Tue, Mar 16" and marked(tab).is_empty()
  })
}

test "follow-ups are listed by due day, and staff enter what they found" with test_tabs {
  play(() => {
    house = House(1, 3)
    for (name, days_ago) in [("101", 14), ("102", 13), ("103", 15)] {
      house.sight(name, days_ago: 20)
      house.treat([name], days_ago: days_ago)
    }

    tab = house.worker("mo").open_tab("/building")
    tab.click(css("[aria-label='Follow-up for 101'] button", text: "Couldn't get in"))
    tab.click("Nobody home")
    tab.click("Record this try")
    expect cards(tab, "follow-up")
      == [
        "103 | Due Sun, Feb 28 | Overdue",
        "101 | Due Mon, Mar 1 | Due today | 1 try: nobody home",
        "102 | Due Tue, Mar 2",
      ].join(" | ")
    expect tab.is_visible("2 follow-ups due")

    for button in ["None found in 101", "None found in 102", "Seen in 103"] {
      wait(30s)  // The last toast can cover the button.
      tab.click(button)
      tab.click("Send report")
    }

    expect cards(tab, "follow-up") == "102 | Due Tue, Mar 2"
    expect tab.texts(css(".unit small")) == ["None found", "None found", "Seen"]
  })
}

fn links_at_top(tab: BrowserTab) -> List<Text> { tab.texts(css("main > header a")) }

test "the top of the building's screen leads to the follow-ups that are due" with test_tabs {
  play(() => {
    house = booked_for_march_5()
    house.sight("102")
    wait_until(on("03-05T10:00"))
    house.treat(["101", "102"])
    wait_until(on("03-18T23:59"))
    tab = house.worker("mo").open_tab("/building")
    tab.resize(320, 480)
    expect links_at_top(tab) == ["Record a treatment"]

    expect becomes_true(2m, () => links_at_top(tab) == ["Record a treatment", "2 follow-ups due"])
    expect tab.bounding_box(css("#follow-ups")).y > 480
    tab.click("2 follow-ups due")
    wait(1s)
    bar = tab.bounding_box(css(".shell > header"))
    expect bar.y + bar.height <= tab.bounding_box(css("#follow-ups")).y < 200

    house.find_none("101")
    expect becomes_true(5s, () => links_at_top(tab) == ["Record a treatment", "1 follow-up due"])
  })
}

test "what staff are entering isn't lost when the tenant closes the follow-up" with test_tabs {
  play(() => {
    house = after_the_visit()
    wait_until(on("03-16T09:00"))
    tab = house.worker("mo").open_tab("/building")
    tab.click("Seen in 102")
    tab.type("Anything else?", "Nymphs")
    house.tenant("bo", "102").send(Server.reports.add(house.id("102"), :none_found))
    expect becomes_true(5s, () => tab.count(css(".follow-up")) == 0)
    tab.click("Send report")
    expect house.timeline("102").entries[0].words?.note == "Nymphs"
  })
}

test "a day in another year is shown with its year" with test_tabs {
  play(() => {
    house = House(1, 2)
    house.sight("101", days_ago: 364)
    house.treat(["101"], days_ago: 363)
    expect cards(house.manager.open_tab("/building"), "go-back")
      == "102 | Missed after 101 on Mar 3, 2026 | 101 | Due Tue, Mar 17, 2026 | Overdue"
  })
}

test "a long list starts with its first fifty, and can show them all" with test_tabs {
  play(() => {
    house = House(4, 26)
    treated = house.ids.keys().filter(name => name.starts_with("1") or name.starts_with("4"))
    for name in treated { house.sight(name, days_ago: 1) }
    house.manager.send(Server.treatments.record(treated.map(name => house.id(name))))
    tab = house.manager.open_tab("/building")
    expect tab.count(css(".missed")) == 50 and marked(tab).size == 52
    tab.click("Show all 52 missed apartments")
    expect tab.count(css(".missed")) == 52 and tab.count(css(".follow-up")) == 50
    tab.click("Show all 52 follow-ups")
    expect tab.count(css(".follow-up")) == 52
  })
}

type Event = sighting | check | failed_try | treatment

// Four apartments in a square, and so few times that many entries tie, or are 14 or 30 days apart.
data Happening { event: Event, apartment: Corner, day: DayChoice, is_evening: Bool }
type Corner = Int where 0 <= it < 4
type DayChoice = Int where 0 <= it < 8

const corners: List<Text> = ["101", "102", "201", "202"]

// Counted from January 1, in Chicago.
fn Happening.day_number(self) -> Int { [0, 1, 13, 14, 15, 30, 31, 44][@day] }

// An evening there is the next day in UTC.
fn Happening.at(self) -> Moment {
  on(if @is_evening { "01-02T05:30" } else { "01-01T06:00" }) + 24h * @day_number()
}

// Replays what happened in order, as a clerk would, and returns each apartment's miss and due day.
fn replay(happened: [Happening], now: Moment) -> List<(Bool, Int?)> {
  var seen: List<Moment?> = List.filled(4, none)
  var treated: List<Int?> = List.filled(4, none)
  var missed = copy treated, due = copy treated
  for it in happened.sorted_by(it => (it.at(), it.event is :treatment)) {
    (here, day) = (it.apartment, it.day_number())
    match it.event {
      :sighting => seen[here] = it.at()
      :failed_try => {}
      :check => {
        if missed[here] is some(since) and day >= since + 14 { missed[here] = none }
        if due[here] is some(from) and day >= from { due[here] = none }
      }
      :treatment => {
        is_answer = seen[here] is some(at) and it.at() - at <= 720h
        if is_answer or due[here] is not none { due[here] = day + 14 }
        seen[here] = none
        missed[here] = none
        treated[here] = day
        for next_door in 0..4 {
          adjoins = next_door != here and next_door != 3 - here
          if is_answer and adjoins and treated[next_door] != day { missed[next_door] = day }
        }
      }
    }
  }

  List.filled_by(4, i => {
    is_affected = seen[i] is some(at) and now - at <= 720h
    (missed[i] is not none, if is_affected { none } else { due[i] })
  })
}

type Happenings = List<Happening> where it.size <= 30

test "both lists agree with a replay, in whatever order things are entered" (drawn: Happenings) {
  play(() => {
    house = House(2, 2)
    house.set_time_zone("America/Chicago")
    first_sightings =
      [0, 1].map(apartment => Happening { event: :sighting, apartment, day: 0, is_evening: false })
    var happened = List<Happening>()
    for it in first_sightings + drawn {
      (name, id) = (copy corners[it.apartment], house.id(corners[it.apartment]))
      match it.event {
        :sighting => house.manager.send(Server.reports.add(id, :cockroaches, [], "", it.at()))
        :check => house.manager.send(Server.reports.add(id, :none_found, [], "", it.at()))
        :failed_try => house.manager.send(Server.failed_tries.record(id, :refused, "", it.at()))
        :treatment => {
          is_second_that_day =
            happened.any(other => it == Happening { ..other, is_evening: it.is_evening })
          if is_second_that_day { continue }
          house.treat_at(name, it.at())
        }
      }

      happened.push(it)
      shown = house.survey().apartments
        .map(row => (row.missed is not none, row.follow_up.map(day => day.day_of_year() - 1)))
      expect shown == replay(happened, now())
    }
  })
}
