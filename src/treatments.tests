import sim
import test_tabs { BrowserTab, becomes_true, css }
import server/scenarios { wait }
import ./account { sign_in_by_form }
import ./bookings
import ./calendar { march, on, wait_until }
import ./house { House, at_once, booked_for_march_5 }
import ./main { play }
import ./survey { visit_cards }

with scenarios

test "staff record a whole visit, and its tenants see only their own part" with test_tabs {
  play(() => {
    house = House(2, 3)
    (ann, tab) = (house.tenant("ann", "102"), house.worker("mo").open_tab("/building"))
    house.sight("101", days_ago: 1)
    tab.reload()
    tab.click("Record visit 1")
    expect tab.texts(css(".chosen")) == ["101, 102, 201"] and tab.count(css(".left-out")) == 0
    tab.click("Gel bait")
    tab.type("Note for the tenants", "Don't wipe the gel off")
    tab.click("Record")

    expect tab.address() == "/building" and visit_cards(tab).is_empty()
    expect tab.texts(css(".unit.is-treated")) == ["201 Treated", "101 Treated", "102 Treated"]
    home = ann.open_tab("/")
    expect home.texts(css(".condition h2")) == ["Treated, not checked since"]
    expect home.texts(css(".timeline li"))
      == ["Treated · Gel bait Mar 1, 2027, 9:00 AM · mo Don't wipe the gel off"]
  })
}

test "staff are warned of what a treatment leaves out" with test_tabs {
  play(() => {
    house = House(1, 7)
    house.sight("102", days_ago: 2)
    house.sight("106", days_ago: 1)
    tab = house.manager.open_tab("/apartments/{house.id("102")}")
    tab.click("Record a treatment")
    expect tab.count(css(".left-out")) == 1
    expect tab.has_text(css(".left-out"), "Visit 1 also has 101, 103.")
    tab.click("102: Cockroaches seen, in visit 1")
    tab.click("Record")
    expect tab.is_visible("Choose the apartments that were treated.")

    tab.click("101: No recent report, in visit 1")
    tab.click("Choose all of visit 1")
    expect tab.texts(css(".chosen")) == ["101, 102, 103"]
  })
}

test "a neighbor that was treated earlier today isn't said to be left out" with test_tabs {
  play(() => {
    house = House(1, 2)
    house.treat(["101"])
    house.sight("102")
    tab = house.manager.open_tab("/treat?only={house.id("102")}")
    expect tab.texts(css(".chosen")) == ["102"] and tab.count(css(".left-out")) == 0
  })
}

test "a visit that grows while the form is open doesn't add to what's recorded" with test_tabs {
  play(() => {
    house = House(1, 3)
    house.sight("101", days_ago: 1)
    tab = house.worker("mo").open_tab("/treat?visit_of={house.id("101")}")
    house.sight("103")
    expect becomes_true(5s, () => tab.has_text(css(".left-out"), "Visit 1 also has 103."))
    wait(1s)
    tab.click("Record")
    expect visit_cards(tab) == ["Seen in 103 Next door 102"]
  })
}

test "a treatment that's entered late doesn't end a sighting that came after it" {
  play(() => {
    house = House(1, 2)
    house.sight("101", days_ago: 2)
    house.sight("102", days_ago: 4)
    house.treat(["101", "102"], days_ago: 3)
    expect house.timeline("101").condition is :sighted(_)
    expect house.timeline("102").condition is :treated(_)
    expect house.treat(["101"], days_ago: -1) fails e and e.message == "That time hasn't come yet."
  })
}

test "when a mistaken treatment is removed, the sighting counts again" with test_tabs {
  play(() => {
    house = House(1, 1)
    house.sight("101", days_ago: 5)
    house.treat(["101"], days_ago: 3)
    tab = house.worker("mo").open_tab("/apartments/{house.id("101")}")
    tab.click("Remove the treatment of Feb 26, 2027, 9:00 AM")
    tab.click("Remove it")
    expect tab.texts(css(".condition h2")) == ["Cockroaches seen"]
  })
}

test "a tenant can't record or remove a treatment" {
  play(() => {
    house = House(1, 1)
    ann = house.tenant("ann", "101")
    expect ann.send(Server.treatments.record([house.id("101")])) fails e and e.kind is :forbidden
    house.treat(["101"])
    removal = Server.treatments.remove(Seen.of(house.timeline("101").entries[0].stamp))
    expect ann.send(removal) fails e and e.kind is :forbidden
  })
}

test "of two people who record overlapping visits at once, one is refused and saves nothing" (
  seed: sim.Seed,
) {
  play(() => {
    house = House(1, 3)
    workers = [house.worker("mo"), house.worker("jo")]
    calls = ["101", "103"].map(own => Server.treatments.record([house.id(own), house.id("102")]))
    replies = at_once(seed, 2, i => workers[i].post_call(calls[i]))
    expect replies.count(reply => reply.contains("Apartment 102 already has a treatment")) == 1
    expect ["101", "102", "103"].sum(name => house.timeline(name).entries.size) == 2
  })
}

// A scene starts at 09:00 UTC, which is 01:00 in Los Angeles.
test "a day ends at midnight in the building's time zone" {
  play(() => {
    house = House(1, 1)
    house.set_time_zone("America/Los_Angeles")
    house.treat(["101"])
    wait(22h)
    expect house.treat(["101"]) fails e and e.message.contains("for that day")
    wait(2h)
    house.treat(["101"])
  })
}

// The answer to "When?", or "" if there's none.
fn when_answer(tab: BrowserTab) -> Text {
  expect tab.count(css(".segmented button")) == 2
  tab.texts(css(".segmented [aria-pressed=true]")).join(" ")
}

// 101 to 103 were booked for March 1, 102 had another sighting on March 3, and it's now March 4.
fn overdue_house() -> House {
  house = House(1, 4)
  house.sight("102")
  house.book(march(1))
  wait(48h)
  house.sight("102")
  wait(24h)
  house
}

test "a visit that's recorded late is dated by staff, so a sighting since still counts"
    with test_tabs {
  play(() => {
    house = overdue_house()
    tab = house.worker("mo").open_tab("/building")
    tab.click("Record Mon, Mar 1")
    expect when_answer(tab) == "" and tab.has_text(css(".overdue"), "booked for Mon, Mar 1")
    tab.click("Record")
    expect tab.is_visible("Say when this treatment was done.")
    expect house.timeline("101").entries.is_empty()

    tab.click("Earlier")
    expect not tab.is_visible("Say when this treatment was done.")
    tab.type("Date and time", "2027-03-01T14:00")
    tab.click("Record")
    expect visit_cards(tab) == ["Seen in 102 Next door 101 103"]
    left = house.survey().apartments
    expect left[1].open_sightings.map(seen => time.date(seen)) == [march(3)]
    expect left.all(it => it.booked is none)
  })
}

fn chosen(tab: BrowserTab) -> List<Text> { tab.texts(css(".unit[aria-pressed=true] b")) }

fn toggle(tab: BrowserTab, name: Str) { tab.click(css("button.unit[aria-label^='{name}:']")) }

type Opening = from_visit | from_booked_day | from_apartment | blank

// This takes the name of the day that's booked for visit 1, which has 102.
fn open_form(house: House, opening: Opening, day_name: Str) -> BrowserTab {
  tab = house.worker("mo").open_tab("/building")
  match opening {
    :from_visit => tab.click("Record visit 1")
    :from_booked_day => tab.click("Record {day_name}")
    :from_apartment => {
      tab.visit("/apartments/{house.id("102")}")
      tab.click("Record a treatment")
    }
    :blank => tab.click("Record a treatment")
  }

  tab
}

// On March 3, 101 to 103 are a day overdue, 105 to 107 are two days overdue, 109 and 110 are due,
// and 104 isn't booked.
test "however the form is opened, it asks when exactly while an overdue apartment is chosen"
    with test_tabs {
  set_time_limit(2m)
  play(() => {
    house = House(1, 10)
    for (number, name, day) in [(1, "102", 2), (2, "106", 1), (3, "110", 3)] {
      house.sight(name, days_ago: 4 - number)
      house.book(march(day), visit: number)
    }

    wait(48h)
    tab = open_form(house, each(Opening.all), "Tue, Mar 2")
    for name in ["104", "110", "107", "101", "107", "102", "103", "101", "102", "103", "104"] {
      names = chosen(tab)
      overdue = if names.has("107") {
        "Mon, Mar 1"
      } else if names.any(it => it <= "103") {
        "Tue, Mar 2"
      } else {
        ""
      }

      expect when_answer(tab) == if overdue.is_empty() { "Just now" } else { "" }
      expect tab.count(css(".overdue")) == if overdue.is_empty() { 0 } else { 1 }
      expect tab.texts(css(".overdue")).all(text => text.contains(overdue))
      toggle(tab, name)
    }
  })
}

test "staff may say that an overdue visit was done just now" with test_tabs {
  play(() => {
    house = overdue_house()
    tab = open_form(house, each(Opening.from_visit, :from_apartment), "Mon, Mar 1")
    tab.click("Record")
    expect tab.is_visible("Say when this treatment was done.")
    tab.click("Just now")
    if chosen(tab).size == 1 { tab.click("Choose all of visit 1") }
    tab.click("Record")
    expect tab.address() == "/building" and visit_cards(tab).is_empty()
    left = house.survey().apartments
    expect left.map(it => it.last_treated_on?.day else 0) == [4, 4, 4, 0]
  })
}

test "a visit that's booked for today is recorded with one press" with test_tabs {
  play(() => {
    house = House(1, 4)
    house.sight("102", days_ago: 1)
    house.book(march(1))
    tab = open_form(house, each(Opening.from_visit, :from_booked_day), "Mon, Mar 1")
    expect when_answer(tab) == "Just now"
    tab.click("Record")
    expect tab.address() == "/building" and visit_cards(tab).is_empty()
  })
}

// The building's day ends at 10:00 UTC, an hour into the scene.
test "a form that hasn't heard that its booking is now overdue doesn't date it either"
    with test_tabs {
  play(() => {
    house = House(1, 4)
    house.set_time_zone("Pacific/Honolulu")
    house.sight("102", days_ago: 1)
    today = house.survey().today
    house.book(today)
    wait(59m)
    tab = open_form(house, :from_visit, "")
    tab.set_network(:offline)
    wait(2m)
    expect when_answer(tab) == "Just now"
    tab.click("Record")
    tab.set_network(:ok)
    refusal = "This booking is overdue, so say when it was done."
    expect becomes_true(30s, () => tab.is_visible(refusal))
    expect when_answer(tab) == "" and house.timeline("101").entries.is_empty()
  })
}

fn treated_names(house: House) -> List<Text> {
  listed = house.survey().apartments
  listed.filter(it => it.last_treated_on is not none).map(it => copy it.name)
}

// At 19:00 in Chicago, it's the next day in UTC.
test "the morning's work is dated by staff, so the afternoon's sighting still counts"
    with test_tabs {
  set_time_limit(2m)
  play(() => {
    (zone, behind, opened_at) = each(("UTC", 0h, "18:00"), ("America/Chicago", 6h, "19:00"))
    house = booked_for_march_5()
    house.set_time_zone(zone)
    wait_until(on("03-05T{opened_at}") + behind)
    for hour in [15, 12] { house.sight_at("101", on("03-05T{hour}:00") + behind) }
    tab = test_tabs.open_blank_tab()
    tab.set_time_zone(zone)
    tab.visit("/building")
    sign_in_by_form(tab, "manager", "a-password")
    tab.click("Record visit 1")
    expect when_answer(tab) == ""
    expect tab.texts(css(".seen-today li")) == ["101: Mar 5, 2027, 3:00 PM"]
    tab.click("Record")
    expect tab.is_visible("Say when this treatment was done.") and treated_names(house) == []

    was_earlier = each(true, false)
    tab.click(if was_earlier { "Earlier" } else { "Just now" })
    if was_earlier { tab.type("Date and time", "2027-03-05T10:00") }
    tab.click("Record")
    expect treated_names(house) == ["101", "102"]
    if was_earlier {
      expect visit_cards(tab) == ["Seen in 101 Next door 102"]
    } else {
      expect tab.texts(css(".unit")) == ["101 Treated", "102 Treated"]
    }
  })
}

test "a sighting that comes in while the form is open stops it, unless staff have answered"
    with test_tabs {
  play(() => {
    (house, has_heard, has_answered) = (booked_for_march_5(), each(true, false), each(true, false))
    wait_until(on("03-05T14:00"))
    tab = open_form(house, :from_visit, "")
    expect when_answer(tab) == "Just now"
    if has_answered { tab.click("Just now") }
    if not has_heard { tab.set_network(:offline) }
    house.sight("101")
    wait(2s)
    expect tab.count(css(".seen-today")) == if has_heard { 1 } else { 0 }
    tab.click("Record")
    if not has_heard {
      tab.set_network(:ok)
      wait(30s)
    }

    if not has_answered {
      expect treated_names(house) == [] and when_answer(tab) == ""
      refusal = "Cockroaches were seen today, so say when it was done."
      expect tab.is_visible(if has_heard { "Say when this treatment was done." } else { refusal })
      expect tab.texts(css(".seen-today li")) == ["101: Mar 5, 2027, 2:00 PM"]
      tab.click("Just now")
      tab.click("Record")
    }

    expect treated_names(house) == ["101", "102"]
  })
}

test "a sighting that's sent as Record is pressed is saved first, and stops it, or comes after" (
  seed: sim.Seed,
) {
  play(() => {
    house = House(1, 1)
    calls = [
      house.manager.new_call(Server.treatments.record([house.id("101")])),
      house.tenant("ann", "101").new_call(Server.reports.add(house.id("101"), :cockroaches)),
    ]
    replies = at_once(seed, 2, i => calls[i].send())
    expect replies[1].status() == 200
    shown = house.timeline("101")
    if replies[0].status() == 200 {
      // A sighting that's saved second can still have the same millisecond, and then isn't after
      // it.
      is_tie = shown.entries[0].at == shown.entries[1].at
      expect (shown.condition is :sighted(_)) != is_tie
    } else {
      expect replies[0].contains("were seen today") and shown.entries.size == 1
      expect shown.condition is :sighted(_)
    }
  })
}

type Harmless = yesterday | taken_back | not_chosen

test "the form doesn't ask about a sighting from yesterday, taken back or not chosen"
    with test_tabs {
  play(() => {
    (house, harmless) = (booked_for_march_5(), each(Harmless.all))
    wait_until(on("03-05T14:00"))
    house.sight_at("101", on("03-05T00:00") - if harmless is :yesterday { 1m } else { 0m })
    if harmless is :taken_back {
      house.manager.send(Server.reports.take_back(Seen.of(house.timeline("101").entries[0].stamp)))
    }

    tab = open_form(house, :from_visit, "")
    if harmless is :not_chosen { toggle(tab, "101") }
    expect when_answer(tab) == "Just now" and tab.count(css(".seen-today")) == 0
    tab.click("Record")
    expect treated_names(house).size == if harmless is :not_chosen { 1 } else { 2 }
  })
}

test "a reload keeps what was chosen, and pressing Record on the visit starts afresh"
    with test_tabs {
  play(() => {
    house = House(1, 4)
    house.sight("102", days_ago: 1)
    tab = open_form(house, :from_visit, "")
    toggle(tab, "103")
    tab.click("Earlier")
    house.sight("104", days_ago: 1)
    tab.reload()
    expect chosen(tab) == ["101", "102"] and when_answer(tab) == "Earlier"

    if each(true, false) { tab.click("Building") } else { tab.back() }
    tab.click("Record visit 1")
    expect chosen(tab) == ["101", "102", "103", "104"] and when_answer(tab) == "Just now"
  })
}

type Door = Int where 101 <= it <= 105
type FormStep = toggle(Door) | just_now | earlier | sight(Door) | cancel_booking
type FormSteps = List<FormStep> where it.size <= 5

test "whatever staff and others do, a reload changes neither the choice nor what's recorded" (
  opening: Opening,
  steps: FormSteps,
) with test_tabs {
  set_time_limit(2m)
  play(() => {
    house = House(1, 5)
    house.sight("102", days_ago: 1)
    house.book(march(1))
    tab = open_form(house, opening, "Mon, Mar 1")
    var names = chosen(tab), given: Text? = none, seen_today = Set<Text>()
    for step in steps {
      match step {
        :toggle(door) => {
          toggle(tab, "{door}")
          if names.has("{door}") {
            names.retain(it => it != "{door}")
          } else {
            names.push("{door}")
          }
        }
        :just_now | :earlier => {
          answer = if step is :earlier { "Earlier" } else { "Just now" }
          tab.click(answer)
          given = answer
        }
        :sight(door) => {
          house.sight("{door}")
          seen_today.add("{door}")
        }
        :cancel_booking => house.manager.send(Server.bookings.cancel(house.visit(1)))
      }

      tab.reload()
      to_ask_about = names.sorted().filter(name => seen_today.has(name))
      expect chosen(tab) == names.sorted() and tab.texts(css(".seen-today b")) == to_ask_about
      expect when_answer(tab) == (given else if to_ask_about.is_empty() { "Just now" } else { "" })
    }

    if when_answer(tab) == "" {
      tab.click("Record")
      expect treated_names(house) == []
      tab.click("Just now")
    }

    if given == "Earlier" { tab.type("Date and time", "2027-03-01T08:00") }
    tab.click("Record")
    expect treated_names(house) == names.sorted()
  })
}

// The rings join into one visit of 3,700, whose ids are more than a server takes in a query string.
test "a reload keeps a choice of thousands of apartments" with test_tabs {
  set_time_limit(5m)
  play(() => {
    house = House(99, 50)
    for floor in 2..99 by 2 {
      for position in 1..50 by 2 { house.sight("{floor}{position.zero_pad(2)}") }
    }

    tab = open_form(house, :from_visit, "")
    toggle(tab, "202")
    names = tab.texts(css(".chosen"))
    expect tab.texts(css("form h2")) == ["3,699 apartments treated"]
    tab.reload()
    expect tab.texts(css(".chosen")) == names
  })
}

test "the choice stays while another screen is slow to come, and is there after Back"
    with test_tabs {
  play(() => {
    house = House(1, 4)
    house.sight("102")
    tab = open_form(house, :from_visit, "")
    tab.set_network(:offline)
    toggle(tab, "103")
    tab.click("Earlier")
    tab.click("Spread")
    expect chosen(tab) == ["101", "102"] and when_answer(tab) == "Earlier"
    tab.set_network(:ok)
    expect becomes_true(30s, () => chosen(tab).is_empty())
    tab.back()
    expect chosen(tab) == ["101", "102"] and when_answer(tab) == "Earlier"
  })
}

test "a reload doesn't answer for an overdue visit, or choose again when nothing was chosen"
    with test_tabs {
  play(() => {
    tab = open_form(overdue_house(), :from_booked_day, "Mon, Mar 1")
    tab.reload()
    expect chosen(tab) == ["101", "102", "103"] and when_answer(tab) == ""
    for name in chosen(tab) { toggle(tab, name) }
    tab.reload()
    expect chosen(tab).is_empty() and when_answer(tab) == "Just now"
  })
}
