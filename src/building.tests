import test_tabs { BrowserTab, css }
import server/scenarios
import ./account { signed_in }
import ./calendar { now, on }
import ./house { House }
import ./main { play, restart }
import ./spread
import ./apartments

test "a manager names the building and chooses its time zone" with scenarios, test_tabs {
  play(() => {
    manager = signed_in("manager")
    _ = manager.send(Server.apartments.add_floors(1, 1, 1))
    tab = manager.open_tab("/building")
    tab.click("Name the building and choose its time zone")
    tab.type("Building's name", "Alder Court")
    tab.type("Time zone", "America/Chicago")
    tab.click("Save building")
    expect manager.send(Server.building.settings())
      == Settings { name: "Alder Court", time_zone: "America/Chicago" }
    tab.click("Building")
    expect tab.is_visible("Alder Court") and not tab.screen().contains("Name the building")
  })
}

fn asks_for_zone(tab: BrowserTab) -> Bool {
  tab.visit("/building")
  tab.texts(css(".alert a")).any(link => link.contains("time zone"))
}

fn save_building(tab: BrowserTab, label: Str, typed: Str) {
  tab.visit("/layout")
  tab.type(label, typed)
  tab.click("Save building")
  expect tab.is_visible("Saved.")
}

test "the reminder stays until a manager has chosen a zone, which may be UTC"
    with scenarios, test_tabs {
  play(() => {
    manager = if each(true, false) { House(1, 2).manager } else { signed_in("manager") }
    tab = manager.open_tab("/building")
    save_building(tab, "Building's name", "Elm Court")
    expect asks_for_zone(tab) and tab.texts(css("h1")) == ["Elm Court"]
    restart()
    expect asks_for_zone(tab)

    save_building(tab, "Time zone", each("America/Chicago", "UTC"))
    expect not asks_for_zone(tab)
    save_building(tab, "Building's name", "Oak Court")
    expect not asks_for_zone(tab) and tab.texts(css("h1")) == ["Oak Court"]
  })
}

test "the zone can be left blank until one has been chosen, but not after"
    with scenarios, test_tabs {
  play(() => {
    tab = signed_in("manager").open_tab("/layout")
    expect tab.value("Time zone") == ""
    tab.type("Time zone", "Amer")
    tab.type("Time zone", "")
    tab.press("escape")
    tab.click("Save building")
    expect tab.is_visible("Saved.") and asks_for_zone(tab)

    tab.click("Name the building and choose its time zone")
    tab.click("Use UTC")
    tab.click("Save building")
    tab.type("Time zone", "")
    tab.press("escape")
    tab.click("Save building")
    expect tab.is_visible("Choose a time zone from the list, such as America/Chicago.")
    expect not asks_for_zone(tab)
  })
}

// Such a building is read with the default for `chose_utc`.
test "a building that an earlier version saved has chosen its zone, unless that's UTC" {
  expect state.Building { name: "Elm Court", time_zone: "UTC" }.chosen_zone() is none
  expect state.Building { time_zone: "America/Chicago" }.chosen_zone() == "America/Chicago"
}

table Name  | text: Str {
  unchanged | "Our building"
  elm       | "Elm Court"
}

// A scene starts at 09:00 UTC on March 1, which is still February 28 in Honolulu.
table TimeZone | text: Str          | today: Int {
  utc          | "UTC"              | 1
  honolulu     | "Pacific/Honolulu" | 28
}

type Step = rename(Name) | choose(TimeZone) | restart
type Steps = List<Step> where it.size <= 6

test "a building has a time zone exactly once one has been chosen, and goes by UTC until then" (
  steps: Steps,
) with scenarios {
  play(() => {
    house = House(1, 1)
    var chosen: TimeZone? = none
    for step in steps {
      match step {
        :rename(name) => {
          saved = house.manager.send(Server.building.settings())
          change = Edit.of(saved, Settings { ..saved, name: name.text })
          expect house.manager.send(Server.building.update(change)).name == name.text
        }
        :choose(zone) => {
          house.set_time_zone(zone.text)
          chosen = zone
        }
        :restart => restart()
      }

      current = house.survey()
      expect current.has_time_zone == (chosen is not none)
      expect Int(current.today.day) == (chosen else :utc).today
    }
  })
}

test "a time zone that doesn't exist is refused" with scenarios {
  play(() => {
    manager = signed_in("manager")
    saved = manager.send(Server.building.settings())
    change = Edit.of(saved, Settings { ..saved, time_zone: "Mars/Olympus" })
    expect manager.send(Server.building.update(change)) fails e
      and e.message.contains("Choose a time zone")
  })
}

// A building is on UTC until its manager chooses a zone. Midnight there is 18:00 in Chicago.
test "treatments that were recorded before the zone was chosen go by that zone" with scenarios {
  play(() => {
    house = House(1, 2)
    four_in_chicago = now() - 11h - 24h * 8
    house.treat_at("101", four_in_chicago)
    house.treat_at("102", four_in_chicago + 3h)
    house.sight("101")
    house.set_time_zone("America/Chicago")

    expect house.manager.send(Server.spread.cases()).is_empty()
    expect house.treat_at("102", four_in_chicago) fails e and e.message.contains("for that day")
    house.treat_at("102", four_in_chicago + 20h)
  })
}

test "two treatments that a change of zone puts on one day both stay, and a third is refused"
    with scenarios {
  play(() => {
    house = House(1, 2)
    (first, second) = (on("02-26T22:00"), on("02-27T01:00"))
    for at in [first, second] { house.treat_at("101", at) }
    house.set_time_zone("America/Chicago")
    if each(true, false) { restart() }
    expect house.timeline("101").entries.map(it => it.at) == [second, first]

    expect house.treat_at("101", on("02-26T18:00")) fails e
      and e.message == "Apartment 101 already has a treatment recorded for that day."
    house.treat_at("101", on("02-27T18:00"))
    expect house.timeline("101").entries.map(it => it.at) == [on("02-27T18:00"), second, first]
  })
}
