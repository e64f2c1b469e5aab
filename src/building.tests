import test_tabs
import server/scenarios
import ./account { signed_in }
import ./main { play }
import ./apartments

test "a manager names the building and chooses its time zone" with scenarios, test_tabs {
  play(() => {
    manager = signed_in("manager")
    _ = manager.send(Server.apartments.add_floors(1, 1, 1))
    tab = manager.open_tab("/building")
    tab.click("Name the building and choose its time zone")
    tab.type("Building's name", "Alder Court")
    tab.type("Time zone", "America/Chicago")
    tab.click("Save building")
    expect manager.send(Server.building.settings())
      == Settings { name: "Alder Court", time_zone: "America/Chicago" }
    tab.click("Building")
    expect tab.is_visible("Alder Court") and not tab.screen().contains("Name the building")
  })
}

test "a time zone that doesn't exist is refused" with scenarios {
  play(() => {
    manager = signed_in("manager")
    saved = manager.send(Server.building.settings())
    change = Edit.of(saved, Settings { ..saved, time_zone: "Mars/Olympus" })
    expect manager.send(Server.building.update(change)) fails e
      and e.message.contains("Choose a time zone")
  })
}
