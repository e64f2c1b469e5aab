import test_tabs
import server/scenarios
import ./account { signed_in }
import ./main { play }

test "a manager names the building and chooses its time zone" with scenarios, test_tabs {
  play(() => {
    manager = signed_in("manager")
    tab = manager.open_tab("/layout")
    tab.type("Building's name", "Alder Court")
    tab.type("Time zone", "America/Chicago")
    tab.click("Save building")
    expect manager.send(Server.building.settings())
      == Settings { name: "Alder Court", time_zone: "America/Chicago" }
  })
}

test "a time zone that doesn't exist is refused" with scenarios {
  play(() => {
    manager = signed_in("manager")
    saved = manager.send(Server.building.settings())
    change = Edit.of(saved, Settings { ..saved, time_zone: "Mars/Olympus" })
    expect manager.send(Server.building.update(change)) fails e
      and e.message.contains("Choose a time zone")
  })
}
