import test_tabs { css }
import server/scenarios
import ./account { joined, signed_in }
import ./main { play }
import ./people { invited }

pub fn details(name: ApartmentName, floor: places.Floor, position: places.Position) -> Details {
  Details { name, place: Place { floor, position } }
}

test "the building is drawn from the top floor down, with its gaps" with scenarios, test_tabs {
  play(() => {
    manager = signed_in("manager")
    manager.send(Server.apartments.add(details("1A", 1, 1)))
    manager.send(Server.apartments.add(details("1C", 1, 3)))
    tab = manager.open_tab("/layout")
    tab.click("Add an apartment on floor 2, position 3")
    expect tab.value("Name") == "203"
    tab.type("Name", "2C")
    tab.click("Add")

    expect tab.texts(css(".storey")) == ["3", "2 2C", "1 1A 1C", "0"]
    expect tab.texts(css(`.storey[data-floor="1"] .slot`)) == ["1A", "", "1C", ""]
  })
}

test "two apartments can't have the same place or name" with scenarios {
  play(() => {
    manager = signed_in("manager")
    manager.send(Server.apartments.add(details("1A", 1, 1)))
    expect manager.send(Server.apartments.add(details("1B", 1, 1))) fails e
      and e.message == "Apartment 1A is already at that floor and position."
    expect manager.send(Server.apartments.add(details("1a", 1, 2))) fails e
      and e.message == "There's already an apartment called 1A."
  })
}

test "only a manager can add an apartment" with scenarios {
  play(() => {
    for caller in [joined("ann"), invited("mo", :maintenance).0] {
      expect caller.send(Server.apartments.add(details("1A", 1, 1))) fails e
        and e.kind is :forbidden
    }
  })
}
