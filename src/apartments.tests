import test_tabs { css }
import server/scenarios
import ./account { signed_in }
import ./main { play }
import ./people { invited }

pub fn details(name: ApartmentName, floor: places.Floor, position: places.Position) -> Details {
  Details { name, place: Place { floor, position } }
}

test "the building is drawn from the top floor down, with its gaps" with scenarios, test_tabs {
  play(() => {
    manager = signed_in("manager")
    manager.send(Server.apartments.add(details("1A", 1, 1)))
    manager.send(Server.apartments.add(details("1C", 1, 3)))
    tab = manager.open_tab("/layout")
    tab.click("Add an apartment on floor 2, position 3")
    expect tab.value("Name") == "203"
    tab.type("Name", "2C")
    tab.click("Add")

    expect tab.texts(css(".storey")) == ["3", "2 2C", "1 1A 1C", "0"]
    expect tab.texts(css(`.storey[data-floor="1"] .slot`)) == ["1A", "", "1C", ""]
  })
}

test "two apartments can't have the same place or name" with scenarios {
  play(() => {
    manager = signed_in("manager")
    manager.send(Server.apartments.add(details("1A", 1, 1)))
    expect manager.send(Server.apartments.add(details("1B", 1, 1))) fails e
      and e.message == "Apartment 1A is already at that floor and position."
    expect manager.send(Server.apartments.add(details("1a", 1, 2))) fails e
      and e.message == "There's already an apartment called 1A."
  })
}

test "only a manager can add an apartment" with scenarios {
  play(() => {
    for caller in [invited("ann").0, invited("mo", :maintenance).0] {
      expect caller.send(Server.apartments.add(details("1A", 1, 1))) fails e
        and e.kind is :forbidden
    }
  })
}

test "whole floors are added around the apartments that are there" with scenarios, test_tabs {
  play(() => {
    manager = signed_in("manager")
    manager.send(Server.apartments.add(details("Office", 1, 2)))
    tab = manager.open_tab("/layout")
    tab.type("To floor", "0")
    tab.type("Apartments on each", "3")
    tab.click("Add floors")
    expect tab.is_visible("Enter floor 1 or a higher one.")

    tab.type("To floor", "2")
    tab.click("Add floors")
    expect tab.is_visible("Added 5 apartments.")
    expect tab.texts(css(".storey")) == ["3", "2 201 202 203", "1 101 Office 103", "0"]
  })
}

test "if one name is taken, none of the floors is added" with scenarios {
  play(() => {
    manager = signed_in("manager")
    manager.send(Server.apartments.add(details("202", 5, 1)))
    expect manager.send(Server.apartments.add_floors(1, 2, 2)) fails e
      and e.message == "There's already an apartment called 202."
    expect manager.send(Server.apartments.list()).size == 1
  })
}

test "a manager renames an apartment, moves it and removes it" with scenarios, test_tabs {
  play(() => {
    manager = signed_in("manager")
    _ = manager.send(Server.apartments.add_floors(1, 1, 2))
    tab = manager.open_tab("/layout")
    tab.click("Edit 102")
    tab.type("Name", "Loft")
    tab.type("Position", "1")
    tab.click("Save")
    expect tab.is_visible("Apartment 101 is already at that floor and position.")
    tab.type("Floor", "2")
    tab.click("Save")
    expect tab.texts(css(".storey")) == ["3", "2 Loft", "1 101", "0"]

    tab.click("Edit Loft")
    tab.click("Remove")
    tab.click("Remove it")
    expect tab.texts(css(".unit")) == ["101"]
  })
}

test "an apartment isn't edited or removed from a screen that's out of date" with scenarios {
  play(() => {
    manager = signed_in("manager")
    manager.send(Server.apartments.add(details("1A", 1, 1)))
    seen = copy manager.send(Server.apartments.list())[0]
    _ = manager.send(Server.apartments.update(seen.id, Edit.of(seen.details, details("1B", 1, 1))))

    late_edit = Edit.of(seen.details, details("1C", 1, 1))
    expect manager.send(Server.apartments.update(seen.id, late_edit)) fails e
      and e.code == "changed_elsewhere"
    expect manager.send(Server.apartments.remove(Seen.of(seen))) fails e
      and e.code == "changed_elsewhere"
  })
}
