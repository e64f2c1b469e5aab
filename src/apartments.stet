// The apartments that the building has, which a manager enters by floor and position.
import calls { Edit, Seen }
import unicode
import server/backend { Staff, Tx }
import ../share/places { Floor, Place, Position }
import ./access
import ./state { State }

pub type ApartmentName = state.ApartmentName

pub data Details { name: ApartmentName, place: Place }
pub data Apartment { key id: Text, details: Details }

fn Details.new(saved: state.Apartment) -> Details {
  Details { name: saved.name, place: saved.place }
}

// Floor by floor from the bottom, and from left to right.
export query list(staff: Staff, db: State) -> List<Apartment> {
  access.check_manager(staff.role)
  in_order = db.apartments.all_by(it => it.place)
  in_order.map(row => Apartment { id: row.key(), details: Details(row.value()) })
}

export mutation add(staff: Staff, edit db: State, edit tx: Tx, details: Details) {
  access.check_manager(staff.role)
  save(edit db, tx.new_id(), details)
}

// Fills the empty places on these floors, and returns how many apartments that added.
export mutation add_floors(
  staff: Staff,
  edit db: State,
  edit tx: Tx,
  lowest: Floor,
  highest: Floor,
  width: Position,
) -> Int {
  access.check_manager(staff.role)
  if highest < lowest {
    fail calls.invalid("Enter floor {lowest} or a higher one.", field: "highest")
  }

  size_before = db.apartments.size()
  for floor in lowest..=highest {
    for position in 1..=width {
      if db.apartments.find(it => it.place, (floor, position)) is not none { continue }
      place = Place { floor, position }
      save(edit db, tx.new_id(), Details { name: place.usual_name(), place })
    }
  }

  db.apartments.size() - size_before
}

export mutation update(staff: Staff, edit db: State, id: Text, change: Edit<Details>) -> Details {
  access.check_manager(staff.role)
  details = change.over(Details(db.apartment(id)))
  save(edit db, id, details)
  details
}

export mutation remove(staff: Staff, edit db: State, seen: Seen<Apartment>) {
  access.check_manager(staff.role)
  id = seen.value.id
  seen.check_unchanged(Apartment { id, details: Details(db.apartment(id)) })
  if db.is_in_use(id) {
    fail calls.invalid("An apartment that has tenants, a history or a booking can't be removed.")
  }

  db.apartments.remove(id)
}

// The indexes would refuse a clash too, but couldn't say what it was with.
fn save(edit db: State, id: Str, details: Details) {
  Details { name, place } = details
  if db.apartments.find(it => it.place, (place.floor, place.position)) is some((other_id, other))
      and other_id != id {
    fail calls.invalid("Apartment {other.name} is already at that floor and position.")
  }

  if db.apartments.find(it => it.name, unicode.name_key(name)) is some((other_id, other))
      and other_id != id {
    fail calls.invalid("There's already an apartment called {other.name}.")
  }

  db.apartments.put(id, state.Apartment { name, place })
}
