// Booking a day for a proposed visit, which its tenants then see.
import calls { Seen }
import time
import server/backend { Staff, Tx }
import ./state { State }
import ./survey { Survey }

// An apartment and its booked day, as the person saw them.
pub data Slot { apartment_id: Text, day: time.Date? }

// This books a whole visit or nothing. If the visit has grown since it was shown, or someone else
// has booked it, the person has to look again.
export mutation book(
  staff: Staff,
  edit db: State,
  edit tx: Tx,
  seen: Seen<List<Slot>>,
  day: time.Date,
) {
  today = db.building.day_of(tx.now)
  if day < today { fail calls.invalid("That day has passed.", field: "day") }
  if time.days_between(today, day) > 365 {
    fail calls.invalid("That's over a year away. Check the date.", field: "day")
  }

  slots = visit_with(Survey(staff, db, tx.now), seen.value)
  seen.check_unchanged(slots, message: "This visit has changed. Check it, and book it again.")
  for slot in slots {
    if not db.apartments.has(slot.apartment_id) { panic("the survey has just listed it") }
    db.bookings.put(slot.apartment_id, day)
  }
}

// The visit that now has any of these apartments.
fn visit_with(current: Survey, seen: [Slot]) -> List<Slot> {
  member = current.apartments.first_where(
    it => it.visit is not none and seen.any(slot => slot.apartment_id == it.id)
  ) else fail calls.invalid("This visit is no longer needed.")
  members = current.apartments.filter(it => it.visit == member.visit)
  members.map(it => Slot { apartment_id: it.id, day: it.booked })
}

export mutation cancel(_: Staff, edit db: State, seen: Seen<List<Slot>>) {
  ids = seen.value.map(slot => copy slot.apartment_id)
  saved = ids.map(id => Slot { apartment_id: id, day: db.bookings.get(id) })
  seen.check_unchanged(saved, message: "That booking has changed. Check it, and try again.")
  for id in ids { db.bookings.remove(id) }
}
