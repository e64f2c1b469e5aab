// Booking a day for a proposed visit or a missed apartment, which its tenants then see.
part lemmas/bookings

import calls { Seen }
import time
import server/backend { Staff, Tx }
import ./facts
import ./state { State }
import ./survey { Survey }
import ./surveyed { Surveyed }
import ./visits

// An apartment and its booked day, as the person saw them.
pub data Slot { apartment_id: Text, day: time.Date? }

// This books a whole visit, or a missed apartment that's in none. If the visit has grown since it
// was shown, or someone else has booked it, the person has to look again.
export mutation book(
  staff: Staff,
  edit db: State,
  edit tx: Tx,
  seen: Seen<List<Slot>>,
  day: time.Date,
) {
  spec now = (old tx).now
  spec is_in_range = 0 <= time.days_between((old db).building.day_of(now), day) <= 365

  spec shown = Survey(staff, old db, (old tx).members, now).apartments

  // A booking is accepted exactly when it's for a visit or a miss that staff would now be shown, as
  // it is.
  spec is_needed = is_a_visit(seen.value, shown) or is_a_lone_miss(seen.value, shown)
  claim succeeds == (is_in_range and is_needed and not is_too_soon(seen.value, shown, day))
  claim if succeeds {
    every id: Text {
      db.bookings.row(id)
        == if has_slot(seen.value, id) { some(day) } else { (old db).bookings.row(id) }
    }
  }

  claim if succeeds {
    every slot in seen.value { db.apartments.row(slot.apartment_id) is not none }
  }

  claim if succeeds { parts_no_neighbors(seen.value, old db, now) }

  // An affected apartment is never booked for a day on which its treatment would be refused.
  claim if succeeds {
    every slot in seen.value {
      not (facts.is_affected(old db, slot.apartment_id, now)
        and facts.was_treated_on(old db, slot.apartment_id, day))
    }
  }

  today = db.building.day_of(tx.now)
  if day < today { fail calls.invalid("That day has passed.", field: "day") }
  if time.days_between(today, day) > 365 {
    fail calls.invalid("That's over a year away. Check the date.", field: "day")
  }

  current = Survey(staff, db, tx.members, tx.now)
  prove every it in current.apartments {
    it.missed is none or has_company(it, current.apartments)
  } by {
    a_miss_has_company(it, current.apartments, db, tx.now)
  }

  slots = lone_miss(current, seen.value) else visit_with(current, seen.value)
  proof a_visit_is_whole(slots, current.apartments, db, tx.now)
  seen.check_unchanged(slots, message: "This visit has changed. Check it, and book it again.")
  check_can_be_treated(current.apartments, slots, day)
  for slot in slots {
    if not db.apartments.has(slot.apartment_id) { panic("the survey has just listed it") }
    db.bookings.put(slot.apartment_id, day)
  }
}

// A neighbor that was treated earlier that day is just done. An affected apartment has had a
// sighting since, and can't have a second treatment until the next day.
fn check_can_be_treated(apartments: [Surveyed], slots: [Slot], day: time.Date) {
  claim fails == is_too_soon(slots, apartments, day)

  for it in apartments {
    if it.condition is :sighted(_)
        and it.last_treated_on is some(last)
        and last >= day
        and slots.any(slot => slot.apartment_id == it.id) {
      fail calls.invalid(
        "Apartment {it.name} has already been treated that day. Choose a later one.",
        field: "day",
      )
    }
  }
}

// This is none unless `seen` is just one apartment, which is missed.
fn lone_miss(current: Survey, seen: [Slot]) -> List<Slot>? {
  proved require current.apartments.all_distinct(it => it.id)
  proved require every it in current.apartments {
    it.missed is none or has_company(it, current.apartments)
  }

  claim if succeeds and result is some(slots) { is_a_lone_miss(slots, current.apartments) }
  claim if is_a_lone_miss(seen, current.apartments) {
    succeeds and result is some(slots) and slots == seen
  }

  claim if is_a_visit(seen, current.apartments) { succeeds and result is none }

  [only] = seen else return none
  found =
    try current.apartments.first_where(it => it.id == only.apartment_id and it.missed is not none)
  if found.visit is not none {
    fail calls.invalid("Apartment {found.name} is in a visit, and can only be booked with it.")
  }

  [Slot { apartment_id: found.id, day: found.booked }]
}

// The visit that now has any of these apartments.
fn visit_with(current: Survey, seen: [Slot]) -> List<Slot> {
  proved require current.apartments.all_distinct(it => it.id)
  claim if succeeds { is_a_visit(result, current.apartments) }
  claim if is_a_visit(seen, current.apartments) { succeeds and result == seen }

  member = current.apartments.first_where(
    it => it.visit is not none and seen.any(slot => slot.apartment_id == it.id)
  ) else fail calls.invalid("This visit is no longer needed.")
  members = current.apartments.filter(it => it.visit == member.visit)
  members.map(it => Slot { apartment_id: it.id, day: it.booked })
}

export mutation cancel(_: Staff, edit db: State, seen: Seen<List<Slot>>) {
  claim succeeds
    == every slot in seen.value { (old db).bookings.row(slot.apartment_id) == slot.day }
  claim if succeeds {
    every id: Text {
      db.bookings.row(id) == if has_slot(seen.value, id) { none } else { (old db).bookings.row(id) }
    }
  }

  ids = seen.value.map(slot => copy slot.apartment_id)
  saved = ids.map(id => Slot { apartment_id: id, day: db.bookings.get(id) })
  seen.check_unchanged(saved, message: "That booking has changed. Check it, and try again.")
  for id in ids { db.bookings.remove(id) }
}

spec fn has_slot(slots: [Slot], id: Str) -> Bool {
  any slot in slots { slot.apartment_id == id }
}

spec fn is_too_soon(slots: [Slot], apartments: [Surveyed], day: time.Date) -> Bool {
  any it in apartments {
    has_slot(slots, it.id)
      and it.condition is :sighted(_)
      and it.last_treated_on is some(last)
      and last >= day
  }
}

spec fn is_a_visit(slots: [Slot], apartments: [Surveyed]) -> Bool {
  any member in apartments {
    member.visit is not none and slots == slots_of(apartments, member.visit)
  }
}

spec fn is_a_lone_miss(slots: [Slot], apartments: [Surveyed]) -> Bool {
  any it in apartments {
    it.missed is not none
      and it.visit is none
      and slots == [Slot { apartment_id: it.id, day: it.booked }]
  }
}

spec fn slots_of(apartments: [Surveyed], visit: Int?) -> [Slot] {
  apartments.filter(it => it.visit == visit).map(it => Slot { apartment_id: it.id, day: it.booked })
}

// An affected apartment is never booked without a neighbor, and nor is a neighbor without it.
spec fn parts_no_neighbors(slots: [Slot], db: State, now: Moment) -> Bool {
  every id: Text {
    every next_door: Text {
      if facts.is_affected(db, id, now) and facts.are_neighbors(db, id, next_door) {
        has_slot(slots, id) == has_slot(slots, next_door)
      }
    }
  }
}
