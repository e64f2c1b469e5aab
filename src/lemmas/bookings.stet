// The steps between the survey and the claims in bookings.stet.
part of bookings

proof fn a_visit_is_whole(slots: [Slot], apartments: [Surveyed], db: State, now: Moment) {
  require surveyed.lists_the_building(apartments, db, now) and visits.rings_are_whole(apartments)
  require is_a_visit(slots, apartments) or is_a_lone_miss(slots, apartments)
  claim parts_no_neighbors(slots, db, now)

  if apartments.first_where(it => it.visit is not none and slots == slots_of(apartments, it.visit))
      is some(member) {
    prove every it in apartments { has_slot(slots, it.id) == (it.visit == member.visit) }
  }
}

// If the apartment is in a visit, so is another.
spec fn has_company(it: Surveyed, apartments: [Surveyed]) -> Bool {
  it.visit is none or any other in apartments { other.id != it.id and other.visit == it.visit }
}

// A missed apartment has a neighbor, so it's never a whole visit.
proof fn a_miss_has_company(it: Surveyed, apartments: [Surveyed], db: State, now: Moment) {
  require surveyed.lists_the_building(apartments, db, now) and visits.rings_are_whole(apartments)
  require visits.are_needed(apartments) and any listed in apartments { identical(listed, it) }
  claim it.missed is none or has_company(it, apartments)

  if it.missed is some(miss) {
    prove miss.after.first() is some(oldest) and facts.are_neighbors(db, it.id, oldest.apartment_id)
    prove any other in apartments { facts.adjoin(it.place, other.place) }
  }
}
