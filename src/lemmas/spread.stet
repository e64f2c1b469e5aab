// The steps between the saved rows and the claims in spread.stet.
part of spread

spec fn is_saved(site: Site, db: State) -> Bool {
  facts.is_apartment(db, site.id, site.name, site.place) and is_past_of(site.past, db, site.id)
}

spec fn is_past_of(past: Past, db: State, id: Str) -> Bool {
  are_treatments_of(past.treatments, db, id) and every at: Moment {
    past.sightings.has(at) == facts.was_reported(db, id, :cockroaches, at)
  }
}

spec fn are_treatments_of(treatments: [Treated], db: State, id: Str) -> Bool {
  has_each = every it: Treated { treatments.has(it) == facts.has_treatment(db, id, it) }
  has_times = every at: Moment {
    facts.was_treated(db, id, at) == any it in treatments { it.at == at }
  }

  has_days = every day: time.Date {
    facts.was_treated_on(db, id, day) == any it in treatments { it.day == day }
  }

  has_each and has_times and has_days
}

proof fn treatments_follow_rows(log: Log, treatments: [Treated], db: State, id: Str) {
  require log.is_of(db, id)
  require treatments.map(it => it.at) == log.treatments.map((_, it) => it.at)
  require every it in treatments { facts.day_of(db, it.at) == it.day }
  claim are_treatments_of(treatments, db, id)

  prove every it: Treated { treatments.has(it) == facts.has_treatment(db, id, it) }
  prove every it in treatments { facts.was_treated_on(db, id, it.day) }
  prove every _, saved in log.treatments {
    any it in treatments { facts.day_of(db, saved.at) == it.day }
  }
}

spec fn are_neighbors_of(sites: [Site], db: State, id: Str) -> Bool {
  (every it in sites { is_saved(it, db) }) and every other: Text {
    facts.are_neighbors(db, id, other) == any it in sites { it.id == other }
  }
}

spec fn are_all_saved(sites: [Site], db: State) -> Bool {
  (every it in sites { is_saved(it, db) }) and every id: Text {
    db.apartments.row(id) is none or any it in sites { it.id == id }
  }
}

proof fn more_cases_miss_none(some_cases: [Case], all: [Case], db: State, id: Str) {
  require has_cases_of(some_cases, db, id) and every case in some_cases { all.has(case) }
  claim has_cases_of(all, db, id)
}

spec fn has_arrow(case: Case, arrow: Arrow, now: Moment) -> Bool {
  case.place == arrow.from and any it in case.neighbors {
    it.place == arrow.to and any seen in it.sightings { now - seen <= 720h }
  }
}

proof fn arrow_is_right(all: [Case], arrow: Arrow, db: State, now: Moment) {
  require (every case in all { is_real(case, db) }) and misses_none(all, db)
  claim if any case in all { has_arrow(case, arrow, now) } { is_recent_spread(arrow, db, now) }
  claim if is_recent_spread(arrow, db, now) {
    any case in all { has_arrow(case, arrow, now) }
  }
}

proof fn followed_is_spread(
  site: Site,
  lone: Treated,
  neighbors: [Site],
  followed: [List<Moment>],
  db: State,
) {
  require is_saved(site, db) and are_neighbors_of(neighbors, db, site.id)
  require followed == lone_treatments.sightings_after(lone, site.past, neighbors.map(it => it.past))
  claim followed.size == neighbors.size
  claim every i, neighbor in neighbors {
    every seen: Moment {
      followed[i].has(seen) == facts.has_spread(db, site.id, lone, neighbor.id, seen)
    }
  }

  prove every it in neighbors { facts.are_neighbors(db, site.id, it.id) }
  prove every it in neighbors {
    facts.was_treated_on(db, it.id, lone.day)
      == any other in it.past.treatments { other.day == lone.day }
  }

  prove facts.was_alone(db, site.id, lone.day)
    == every it in neighbors { not facts.was_treated_on(db, it.id, lone.day) }
  prove every other in site.past.treatments { facts.was_treated(db, site.id, other.at) }
  prove every it in neighbors {
    every seen: Moment {
      it.past.sightings.has(seen) == facts.was_reported(db, it.id, :cockroaches, seen)
    }
  }
}
