// The steps between the saved rows and the functions in go_back.stet.
part of go_back

spec fn is_as_saved(apartment: LocatedHistory, db: State) -> Bool {
  LocatedHistory { id, name, place, history } = apartment
  facts.is_apartment(db, id, name, place) and logs.is_history_of(history, db, id)
}

spec fn is_whole_building(apartments: [LocatedHistory], db: State) -> Bool {
  (every it in apartments { is_as_saved(it, db) }) and every id: Text {
    db.apartments.row(id) is none or any it in apartments { it.id == id }
  }
}

spec fn is_filed(by_place: TreatmentsByPlace, spot: (Int, Int), it: AnsweringTreatment) -> Bool {
  by_place.get(spot) is some(there) and there.has(it)
}

spec fn is_saved_at(db: State, spot: (Int, Int), treatment: AnsweringTreatment) -> Bool {
  is_saved(treatment, db)
    and db.apartments.row(treatment.apartment_id) is some(it)
    and it.place.floor == spot.0
    and it.place.position == spot.1
}

spec fn has_all_treatments(by_place: TreatmentsByPlace, db: State) -> Bool {
  every spot: (Int, Int) {
    every it: AnsweringTreatment { is_filed(by_place, spot, it) == is_saved_at(db, spot, it) }
  }
}

spec fn are_next_door(treatments: [AnsweringTreatment], db: State, id: Str) -> Bool {
  every it: AnsweringTreatment {
    treatments.has(it) == (is_saved(it, db) and facts.are_neighbors(db, id, it.apartment_id))
  }
}

proof fn answers_follow_rows(history: History, db: State, id: Str) {
  require logs.is_history_of(history, db, id)
  claim every done: Moment {
    history.answering_treatments().has(done) == facts.answers_sighting(db, id, done)
  }
}

proof fn miss_follows_rows(
  own: History,
  next_door: [AnsweringTreatment],
  local: Zone,
  db: State,
  id: Str,
) {
  require logs.is_history_of(own, db, id) and facts.is_zone_of(db, local)
  require are_next_door(next_door, db, id)
  claim is_miss_of(missed(own, next_door, local), db, id)

  prove every other: Text {
    every at: Moment {
      if facts.is_missed_after(db, id, other, at) {
        db.apartments.row(other) is some(it)
          and facts.day_of(db, at) is some(day)
          and next_door.has(AnsweringTreatment { apartment_id: other, name: it.name, at, day })
      }
    }
  }

  (treated, checked) = (last_day(own.treatments, local), last_day(own.checks, local))
  prove every day: time.Date {
    has_ended(day, treated, checked) == facts.has_ended_miss(db, id, day)
  } by {
    end_follows_rows(own, day, local, db, id)
  }
}

proof fn end_follows_rows(own: History, day: time.Date, local: Zone, db: State, id: Str) {
  require logs.is_history_of(own, db, id) and facts.is_zone_of(db, local)
  claim has_ended(day, last_day(own.treatments, local), last_day(own.checks, local))
    == facts.has_ended_miss(db, id, day)
}

pub proof fn follow_up_follows_rows(
  history: History,
  local: Zone,
  now: Moment,
  db: State,
  id: Str,
) {
  require logs.is_history_of(history, db, id) and facts.is_zone_of(db, local)
  claim if follow_up(history, local, now) returns due { facts.is_follow_up(db, id, now, due) }

  answers_follow_rows(history, db, id)
  prove (history.condition(now) is :sighted(_)) == facts.is_affected(db, id, now)
  prove every at in history.checks { was_due(history, at, local) == facts.was_due(db, id, at) } by {
    due_follows_rows(history, at, local, db, id)
  }
}

proof fn due_follows_rows(history: History, checked: Moment, local: Zone, db: State, id: Str) {
  require logs.is_history_of(history, db, id) and facts.is_zone_of(db, local)
  claim was_due(history, checked, local) == facts.was_due(db, id, checked)
}
