// Recording what staff have treated. They record what really happened, even if it isn't the visit
// that was proposed.
import calls { Seen }
import server/backend { Staff, Tx }
import server/private_rows { Private }
import ./access
import ./logs { Log }
import ./reports { Note }
import ./state { State, Treatment }
import ./timeline { Stamp }

pub type Method = state.Method

// Each apartment gets a row of its own, so that its tenants can't tell who else was treated.
export mutation record(
  staff: Staff,
  edit db: State,
  edit tx: Tx,
  apartment_ids: List<Text>,
  methods: List<Method> = [],
  note: Note = "",
  at: Moment? = none,
) {
  if apartment_ids.is_empty() {
    fail calls.invalid("Choose the apartments that were treated.")
  }

  treated_at = logs.time_of(at, tx.now)
  treatment = Treatment {
    methods: Method.all.filter(method => methods.has(method)),
    note,
    at: treated_at,
    day: db.building.day_of(treated_at),
    author_id: tx.user_id,
    entered_at: tx.now,
  }

  spec earlier = db.treatments
  for id in Set.of(apartment_ids) {
    // Each row that this has added holds `treatment`, and so has the caller's name.
    invariant every key: state.LogKey {
      identical(db.treatments.row(key), earlier.row(key))
        or (db.treatments.row(key) is some(added)
          and identical(added, Private(added.owner, treatment)))
    }

    check_first_that_day(staff, db, id, treatment)
    db.treatments.insert(logs.next_key(db.treatments, id), Private(id, treatment))
    if db.bookings.get(id) is some(booked) and booked <= treatment.day { db.bookings.remove(id) }
  }
}

// If a second person recorded the same visit later on, that would hide any sighting in between.
fn check_first_that_day(staff: Staff, db: State, apartment_id: Str, treatment: Treatment) {
  name = db.apartment(apartment_id).name
  log = Log(db, access.staff_reader(staff, apartment_id))
  if log.treatments.any((_, earlier) => earlier.day == treatment.day) {
    fail calls.invalid("Apartment {name} already has a treatment recorded for that day.")
  }
}

// For one that was recorded by mistake. The sightings that it had ended count again.
export mutation remove(staff: Staff, edit db: State, seen: Seen<Stamp>) {
  Stamp { apartment_id, number, .. } = seen.value
  saved = logs.entry(db.treatments, access.staff_reader(staff, apartment_id), number)
    else fail calls.not_found("That treatment has been removed.")
  seen.check_unchanged(Stamp { apartment_id, number, entered_at: saved.entered_at })
  db.treatments.remove((apartment_id, number))
}
