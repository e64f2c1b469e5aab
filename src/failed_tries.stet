// Recording that staff couldn't get into an apartment.
import calls { Seen }
import server/backend { Staff, Tx }
import server/private_rows { Private }
import ./access
import ./facts
import ./logs
import ./new_entries
import ./reports { Note }
import ./state { FailedTry, State }
import ./timeline { Stamp }

pub type Reason = state.Reason

export mutation record(
  _: Staff,
  edit db: State,
  edit tx: Tx,
  apartment_id: Text,
  reason: Reason,
  note: Note = "",
  at: Moment? = none,
) {
  spec when = at else (old tx).now
  spec exists = (old db).apartments.row(apartment_id) is not none
  claim succeeds == (exists and facts.is_in_last_year(when, (old tx).now))

  // The apartment gains the try as it was entered, and no other try changes.
  claim if succeeds {
    any number: Int {
      (old db).failed_tries.row((apartment_id, number)) is none
        and db.failed_tries.differs_only_at(old db.failed_tries, (apartment_id, number))
        and facts.saved(db.failed_tries, apartment_id, number) is some(it)
        and (it.reason, it.at) == (reason, when)
        and it.note == note
    }
  }

  claim identical(db, State { ..old db, failed_tries: db.failed_tries })

  _ = db.apartment(apartment_id)
  tried = FailedTry {
    reason,
    note,
    at: new_entries.time_of(at, tx.now),
    author_id: tx.user_id,
    entered_at: tx.now,
  }

  key = new_entries.next_key(db.failed_tries, apartment_id)
  db.failed_tries.insert(key, Private(apartment_id, tried))
}

// For one that was recorded by mistake.
export mutation remove(staff: Staff, edit db: State, seen: Seen<Stamp>) {
  spec key = (seen.value.apartment_id, seen.value.number)
  claim succeeds
    == (facts.saved(old db.failed_tries, key.0, key.1)?.entered_at == seen.value.entered_at)
  claim if succeeds {
    db.failed_tries.row(key) is none and db.failed_tries.differs_only_at(old db.failed_tries, key)
  }

  claim identical(db, State { ..old db, failed_tries: db.failed_tries })

  Stamp { apartment_id, number, .. } = seen.value
  tried = logs.entry(db.failed_tries, access.staff_reader(staff, apartment_id), number)
    else fail calls.not_found("That try has been removed.")
  seen.check_unchanged(Stamp { apartment_id, number, entered_at: tried.entered_at })
  db.failed_tries.remove((apartment_id, number))
}
