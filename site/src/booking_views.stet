// Booking a day for a visit or a missed apartment, and the days that are booked.
import calls
import icons { Icon }
import locale
import time
import widgets/dialog
import widgets/toasts
import ../../src/bookings { Slot }
import ../../src/survey { Survey }
import ../../src/surveyed { Surveyed }
import ./building_map { Names }
import ./frame { Field }
import ./survey_lookups { is_affected }
import ./wording { day_title }

fn slots_of(apartments: [Surveyed]) -> List<Slot> {
  apartments.map(apartment => Slot { apartment_id: apartment.id, day: apartment.booked })
}

type Booking =
  | unbooked
  | on_different_days
  | overdue(time.Date)
  | partial(time.Date, without: List<Text>)
  | whole(time.Date)

// Whether all of a visit is booked for one day. It may have grown since it was booked.
fn booking_of(members: [Surveyed], today: time.Date) -> Booking {
  // It only reads as booked if every affected apartment is still waiting for that day.
  claim if result is :whole(day) {
    day >= today and every it in members { it.condition is not :sighted(_) or it.booked == day }
  }

  // Nor is a neighbor left out, unless it has already been treated on the day.
  claim if result is :whole(day) {
    every it in members { it.booked == day or it.last_treated_on == day }
  }

  days = members.filter_map(apartment => apartment.booked)
  day = days.min() else return :unbooked
  if days.any(other => other != day) { return :on_different_days }
  if day < today { return :overdue(day) }

  // A neighbor that was treated on the day is done. An affected apartment has had a sighting since.
  left_out =
    members.filter(it => it.booked is none and (is_affected(it) or it.last_treated_on != day))
  if left_out.is_empty() {
    :whole(day)
  } else {
    :partial(day, without: left_out.map(it => copy it.name))
  }
}

pub view BookingStatus(members: [Surveyed], today: time.Date) {
  match booking_of(members, today) {
    :unbooked => {}
    :on_different_days => <p class="booking status warning">
      "Booked on different days. Choose one for all."
    </p>
    :overdue(day) => <p class="booking status danger">"Was booked for {day_title(day)}"</p>
    :partial(day, without) => <p class="booking status warning">
      "Booked for {day_title(day)}, without {without.join(", ")}"
    </p>
    :whole(day) => <p class="booking status primary">"Booked for {day_title(day)}"</p>
  }
}

pub view BookButton(subject: Str, members: [Surveyed], today: time.Date) {
  var is_open = false
  live decision = calls.deciding_on(slots_of(members))
  live is_booked = members.any(apartment => apartment.booked is not none)
  live verb = if @is_booked { "Rebook" } else { "Book" }

  <button aria-label="{@verb} {subject}" class.primary={not @is_booked} on.click={@is_open = true}>
    <Icon name={icons.calendar}/>
    {@verb}
  </button>
  if @is_open {
    <dialog.Dialog aria-label="Book a day" on.close={@is_open = false}>
      <h2>"Book a day for {subject}"</h2>
      <form
        on.submit={
          await Server.bookings.book(@decision.seen, form)
          toasts.show("Booked. The tenants can now see the day.", kind: :success)
          @is_open = false
        }
      >
        <Names apartments={members}/>
        <Field label="Day" name="day" type="date" value={today} required autofocus/>
        <p class="muted">
          "Tenants see the day when they sign in, but not who reported. Nobody is mailed, so print notices for their doors."
        </p>
        <footer>
          <button type="button" on.click={@is_open = false}>"Cancel"</button>
          <button class="primary">"Book this day"</button>
        </footer>
      </form>
    </dialog.Dialog>
  }
}

// A booking stays here even if its visit is no longer proposed, since its tenants still expect it.
pub view BookedDays(current: Survey) {
  live days = Set.of(current.apartments.filter_map(apartment => apartment.booked).sorted())

  if @days.size > 0 { <h2>"Booked days"</h2> }
  for day in @days key day {
    <BookedDay
      day={day}
      today={current.today}
      members={current.apartments.filter(it => it.booked == day)}
    />
  }
}

view BookedDay(day: time.Date, today: time.Date, members: [Surveyed]) {
  live title = day_title(day)
  live decision = calls.deciding_on(slots_of(members))

  fn cancel() {
    question = "Cancel all that's booked for {@title}?"
    if await dialog.confirm(
      question,
      accept: "Cancel it",
      decline: "Keep it",
      is_destructive: true,
    ) {
      await Server.bookings.cancel(@decision.seen)
    }
  }

  <div class="card stack booked-day">
    <div class="row">
      <h3>{@title}</h3>
      <span class="badge end" class.danger={day < today}>
        if day < today { "Overdue" } else { {locale.relative_date(day, today)} }
      </span>
    </div>
    <Names apartments={members}/>
    <div class="row">
      <a class="button" href="/treat?booked={day}" aria-label="Record {@title}">"Record"</a>
      <button class="ghost" aria-label="Cancel {@title}" on.click={await cancel()}>"Cancel"</button>
      if day >= today {
        <a class="end" href="/notices/{day}" aria-label="Print notices for {@title}">
          "Print notices"
        </a>
      }
    </div>
  </div>
}
