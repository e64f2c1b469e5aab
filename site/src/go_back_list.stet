// The apartments that staff have to go back to: those that were missed, and the follow-ups.
import locale
import time
import ../../src/go_back { Missed }
import ../../src/reports { Finding }
import ../../src/survey { Survey }
import ../../src/surveyed { Surveyed }
import ./booking_views { BookButton, BookingStatus }
import ./report_form { ReportForm }
import ./try_form { TryForm }
import ./wording { day_title, other_year, tries_title }

// Thousands of cards would hold up the drawing.
const cards_at_first = 50

type Outcome = found(Finding) | shut_out
data Entering { apartment_id: Text, name: Text, outcome: Outcome }

pub view GoBackList(current: Survey) {
  // The form is drawn here, so that it stays open if someone else's entry takes its card away.
  var entering: Entering? = none
  var shows_all_missed = false
  var shows_all_due = false
  live missed = current.apartments
    .filter_map(it => (copy it, copy try it.missed))
    .sorted_by(((_, miss)) => miss.after[0].at)
  live follow_ups =
    current.apartments.filter_map(it => (copy it, try it.follow_up)).sorted_by(((_, due)) => due)

  fn enter(apartment: Surveyed, outcome: Outcome) {
    @entering = Entering { apartment_id: apartment.id, name: apartment.name, outcome }
  }

  <h2>"Go back"</h2>
  if @missed.is_empty() and @follow_ups.is_empty() {
    <p class="muted">"There are no missed apartments or follow-ups to list."</p>
  }
  if not @missed.is_empty() { <h3>"Missed apartments"</h3> }
  for i, (apartment, miss) in @missed if @shows_all_missed or i < cards_at_first key apartment.id {
    <MissedCard
      apartment={apartment}
      miss={miss}
      today={current.today}
      on.enter={enter(apartment, value)}
    />
  }
  if not @shows_all_missed and @missed.size > cards_at_first {
    <button on.click={@shows_all_missed = true}>"Show all {@missed.size} missed apartments"</button>
  }
  if not @follow_ups.is_empty() {
    <hgroup id="follow-ups">
      <h3>"Follow-ups"</h3><p>"A check before the due day closes nothing."</p>
    </hgroup>
  }
  for i, (apartment, due) in @follow_ups if @shows_all_due or i < cards_at_first key apartment.id {
    <FollowUpCard
      apartment={apartment}
      due={due}
      today={current.today}
      on.enter={enter(apartment, value)}
    />
  }
  if not @shows_all_due and @follow_ups.size > cards_at_first {
    <button on.click={@shows_all_due = true}>"Show all {@follow_ups.size} follow-ups"</button>
  }
  if @entering is some(it) {
    match it.outcome {
      :found(finding) => <ReportForm
        apartment_id={it.apartment_id}
        name={it.name}
        finding={finding}
        on.close={@entering = none}
      />
      :shut_out => <TryForm
        apartment_id={it.apartment_id}
        name={it.name}
        on.close={@entering = none}
      />
    }
  }
}

// For the top of the screen, since the list may be a long way down.
pub view FollowUpsLink(current: Survey) {
  live count = current.apartments.count(it => it.follow_up is some(due) and due <= current.today)

  if @count > 0 {
    <a href="#follow-ups">"{@count.with_noun("follow-up", "follow-ups")} due"</a>
  }
}

view MissedCard(apartment: Surveyed, miss: Missed, today: time.Date, on.enter: Outcome) {
  live after = miss.after.map(
    it => "{it.name} on {locale.date(it.day, :month_and_day)}{other_year(it.day, today)}"
  )

  <article class="card stack go-back missed" aria-label="{apartment.name} was missed">
    <h4><a href="/apartments/{apartment.id}">{apartment.name}</a></h4>
    <p>"Missed after {@after.join(", ")}"</p>
    if miss.is_seen_since { <p class="status danger">"Cockroaches seen here since"</p> }
    <TriesStatus apartment={apartment}/>
    if apartment.visit is some(number) {
      <p class="muted">"It can only be booked with visit {number}."</p>
    } else {
      <BookingStatus members={[copy apartment]} today={today}/>
    }
    <div class="row">
      if apartment.visit is none {
        <BookButton subject="apartment {apartment.name}" members={[copy apartment]} today={today}/>
      }
      <a
        class="button"
        href="/treat?only={apartment.id}"
        aria-label="Record a treatment of {apartment.name}"
      >
        "Record"
      </a>
      <ShutOutButton name={apartment.name} on.click={on.enter(:shut_out)}/>
    </div>
  </article>
}

view FollowUpCard(apartment: Surveyed, due: time.Date, today: time.Date, on.enter: Outcome) {
  <article class="card stack go-back follow-up" aria-label="Follow-up for {apartment.name}">
    <div class="row">
      <h4><a href="/apartments/{apartment.id}">{apartment.name}</a></h4>
      <p>"Due {day_title(due)}{other_year(due, today)}"</p>
      if due < today { <span class="badge danger end">"Overdue"</span> }
      if due == today { <span class="badge warning end">"Due today"</span> }
    </div>
    <TriesStatus apartment={apartment}/>
    <div class="row">
      <button aria-label="Seen in {apartment.name}" on.click={on.enter(:found(:cockroaches))}>
        "Seen"
      </button>
      <button aria-label="None found in {apartment.name}" on.click={on.enter(:found(:none_found))}>
        "None found"
      </button>
      <ShutOutButton name={apartment.name} on.click={on.enter(:shut_out)}/>
    </div>
  </article>
}

view TriesStatus(apartment: Surveyed) {
  if apartment.tries is some(tries) { <p class="status warning">{tries_title(tries)}</p> }
}

view ShutOutButton(name: Str, ...button) {
  <button class="ghost" aria-label="Couldn't get into {name}" ...>"Couldn't get in"</button>
}
