// A proposed visit in brief.
import time
import ../../src/surveyed { Surveyed }
import ../../src/visits { Visit }
import ./booking_views { BookButton, BookingStatus }
import ./building_map { Names }
import ./survey_lookups { is_affected }
import ./wording { short_date }

pub view VisitCard(visit: Visit, members: [Surveyed], today: time.Date) {
  live ring = members.filter(apartment => not is_affected(apartment))

  <article class="card stack visit" aria-label="Visit {visit.number}">
    <div class="row">
      <span class="visit-number" aria-hidden="true">"{visit.number}"</span>
      <h3>{members.size.with_noun("apartment", "apartments")}</h3>
      <small class="muted end">"First seen {short_date(visit.first_seen)}"</small>
    </div>
    <dl class="members">
      <dt>"Seen in"</dt>
      <dd><Names apartments={members.filter(is_affected)}/></dd>
      if not @ring.is_empty() {
        <dt>"Next door"</dt>
        <dd><Names apartments={@ring}/></dd>
      }
    </dl>
    if visit.group_count > 1 {
      <p class="muted">"This joins {visit.group_count} groups, since they share a neighbor."</p>
    }
    <BookingStatus members={members} today={today}/>
    if members.first_where(is_affected) is some(anchor) {
      <div class="row">
        <BookButton subject="visit {visit.number}" members={members} today={today} key={anchor.id}/>
        <a
          class="button"
          href="/treat?visit_of={anchor.id}"
          aria-label="Record visit {visit.number}"
        >
          "Record"
        </a>
        <a
          class="end"
          href="/apartments?visit_of={anchor.id}"
          aria-label="Door list for visit {visit.number}"
        >
          "Door list"
        </a>
      </div>
    }
  </article>
}
