// One apartment as staff see it, with its tenants and its neighbors.
import ../../src/survey
import ../../src/surveyed { Surveyed }
import ../../src/timeline
import ./frame { Shell }
import ./survey_lookups { members_of }
import ./timeline_views { ConditionCard, History, ReportButtons }
import ./try_form { TryForm }
import ./visit_cards { VisitCard }
import ./wording { StatusBadge, day_title }

view ApartmentScreen(id: Text) at "/apartments/{id}" in Shell {
  live current = await Server.survey.current()
  live shown = await Server.timeline.of(id)
  var is_recording_try = false

  apartment = @current.apartments.first_where(it => it.id == id) else return

  <title>"Apartment {apartment.name}"</title>
  <header>
    <hgroup>
      <h1>"Apartment {apartment.name}"</h1>
      <p>"Floor {apartment.place.floor} · {tenants_of(apartment)}"</p>
    </hgroup>
    <div class="row">
      <button on.click={@is_recording_try = true}>"Couldn't get in"</button>
      <a class="button primary" href="/treat?only={id}">"Record a treatment"</a>
    </div>
  </header>
  if @is_recording_try {
    <TryForm apartment_id={id} name={apartment.name} on.close={@is_recording_try = false}/>
  }
  <div class="with-aside">
    <div class="stack">
      <ConditionCard known={@shown.condition}/>
      <ReportButtons
        shown={@shown}
        sighting_label="Enter a sighting"
        check_label="Enter a check that found none"
      />
      <History entries={@shown.entries}/>
    </div>
    <aside class="stack">
      if @current.visits.first_where(it => it.number == apartment.visit) is some(visit) {
        <VisitCard
          visit={visit}
          members={members_of(@current, visit.number)}
          today={@current.today}
        />
      } else if @shown.booked is some(day) {
        <p class="alert">"Booked for {day_title(day)}"</p>
      }
      <Neighbors apartment={apartment} apartments={@current.apartments}/>
    </aside>
  </div>
}

pub fn tenants_of(apartment: Surveyed) -> Text {
  if apartment.tenants.is_empty() {
    "No tenant has an account"
  } else {
    apartment.tenants.join(", ")
  }
}

view Neighbors(apartment: Surveyed, apartments: [Surveyed]) {
  live neighbors = apartments.filter(other => other.place.adjoins(apartment.place))

  <div class="card stack advice">
    <h2>"Neighbors"</h2>
    if @neighbors.is_empty() { <p class="muted">"No apartment adjoins this one."</p> }
    <dl class="neighbors">
      for neighbor in @neighbors.sorted_by(it => -it.place.floor) {
        <div>
          <dt>{apartment.place.side_of(neighbor.place).title}</dt>
          <dd><a href="/apartments/{neighbor.id}">{neighbor.name}</a></dd>
          <dd><StatusBadge known={neighbor.condition}/></dd>
        </div>
      }
    </dl>
  </div>
}
