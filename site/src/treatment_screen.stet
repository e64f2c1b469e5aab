// Where staff record a treatment, by choosing the apartments on the drawing.
import icons { Icon }
import locale
import router
import time
import widgets/toasts
import ../../src/survey { Survey }
import ../../src/surveyed { Surveyed }
import ../../src/treatments { Method }
import ./building_map { BuildingMap, Legend, TileFace, tile_label }
import ./entry_fields { NoteField, When, WhenFields }
import ./frame { Shell }
import ./survey_lookups { members_of_visit_with }
import ./wording { day_title, method_title, status_of }

// It starts with one apartment chosen, or all of the visit that one is in, or a booked day's.
view TreatmentScreen(
  only: Text? = none,
  visit_of: Text? = none,
  booked: time.Date? = none,
) at "/treat" in Shell {
  live current = await Server.survey.current()
  live in_visit = members_of_visit_with(@current, visit_of)
  live named =
    @current.apartments.filter(it => it.id == only or (booked is not none and it.booked == booked))

  <title>"Record a treatment"</title>
  <header>
    <hgroup>
      <h1>"Record a treatment"</h1>
      <p>
        "Choose the apartments that were really treated. Leave out any that you couldn't enter."
      </p>
    </hgroup>
  </header>
  <TreatmentForm current={@current} suggested={@in_visit + @named} key={(only, visit_of, booked)}/>
}

// The apartments that staff have chosen, and their answer to "When?" if they've given one.
data Picked { ids: Set<Text>, answer: When? }

// It's kept in the address, so that a reload has it and a link to the form doesn't. It goes after
// the #, since a large visit is too long for a query string.
fn keep(picked: Picked) {
  parts = [Text(picked.answer?.name else "unanswered")] + picked.ids.keys()
  router.replace(router.with_current_query("/treat#{parts.join(".")}"))
}

fn kept_in(address: Str) -> Picked? {
  parts = (try address.cut('#').1).split('.').list()
  Picked { ids: Set.of(parts[1..].map(id => Text(id))), answer: When.from_name(parts[0]) }
}

view TreatmentForm(current: Survey, suggested: [Surveyed]) {
  var was_pressed = false

  // The form stays in use while another screen loads, when `router.fragment` is already that one's.
  live kept = kept_in(router.shown_url())
  live picked = @kept else Picked { ids: Set.of(suggested.map(it => copy it.id)), answer: none }
  live chosen = current.apartments.filter(apartment => @picked.ids.has(apartment.id))
  live overdue_day = @chosen.filter_map(it => it.booked).filter(day => day < current.today).min()
  live seen_today = @chosen.filter(it => it.seen_today is not none)

  // Until staff answer, it's "Just now", unless the work may have been done on an earlier day, or
  // before one of today's sightings.
  live when: When? = if @picked.answer is none and @overdue_day is none and @seen_today.is_empty() {
    :just_now
  } else {
    @picked.answer
  }

  // From here on the choice doesn't follow the visit, so a new sighting never adds an apartment
  // unseen.
  task keep_suggested {
    run while @kept is none

    keep(@picked)
  }

  fn toggle(id: Text) {
    var changed = copy @picked
    if changed.ids.has(id) { _ = changed.ids.swap_remove(id) } else { _ = changed.ids.add(id) }
    keep(changed)
  }

  fn choose_too(ids: List<Text>) {
    keep(Picked { ..@picked, ids: Set.of(@picked.ids.keys() + ids) })
  }

  <div class="with-aside">
    <div class="stack">
      <BuildingMap apartments={current.apartments}>
        view tile(apartment) {
          <Choice
            apartment={apartment}
            is_chosen={@picked.ids.has(apartment.id)}
            on.toggle={toggle(apartment.id)}
          />
        }
      </BuildingMap>
      <Legend apartments={current.apartments}/>
    </div>
    // allow(unchecked-edit): this adds a treatment, and no field starts from a saved value.
    <form
      class="card"
      on.submit={
        @was_pressed = true
        if @when is none { return }
        treated = @chosen.map(apartment => copy apartment.id)
        await Server.treatments.record(treated, form, is_just_now: @picked.answer == :just_now)
        toasts.show(
          "Recorded for {treated.size.with_noun("apartment", "apartments")}.",
          kind: :success,
        )
        router.push("/building")
      }
    >
      <div>
        <h2>"{@chosen.size.with_noun("apartment", "apartments")} treated"</h2>
        <p class="chosen">{names_of(@chosen)}</p>
      </div>
      <LeftOut current={current} chosen={@chosen} on.add={choose_too(value)}/>
      <MethodFields/>
      <WhenFields answer={@when} on.answer={keep(Picked { ..@picked, answer: value })}>
        if @overdue_day is some(day) { <OverdueWarning day={day}/> }
        if not @seen_today.is_empty() { <SeenTodayWarning apartments={@seen_today}/> }
        if @was_pressed and @when is none {
          <small class="field-error" role="alert">"Say when this treatment was done."</small>
        }
      </WhenFields>
      <NoteField label="Note for the tenants">
        "Everyone in these apartments can read this, so don't say who reported."
      </NoteField>
      <footer>
        <button type="button" on.click={router.return_to("/building")}>"Cancel"</button>
        <button class="primary">"Record"</button>
      </footer>
    </form>
  </div>
}

fn names_of(apartments: [Surveyed]) -> Text { apartments.map(it => copy it.name).join(", ") }

view Choice(apartment: Surveyed, is_chosen: Bool, on.toggle) {
  <button
    class="plain unit is-{status_of(apartment.condition).name}"
    aria-label={tile_label(apartment)}
    aria-pressed={is_chosen}
    on.click={on.toggle()}
  >
    <TileFace apartment={apartment}/>
    if is_chosen { <span class="tick"><Icon name={icons.check}/></span> }
  </button>
}

// Warns of each visit that's only partly chosen, unless the rest has been treated today.
view LeftOut(current: Survey, chosen: [Surveyed], on.add: List<Text>) {
  for visit in current.visits if chosen.any(it => it.visit == visit.number) {
    missing = current.apartments.filter(
      it => it.visit == visit.number
        and it.last_treated_on != current.today
        and not chosen.any(other => other.id == it.id)
    )
    if missing.is_empty() { continue }
    <div class="alert warning left-out">
      <p>
        "Visit {visit.number} also has {names_of(missing)}. Cockroaches can move into an apartment that's left out."
      </p>
      <button type="button" class="link" on.click={on.add(missing.map(it => copy it.id))}>
        "Choose all of visit {visit.number}"
      </button>
    </div>
  }
}

view MethodFields() {
  <fieldset name="methods" class="choices">
    <legend>"What was done?"</legend>
    for method in Method.all key method {
      <label><input type="checkbox" name="methods" value={method}/> {method_title(method)}</label>
    }
  </fieldset>
}

view OverdueWarning(day: time.Date) {
  <p class="alert warning overdue">
    "This was booked for {day_title(day)}. A treatment ends the sightings before it, so give the time that it was really done."
  </p>
}

// Each time has its date, since the device's day may not be the building's.
view SeenTodayWarning(apartments: [Surveyed]) {
  <div class="alert warning seen-today">
    <p>
      "Cockroaches were seen today. A treatment ends the sightings before it, so give the time that it was really done."
    </p>
    <ul>
      for apartment in apartments {
        seen = apartment.seen_today else continue
        <li><b>{apartment.name}</b>": {locale.date_time(seen)}"</li>
      }
    </ul>
  </div>
}
