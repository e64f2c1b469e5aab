// Each time that an apartment was treated alone, and cockroaches were then seen next door.
import icons { Icon }
import locale
import ../../share/places { Side }
import ../../src/spread { Case, Neighbor }
import ./building_map { SpreadArrow }
import ./facade { Facade }
import ./frame { Shell }
import ./wording { short_date }

const cases_at_a_time = 20

view SpreadScreen() at "/spread" in Shell {
  live cases = await Server.spread.cases()
  var limit = cases_at_a_time

  <title>"Spread"</title>
  <header>
    <hgroup>
      <h1>"Seen next door after a lone treatment"</h1>
      <p>
        "Each of these was treated on a day when none of its neighbors was, and a neighbor saw cockroaches within thirty days. That suggests that they moved, but doesn't prove it."
      </p>
    </hgroup>
  </header>
  if @cases.is_empty() {
    <div class="empty">
      <Icon name={icons.move}/>
      <p>"No sighting has been reported next door after a lone treatment."</p>
    </div>
  }
  <div class="cases">
    for case in @cases[..min(@limit, @cases.size)] key (case.apartment_id, case.treated_at) {
      <CaseCard case={case}/>
    }
  </div>
  if @cases.size > @limit {
    <button on.click={@limit += cases_at_a_time}>"Show older ones"</button>
  }
}

view CaseCard(case: Case) {
  <div class="card case">
    <CaseDrawing case={case}/>
    <div class="stack">
      <hgroup>
        <h2>"{case.name} was treated alone"</h2>
        <p>{locale.moment_date(case.treated_at, :long)}</p>
      </hgroup>
      <ul>
        for neighbor in case.neighbors { <Aftermath case={case} neighbor={neighbor}/> }
      </ul>
    </div>
  </div>
}

view CaseDrawing(case: Case) {
  live places = case.neighbors.map(neighbor => neighbor.place) + [case.place]

  <Facade places={@places} label="{case.name} and its neighbors">
    view slot(place) {
      if place == case.place {
        <a class="unit is-treated" href="/apartments/{case.apartment_id}">
          <b>{case.name}</b><small>"Treated"</small>
        </a>
        for neighbor in case.neighbors if not neighbor.sightings.is_empty() {
          <SpreadArrow from={case.name} to={neighbor.name} side={place.side_of(neighbor.place)}/>
        }
      } else if case.neighbors.first_where(it => it.place == place) is some(neighbor) {
        <a
          class="unit"
          class.is-sighted={not neighbor.sightings.is_empty()}
          href="/apartments/{neighbor.id}"
        >
          <b>{neighbor.name}</b>
          <small>
            if neighbor.sightings.first() is some(seen) { {short_date(seen)} } else { "Left out" }
          </small>
        </a>
      }
    }
  </Facade>
}

table whereabouts(side: Side) -> Str {
  :above          => "above"
  :below          => "below"
  :left or :right => "beside it"
}

view Aftermath(case: Case, neighbor: Neighbor) {
  first = neighbor.sightings.first() else return
  days = (first - case.treated_at).ms() / 24h.ms()
  delay = if days == 0 { "within a day" } else { "{days.with_noun("day", "days")} later" }

  <li>
    "Seen in "
    <b>{neighbor.name}</b>
    ", {whereabouts(case.place.side_of(neighbor.place))}, {delay}."
    if neighbor.sightings.size > 1 { " It had {neighbor.sightings.size} sightings." }
    if neighbor.had_sightings_before {
      <small>"They had also been seen there before the treatment."</small>
    }
  </li>
}
