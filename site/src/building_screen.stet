// The staff's first screen: the building, the visits that it needs, and where to go back.
import icons { Icon }
import ../../src/account
import ../../src/spread
import ../../src/survey { Survey }
import ./booking_views { BookedDays }
import ./building_map { BuildingMap, Legend, TileLink }
import ./frame { Shell }
import ./go_back_list { FollowUpsLink, GoBackList }
import ./survey_lookups { members_of }
import ./visit_cards { VisitCard }
import ./wording { Status, status_of }

view BuildingScreen() at "/building" in Shell {
  live current = await Server.survey.current()
  live arrows = await Server.spread.arrows()
  live me = await Server.account.me()

  <title>{@current.building}</title>
  <header>
    <hgroup>
      <h1>{@current.building}</h1>
      <p>"Sightings from the last thirty days, since each apartment's latest treatment."</p>
    </hgroup>
    if not @current.apartments.is_empty() {
      <div class="row">
        <a class="button" href="/treat">"Record a treatment"</a>
        <FollowUpsLink current={@current}/>
      </div>
    }
  </header>
  if @me.role is :manager and not @current.has_time_zone {
    <div class="alert warning">
      <span>
        <a href="/layout">
          if @current.is_named {
            "Choose the building's time zone"
          } else {
            "Name the building and choose its time zone"
          }
        </a>
        ", so that its days end at midnight there."
      </span>
    </div>
  }
  if @current.apartments.is_empty() {
    <div class="empty">
      <Icon name={icons.building}/>
      <h2>"There are no apartments yet"</h2>
      if @me.role is :manager {
        <a class="button primary" href="/layout">"Enter the apartments"</a>
      } else {
        <p>"The building will appear here once a manager has entered them."</p>
      }
    </div>
  } else {
    <Figures current={@current}/>
    <div class="with-aside">
      <div class="stack">
        <BuildingMap apartments={@current.apartments} arrows={@arrows}>
          view tile(apartment) { <TileLink apartment={apartment}/> }
        </BuildingMap>
        <Legend apartments={@current.apartments} has_arrows={not @arrows.is_empty()}/>
      </div>
      <aside class="stack">
        <Visits current={@current}/><BookedDays current={@current}/><GoBackList current={@current}/>
      </aside>
    </div>
  }
}

fn count_with(current: Survey, status: Status) -> Int {
  current.apartments.count(apartment => status_of(apartment.condition) == status)
}

view Figures(current: Survey) {
  <dl class="stats">
    <div>
      <dt>"Apartments to treat"</dt>
      <dd>"{current.apartments.count(it => it.visit is not none or it.missed is not none)}"</dd>
    </div>
    for status in Status.all key status {
      <div><dt>{status.title}</dt><dd>"{count_with(current, status)}"</dd></div>
    }
  </dl>
}

view Visits(current: Survey) {
  <h2>"Treat these together"</h2>
  if current.visits.is_empty() {
    <p class="empty">
      "No sighting calls for a visit. That doesn't mean that the building is free of cockroaches."
    </p>
  }
  for visit in current.visits {
    <VisitCard visit={visit} members={members_of(current, visit.number)} today={current.today}/>
  }
}
