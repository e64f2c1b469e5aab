// The building from the side, with each apartment's condition and an outline around each visit.
import icons { Icon }
import widgets/menus
import ../../share/places { Place, Side }
import ../../src/spread { Arrow }
import ../../src/surveyed { Surveyed }
import ./facade { Facade }
import ./survey_lookups { is_affected }
import ./wording { Status, StatusIcon, status_of }

// `tile` draws an apartment, as a link or a button with a TileFace in it.
pub view BuildingMap(apartments: [Surveyed], arrows: [Arrow] = [], tile: view(Surveyed)) {
  live by_place = Map.of(apartments, apartment => (apartment.place, copy apartment))
  live visit_at =
    Map.of(apartments, it => ((Int(it.place.floor), Int(it.place.position)), it.visit else 0))
  live crossings = Set.of(arrows)
  live tagged = tagged_apartments(apartments)

  <Facade places={@by_place.keys()} label="The building from the side">
    view slot(place) {
      apartment = @by_place.get(place) else return
      if apartment.visit is some(number) {
        <Outline place={place} number={number} visit_at={@visit_at}/>
        if @tagged.get(number) == apartment.id {
          <span class="visit-number" aria-hidden="true">"{number}"</span>
        }
      }
      tile(apartment)
      if apartment.missed is not none { <MissedMark/> }
      for arrow in arrows if arrow.from == place key arrow {
        neighbor = @by_place.get(arrow.to) else continue
        <SpreadArrow
          from={apartment.name}
          to={neighbor.name}
          side={place.side_of(arrow.to)}
          is_two_way={@crossings.has(Arrow { from: arrow.to, to: place })}
        />
      }
    }
  </Facade>
}

// Each visit's number is drawn on the first apartment of its top floor.
fn tagged_apartments(apartments: [Surveyed]) -> Map<Int, Text> {
  var tagged = Map<Int, Text>()
  for apartment in apartments.sorted_by(it => (it.place.floor, -it.place.position)) {
    if apartment.visit is some(number) { tagged[number] = apartment.id }
  }

  tagged
}

// The part of a visit's outline that's at one place, on the sides where the visit ends.
view Outline(place: Place, number: Int, visit_at: Map<(Int, Int), Int>) {
  (floor, position) = (Int(place.floor), Int(place.position))

  <span
    class="outline"
    class.top={visit_at.get((floor + 1, position)) != number}
    class.right={visit_at.get((floor, position + 1)) != number}
    class.bottom={visit_at.get((floor - 1, position)) != number}
    class.left={visit_at.get((floor, position - 1)) != number}
  ></span>
}

// This is drawn in the treated apartment's slot, across the wall that it shares with its neighbor.
// `is_two_way` makes room for one that crosses the other way.
pub view SpreadArrow(from: Str, to: Str, side: Side, is_two_way: Bool = false) {
  live explanation = "Seen in {to} after {from} was treated alone"

  // A finger can't hover, so a press shows the explanation too.
  <menus.Popover
    class="plain arrow {side.name}"
    class.two-way={is_two_way}
    aria-label={@explanation}
    data-tip={@explanation}
    popup_label="Spread"
  >
    view label() { <Icon name={icons.arrow_right}/> }
    {@explanation}
  </menus.Popover>
}

view MissedMark() {
  <span class="missed-mark" aria-hidden="true"><Icon name={icons.flag}/></span>
}

pub view TileLink(apartment: Surveyed) {
  <a
    class="unit is-{status_of(apartment.condition).name}"
    href="/apartments/{apartment.id}"
    aria-label={tile_label(apartment)}
    data-tip={tile_label(apartment)}
  >
    <TileFace apartment={apartment}/>
  </a>
}

pub view TileFace(apartment: Surveyed) {
  live status = status_of(apartment.condition)
  live sightings = apartment.open_sightings.size

  if @status is not :unknown { <StatusIcon status={@status}/> }
  <b>{apartment.name}</b>
  <small>
    if @sightings > 1 { "Seen ×{@sightings}" } else { {@status.brief} }
  </small>
}

pub fn tile_label(apartment: Surveyed) -> Text {
  var label = "{apartment.name}: {status_of(apartment.condition).title}"
  if apartment.missed is not none { label += ", missed" }
  if apartment.visit is some(number) { "{label}, in visit {number}" } else { label }
}

pub view Legend(apartments: [Surveyed], has_arrows: Bool = false) {
  <ul class="legend" aria-label="Legend">
    for status in Status.all key status {
      <li><span class="swatch is-{status.name}"></span>{status.title}</li>
    }
    <li><span class="swatch of-visit"></span>"Treat on the same day"</li>
    if apartments.any(it => it.missed is not none) {
      <li><MissedMark/>"Missed when a neighbor was treated"</li>
    }
    if has_arrows {
      <li>
        <span class="arrow"><Icon name={icons.arrow_right}/></span>
        <a href="/spread">"Seen next door after a lone treatment"</a>
      </li>
    }
  </ul>
}

// Apartments as small links, with the affected ones in red.
pub view Names(apartments: [Surveyed]) {
  <ul class="names">
    for apartment in apartments {
      <li class.is-sighted={is_affected(apartment)}>
        <a href="/apartments/{apartment.id}">{apartment.name}</a>
      </li>
    }
  </ul>
}
