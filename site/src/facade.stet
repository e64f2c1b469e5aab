// The building as seen from the side. The caller draws whatever is at each place.
import ../../share/places { Floor, Place, Position }

// The drawing is the smallest rectangle that has all of `places`. `margin` adds that many floors
// and positions on each side.
pub view Facade(places: [Place], label: Str, margin: Int = 0, slot: view(Place), ...div) {
  live floors = span(places.map(place => Int(place.floor)), margin).filter_map(n => Floor.of(n))
  live positions =
    span(places.map(place => Int(place.position)), margin).filter_map(n => Position.of(n))

  <div class="facade" class.crowded={@positions.size > 9} role="group" aria-label={label} ...>
    <div class="storeys">
      for floor in @floors.reversed() key floor {
        <div class="storey" data-floor={floor}>
          <span class="floor-number" title="Floor {floor}">"{floor}"</span>
          for position in @positions key position {
            <div class="slot">slot(Place { floor, position })</div>
          }
        </div>
      }
    </div>
  </div>
}

fn span(numbers: [Int], margin: Int) -> List<Int> {
  first = (numbers.min() else 1) - margin
  last = (numbers.max() else 1) + margin
  List.filled_by(last - first + 1, offset => first + offset)
}
