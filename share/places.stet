// Where an apartment is in the building, as seen from the side, and which places adjoin.

pub type Floor = Int where 0 <= it <= 99, "Enter a floor from 0 to 99."

// Counted from the left.
pub type Position = Int where 1 <= it <= 50, "Enter a position from 1 to 50."

pub data Place { floor: Floor, position: Position }

// Whether the two share a wall, a floor or a ceiling. A corner doesn't count.
pub fn Place.adjoins(self, other: Place) -> Bool {
  claim result == ((@floor - other.floor).abs() + (@position - other.position).abs() == 1)

  shares_wall = @floor == other.floor and (@position - other.position).abs() == 1
  is_stacked = @position == other.position and (@floor - other.floor).abs() == 1
  shares_wall or is_stacked
}

pub table Side | title: Str {
  above        | "Above"
  below        | "Below"
  left         | "Left"
  right        | "Right"
}

// Which side of this place a neighbor is on.
pub fn Place.side_of(self, neighbor: Place) -> Side {
  if neighbor.floor > @floor { return :above }
  if neighbor.floor < @floor { return :below }
  if neighbor.position < @position { :left } else { :right }
}

// The name that's suggested for an apartment here, such as 304.
pub fn Place.usual_name(self) -> Text { "{@floor}{@position.zero_pad(2)}" }

test "a wall, a floor and a ceiling adjoin, and a corner doesn't" {
  middle = Place { floor: 2, position: 2 }
  expect middle.adjoins(Place { floor: 2, position: each(1, 3) })
  expect middle.adjoins(Place { floor: each(1, 3), position: 2 })
  expect not middle.adjoins(Place { floor: each(1, 3), position: each(1, 3) })
  expect not middle.adjoins(Place { floor: 2, position: each(2, 4) })
}
