// A building is written floor by floor, with X for an affected apartment, a dot for any other, and
// a space for a gap. In the answer, each visit has a letter.

fn units_in(floors: [Str]) -> List<Unit> {
  var units = List<Unit>()
  for floor, row in floors {
    for column, mark in row.bytes {
      place = Place { floor, position: column + 1 }
      if mark != ' ' { units.push(Unit { place, is_affected: mark == 'X' }) }
    }
  }

  units
}

fn planned(floors: [Str]) -> Text {
  units = units_in(floors)
  var rows = floors.map(row => concat([row]))
  for number, visit in visits(units) {
    for i in visit {
      rows[units[i].place.floor][units[i].place.position - 1] = "abcdef"[number]
    }
  }

  rows.map(row => row.utf8_lossy()).join("/")
}

test "with no sightings there are no visits" {
  expect visits([]).is_empty() and planned(["..", ".."]) == "../.."
}

test "a ring has the walls, the floor and the ceiling, but no corners" {
  expect planned(["...", ".X.", "..."]) == ".a./aaa/.a."
}

test "groups whose rings overlap become one visit" {
  expect planned([".X.X.."]) == "aaaaa."
  expect planned(["X..", ".X.", "..."]) == "aa./aaa/.a."
  expect planned(["X.X.X.X"]) == "aaaaaaa"
}

test "rings that only touch stay apart" { expect planned([".X..X."]) == "aaabbb" }

test "a gap keeps the apartments on each side of it apart" {
  expect planned([".X X."]) == "aa bb"
  expect planned(["X ", " X"]) == "a / b"
}

test "groups are counted before their rings join them" {
  expect count_groups(units_in(["XX.X", "X..."])) == 2
}

type Cell = gap | quiet | affected

// Follows the brief word for word: make the groups, add their rings, and join those that overlap.
fn slow_visits(units: [Unit]) -> List<List<Size>> {
  everyone: List<Size> = List.filled_by(units.size, i => i)
  alone = everyone.filter(i => units[i].is_affected).map(i => List.filled(1, i))
  groups =
    join_while(alone, (a, b) => a.any(i => b.any(j => units[i].place.adjoins(units[j].place))))
  ringed = groups.map(
    group => everyone.filter(i => group.any(j => i == j or units[i].place.adjoins(units[j].place)))
  )
  join_while(ringed, (a, b) => a.any(i => b.has(i)))
}

fn join_while(
  take sets: List<List<Size>>,
  belong_together: fn([Size], [Size]) -> Bool,
) -> List<List<Size>> {
  var finished = List<List<Size>>()
  while sets.pop() is some(set) {
    if sets.find_where(other => belong_together(set, other)) is some(at) {
      sets[at] = (set.filter(i => not sets[at].has(i)) + sets[at]).sorted()
    } else {
      finished.push(set)
    }
  }

  finished
}

test "the visits are those that the brief's own steps give" (cells: List<Cell>) {
  var units = List<Unit>()
  for i, cell in cells[..min(cells.size, 400)] {
    place = Place { floor: i / 5, position: i % 5 + 1 }
    if cell is not :gap { units.push(Unit { place, is_affected: cell is :affected }) }
  }

  expect visits(units).sorted() == slow_visits(units).sorted()
}
