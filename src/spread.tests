import test_tabs { BoundingBox, BrowserTab, css, role, wait }
import server/scenarios
import ./house { House }
import ./main { play }
import ./survey { covered_names, lengthen_names }

with scenarios, test_tabs

fn arrow(tab: BrowserTab, side: Str) -> Text? { tab.attribute(css(".arrow.{side}"), "aria-label") }

test "sightings beside, above and below a lone treatment are shown, but not at a corner" {
  play(() => {
    house = House(3, 3)
    house.sight("102", days_ago: 25)
    house.treat(["202", "303"], days_ago: 20)
    house.sight("201", days_ago: 10)
    house.sight("201", days_ago: 16)
    house.sight("102", days_ago: 19)
    house.sight("101", days_ago: 5)
    house.find_none("302", days_ago: 5)
    tab = house.worker("mo").open_tab("/spread")

    expect tab.texts(css(".case hgroup")) == ["202 was treated alone February 9, 2027"]
    expect tab.texts(css(".case li")) == [
      "Seen in 102, below, 1 day later. They had also been seen there before the treatment.",
      "Seen in 201, beside it, 4 days later. It had 2 sightings.",
    ]
    expect tab.texts(css(".case .unit"))
      == ["302 Left out", "201 Feb 13", "202 Treated", "203 Left out", "102 Feb 10"]

    tab.click("Building")
    expect tab.count(css(".slot .arrow")) == 2
    expect arrow(tab, "left") == "Seen in 201 after 202 was treated alone"
    expect arrow(tab, "below") == "Seen in 102 after 202 was treated alone"
  })
}

test "neighbors that were treated on one day weren't alone, even if they were recorded apart" {
  play(() => {
    house = House(1, 3)
    house.treat(["102"], days_ago: 9)
    house.treat(["103"], days_ago: 9)
    house.sight("101", days_ago: 2)
    tab = house.manager.open_tab("/spread")
    expect tab.is_visible("No sighting has been reported next door after a lone treatment.")
  })
}

test "old cases stay in the list, the latest first, but leave the drawing of the building" {
  play(() => {
    house = House(2, 1)
    house.treat(["201"], days_ago: 60)
    house.sight("101", days_ago: 50)
    house.treat(["101"], days_ago: 40)
    house.sight("201", days_ago: 29)
    tab = house.manager.open_tab("/spread")
    expect tab.texts(css(".case h2")) == ["101 was treated alone", "201 was treated alone"]
    tab.click("Building")
    expect tab.count(css(".slot .arrow")) == 1
    expect arrow(tab, "above") == "Seen in 201 after 101 was treated alone"
  })
}

// Hovering fails if something else is on top of the arrow's middle.
fn explanation_of(tab: BrowserTab, label: Str) -> Text {
  tab.hover(css(".slot .arrow[aria-label='{label}']"))
  wait(1s)
  tab.texts(role(:tooltip)).join(" ")
}

test "when cockroaches go next door and come back, both arrows can be seen and read" {
  set_time_limit(2m)
  play(() => {
    (floors, width, other) = each((1, 2, "102"), (2, 1, "201"))
    house = House(floors, width)
    house.sight(other, days_ago: 25)
    house.treat([other], days_ago: 20)
    house.sight("101", days_ago: 15)
    house.treat(["101"], days_ago: 10)
    tab = house.manager.open_tab("/building")
    tab.resize(each(1280, 320), 800)
    there = "Seen in 101 after {other} was treated alone"
    expect tab.count(css(".slot .arrow")) == 1 and explanation_of(tab, there) == there

    house.sight(other, days_ago: 5)
    tab.reload()
    arrows = tab.bounding_boxes(css(".slot .arrow"))
    expect arrows.size == 2 and not arrows[0].overlaps(arrows[1])
    labels = [there, "Seen in {other} after 101 was treated alone"]
    for label in labels { expect explanation_of(tab, label) == label }
    for label in labels {
      tab.tap(css(".slot .arrow[aria-label='{label}']"))
      expect tab.texts(role(:dialog)) == [copy label]
      tab.tap(css("h1"))
    }
  })
}

// Two arrows may touch, and the browser can round that to a slight overlap.
fn hidden_arrows(tab: BrowserTab) -> Int {
  boxes = tab.bounding_boxes(css(".slot .arrow"))
    .map(it => BoundingBox { ..it, width: it.width - 0.1, height: it.height - 0.1 })
  boxes.count(box => boxes.count(other => other.overlaps(box)) > 1)
}

// As on a chessboard, no two of a color adjoin. So each wall first gets an arrow one way, and then
// more and more of them get the other too, until there's every arrow that there can be.
test "whichever arrows there are, none covers another or a name, at any size" {
  set_time_limit(2m)
  play(() => {
    house = House(3, each(3, 8, 10))
    lengthen_names(house)
    (black, white) = (["101", "103", "202", "301", "303"], ["102", "201", "203", "302"])
    house.treat(black, days_ago: 20)
    for name in white { house.sight(name, days_ago: 15) }
    house.treat(white, days_ago: 10)
    tab = house.manager.open_tab("/building")
    for (seen_again, count) in [(black[..0], 12), (black[..2], 16), (black[2..], 24)] {
      for name in seen_again { house.sight(name, days_ago: 5) }
      tab.reload()
      for (width, height) in [(320, 640), (390, 800), (844, 390), (1280, 800)] {
        tab.resize(width, height)
        expect tab.count(css(".slot .arrow")) == count
        expect hidden_arrows(tab) == 0 and covered_names(tab) == []
      }
    }
  })
}
