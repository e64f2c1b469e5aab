import sim
import server/scenarios { TestClient, anonymous, wait }
import ./house { House, at_once }
import ./main { play, restart }
import ./people { invited, move_to }
import ./timeline { Entry, Words }

with scenarios

fn entries(tenant: TestClient) -> List<Entry> {
  tenant.send(Server.timeline.mine())?.entries else []
}

test "a tenant can't see or report for another apartment, and a stranger can't for any" {
  play(() => {
    house = House(1, 2)
    (ann, stranger) = (house.tenant("ann", "101"), invited("mal").0)
    for caller in [ann, copy stranger] {
      for id in [house.id("102"), "no-such-id"] {
        expect caller.send(Server.timeline.of(id)) fails e
          and e.message == "You can only see and report for your own apartment."
        expect caller.send(Server.reports.add(id, :cockroaches)) fails e and e.kind is :not_found
      }
    }

    expect stranger.send(Server.timeline.mine()) is none
    expect anonymous().send(Server.timeline.of(house.id("101"))) fails e and e.kind is :signed_out
  })
}

test "a report can't be dated in the future, or over a year ago" {
  play(() => {
    house = House(1, 1)
    expect house.sight("101", days_ago: -1) fails e and e.message == "That time hasn't come yet."
    expect house.sight("101", days_ago: 366) fails e and e.message.contains("over a year ago")
    house.sight("101", days_ago: 364)
    expect house.timeline("101").condition is :unknown
  })
}

test "only its author can take a report back, and only for a day" {
  play(() => {
    house = House(1, 1)
    (ann, bo) = (house.tenant("ann", "101"), house.tenant("bo", "101"))
    ann.send(Server.reports.add(house.id("101"), :cockroaches))
    taking_back = Server.reports.take_back(Seen.of(entries(ann)[0].stamp))
    expect entries(ann)[0].may_remove and not entries(bo)[0].may_remove
    for other in [bo, copy house.manager] {
      expect other.send(taking_back) fails e and e.message.contains("Only the person who made")
    }

    wait(25h)
    expect not entries(ann)[0].may_remove
    expect ann.send(taking_back) fails e and e.message.contains("for 24 hours")
  })
}

test "a screen that's out of date can't take back a newer report with the same number" {
  play(() => {
    house = House(1, 1)
    ann = house.tenant("ann", "101")
    ann.send(Server.reports.add(house.id("101"), :none_found))
    taking_back = Server.reports.take_back(Seen.of(entries(ann)[0].stamp))
    ann.send(taking_back)
    wait(1m)
    ann.send(Server.reports.add(house.id("101"), :cockroaches))
    expect ann.send(taking_back) fails e and e.code == "changed_elsewhere"
  })
}

test "the history stays with the apartment, without the last tenant's name and notes" {
  play(() => {
    house = House(1, 2)
    ann = house.tenant("ann", "101")
    ann.send(Server.reports.add(house.id("101"), :cockroaches, [:kitchen], "By my insulin"))
    wait(1h)
    move_to("ann", house.id("102"))
    bo = house.tenant("bo", "101")

    expect entries(ann).is_empty()
    expect ann.send(Server.reports.add(house.id("101"), :none_found)) fails e
      and e.kind is :not_found
    expect entries(bo).map(entry => (entry.kind, entry.words is none)) == [(:sighting, true)]
    expect house.timeline("101").entries[0].words == Words { author: "ann", note: "By my insulin" }
  })
}

test "a tenant keeps their own notes after moving back, and a roommate's after a needless save" {
  play(() => {
    house = House(1, 1)
    (ann, bo) = (house.tenant("ann", "101"), house.tenant("bo", "101"))
    ann.send(Server.reports.add(house.id("101"), :cockroaches, [], "By the stove"))
    wait(1h)
    move_to("ann", none)
    for name in ["ann", "bo"] { move_to(name, house.id("101")) }
    for tenant in [ann, bo] { expect entries(tenant)[0].words?.note == "By the stove" }
  })
}

test "roommates who report at the same moment are all heard" (seed: sim.Seed) {
  play(() => {
    house = House(1, 1)
    roommates = ["ann", "bo", "cy"].map(name => house.tenant(name, "101"))
    report = Server.reports.add(house.id("101"), :cockroaches)
    replies = at_once(seed, 3, i => roommates[i].post_call(report))
    expect replies.all(reply => reply.status() == 200)
    authors = entries(roommates[0]).filter_map(entry => entry.words?.author)
    expect authors.sorted() == ["ann", "bo", "cy"]
  })
}

test "a tenant's flood of reports is cut off for a day, and silences nobody else" {
  play(() => {
    house = House(1, 1)
    (ann, bo) = (house.tenant("ann", "101"), house.tenant("bo", "101"))
    report = Server.reports.add(house.id("101"), :cockroaches)
    for _ in 0..50 { ann.send(report) }
    wait(23h)
    expect ann.send(report) fails e and e.message.contains("50 reports")
    for other in [bo, copy house.manager] { other.send(report) }
    wait(1h)
    ann.send(report)
    expect entries(ann).size == 53
  })
}

test "reports that are sent at once can't get past the limit together" (seed: sim.Seed) {
  play(() => {
    house = House(1, 1)
    for _ in 0..49 { house.sight("101") }
    report = Server.reports.add(house.id("101"), :cockroaches)
    replies = at_once(seed, 3, _ => house.manager.post_call(report))
    expect replies.map(reply => reply.status()).sorted() == [200, 400, 400]
    expect house.timeline("101").entries.size == 50
  })
}

test "a report is saved once, even if the server crashes or its disk fails" {
  play(() => {
    house = House(1, 1)
    ann = house.tenant("ann", "101")
    same_call = ann.with_header("idempotency-key", "first-report")
    report = Server.reports.add(house.id("101"), :cockroaches)
    _ = simulate(() => same_call.post_call(report))
    same_call.send(report)
    restart()
    expect entries(ann).size == 1
  })
}
