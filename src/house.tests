// A building for the scenes, whose apartments have their usual names, such as 203.
import calls { Edit, Seen }
import random
import sim
import tasks
import time
import server/scenarios { Reply, TestClient }
import ./account { signed_in }
import ./apartments
import ./bookings { Slot }
import ./building { Settings }
import ./calendar { march, now, on, wait_until }
import ./failed_tries { Reason }
import ./people { invited }
import ./reports
import ./survey { Survey }
import ./timeline { Timeline }
import ./treatments

pub data House { manager: TestClient, ids: Map<Text, Text> }

pub fn House.new(floors: Int, width: Int) -> House {
  manager = signed_in("manager")
  _ = manager.send(Server.apartments.add_floors(1, floors, width))
  listed = manager.send(Server.apartments.list())
  House { manager, ids: Map.of(listed, it => (Text(it.details.name), copy it.id)) }
}

// 101 had a sighting on March 1, and its visit with 102 is booked for March 5.
pub fn booked_for_march_5() -> House {
  house = House(1, 2)
  house.sight("101")
  house.book(march(5))
  house
}

// 102 has a sighting, and on March 2 its visit leaves out 103.
pub fn after_the_visit() -> House {
  house = House(1, 4)
  house.sight_at("102", on("03-01T09:00"))
  wait_until(on("03-02T10:00"))
  house.treat(["101", "102"])
  house
}

pub fn House.id(self, apartment: Str) -> Text {
  @ids.get(apartment) else panic("no such apartment")
}

pub fn House.tenant(self, name: Str, apartment: Str) -> TestClient {
  invited(name, home: @id(apartment)).0
}

pub fn House.worker(self, name: Str) -> TestClient { invited(name, :maintenance).0 }

pub fn House.timeline(self, apartment: Str) -> Timeline {
  @manager.send(Server.timeline.of(@id(apartment)))
}

pub fn House.survey(self) -> Survey { @manager.send(Server.survey.current()) }

// What staff would be booking or canceling, if they chose that visit now.
pub fn House.visit(self, number: Int) -> Seen<List<Slot>> {
  members = @survey().apartments.filter(it => it.visit == number)
  Seen.of(members.map(it => Slot { apartment_id: it.id, day: it.booked }))
}

// The same for one apartment, which they believe isn't booked.
pub fn House.alone(self, apartment: Str) -> Seen<List<Slot>> {
  Seen.of([Slot { apartment_id: @id(apartment), day: none }])
}

pub fn House.book(self, day: time.Date, visit: Int = 1) {
  @manager.send(Server.bookings.book(@visit(visit), day))
}

pub fn House.book_alone(self, apartment: Str, day: time.Date) {
  @manager.send(Server.bookings.book(@alone(apartment), day))
}

// The manager enters these, as after a phone call.
pub fn House.sight(self, apartment: Str, days_ago: Int = 0) {
  @manager.send(Server.reports.add(@id(apartment), :cockroaches, [], "", time_for(days_ago)))
}

pub fn House.sight_at(self, apartment: Str, at: Moment) {
  @manager.send(Server.reports.add(@id(apartment), :cockroaches, [], "", at))
}

pub fn House.find_none(self, apartment: Str, days_ago: Int = 0) {
  @manager.send(Server.reports.add(@id(apartment), :none_found, [], "", time_for(days_ago)))
}

pub fn House.treat(self, apartments: [Str], days_ago: Int = 0) {
  ids = apartments.map(name => @id(name))
  @manager.send(
    Server.treatments.record(ids, [], "", time_for(days_ago), is_just_now: days_ago == 0)
  )
}

pub fn House.treat_at(self, apartment: Str, at: Moment) {
  @manager.send(Server.treatments.record([@id(apartment)], [], "", at))
}

// Records that staff couldn't get in.
pub fn House.knock(self, apartment: Str, reason: Reason, days_ago: Int = 0) {
  @manager.send(Server.failed_tries.record(@id(apartment), reason, "", time_for(days_ago)))
}

pub fn House.set_time_zone(self, time_zone: Str) {
  saved = @manager.send(Server.building.settings())
  _ = @manager.send(Server.building.update(Edit.of(saved, Settings { ..saved, time_zone })))
}

// Makes `count` calls together. A scene is too long for Stet to try many orders of its tasks, so
// the seed also sets each call off at a different point in the few milliseconds that a save takes.
pub fn at_once(seed: sim.Seed, count: Size, call: concurrent fn(Int) -> Reply) -> List<Reply> {
  var rng = random.new(seed)
  delays = List.filled_by(count, _ => 1ms * rng.below(80) / 10)
  simulate(only: [], () => tasks.map_index(count, i => {
    sim.sleep(delays[i])
    call(i)
  }))
}

fn time_for(days_ago: Int) -> Moment? {
  if days_ago == 0 { none } else { now() - 24h * days_ago }
}
