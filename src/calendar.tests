// Times and days for the scenes, each of which starts on Monday, March 1, 2027, at 09:00 UTC.
import time
import server/scenarios

pub fn now() -> Moment { Moment.from_ms(scenarios.checkpoint().at) }

// A moment in 2027, in UTC, such as "03-02T10:00".
pub fn on(when: Str) -> Moment { time.parse("2027-{when}:00Z") else panic("not a time") }

pub fn march(day: Int) -> time.Date { time.Date.of(2027, 3, day) else panic("no such day") }

pub fn wait_until(at: Moment) { scenarios.wait(at - now()) }
