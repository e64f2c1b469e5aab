// What tenants are told about a booking, in the same words on their page and on paper.
import icons { Icon }
import locale
import time
import ../../src/notices { Lines, Sighting }
import ../../src/try_summaries { TriesForTenant }
import ./wording { other_year, reason_title, room_title }

pub view Appointment(day: time.Date, lines: Lines) {
  <div class="card stack advice appointment">
    <h2><Icon name={icons.calendar}/>"Treatment is booked for {locale.date(day, :full)}"</h2>
    <p class="why">{why_line(lines.sighting, day)}</p>
    if lines.shut_out is some(tries) {
      <div class="shut-out">
        <p>{tries_line(tries, day)}</p>
        if tries.cause is some(cause) and not cause.note.is_blank() {
          <p>"“{cause.note.trim()}”"</p>
        }
      </div>
    }
    <p>
      "Apartments that adjoin are treated on one day, so that cockroaches have nowhere to move to. Before then, please:"
    </p>
    <ul>
      <li>"Empty the cabinets under the sinks, and put food away in closed containers."</li>
      <li>"Leave any bait and traps in place, and don't use your own spray."</li>
      <li>"Tell the staff about children, pets, asthma or allergies."</li>
    </ul>
  </div>
}

fn why_line(sighting: Sighting?, booked: time.Date) -> Text {
  // This is the same whether they live next door to a sighting or were missed, since tenants are
  // told neither.
  seen = sighting else return "We're coming to keep cockroaches from spreading between apartments."
  rooms = seen.rooms.map(room => "the {room_title(room).lower_ascii()}")
  place = if rooms.is_empty() { "" } else { " in {locale.list(rooms)}" }
  "Cockroaches were seen{place} on {long_day(seen.day, booked)}."
}

fn tries_line(tries: TriesForTenant, booked: time.Date) -> Text {
  how_many = if tries.count == 1 { "1 try," } else { "{tries.count} tries, the latest" }
  reason = tries.cause.map(it => " ({reason_title(it.reason).lower_ascii()})") else ""
  "Staff couldn't get in: {how_many} on {long_day(tries.day, booked)}{reason}."
}

fn long_day(day: time.Date, booked: time.Date) -> Text {
  "{locale.month_name(day.month)} {day.day}{other_year(day, booked)}"
}
