// The words and icons for conditions, rooms, methods and reasons, so that every screen agrees.
import icons { Icon }
import locale
import time
import ../../src/condition { Condition }
import ../../src/failed_tries { Reason }
import ../../src/reports { Room }
import ../../src/treatments { Method }
import ../../src/try_summaries { TriesForStaff }

// A Condition without its time.
pub table Status | title: Str                   | brief: Str {
  sighted        | "Cockroaches seen"           | "Seen"
  treated        | "Treated, not checked since" | "Treated"
  none_found     | "Checked, none found"        | "None found"
  unknown        | "No recent report"           | "No report"
}

pub table status_of(known: Condition) -> Status {
  :sighted(_)    => :sighted
  :treated(_)    => :treated
  :none_found(_) => :none_found
  :unknown       => :unknown
}

pub fn time_of(known: Condition) -> Moment? {
  match known {
    :sighted(at) | :treated(at) | :none_found(at) => at
    :unknown => none
  }
}

pub view StatusIcon(status: Status) {
  match status {
    :sighted => <Icon name={icons.bug}/>
    :treated => <Icon name={icons.spray_can}/>
    :none_found => <Icon name={icons.search_check}/>
    :unknown => <Icon name={icons.circle_dashed}/>
  }
}

pub view StatusBadge(known: Condition) {
  live status = status_of(known)

  <span class="badge is-{@status.name}">
    {@status.brief}
    if time_of(known) is some(at) { " {short_date(at)}" }
  </span>
}

pub table room_title(room: Room) -> Str {
  :kitchen     => "Kitchen"
  :bathroom    => "Bathroom"
  :bedroom     => "Bedroom"
  :living_room => "Living room"
  :hallway     => "Hallway"
}

pub table method_title(method: Method) -> Str {
  :gel_bait => "Gel bait"
  :spray    => "Spray"
  :dust     => "Dust"
  :traps    => "Traps"
  :sealing  => "Gaps sealed"
}

pub table reason_title(reason: Reason) -> Str {
  :nobody_home  => "Nobody home"
  :refused      => "Refused"
  :not_prepared => "Not prepared"
}

pub fn tries_title(tries: TriesForStaff) -> Text {
  reason = reason_title(tries.latest).lower_ascii()
  if tries.count == 1 { "1 try: {reason}" } else { "{tries.count} tries, latest: {reason}" }
}

pub fn short_date(at: Moment) -> Text { locale.moment_date(at, :month_and_day) }

pub fn day_title(day: time.Date) -> Text {
  "{locale.date(day, :short_weekday)}, {locale.date(day, :month_and_day)}"
}

// Misses, follow-ups and tries don't go by getting old, so a day may need its year.
pub fn other_year(day: time.Date, compared_to: time.Date) -> Text {
  if day.year == compared_to.year { "" } else { ", {day.year}" }
}
