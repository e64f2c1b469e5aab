// One apartment's condition and history, as its tenants and staff both see them.
import calls
import icons { Icon }
import locale
import widgets/dialog
import ../../src/condition { Condition }
import ../../src/failed_tries
import ../../src/reports { Finding }
import ../../src/timeline { Entry, Kind, Timeline }
import ./report_form { ReportForm }
import ./wording {
  Status, StatusIcon, method_title, reason_title, room_title, short_date, status_of,
}
import ../../src/treatments

pub view ConditionCard(known: Condition) {
  live status = status_of(known)

  <div class="condition is-{@status.name}">
    <span class="emblem"><StatusIcon status={@status}/></span>
    <div>
      <h2>{@status.title}</h2>
      <p>
        match known {
          :sighted(
            at
          ) => "Last seen on {short_date(at)}. This counts for thirty days, or until a treatment, even if a check finds none."
          :treated(
            at
          ) => "Treated on {short_date(at)}. Only a new check can tell whether that worked."
          :none_found(
            at
          ) => "None were found on {short_date(at)}. It helps to check again every few weeks."
          :unknown => "There's no report from the last thirty days. That doesn't mean there are no cockroaches."
        }
      </p>
    </div>
  </div>
}

pub view ReportButtons(shown: Timeline, sighting_label: Str, check_label: Str) {
  var reporting: Finding? = none

  <div class="report-buttons">
    <button class="is-sighted" on.click={@reporting = :cockroaches}>
      <Icon name={icons.bug}/>
      {sighting_label}
    </button>
    <button class="is-none_found" on.click={@reporting = :none_found}>
      <Icon name={icons.search_check}/>
      {check_label}
    </button>
  </div>
  if @reporting is some(finding) {
    <ReportForm
      apartment_id={shown.apartment_id}
      name={shown.name}
      finding={finding}
      on.close={@reporting = none}
    />
  }
}

pub view History(entries: [Entry]) {
  <section>
    <h2>"History"</h2>
    if entries.is_empty() {
      <p class="empty">"Nothing has been reported or treated here yet."</p>
    }
    <ol class="timeline" tabindex="-1">
      for entry in entries key (entry.kind, entry.stamp) { <EntryRow entry={entry}/> }
    </ol>
  </section>
}

table status_for(kind: Kind) -> Status {
  :sighting   => :sighted
  :check      => :none_found
  :treatment  => :treated
  :failed_try => :unknown
}

view EntryRow(entry: Entry) {
  live status = status_for(entry.kind)
  live details = entry.rooms.map(room => Text(room_title(room)))
    + entry.methods.map(method => Text(method_title(method)))

  <li class="is-{@status.name}">
    <span class="emblem">
      if entry.kind is :failed_try {
        <Icon name={icons.door_closed}/>
      } else {
        <StatusIcon status={@status}/>
      }
    </span>
    <div>
      <b>
        match entry.kind {
          :sighting | :check => "{@status.title}"
          :treatment => "Treated"
          :failed_try => "Staff couldn't get in"
        }
      </b>
      if entry.reason is some(reason) { " · {reason_title(reason)}" }
      if not @details.is_empty() { " · {@details.join(", ")}" }
      <small>"{locale.date_time(entry.at)} · {entry.words?.author else "Before you joined"}"</small>
      if entry.words is some(words) and not words.note.is_blank() { <p>{words.note}</p> }
    </div>
    if entry.may_remove { <RemoveButton entry={entry}/> }
  </li>
}

view RemoveButton(entry: Entry) {
  live decision = calls.deciding_on(entry.stamp)
  live time = locale.date_time(entry.at)

  fn take_back_report() {
    if await dialog.confirm(
      "Take back this report?",
      accept: "Take it back",
      is_destructive: true,
    ) {
      await Server.reports.take_back(@decision.seen)
    }
  }

  fn remove_treatment() {
    detail = "This is only for a mistake. Any sighting or booking that it ended will count again."
    if await dialog.confirm(
      "Remove this treatment?",
      detail: detail,
      accept: "Remove it",
      is_destructive: true,
    ) {
      await Server.treatments.remove(@decision.seen)
    }
  }

  fn remove_try() {
    if await dialog.confirm("Remove this try?", accept: "Remove it", is_destructive: true) {
      await Server.failed_tries.remove(@decision.seen)
    }
  }

  if entry.kind is :treatment {
    <button
      class="ghost small"
      aria-label="Remove the treatment of {@time}"
      on.click={await remove_treatment()}
    >
      "Remove"
    </button>
  } else if entry.kind is :failed_try {
    <button
      class="ghost small"
      aria-label="Remove the try of {@time}"
      on.click={await remove_try()}
    >
      "Remove"
    </button>
  } else {
    <button
      class="ghost small"
      aria-label="Take back the report of {@time}"
      on.click={await take_back_report()}
    >
      "Take back"
    </button>
  }
}
