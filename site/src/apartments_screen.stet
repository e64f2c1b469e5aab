// Every apartment in a table. Narrowed to one visit, it's the list of doors to knock on.
import fields
import time
import extra/data_table { DataTable, Query }
import ../../src/survey
import ../../src/surveyed { Surveyed }
import ./frame { Shell }
import ./survey_lookups { members_of_visit_with }
import ./wording { day_title, room_title, status_of, time_of, short_date, tries_title, Status }

data Door {
  id: Text,
  name: Text,
  tenants: Text,
  status: Status,
  news_at: Moment?,
  rooms: Text,
  visit: Text,
  booked: time.Date?,
  tries: Text,
}

Door is fields.Fields

fn Door.new(apartment: Surveyed) -> Door {
  Door {
    id: apartment.id,
    name: apartment.name,
    tenants: apartment.tenants.join(", "),
    status: status_of(apartment.condition),
    news_at: time_of(apartment.condition),
    rooms: apartment.rooms.map(room => Text(room_title(room))).join(", "),
    visit: if apartment.visit is some(number) { "{number}" } else { "" },
    booked: apartment.booked,
    tries: apartment.tries.map(it => tries_title(it)) else "",
  }
}

// With `visit_of`, it's that visit's door list.
view ApartmentsScreen(
  visit_of: Text? = none,
  edit search: Text = "",
  edit filter: Text = "",
  edit sort: Text = "",
  edit page: Int = 1,
  edit page_size: Int = 50,
) at "/apartments" in Shell {
  live current = await Server.survey.current()
  live members = members_of_visit_with(@current, visit_of)
  live listed = if visit_of is none { @current.apartments } else { @members }
  live doors = @listed.map(apartment => Door(apartment))
  live statuses = Status.all.map(it => data_table.FilterOption { value: it.name, label: it.title })
  live visits = @current.visits.map(it => data_table.FilterOption {
    value: "{it.number}",
    label: "Visit {it.number}",
  })

  live columns = [
    data_table.column("name", "Apartment"),
    data_table.column("tenants", "Tenants", cell_class: "wrap"),
    data_table.column("status", "Condition", options: @statuses),
    data_table.column("news_at", "As of"),
    data_table.column("rooms", "Seen in", cell_class: "wrap"),
    data_table.column("visit", "Visit", options: @visits),
    data_table.column("booked", "Booked"),
    data_table.column("tries", "Couldn't get in", cell_class: "wrap"),
  ]
  live query = Query {
    search: @search,
    filter: @filter,
    sort: @sort,
    page: @page,
    page_size: @page_size,
  }

  live table = data_table.table(
    @doors,
    door => door.id,
    @columns,
    @query,
    on.query: (@search, @filter, @sort, @page, @page_size) = value.parts(),
  )

  <title>"Apartments"</title>
  <header>
    <hgroup>
      <h1>"Apartments"</h1>
      <p>
        if visit_of is none {
          "Filter by condition for whom to ask to check."
        } else {
          if @members.first()?.visit is some(number) {
            "The doors to knock on for visit {number}. "
          }
          <a href="/apartments">"Show all apartments"</a>
        }
      </p>
    </hgroup>
  </header>
  <DataTable
    table={@table}
    label="Apartments"
    empty={
      if visit_of is none {
        "There are no apartments yet."
      } else {
        "This visit has changed or been recorded. See Building for what's left."
      }
    }
  >
    view cell(door, field) {
      match field {
        "name" => <a class="row-link" href="/apartments/{door.id}">{door.name}</a>
        "status" => <span class="badge is-{door.status.name}">{door.status.title}</span>
        "news_at" => "{door.news_at.map(at => short_date(at)) else ""}"
        "visit" => if not door.visit.is_empty() { "Visit {door.visit}" }
        "booked" => "{door.booked.map(day => day_title(day)) else ""}"
        else => "{@table.cell_text(door, field)}"
      }
    }
  </DataTable>
}
