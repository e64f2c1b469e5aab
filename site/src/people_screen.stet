// The manager's list of accounts, with who lives where.
import fields
import icons { Icon }
import extra/data_table { DataTable }
import widgets/menus
import ../../src/apartments
import ../../src/people { Person }
import ./frame { Shell }
import ./people_forms { InvitationForm, PersonEditor, role_title }

data PersonRow { name: Text, email: Text, role: Text, apartment: Text, status: Text, id: Text }

PersonRow is fields.Fields

fn PersonRow.new(person: Person) -> PersonRow {
  PersonRow {
    name: person.name,
    email: person.email,
    role: role_title(person.standing.role),
    apartment: person.apartment_name,
    status: status_of(person),
    id: person.id,
  }
}

fn is_waiting(person: Person) -> Bool {
  person.standing.role is :tenant
    and person.standing.apartment_id is none
    and not person.is_disabled
}

fn needs_attention(person: Person) -> Bool {
  is_waiting(person) or (person.needs_inviting_again and not person.is_disabled)
}

fn status_of(person: Person) -> Str {
  if person.is_disabled { return "Disabled" }
  if person.needs_inviting_again { return "Needs inviting again" }
  if is_waiting(person) { return "No apartment" }
  if person.is_invited { "Invited" } else { "Active" }
}

view PeopleScreen() at "/people" in Shell {
  live everyone = await Server.people.list()
  live listed = await Server.apartments.list()
  live waiting = @everyone.count(is_waiting)
  live columns = [
    data_table.column("name", "Name", also_shows: ["email"]),
    data_table.column("apartment", "Apartment"),
    data_table.column("role", "Role", filter: true),
    data_table.column("status", "Status", filter: true),
    data_table.actions_column("Actions"),
  ]
  live rows = @everyone.map(person => PersonRow(person))
  live table = data_table.table(@rows, row => row.id, @columns, default_sort: "name")
  var is_inviting = false
  var editing_id: Text? = none

  <title>"People"</title>
  <header>
    <hgroup>
      <h1>"People"</h1>
      <p>"A tenant sees nothing until you say which apartment is theirs."</p>
    </hgroup>
    <button class="primary" on.click={@is_inviting = true}>"Invite someone"</button>
  </header>
  if @waiting > 0 {
    <div class="alert warning">
      "{@waiting.with_noun("tenant has", "tenants have")} no apartment."
    </div>
  }
  <DataTable table={@table} label="People">
    view cell(row, field) {
      person = @everyone.first_where(it => it.id == row.id) else return
      match field {
        "name" => <span class="two-lines">{row.name} <small>{row.email}</small></span>
        "status" => <span class="badge" class.warning={needs_attention(person)}>{row.status}</span>
        "actions" => <PersonMenu person={person} on.edit={@editing_id = row.id}/>
        else => "{@table.cell_text(row, field)}"
      }
    }
  </DataTable>
  if @is_inviting {
    <InvitationForm listed={@listed} on.close={@is_inviting = false}/>
  }
  if @everyone.first_where(it => it.id == @editing_id) is some(person) {
    <PersonEditor person={person} listed={@listed} key={person.id} on.close={@editing_id = none}/>
  }
}

view PersonMenu(person: Person, on.edit) {
  <menus.Menu class="ghost icon" aria-label="Change {person.email}">
    view label() { <Icon name={icons.ellipsis}/> }
    <menus.MenuItem on.click={on.edit()}>"Apartment and role"</menus.MenuItem>
    if not person.is_me {
      <menus.MenuItem
        on.click={await Server.people.set_disabled(person.id, not person.is_disabled)}
      >
        if person.is_disabled { "Enable" } else { "Disable" }
      </menus.MenuItem>
    }
    if person.is_invited {
      <menus.MenuItem on.click={await Server.people.withdraw(person.id)}>
        "Withdraw the invitation"
      </menus.MenuItem>
    }
  </menus.Menu>
}
