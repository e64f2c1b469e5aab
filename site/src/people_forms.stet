// The dialogs in which a manager invites someone, or changes their apartment and role.
import editing { Draft }
import text_search
import widgets/combobox
import widgets/dialog
import widgets/toasts
import ../../src/apartments { Apartment }
import ../../src/people { Person }
import ../../src/roles { Role }
import ./frame { Field }

pub table role_title(role: Role) -> Str {
  :tenant      => "Tenant"
  :maintenance => "Maintenance"
  :manager     => "Manager"
}

pub view InvitationForm(listed: [Apartment], on.close) {
  var typed = ""

  <dialog.Dialog aria-label="Invite someone" on.close={on.close()}>
    <h2>"Invite someone"</h2>
    // allow(unchecked-edit): the saved apartments are only the choices for a new invitation.
    <form
      on.submit={
        await Server.people.invite(form)
        toasts.show("We've emailed them a link to choose a password.", kind: :success)
        on.close()
      }
    >
      <Field label="Their name" name="name" required autocomplete="off"/>
      <Field label="Their email" name="email" type="email" required autocomplete="off"/>
      <div class="pair">
        <label>
          "Their apartment"
          <combobox.SearchableSelect
            name="apartment_id"
            placeholder="None"
            options={options_for(listed, @typed)}
            on.search={@typed = value}
          />
        </label>
        <label>"Their role" <select name="role"><RoleOptions/></select></label>
      </div>
      <RoleHint/>
      <footer>
        <button type="button" on.click={on.close()}>"Cancel"</button>
        <button class="primary">"Invite"</button>
      </footer>
    </form>
  </dialog.Dialog>
}

pub view PersonEditor(person: Person, listed: [Apartment], on.close) {
  var draft = Draft.of(person.standing)
  var typed = ""
  live saved = person.standing.apartment_id.map(id => combobox.Option {
    value: id,
    label: person.apartment_name,
  })

  <dialog.Dialog aria-label="Apartment and role" on.close={on.close()}>
    <h2>{person.name}</h2>
    <form
      edits={edit @draft}
      key={person.id}
      on.submit={
        await Server.people.update(person.id, form)
        on.close()
      }
    >
      <div class="pair">
        <label>
          "Their apartment"
          <combobox.SelectField
            value={edit @draft.apartment_id}
            placeholder="None"
            saved={@saved}
            options={options_for(listed, @typed)}
            on.search={@typed = value}
          />
        </label>
        <label>
          "Their role"
          <select value={edit @draft.role} disabled={person.is_me}><RoleOptions/></select>
        </label>
      </div>
      <p class="muted">"When someone moves out, clear their apartment. Its history stays."</p>
      <RoleHint/>
      <footer>
        <button type="button" on.click={on.close()}>"Cancel"</button>
        <button class="primary">"Save"</button>
      </footer>
    </form>
  </dialog.Dialog>
}

fn options_for(listed: [Apartment], typed: Str) -> List<combobox.Option> {
  var matches = listed.filter(apartment => text_search.contains(apartment.details.name, typed))
  matches.truncate(100)
  matches.map(apartment => combobox.Option { value: apartment.id, label: apartment.details.name })
}

view RoleOptions() {
  for role in Role.all key role { <option value={role}>{role_title(role)}</option> }
}

view RoleHint() {
  <p class="muted">
    "Maintenance staff and managers see every apartment's reports. A manager can demote or disable any other, including you."
  </p>
}
