// The dialog in which someone reports cockroaches, or a check that found none.
import widgets/dialog
import widgets/toasts
import ../../src/reports { Finding, Room }
import ./entry_fields { NoteField, When, WhenFields }
import ./wording { room_title }

pub view ReportForm(apartment_id: Text, name: Str, finding: Finding, on.close) {
  var when = When.just_now
  live is_sighting = finding is :cockroaches
  live title = if @is_sighting { "Cockroaches in {name}" } else { "None found in {name}" }

  <dialog.Dialog aria-label={@title} on.close={on.close()}>
    <h2>{@title}</h2>
    // allow(unchecked-edit): this adds a report, and no field starts from a saved value.
    <form
      data-never-store=""
      on.submit={
        await Server.reports.add(apartment_id, finding, form)
        toasts.show("Thank you. The report has been saved.", kind: :success)
        on.close()
      }
    >
      <fieldset name="rooms" class="choices">
        <legend>
          if @is_sighting { "Where were they?" } else { "Where did you look?" }
        </legend>
        for room in Room.all key room {
          <label><input type="checkbox" name="rooms" value={room}/> {room_title(room)}</label>
        }
      </fieldset>
      <WhenFields answer={@when} on.answer={@when = value}/>
      <NoteField label="Anything else?">
        "Building staff and those who live in {name} can read this. Neighbors can't."
      </NoteField>
      <footer>
        <button type="button" on.click={on.close()}>"Cancel"</button>
        <button class="primary">"Send report"</button>
      </footer>
    </form>
  </dialog.Dialog>
}
