// The dialog in which staff record that they couldn't get into an apartment.
import widgets/dialog
import widgets/toasts
import ../../src/failed_tries { Reason }
import ./entry_fields { NoteField, When, WhenFields }
import ./wording { reason_title }

pub view TryForm(apartment_id: Text, name: Str, on.close) {
  var when = When.just_now
  live title = "Couldn't get into {name}"

  <dialog.Dialog aria-label={@title} on.close={on.close()}>
    <h2>{@title}</h2>
    // allow(unchecked-edit): this adds a try, and no field starts from a saved value.
    <form
      data-never-store=""
      on.submit={
        await Server.failed_tries.record(apartment_id, form)
        toasts.show("The try has been recorded.", kind: :success)
        on.close()
      }
    >
      <fieldset name="reason" class="choices">
        <legend>"Why not?"</legend>
        for reason in Reason.all key reason {
          <label>
            <input type="radio" name="reason" value={reason} required/> {reason_title(reason)}
          </label>
        }
      </fieldset>
      <WhenFields answer={@when} on.answer={@when = value}/>
      <NoteField label="Note for the tenants">
        "Those who live in {name} can read this and the reason, which may be printed for their door. So name nobody, and don't mention their neighbors."
      </NoteField>
      <footer>
        <button type="button" on.click={on.close()}>"Cancel"</button>
        <button class="primary">"Record this try"</button>
      </footer>
    </form>
  </dialog.Dialog>
}
