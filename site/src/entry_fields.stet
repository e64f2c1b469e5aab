// The fields that a report and a treatment both have.
import ./frame { Field }

// "Just now" sends no time, so that the server's clock is used and not the device's.
pub view WhenFields() {
  var is_earlier = false

  <fieldset>
    <legend>"When?"</legend>
    <div class="segmented">
      <button type="button" aria-pressed={not @is_earlier} on.click={@is_earlier = false}>
        "Just now"
      </button>
      <button type="button" aria-pressed={@is_earlier} on.click={@is_earlier = true}>
        "Earlier"
      </button>
    </div>
  </fieldset>
  if @is_earlier {
    <Field label="Date and time" name="at" type="datetime-local" required/>
  }
}

// `children` says who can read the note.
pub view NoteField(label: Str, children: view()) {
  <div>
    <label>
      {label} <textarea name="note" rows="2" aria-describedby="note-readers"></textarea>
    </label>
    <small id="note-readers" class="muted">children()</small>
  </div>
}
