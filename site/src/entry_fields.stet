// The fields that a report, a treatment and a failed try all have.
import ./frame { Field }

pub type When = just_now | earlier

// "Just now" sends no time, so that the server's clock is used and not the device's.
pub view WhenFields(answer: When?, on.answer: When, children: view()) {
  <fieldset>
    <legend>"When?"</legend>
    children()
    <div class="segmented">
      <button type="button" aria-pressed={answer == :just_now} on.click={on.answer(:just_now)}>
        "Just now"
      </button>
      <button type="button" aria-pressed={answer == :earlier} on.click={on.answer(:earlier)}>
        "Earlier"
      </button>
    </div>
  </fieldset>
  if answer == :earlier {
    <Field label="Date and time" name="at" type="datetime-local" required/>
  }
}

// `children` says who can read the note.
pub view NoteField(label: Str, children: view()) {
  <div>
    <label>
      {label} <textarea name="note" rows="2" aria-describedby="note-readers"></textarea>
    </label>
    <small id="note-readers" class="muted">children()</small>
  </div>
}
