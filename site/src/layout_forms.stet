// The forms on the layout screen.
import calls
import editing { Draft }
import locale
import text_search
import widgets/combobox
import widgets/dialog
import widgets/toasts
import ../../share/places { Place }
import ../../src/apartments { Apartment }
import ../../src/building { Settings }
import ./frame { Field }

pub view NewApartment(place: Place, on.close) {
  <dialog.Dialog aria-label="Add an apartment" on.close={on.close()}>
    <h2>"Add an apartment"</h2>
    // allow(unchecked-edit): the fields only suggest a place and a name for a new apartment.
    <form
      on.submit={
        await Server.apartments.add(form)
        on.close()
      }
    >
      <Field label="Name" name="name" value={place.usual_name()} required autofocus/>
      <div class="pair">
        <Field label="Floor" name="place.floor" type="number" value={place.floor} required/>
        <Field
          label="Position"
          name="place.position"
          type="number"
          value={place.position}
          required
        />
      </div>
      <footer>
        <button type="button" on.click={on.close()}>"Cancel"</button>
        <button class="primary">"Add"</button>
      </footer>
    </form>
  </dialog.Dialog>
}

pub view ApartmentEditor(apartment: Apartment, on.close) {
  var draft = Draft.of(apartment.details)
  live decision = calls.deciding_on(apartment)

  fn remove() {
    question = "Remove apartment {apartment.details.name}?"
    if await dialog.confirm(question, accept: "Remove it", is_destructive: true) {
      await Server.apartments.remove(@decision.seen)
    }
  }

  <dialog.Dialog aria-label="Edit an apartment" on.close={on.close()}>
    <h2>"Apartment {apartment.details.name}"</h2>
    <form
      edits={edit @draft}
      key={apartment.id}
      on.submit={
        await Server.apartments.update(apartment.id, form)
        on.close()
      }
    >
      <Field label="Name" value={edit @draft.name} required autofocus/>
      <div class="pair">
        <Field label="Floor" type="number" value={edit @draft.place.floor} required/>
        <Field label="Position" type="number" value={edit @draft.place.position} required/>
      </div>
      <footer>
        <button type="button" class="ghost danger" on.click={await remove()}>"Remove"</button>
        <button type="button" class="end" on.click={on.close()}>"Cancel"</button>
        <button class="primary">"Save"</button>
      </footer>
    </form>
  </dialog.Dialog>
}

pub view FloorsForm() {
  <form
    class="card"
    on.submit={
      added = await Server.apartments.add_floors(form)
      toasts.show("Added {added.with_noun("apartment", "apartments")}.", kind: :success)
      form.reset()
    }
  >
    <h2>"Add whole floors"</h2>
    <div class="pair">
      <Field label="From floor" name="lowest" type="number" value="1" required/>
      <Field label="To floor" name="highest" type="number" required/>
    </div>
    <label>
      "Apartments on each"
      <input name="width" type="number" required/>
    </label>
    <p class="muted">
      "They're named 101, 102 and so on. Those that you've entered stay, and gaps are filled."
    </p>
    <footer><button class="primary">"Add floors"</button></footer>
  </form>
}

pub view BuildingForm(settings: Settings) {
  var draft = Draft.of(settings)
  var device_zone = locale.zone_name()
  live zones = Server.building.time_zones()
  live typed = @draft.time_zone.text()
  live matches = (@zones else []).filter(
    zone => text_search.contains(zone.replace("_", " "), @typed.replace("_", " "))
  )

  <form
    class="card"
    edits={edit @draft}
    key={1}
    on.submit={
      await Server.building.update(form)
      toasts.show("Saved.", kind: :success)
    }
  >
    <h2>"The building"</h2>
    <Field label="Building's name" value={edit @draft.name} required/>
    <label>
      "Time zone"
      <combobox.Combobox
        text={@typed}
        options={@matches[..min(@matches.size, 50)]}
        placeholder="Not chosen yet"
        on.input={@draft.time_zone.set(if value.is_empty() { none } else { value })}
        on.pick={@draft.time_zone.set(value)}
      >
        view row(zone) { {zone} }
      </combobox.Combobox>
    </label>
    <p class="muted">
      "This decides which treatments were on the same day. "
      if settings.time_zone is none { "Days go by UTC until you choose. " }
      if @device_zone is some(zone) and zone != @typed {
        <button type="button" class="link" on.click={@draft.time_zone.set(zone)}>
          "Use {zone}"
        </button>
      }
    </p>
    <footer><button>"Save building"</button></footer>
  </form>
}
