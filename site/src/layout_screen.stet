// Where a manager enters the apartments, on a drawing of the building.
import icons { Icon }
import widgets/dialog
import ../../share/places { Place }
import ../../src/apartments
import ./facade { Facade }
import ./frame { Field, Shell }

view LayoutScreen() at "/layout" in Shell {
  live listed = await Server.apartments.list()
  live by_place = Map.of(@listed, apartment => (apartment.details.place, copy apartment))
  var adding_at: Place? = none

  <title>"Layout"</title>
  <header>
    <hgroup>
      <h1>"Layout"</h1>
      <p>
        "Enter the apartments as you'd see them from the side. Leave a gap where a stairwell separates two."
      </p>
    </hgroup>
  </header>
  <Facade places={@by_place.keys()} label="The building's layout" margin={1} class="blueprint">
    view slot(place) {
      if @by_place.get(place) is some(apartment) {
        <div class="unit"><b>{apartment.details.name}</b></div>
      } else {
        <button
          class="plain vacancy"
          aria-label="Add an apartment on floor {place.floor}, position {place.position}"
          on.click={@adding_at = place}
        >
          <Icon name={icons.plus}/>
        </button>
      }
    }
  </Facade>
  if @adding_at is some(place) {
    <NewApartment place={place} on.close={@adding_at = none}/>
  }
}

view NewApartment(place: Place, on.close) {
  <dialog.Dialog aria-label="Add an apartment" on.close={on.close()}>
    <h2>"Add an apartment"</h2>
    <form
      on.submit={
        await Server.apartments.add(form)
        on.close()
      }
    >
      <Field label="Name" name="name" value={place.usual_name()} required autofocus/>
      <div class="pair">
        <Field label="Floor" name="place.floor" type="number" value={place.floor} required/>
        <Field
          label="Position"
          name="place.position"
          type="number"
          value={place.position}
          required
        />
      </div>
      <footer>
        <button type="button" on.click={on.close()}>"Cancel"</button>
        <button class="primary">"Add"</button>
      </footer>
    </form>
  </dialog.Dialog>
}
