// Where a manager enters the apartments, on a drawing of the building.
import icons { Icon }
import ../../share/places { Place }
import ../../src/apartments
import ../../src/building
import ./facade { Facade }
import ./frame { Shell }
import ./layout_forms { ApartmentEditor, BuildingForm, FloorsForm, NewApartment }

view LayoutScreen() at "/layout" in Shell {
  live listed = await Server.apartments.list()
  live settings = await Server.building.settings()
  live by_place = Map.of(@listed, apartment => (apartment.details.place, copy apartment))
  var adding_at: Place? = none
  var editing_id: Text? = none

  <title>"Layout"</title>
  <header>
    <hgroup>
      <h1>"Layout"</h1>
      <p>
        "Enter the apartments as you'd see them from the side. Leave a gap where a stairwell separates two."
      </p>
    </hgroup>
  </header>
  <Facade places={@by_place.keys()} label="The building's layout" margin={1} class="blueprint">
    view slot(place) {
      if @by_place.get(place) is some(apartment) {
        <button
          class="plain unit"
          aria-label="Edit {apartment.details.name}"
          on.click={@editing_id = apartment.id}
        >
          <b>{apartment.details.name}</b>
        </button>
      } else {
        <button
          class="plain vacancy"
          aria-label="Add an apartment on floor {place.floor}, position {place.position}"
          on.click={@adding_at = place}
        >
          <Icon name={icons.plus}/>
        </button>
      }
    }
  </Facade>
  <div class="columns">
    <FloorsForm/>
    <BuildingForm settings={@settings}/>
  </div>
  if @listed.first_where(it => it.id == @editing_id) is some(apartment) {
    <ApartmentEditor apartment={apartment} key={apartment.id} on.close={@editing_id = none}/>
  }
  if @adding_at is some(place) {
    <NewApartment place={place} on.close={@adding_at = none}/>
  }
}
