// The moderators' lists. Anyone else is refused, and gets the error page.
import ../../src/carriers
import ../../src/places
import ./carriers_section { CarriersSection }
import ./layout { Layout }
import ./places_section { PlacesSection }

view TownScreen() at "/town" in Layout {
  live all_places = await Server.places.list()
  live all_carriers = await Server.carriers.list()

  <title>"Places and carriers"</title>
  <header>
    <hgroup>
      <h1>"Places and carriers"</h1>
      <p>
        "Retiring one takes it off the grid and the charts. Restoring it brings its results back."
      </p>
    </hgroup>
  </header>
  <div class="columns town-lists">
    <PlacesSection all={@all_places}/>
    <CarriersSection all={@all_carriers}/>
  </div>
}
