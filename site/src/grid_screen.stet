// The first screen, which anyone may see.
import ../../src/places
import ./layout { Layout }

view GridScreen() at "/" in Layout {
  live listed = await Server.places.list()

  <h1>"Where calls work"</h1>
  if @listed.is_empty() { <p class="empty">"No places are listed yet."</p> }
  <ul class="list">
    for place in @listed { <li>{place.details.name}</li> }
  </ul>
}
