// The coverage grid, which anyone may see.
import ../share/coverage { Spot, Square, Tally }
import ../share/place { PlaceDetails }
import ./access
import ./state { State }

pub data Grid { carriers: List<GridCarrier>, places: List<GridPlace> }
pub data GridCarrier { key id: Text, name: Text }
pub data GridPlace { key id: Text, details: PlaceDetails, tiles: List<Tile> }
pub data Tile { key square: Square, tally: Tally }

export query current(db: State) -> Grid by anyone {
  carriers =
    access.listed_carriers(db).map(((id, carrier)) => GridCarrier { id, name: carrier.name })
  places = access.listed_places(db).map(((id, place)) => GridPlace {
    id,
    details: place.details,
    tiles: tiles_at(db, place.details.spots(id), carriers),
  })

  Grid { carriers, places }
}

fn tiles_at(db: State, spots: [Spot], carriers: [GridCarrier]) -> List<Tile> {
  squares = spots.flat_map(spot => carriers.map(carrier => Square { spot, carrier_id: carrier.id }))
  squares.map(square => Tile { square, tally: access.tally(db, square) })
}
