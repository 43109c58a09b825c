// The coverage grid, which anyone may see.
import ../share/coverage { Spot, Square, Tally }
import ../share/place { PlaceDetails }
import ./access
import ./facts { is_listed_carrier, is_listed_square, is_tally_of }
import ./state { State }

pub data Grid { carriers: List<GridCarrier>, places: List<GridPlace> }
pub data GridCarrier { key id: Text, name: Text }
pub data GridPlace { key id: Text, details: PlaceDetails, tiles: List<Tile> }
pub data Tile { key square: Square, tally: Tally }

export query current(db: State) -> Grid by anyone {
  claim succeeds and every place in result.places {
    every tile in place.tiles { is_tally_of(db, tile.square, tile.tally) }
  }

  // The grid has every listed square, under its own place, and no others.
  claim succeeds and every place in result.places {
    every tile in place.tiles {
      tile.square.spot.place_id == place.id and is_listed_square(db, tile.square)
    }
  }

  claim succeeds and every square: Square {
    if is_listed_square(db, square) { has_tile(result.places, square) }
  }

  // The page only draws a square if its carrier has a column.
  claim succeeds and every id: Text {
    is_listed_carrier(db, id) == (any carrier in result.carriers { carrier.id == id })
  }

  carriers =
    access.listed_carriers(db).map(((id, carrier)) => GridCarrier { id, name: carrier.name })
  places = access.listed_places(db).map(((id, place)) => GridPlace {
    id,
    details: place.details,
    tiles: tiles_at(db, place.details.spots(id), carriers),
  })

  prove every square: Square {
    if is_listed_square(db, square) { has_tile(places, square) }
  } by {
    prove any carrier in carriers { carrier.id == square.carrier_id }
    prove any place in places { place.id == square.spot.place_id }
    prove every place in places {
      if place.id == square.spot.place_id { place.details.spots(place.id).has(square.spot) }
    }
  }

  Grid { carriers, places }
}

spec fn has_tile(places: [GridPlace], square: Square) -> Bool {
  any place in places {
    any tile in place.tiles { tile.square == square }
  }
}

fn tiles_at(db: State, spots: [Spot], carriers: [GridCarrier]) -> List<Tile> {
  claim every tile in result { is_tally_of(db, tile.square, tile.tally) }
  claim every tile in result {
    spots.has(tile.square.spot) and any carrier in carriers { carrier.id == tile.square.carrier_id }
  }

  claim every spot in spots {
    every carrier in carriers {
      any tile in result { tile.square == Square { spot, carrier_id: carrier.id } }
    }
  }

  squares = spots.flat_map(spot => carriers.map(carrier => Square { spot, carrier_id: carrier.id }))
  squares.map(square => Tile { square, tally: access.tally(db, square) })
}
