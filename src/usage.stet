// How much a place or a carrier is used, which a moderator is told before retiring it. This only
// counts the grid. Hours, and results at residents' own places, are private even as a total.
import server/backend { Staff }
import ./access
import ./state { SquareKey, State }

// Something on the town's lists, by its id.
pub type Listing = place(Text) | carrier(Text)

// The results that retiring it would hide from the grid, and the people who sent them.
pub data Usage { residents: Size, results: Size }

export query of(moderator: Staff, db: State, listing: Listing) -> Usage {
  match listing {
    :place(id) => _ = access.place(db, id)
    :carrier(id) => _ = access.carrier(db, id)
  }

  shown = access.signed_keys(db, moderator).filter(((key, _)) => {
    listing.covers(key) and db.lists_spot(key.square().spot) and db.lists_carrier(key.carrier_id)
  })

  Usage { residents: Set.of(shown.map(((_, tester_id)) => tester_id)).size, results: shown.size }
}

fn Listing.covers(self, key: SquareKey) -> Bool {
  match self {
    :place(id) => key.place_id == id
    :carrier(id) => key.carrier_id == id
  }
}
