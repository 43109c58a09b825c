// How much a place or a carrier is used, which a moderator is told before retiring it. This only
// counts the grid. Hours, and results at residents' own places, are private even as a total.
import server/backend { Staff }
import ../share/coverage { Square }
import ./access
import ./facts { is_listed_square, result_of }
import ./listing { Listing }
import ./state { SquareKey, State }

// The results that retiring it would hide from the grid, and the people who sent them.
pub data Usage { residents: Size, results: Size }

export query of(moderator: Staff, db: State, listing: Listing) -> Usage {
  spec counted =
    db.reports.entries().filter((((key, _), _)) => would_hide(db, listing, key.square()))
  claim succeeds == match listing {
    :place(id) => db.places.row(id) is not none
    :carrier(id) => db.carriers.row(id) is not none
  }

  claim if succeeds { result.results == counted.size }
  claim if succeeds {
    result.residents == Set.of(counted.map((((_, id), _)) => id)).size
  }

  // A moderator is never told that nobody uses it, or that nothing would go, when a result would.
  claim if succeeds {
    every square: Square {
      every tester_id: Text {
        if would_hide(db, listing, square) and result_of(db, square, tester_id) is not none {
          1 <= result.residents <= result.results
        }
      }
    }
  }

  match listing {
    :place(id) => _ = access.place(db, id)
    :carrier(id) => _ = access.carrier(db, id)
  }

  shown = access.signed_keys(db, moderator).filter(((key, _)) => {
    covers(listing, key) and db.lists_spot(key.square().spot) and db.lists_carrier(key.carrier_id)
  })

  testers = shown.map(((_, tester_id)) => tester_id)
  prove identical(shown, counted.map(row => row.0))
  prove identical(testers, counted.map((((_, id), _)) => id))
  Usage { residents: Set.of(testers).size, results: shown.size }
}

fn covers(listing: Listing, key: SquareKey) -> Bool {
  match listing {
    :place(id) => key.place_id == id
    :carrier(id) => key.carrier_id == id
  }
}

// This doesn't use `covers`, on purpose, so that one slip can't change both.
spec fn would_hide(db: State, listing: Listing, square: Square) -> Bool {
  is_listed_square(db, square)
    and (listing == :place(square.spot.place_id) or listing == :carrier(square.carrier_id))
}
