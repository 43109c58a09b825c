// The town's gathering places, which moderators look after.
import calls { Edit, Seen }
import server/backend { Staff, Tx, User }
import ../share/place { PlaceDetails }
import ./access
import ./listing { check_new_name }
import ./state { State }

pub data Place { key id: Text, details: PlaceDetails, is_retired: Bool, revision: Size }

fn shown(id: Str, saved: state.Place) -> Place {
  Place { id, details: saved.details, is_retired: saved.is_retired, revision: saved.revision }
}

// This has the retired places too, where a resident may still have hours.
export query list(_: User, db: State) -> List<Place> {
  access.places(db).map(((id, saved)) => shown(id, saved))
}

export mutation add(_: Staff, edit db: State, edit tx: Tx, details: PlaceDetails) -> Text {
  id = tx.new_id()
  check_new_name(db, :place(id), details.name)
  db.places.insert(id, state.Place { details })
  id
}

export mutation update(
  _: Staff,
  edit db: State,
  id: Text,
  change: Edit<PlaceDetails>,
) -> PlaceDetails {
  saved = access.place(db, id)
  details = change.over(saved.details)
  if details == saved.details { return details }
  if details.name != saved.details.name { check_new_name(db, :place(id), details.name) }
  db.places.put(id, state.Place { ..saved, details, revision: saved.revision + 1 })
  details
}

export mutation set_retired(_: Staff, edit db: State, seen: Seen<Place>, is_retired: Bool) {
  // Only the one that the moderator saw changes, and only if it's still as they saw it.
  claim every other: Text {
    other == seen.value.id or identical(db.places.row(other), (old db).places.row(other))
  }

  claim identical(db.carriers, (old db).carriers) and identical(db.reports, (old db).reports)
  claim succeeds
    == ((old db).places.row(seen.value.id) is some(was)
      and was.details == seen.value.details
      and was.is_retired == seen.value.is_retired
      and was.revision == seen.value.revision)
  claim if succeeds {
    db.places.row(seen.value.id) is some(now)
      and now.details == seen.value.details
      and now.is_retired == is_retired
      and now.revision > seen.value.revision
  }

  id = seen.value.id
  saved = access.place(db, id)
  seen.check_unchanged(shown(id, saved))
  db.places.put(id, state.Place { ..saved, is_retired, revision: saved.revision + 1 })
}
