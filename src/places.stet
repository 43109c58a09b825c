// The town's gathering places, which moderators look after.
import ../share/place { PlaceDetails }
import ./access
import ./state { State }

pub data Place { key id: Text, details: PlaceDetails, is_retired: Bool }

fn shown(id: Str, saved: state.Place) -> Place {
  Place { id, details: saved.details, is_retired: saved.is_retired }
}

export query list(db: State) -> List<Place> by anyone {
  access.places(db).map(((id, saved)) => shown(id, saved))
}
