// Who may see what. Queries and mutations get their rows from these functions, and don't test the
// user themselves.
import calls
import unicode
import ./state { Carrier, Place, State }

// Anyone may see the places. They come in order of name, each with its id.
pub fn places(db: State) -> List<(Text, Place)> {
  db.places.all().to_list().sorted_by(((_, place)) => unicode.name_key(place.details.name))
}

pub fn place(db: State, id: Str) -> Place {
  db.places.get(id) else fail calls.not_found("There's no such place.")
}

// Anyone may see the carriers too.
pub fn carriers(db: State) -> List<(Text, Carrier)> {
  db.carriers.all().to_list().sorted_by(((_, carrier)) => unicode.name_key(carrier.name))
}

pub fn carrier(db: State, id: Str) -> Carrier {
  db.carriers.get(id) else fail calls.not_found("There's no such carrier.")
}
