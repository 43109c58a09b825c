// What the town's two lists, of places and of carriers, have in common.
import calls
import ./naming
import ./state { State }

// Something on the town's lists, by its id.
pub type Listing = place(Text) | carrier(Text)

// A place's form has several fields, so its refusals say which is meant.
table Listing.words(self) -> (Str, Str?) {
  :place(_)   => ("place", some("name"))
  :carrier(_) => ("carrier", none)
}

// Refuses a name that can't be read, or that another on the same list has, even a retired one.
pub fn check_new_name(db: State, listing: Listing, name: Str) {
  (noun, field) = listing.words()
  naming.check_is_readable(name, field)
  twins = twins_of(db, listing, naming.key(name))
  if twins.is_empty() { return }
  if twins.all(it => it.is_retired) {
    fail calls.invalid("A retired {noun} has that name. You can restore it.", field)
  }

  fail calls.invalid("That {noun} is already listed.", field)
}

data Twin { is_retired: Bool }

// Returns the others on its list whose names have this key.
fn twins_of(db: State, listing: Listing, key: Text) -> List<Twin> {
  match listing {
    :place(id) => db.places
      .all_with_key(it => it.name_key, key)
      .to_list()
      .filter(((other_id, _)) => other_id != id)
      .map(((_, other)) => Twin { is_retired: other.is_retired })
    :carrier(id) => db.carriers
      .all_with_key(it => it.name_key, key)
      .to_list()
      .filter(((other_id, _)) => other_id != id)
      .map(((_, other)) => Twin { is_retired: other.is_retired })
  }
}
