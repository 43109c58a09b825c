// What a moderator does to the town's places and carriers.
import calls { Edit, Seen }
import server/scenarios { TestClient }
import ../../share/place { PlaceDetails }
import ../carriers
import ../places

// Returns the new place's id.
pub fn add_place(moderator: TestClient, name: Str, is_outdoors_only: Bool = false) -> Text {
  moderator.send(Server.places.add(PlaceDetails { name, is_outdoors_only }))
}

pub fn set_place_retired(moderator: TestClient, id: Str, is_retired: Bool) {
  listed = moderator.send(Server.places.list()).first_where(it => it.id == id) else never
  moderator.send(Server.places.set_retired(Seen.of(listed), is_retired))
}

pub fn set_outdoors_only(moderator: TestClient, id: Str, is_outdoors_only: Bool) {
  listed = moderator.send(Server.places.list()).first_where(it => it.id == id) else never
  change = Edit.of(listed.details, PlaceDetails { ..listed.details, is_outdoors_only })
  _ = moderator.send(Server.places.update(id, change))
}

pub fn set_carrier_retired(moderator: TestClient, id: Str, is_retired: Bool) {
  listed = moderator.send(Server.carriers.list()).first_where(it => it.id == id) else never
  moderator.send(Server.carriers.set_retired(Seen.of(listed), is_retired))
}
