// Changing hours and own places, as the resident's other device would, and reading them back.
import calls { Edit, ExportCall, Seen }
import server/scenarios { TestClient }
import ../own_places { OwnPlace }
import ../places
import ../week { PlaceHours }

// Returns the rows that My week would show, including blank ones.
pub fn rows_of(resident: TestClient) -> List<PlaceHours> { resident.send(Server.week.mine()) }

// Puts those rows into words, as in ["Library indoors 6", "School indoors 35"].
pub fn saved_week(resident: TestClient) -> List<Text> {
  names = Map.of(
    resident.send(Server.places.list()).map(it => (it.id, Text(it.details.name)))
      + resident.send(Server.own_places.list()).map(it => (it.id, Text(it.name))),
    it => it,
  )
  var lines: List<Text> = []
  for row in rows_of(resident) {
    name = names.get(row.place_id) else never
    if row.indoors is some(hours) { lines.push("{name} indoors {hours}") }
    if row.outdoors is some(hours) { lines.push("{name} outdoors {hours}") }
  }

  lines.sorted()
}

// Returns the call that makes these rows the whole of `resident`'s week.
pub fn entering(resident: TestClient, rows: List<PlaceHours>) -> ExportCall<List<PlaceHours>> {
  Server.week.save(Edit.of(rows_of(resident), rows))
}

// Saves these hours at one place, and leaves the rest of the week as it is.
pub fn enter_at(resident: TestClient, row: PlaceHours) {
  others = rows_of(resident).filter(it => it.place_id != row.place_id)
  _ = resident.send(entering(resident, others + [row]))
}

// Returns the new place's id.
pub fn add_own(resident: TestClient, name: Str, is_outdoors_only: Bool = false) -> Text {
  resident.send(Server.own_places.add(name, is_outdoors_only))
}

pub fn find_own(resident: TestClient, id: Str) -> OwnPlace {
  resident.send(Server.own_places.list()).first_where(it => it.id == id) else never
}

pub fn rename_own(resident: TestClient, id: Str, name: Str) {
  _ = resident.send(Server.own_places.rename(id, Edit.of(find_own(resident, id).name, name)))
}

pub fn delete_own(resident: TestClient, id: Str) {
  resident.send(Server.own_places.delete(Seen.of(find_own(resident, id))))
}

pub fn own_names(resident: TestClient) -> List<Text> {
  resident.send(Server.own_places.list()).map(it => Text(it.name))
}
