// These call the server directly, as anyone could.
import tasks
import server/scenarios { TestClient, anonymous, kill, start }
import ../share/coverage { Spot }
import ./account { joined, signed_in }
import ./main { play }
import ./outlook
import ./places { add_place }
import ./small_town { ann_in, entering, small_town, tested_town }
import ./week { PlaceHours }

with scenarios

// Returns the new place's id.
pub fn add_own(resident: TestClient, name: Str, is_outdoors_only: Bool = false) -> Text {
  resident.send(Server.own_places.add(name, is_outdoors_only))
}

fn find_own(resident: TestClient, id: Str) -> OwnPlace {
  resident.send(Server.own_places.list()).first_where(it => it.id == id) else never
}

pub fn rename_own(resident: TestClient, id: Str, name: Str) {
  _ = resident.send(Server.own_places.rename(id, Edit.of(find_own(resident, id).name, name)))
}

pub fn delete_own(resident: TestClient, id: Str) {
  resident.send(Server.own_places.delete(Seen.of(find_own(resident, id))))
}

pub fn own_names(resident: TestClient) -> List<Text> {
  resident.send(Server.own_places.list()).map(it => Text(it.name))
}

const taken = "You already have a place with that name."

test "my places are added, renamed and deleted, and keep their order through a restart" {
  play(() => {
    ann = joined("ann")
    ids = ["Home", "Road", "Barn", "Shed"].map(name => add_own(ann, name))
    rename_own(ann, ids[2], "Attic")
    delete_own(ann, ids[0])
    kill()
    start([])
    expect own_names(ann) == ["Road", "Attic", "Shed"]
    expect own_names(signed_in("admin")).is_empty()
    expect add_own(anonymous(), "Home") fails e and e.kind is :signed_out
  })
}

test "a name follows the rules for a place's, among my other places" {
  play(() => {
    ann = joined("ann")
    (home, barn) = (add_own(ann, "Home"), add_own(ann, "Barn"))
    for (name, refusal) in [
      ("ho me", taken),
      ("Ho\u{200B}me\u{A0}", taken),
      ("\u{200B}", "Enter a name that can be seen."),
      ("Big\nbarn", "Keep the name on one line."),
    ] {
      expect add_own(ann, name) fails e and e.message == refusal
      expect rename_own(ann, barn, name) fails e and e.message == refusal
    }

    rename_own(ann, home, "HOME")
    expect own_names(ann) == ["HOME", "Barn"]
  })
}

test "my place can have the name of a town place or a neighbor's, and stops neither" {
  play(() => {
    (town, ann, bo) = (small_town(), joined("ann"), joined("bo"))
    for name in ["Home", "School"] { _ = add_own(ann, name) }
    _ = add_own(bo, "Home")
    _ = add_place(town.admin, "Home")
    expect own_names(ann) == ["Home", "School"] and own_names(bo) == ["Home"]
  })
}

test "a tenth place is accepted and an eleventh is refused, even if they're sent at once" {
  play(() => {
    ann = joined("ann")
    ids = List.filled_by(9, i => add_own(ann, "Field {i}"))
    replies = tasks.map_index(4, i => ann.post_call(Server.own_places.add("Barn {i}", false)))
    expect replies.count(reply => reply.contains("You can have up to 10 places of your own.")) == 3
    expect own_names(ann).size == 10

    delete_own(ann, ids[0])
    _ = add_own(ann, "Field 0")
    _ = add_own(joined("bo"), "Home")
  })
}

test "a screen that's out of date can't undo a rename, or reach a new place by an old one's id" {
  play(() => {
    ann = joined("ann")
    seen = find_own(ann, add_own(ann, "Home"))
    renaming = Server.own_places.rename(seen.id, Edit.of("Home", "House"))
    deleting = Server.own_places.delete(Seen.of(seen))
    rename_own(ann, seen.id, "Ranch")
    expect ann.send(renaming) fails e and e.code == "changed_elsewhere"
    expect ann.send(deleting) fails e and e.code == "changed_elsewhere"

    delete_own(ann, seen.id)
    _ = add_own(ann, "Home")
    expect ann.send(renaming) fails e and e.kind is :not_found
    expect ann.send(deleting) fails e and e.kind is :not_found
    expect own_names(ann) == ["Home"]
  })
}

// ## Hours

// Saves these hours at one place, and leaves the rest of the week as it is.
pub fn enter_at(resident: TestClient, row: PlaceHours) {
  others = resident.send(Server.week.mine()).filter(it => it.place_id != row.place_id)
  _ = resident.send(entering(resident, others + [row]))
}

test "hours at my places count toward the same 168, and are in doubt until they're tested" {
  play(() => {
    ann = ann_in(tested_town())
    home = add_own(ann, "Home")
    enter_at(ann, PlaceHours { place_id: home, indoors: 60, outdoors: 67 })
    expect enter_at(ann, PlaceHours { place_id: home, indoors: 60, outdoors: 67.01 }) fails e
      and e.message == "That comes to 168.01 hours, and a week has only 168."
    chart = ann.send(Server.outlook.mine())
    expect chart.counted == 168 and chart.carriers.all(it => it.forecast.untested == 127)
    expect chart.to_test?.spot == Spot { place_id: home, setting: :outdoors }
  })
}

test "a place of mine that's outdoors only takes no indoor hours" {
  play(() => {
    ann = joined("ann")
    place_id = add_own(ann, "Pasture", is_outdoors_only: true)
    expect enter_at(ann, PlaceHours { place_id, indoors: 1 }) fails e
      and e.message == "That place is outdoors only."
    enter_at(ann, PlaceHours { place_id, indoors: 0, outdoors: 1 })
  })
}

test "a deleted place's hours are gone, and an earlier screen can't bring them back" {
  play(() => {
    ann = ann_in(tested_town())
    before = ann.send(Server.outlook.mine())
    place_id = add_own(ann, "Ranch")
    enter_at(ann, PlaceHours { place_id, indoors: 60, outdoors: 2 })
    late_save = entering(ann, [PlaceHours { place_id, indoors: 61 }])
    delete_own(ann, place_id)
    _ = add_own(ann, "Ranch")
    expect ann.send(late_save) fails e and e.code == "changed_elsewhere"
    expect enter_at(ann, PlaceHours { place_id, indoors: 61 }) fails e and e.kind is :not_found
    expect ann.send(Server.outlook.mine()) == before
  })
}

test "a tie goes to the first by name, and to the town's if the names are the same" {
  (name, is_mine_first) =
    each(("Barn", true), ("Yard", false), ("School", false), ("sch ool", false), ("Schoo", true))
  play(() => {
    (town, ann) = (small_town(), joined("ann"))
    _ = ann.send(entering(ann, [
      PlaceHours { place_id: add_own(ann, name), indoors: 5 },
      PlaceHours { place_id: town.school, outdoors: 5 },
    ]))
    chart = ann.send(Server.outlook.mine())
    expect chart.stays.map(it => it.is_own) == [is_mine_first, not is_mine_first]
    expect chart.to_test == chart.stays[0]
  })
}
