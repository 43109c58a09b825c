// These call the server directly, as anyone could.
import tasks
import server/scenarios { TestClient, anonymous, kill, start }
import ./account { joined, signed_in }
import ./main { play }
import ./places { add_place }
import ./small_town { small_town }

with scenarios

// Returns the new place's id.
pub fn add_own(resident: TestClient, name: Str, is_outdoors_only: Bool = false) -> Text {
  resident.send(Server.own_places.add(name, is_outdoors_only))
}

fn find_own(resident: TestClient, id: Str) -> OwnPlace {
  resident.send(Server.own_places.list()).first_where(it => it.id == id) else never
}

pub fn rename_own(resident: TestClient, id: Str, name: Str) {
  _ = resident.send(Server.own_places.rename(id, Edit.of(find_own(resident, id).name, name)))
}

pub fn delete_own(resident: TestClient, id: Str) {
  resident.send(Server.own_places.delete(Seen.of(find_own(resident, id))))
}

pub fn own_names(resident: TestClient) -> List<Text> {
  resident.send(Server.own_places.list()).map(it => Text(it.name))
}

const taken = "You already have a place with that name."

test "my places are added, renamed and deleted, and keep their order through a restart" {
  play(() => {
    ann = joined("ann")
    ids = ["Home", "Road", "Barn", "Shed"].map(name => add_own(ann, name))
    rename_own(ann, ids[2], "Attic")
    delete_own(ann, ids[0])
    kill()
    start([])
    expect own_names(ann) == ["Road", "Attic", "Shed"]
    expect own_names(signed_in("admin")).is_empty()
    expect add_own(anonymous(), "Home") fails e and e.kind is :signed_out
  })
}

test "a name follows the rules for a place's, among my other places" {
  play(() => {
    ann = joined("ann")
    (home, barn) = (add_own(ann, "Home"), add_own(ann, "Barn"))
    for (name, refusal) in [
      ("ho me", taken),
      ("Ho\u{200B}me\u{A0}", taken),
      ("\u{200B}", "Enter a name that can be seen."),
      ("Big\nbarn", "Keep the name on one line."),
    ] {
      expect add_own(ann, name) fails e and e.message == refusal
      expect rename_own(ann, barn, name) fails e and e.message == refusal
    }

    rename_own(ann, home, "HOME")
    expect own_names(ann) == ["HOME", "Barn"]
  })
}

test "my place can have the name of a town place or a neighbor's, and stops neither" {
  play(() => {
    (town, ann, bo) = (small_town(), joined("ann"), joined("bo"))
    for name in ["Home", "School"] { _ = add_own(ann, name) }
    _ = add_own(bo, "Home")
    _ = add_place(town.admin, "Home")
    expect own_names(ann) == ["Home", "School"] and own_names(bo) == ["Home"]
  })
}

test "a tenth place is accepted and an eleventh is refused, even if they're sent at once" {
  play(() => {
    ann = joined("ann")
    ids = List.filled_by(9, i => add_own(ann, "Field {i}"))
    replies = tasks.map_index(4, i => ann.post_call(Server.own_places.add("Barn {i}", false)))
    expect replies.count(reply => reply.contains("You can have up to 10 places of your own.")) == 3
    expect own_names(ann).size == 10

    delete_own(ann, ids[0])
    _ = add_own(ann, "Field 0")
    _ = add_own(joined("bo"), "Home")
  })
}

test "a screen that's out of date can't undo a rename, or reach a new place by an old one's id" {
  play(() => {
    ann = joined("ann")
    seen = find_own(ann, add_own(ann, "Home"))
    renaming = Server.own_places.rename(seen.id, Edit.of("Home", "House"))
    deleting = Server.own_places.delete(Seen.of(seen))
    rename_own(ann, seen.id, "Ranch")
    expect ann.send(renaming) fails e and e.code == "changed_elsewhere"
    expect ann.send(deleting) fails e and e.code == "changed_elsewhere"

    delete_own(ann, seen.id)
    _ = add_own(ann, "Home")
    expect ann.send(renaming) fails e and e.kind is :not_found
    expect ann.send(deleting) fails e and e.kind is :not_found
    expect own_names(ann) == ["Home"]
  })
}
