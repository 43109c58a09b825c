// The names of places and of carriers follow the same rules, so each test here tries both lists.
import calls { Edit }
import server/scenarios { TestClient }
import ../share/place { PlaceDetails }
import ./account { signed_in }
import ./carriers
import ./main { play }
import ./places { add_place }

with scenarios

type Kind = place | carrier

// Returns the new id.
fn Kind.add(self, moderator: TestClient, name: Str) -> Text {
  match self {
    :place => add_place(moderator, name)
    :carrier => moderator.send(Server.carriers.add(name))
  }
}

fn Kind.rename(self, moderator: TestClient, id: Str, old_name: Str, name: Str) {
  if self is :place {
    change = Edit.of(PlaceDetails { name: old_name }, PlaceDetails { name })
    _ = moderator.send(Server.places.update(id, change))
  } else {
    _ = moderator.send(Server.carriers.rename(id, Edit.of(old_name, name)))
  }
}

fn Kind.all_names(self, moderator: TestClient) -> List<Text> {
  match self {
    :place => moderator.send(Server.places.list()).map(it => Text(it.details.name))
    :carrier => moderator.send(Server.carriers.list()).map(it => Text(it.name))
  }
}

test "a name isn't listed again with other spaces, or with an invisible character" {
  kind = each(Kind.all)
  play(() => {
    admin = signed_in("admin")
    (basin, summit) = (kind.add(admin, "Basin Wireless"), kind.add(admin, "Summit"))
    refusal = "That {kind.name} is already listed."
    for twin in [
      "Basin  Wireless",
      "Basin\u{A0}Wireless",
      "Basin\u{200B} Wireless",
      "basinwireless",
    ] {
      expect kind.add(admin, twin) fails e and e.message == refusal
      expect kind.rename(admin, summit, "Summit", twin) fails e and e.message == refusal
    }

    _ = kind.add(admin, "Basin Wireless 5G")
    kind.rename(admin, basin, "Basin Wireless", "BasinWireless")
    expect kind.all_names(admin) == ["Basin Wireless 5G", "BasinWireless", "Summit"]
  })
}

test "a name with nothing visible, or with a line break, is refused" {
  kind = each(Kind.all)
  play(() => {
    admin = signed_in("admin")
    id = kind.add(admin, "North Ridge")
    for (name, refusal) in [
      ("\u{200B}", "Enter a name that can be seen."),
      ("North\nRidge", "Keep the name on one line."),
    ] {
      expect kind.add(admin, name) fails e and e.message == refusal
      expect kind.rename(admin, id, "North Ridge", name) fails e and e.message == refusal
    }

    expect kind.all_names(admin) == ["North Ridge"]
  })
}
