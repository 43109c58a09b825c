import test_tabs { css }
import server/scenarios { anonymous }
import ./account { joined, signed_in }
import ./main { play }
import ./people { invited }
import ./helpers/lists { add_place, set_outdoors_only, set_place_retired }

with scenarios

test "a moderator lists, edits, retires and restores a place" with test_tabs {
  play(() => {
    tab = invited("mo", :moderator).0.open_tab("/")
    tab.click("Town")
    for name in ["Library", "ball field"] {
      tab.click("New place")
      tab.type("Name", name)
      tab.click("Add place")
    }

    expect tab.texts(css(".place-name")) == ["ball field", "Library"]
    tab.click("Edit ball field")
    tab.type("Name", "Ball Field")
    tab.type("Where it is (optional)", "Mill Road")
    tab.click("It's outdoors only")
    tab.click("Save")
    expect tab.texts(css(".place-name")) == ["Ball Field", "Library"]
    expect tab.is_visible("Mill Road") and tab.texts(css(".badge")) == ["Outdoors only"]

    tab.click("Retire Library")
    tab.click("Retire")
    expect tab.is_visible("Retired")
    tab.click("Restore Library")
    expect not tab.is_visible("Retired")
  })
}

test "a place needs a name of its own" with test_tabs {
  play(() => {
    admin = signed_in("admin")
    _ = add_place(admin, "Café")
    set_place_retired(admin, add_place(admin, "Mill"), true)
    tab = admin.open_tab("/town")
    tab.click("New place")
    for (name, refusal) in [
      (" ", "Enter a name of up to 60 characters."),
      (" CAFÉ", "That place is already listed."),
      ("mill", "A retired place has that name. You can restore it."),
      ("\u{200B}", "Enter a name that can be seen."),
    ] {
      tab.type("Name", name)
      tab.click("Add place")
      expect tab.is_visible(refusal)
    }
  })
}

test "a moderator whose screen is out of date can't undo another's edit of a place" {
  play(() => {
    (admin, (mo, _)) = (signed_in("admin"), invited("mo", :moderator))
    id = add_place(admin, "Library")
    seen = copy mo.send(Server.places.list())[0]
    _ = admin.send(Server.places.update(id, Edit.of(seen.details, PlaceDetails { name: "Annex" })))
    expect mo.send(Server.places.update(id, Edit.of(seen.details, PlaceDetails {
      name: "Hall",
    }))) fails e and e.code == "changed_elsewhere"

    expect mo.send(Server.places.set_retired(Seen.of(seen), true)) fails e
      and e.code == "changed_elsewhere"
  })
}

test "a late decision to retire a place is refused, even if the change since has been undone" {
  was_retired = each(true, false)
  play(() => {
    admin = signed_in("admin")
    id = add_place(admin, "Library")
    seen = Seen.of(admin.send(Server.places.list())[0])
    for is_on in [true, false] {
      if was_retired {
        set_place_retired(admin, id, is_on)
      } else {
        set_outdoors_only(admin, id, is_on)
      }
    }

    expect admin.send(Server.places.set_retired(seen, true)) fails e
      and e.code == "changed_elsewhere"

    // A save that changes nothing doesn't stop one.
    seen_again = Seen.of(admin.send(Server.places.list())[0])
    set_outdoors_only(admin, id, false)
    expect admin.send(Server.places.set_retired(seen_again, true)) succeeds
  })
}

test "residents and visitors can't change the places" with test_tabs {
  play(() => {
    (admin, ann) = (signed_in("admin"), joined("ann"))
    id = add_place(admin, "Library")
    (seen, bar) = (copy admin.send(Server.places.list())[0], PlaceDetails { name: "Bar" })
    expect not ann.open_tab("/").is_visible("Town")
    expect ann.send(Server.places.add(bar)) fails e and e.kind is :forbidden
    expect ann.send(Server.places.update(id, Edit.of(seen.details, bar))) fails e
      and e.kind is :forbidden
    expect ann.send(Server.places.set_retired(Seen.of(seen), true)) fails e and e.kind is :forbidden
    expect anonymous().send(Server.places.add(bar)) fails e and e.kind is :signed_out
  })
}
