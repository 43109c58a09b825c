// Saving my week when it, or its list of places, has changed while I was typing.
import test_tabs { BrowserTab, css }
import server/scenarios { TestClient, wait }
import ./main { play }
import ./own_places { add_own, enter_at }
import ./places { add_place, set_place_retired }
import ./small_town { ann_in, small_town }
import ./week { PlaceHours }

with scenarios

// Returns the saved week, as in ["Library indoors 6", "School indoors 35"].
fn saved_week(resident: TestClient) -> List<Text> {
  names = Map.of(
    resident.send(Server.places.list()).map(it => (it.id, Text(it.details.name)))
      + resident.send(Server.own_places.list()).map(it => (it.id, Text(it.name))),
    it => it,
  )
  var lines: List<Text> = []
  for row in resident.send(Server.week.mine()) {
    name = names.get(row.place_id) else never
    if row.indoors is some(hours) { lines.push("{name} indoors {hours.to_fixed(0)}") }
    if row.outdoors is some(hours) { lines.push("{name} outdoors {hours.to_fixed(0)}") }
  }

  lines.sorted()
}

fn save_with_nothing_to_choose(tab: BrowserTab) {
  for _ in 0..2 {
    tab.click("Save my week")
    if tab.address() == "/compare" { return }
    expect not tab.is_visible("Keep mine")
  }

  expect tab.address() == "/compare"
}

test "hours at a place that appears while I'm typing are saved, with nothing to choose"
    with test_tabs {
  is_own = each(true, false)
  play(() => {
    town = small_town()
    ann = ann_in(town)
    tab = ann.open_tab("/week")
    tab.type("Library indoors", "9")
    _ = if is_own { add_own(ann, "Home") } else { add_place(town.admin, "Grange") }
    wait(5s)
    if is_own {
      tab.type("Home indoors (Only you)", "80")
    } else {
      tab.type("Grange outdoors", "5")
    }

    save_with_nothing_to_choose(tab)
    new_line = if is_own { "Home indoors 80" } else { "Grange outdoors 5" }
    expect saved_week(ann) == [new_line, "Library indoors 9", "School indoors 35"]
  })
}

test "if my other device saves hours at that new place too, I'm shown them and choose"
    with test_tabs {
  ((choice, kept), delay) = (each(("Keep mine", 80), ("Use theirs", 70)), each(0s, 5s))
  play(() => {
    ann = ann_in(small_town())
    tab = ann.open_tab("/week")
    tab.type("Library indoors", "9")
    home = add_own(ann, "Home")
    wait(5s)
    tab.type("Home indoors (Only you)", "80")
    enter_at(ann, PlaceHours { place_id: home, indoors: 70 })
    wait(delay)
    for _ in 0..2 {
      tab.click("Save my week")
      expect tab.has_text(css("li", showing: "Home"), "“70”")
      expect saved_week(ann) == ["Home indoors 70", "Library indoors 6", "School indoors 35"]
    }

    tab.click(choice)
    tab.click("Save my week")
    expect saved_week(ann) == ["Home indoors {kept}", "Library indoors 9", "School indoors 35"]
  })
}

test "hours that I typed at a place that's then retired are saved, and left out" with test_tabs {
  delay = each(0s, 5s)
  play(() => {
    town = small_town()
    ann = ann_in(town)
    tab = ann.open_tab("/week")
    tab.type("Field outdoors", "4")
    set_place_retired(town.admin, town.field, true)
    wait(delay)
    save_with_nothing_to_choose(tab)
    expect saved_week(ann) == ["Field outdoors 4", "Library indoors 6", "School indoors 35"]
    expect tab.is_visible("This leaves out 4 hours at spots that are no longer listed.")
  })
}
