// Keeping places of one's own, on My week, and testing them from Compare.
import test_tabs { BrowserTab, css }
import server/scenarios { TestClient, wait }
import ./account { joined }
import ./main { play }
import ./outlook
import ./ticks
import ./week { PlaceHours }
import ./helpers/lists { set_place_retired }
import ./helpers/screens { add_by_form, delete_by_form, ranges, rename_by_form }
import ./helpers/small_town { ann_in, small_town, tested_town }
import ./helpers/weeks { add_own, delete_own, enter_at, entering, own_names, rename_own }

with scenarios

test "a resident adds a place and saves hours there, before the town has any" with test_tabs {
  play(() => {
    ann = joined("ann")
    tab = ann.open_tab("/week")
    add_by_form(tab, "Home")
    expect tab.texts(css(".own-name")) == ["Home"] and tab.texts(css(".badge")) == ["Only you"]
    tab.type("Home indoors (Only you)", "60")
    tab.click("Save my week")
    expect ann.send(Server.outlook.mine()).counted == 60
  })
}

test "hours at a retired place leave less of the week for my own, though Compare leaves them out"
    with test_tabs {
  play(() => {
    town = tested_town()
    tab = ann_in(town).open_tab("/week")
    add_by_form(tab, "Home")
    set_place_retired(town.admin, town.library, true)
    tab.type("Home indoors (Only you)", "127.01")
    tab.click("Save my week")
    expect tab.is_visible("That comes to 168.01 hours, and a week has only 168.")

    tab.type("Home indoors (Only you)", "127")
    tab.click("Save my week")
    expect tab.is_visible("This leaves out 6 hours at spots that are no longer listed.")
    expect tab.has_text(css("figcaption"), "Out of the 162 hours")
    expect ranges(tab) == "Summit 0 to 127 hours, Prairie 35 to 162 hours"
  })
}

test "a name that's refused says why, and stays in its form" with test_tabs {
  play(() => {
    ann = joined("ann")
    for name in ["Home", "Barn"] { _ = add_own(ann, name) }
    tab = ann.open_tab("/week")
    (opener, sender) = each(("Add a place", "Add place"), ("Rename Barn", "Save"))
    tab.click(opener)
    expect tab.has_text(css("dialog"), "Only you")
    for (name, refusal) in [
      ("ho me", "You already have a place with that name."),
      ("\u{200B}", "Enter a name that can be seen."),
      ("x".repeat(61), "Enter a name of up to 60 characters."),
    ] {
      tab.type("Name", name)
      tab.click(sender)
      expect tab.is_visible(refusal) and tab.value("Name") == name
    }

    tab.click("Cancel")
    expect own_names(ann) == ["Home", "Barn"]
  })
}

type Change = add | rename | delete_saved | delete_typed

test "my changes to my places keep the other hours that I've typed, and one press saves them"
    with test_tabs {
  set_time_limit(2m)
  changes = [each(Change.all), each(Change.all)]
  play(() => {
    ann = ann_in(tested_town())
    enter_at(ann, PlaceHours { place_id: add_own(ann, "Home"), indoors: 60 })
    for i in 0..2 {
      enter_at(ann, PlaceHours { place_id: add_own(ann, "Barn {i}"), indoors: 10 })
      _ = add_own(ann, "Shed {i}")
    }

    tab = ann.open_tab("/week")
    typed = [
      ("Library indoors", "5"),
      ("School indoors", ""),
      ("Home outdoors (Only you)", "2.5"),
      ("Field outdoors", "many"),
    ]
    for (label, text) in typed { tab.type(label, text) }
    for i, change in changes {
      match change {
        :add => add_by_form(tab, "Road {i}")
        :rename => rename_by_form(tab, "Barn {i}", "Attic {i}")
        :delete_saved => delete_by_form(tab, "Barn {i}")
        :delete_typed => {
          tab.type("Shed {i} indoors (Only you)", "7")
          delete_by_form(tab, "Shed {i}")
        }
      }

      for (label, text) in typed { expect tab.value(label) == text }
      expect not tab.is_visible("Dismiss")
    }

    // A test's tab answers no when it's asked about leaving.
    tab.click("Coverage")
    tab.type("Field outdoors", "0.5")
    total = 88 - 10 * changes.count(it => it is :delete_saved)
    expect tab.is_visible("{total} of 168 hours")
    tab.click("Save my week")
    expect ann.send(Server.outlook.mine()).counted.units == total * 100
  })
}

test "adding a place doesn't hide that another device has saved other hours" with test_tabs {
  play(() => {
    town = tested_town()
    ann = ann_in(town)
    tab = ann.open_tab("/week")
    tab.type("School indoors", "30")
    enter_at(ann, PlaceHours { place_id: town.school, indoors: 40 })
    wait(5s)
    add_by_form(tab, "Home")
    tab.click("Save my week")
    expect tab.is_visible("Keep mine") and tab.value("School indoors") == "30"
    expect ann.send(Server.outlook.mine()).counted == 46
  })
}

test "adding a place keeps the hours that I typed at one that's since been retired" with test_tabs {
  play(() => {
    town = tested_town()
    tab = ann_in(town).open_tab("/week")
    tab.type("Field outdoors", "3")
    set_place_retired(town.admin, town.field, true)
    wait(5s)
    add_by_form(tab, "Home")
    expect tab.value("Field outdoors") == "3" and tab.is_visible("44 of 168 hours")
  })
}

test "a save that's held up until its place is deleted brings nothing back" with test_tabs {
  play(() => {
    ann = ann_in(tested_town())
    home = add_own(ann, "Home")
    tab = ann.open_tab("/week")
    tab.type("Library indoors", "5")
    tab.type("Home indoors (Only you)", "60")
    tab.set_network(:late_request(5s))
    tab.click("Save my week")
    delete_own(ann, home)
    tab.set_network(:ok)
    wait(20s)
    expect tab.address() == "/week" and tab.is_visible("40 of 168 hours")
    tab.click("Save my week")
    chart = ann.send(Server.outlook.mine())
    expect chart.counted == 40 and chart.left_out == 0 and own_names(ann).is_empty()
  })
}

test "hours that are typed at a place go with it, if it's deleted on another device"
    with test_tabs {
  play(() => {
    ann = ann_in(tested_town())
    home = add_own(ann, "Home")
    enter_at(ann, PlaceHours { place_id: home, indoors: each(0.0, 50.0) })
    tab = ann.open_tab("/week")
    tab.type("Library indoors", "5")
    tab.type("Home indoors (Only you)", "60")
    tab.focus(each("Home indoors (Only you)", "Library indoors"))
    delete_own(ann, home)
    wait(5s)
    expect tab.is_visible("40 of 168 hours") and not tab.is_visible("Dismiss")

    // The first press is stopped, to say that the week has changed.
    for _ in 0..2 { tab.click("Save my week") }
    chart = ann.send(Server.outlook.mine())
    expect chart.counted == 40 and chart.left_out == 0
  })
}

test "deleting asks first, and doesn't go ahead if the place is renamed meanwhile" with test_tabs {
  play(() => {
    ann = joined("ann")
    home = add_own(ann, "Home")
    tab = ann.open_tab("/week")
    tab.click("Delete Home")
    expect tab.is_visible("Delete Home (Only you)?")
    expect tab.is_visible("Its hours and results will be deleted too.")
    tab.click("Cancel")
    expect own_names(ann) == ["Home"]

    tab.click("Delete Home")
    rename_own(ann, home, "Ranch")
    wait(5s)
    tab.click(css("dialog button", text: "Delete"))
    expect own_names(ann) == ["Ranch"]
  })
}

// ## On Compare

test "my place is marked wherever it's shown, and its town twin never is" with test_tabs {
  play(() => {
    (town, ann) = (small_town(), joined("ann"))
    _ = ann.send(entering(ann, [
      PlaceHours { place_id: add_own(ann, "School"), indoors: 5 },
      PlaceHours { place_id: town.school, indoors: 5 },
    ]))
    tab = ann.open_tab("/compare")
    expect tab.is_visible(
      "Out of the 10 hours a week that you spend at the town's places and your own."
    )
    expect tab.texts(css(".stay-name")) == ["School, indoors", "School, indoors Only you"]
    expect tab.texts(css(".next-test h2")) == ["School, indoors"]
    expect tab.has_text(css(".next-test"), "Moderators see where you test")
    tab.click("Test Prairie")
    expect not tab.has_text(css(".square-sheet"), "Only you")
    tab.click("It worked")
    tab.click("Send result")

    // Mine now lacks more carriers.
    expect tab.texts(css(".next-test h2")) == ["School, indoors Only you"]
    expect tab.texts(css(".next-test small")) == ["Only you see tests at your own places."]
    tab.click("School indoors (Only you) on Prairie: untested")
    expect tab.texts(css(".square-sheet h2")) == ["School Only you"]
    expect tab.is_visible("Only you can see this result.")
    expect tab.has_text(css(".summary"), "You haven't reported a call")
    tab.click("It failed")
    tab.click("Send result")
    expect tab.is_visible("Your result is saved.")

    tab.click("School indoors (Only you) on Prairie: failing")
    expect tab.has_text(css(".summary"), "Your latest call failed")
    for word in ["eighbor", "oderator", "tester"] {
      expect not tab.has_text(css(".square-sheet"), word)
    }
  })
}

// Ann's only hours are at her Home, where she has begun a report.
fn reporting_at_home(ann: TestClient) -> (BrowserTab, Text) {
  home = add_own(ann, "Home")
  enter_at(ann, PlaceHours { place_id: home, indoors: 60 })
  tab = ann.open_tab("/compare")
  expect tab.is_visible("Out of the 60 hours a week that you spend at your own places.")
  tab.click("Test Prairie")
  tab.click("It failed")
  tab.type("Note (optional)", "In the kitchen")
  (tab, home)
}

test "a begun report outlasts a rename or a tick on another device, but not a deletion"
    with test_tabs {
  play(() => {
    (town, ann) = (small_town(), joined("ann"))
    (tab, home) = reporting_at_home(ann)
    rename_own(ann, home, "Ranch")
    for id in [copy town.prairie, copy town.summit] { ann.send(Server.ticks.set(id, false)) }
    wait(5s)
    expect tab.texts(css(".square-sheet h2")) == ["Ranch Only you"]
    expect tab.value("Note (optional)") == "In the kitchen"

    delete_own(ann, home)
    wait(5s)
    expect not tab.is_visible("Send result") and not tab.is_visible("Discard this report?")
    expect tab.has_text(css("body"), "That spot is no longer listed.")
    expect tab.has_text(css("body"), "In the kitchen")
  })
}

test "a report that's begun at my own place isn't kept on the device" with test_tabs {
  play(() => {
    (_, (tab, _)) = (small_town(), reporting_at_home(joined("ann")))
    wait(5s)
    tab.reload()
    expect tab.browser_messages().any(message => message.contains("Leave site?"))
    expect not tab.has_text(css("body"), "In the kitchen")
  })
}
