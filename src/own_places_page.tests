// Keeping places of one's own, on My week.
import test_tabs { BrowserTab, css }
import server/scenarios { wait }
import ./account { joined }
import ./main { play }
import ./outlook
import ./own_places { add_own, delete_own, enter_at, own_names, rename_own }
import ./small_town { ann_in, tested_town }
import ./week { PlaceHours }

with scenarios

pub fn add_by_form(tab: BrowserTab, name: Str, is_outdoors_only: Bool = false) {
  tab.click("Add a place")
  tab.type("Name", name)
  if is_outdoors_only { tab.click("It's outdoors only") }
  tab.click("Add place")
}

pub fn rename_by_form(tab: BrowserTab, old_name: Str, name: Str) {
  tab.click("Rename {old_name}")
  tab.type("Name", name)
  tab.click("Save")
}

pub fn delete_by_form(tab: BrowserTab, name: Str) {
  tab.click("Delete {name}")
  tab.click(css("dialog button", text: "Delete"))
}

test "a resident adds a place and saves hours there, before the town has any" with test_tabs {
  play(() => {
    ann = joined("ann")
    tab = ann.open_tab("/week")
    add_by_form(tab, "Home")
    expect tab.texts(css(".own-name")) == ["Home"] and tab.texts(css(".badge")) == ["Only you"]
    tab.type("Home indoors (Only you)", "60")
    tab.click("Save my week")
    expect ann.send(Server.outlook.mine()).counted == 60
  })
}

test "a name that's refused says why, and stays in its form" with test_tabs {
  play(() => {
    ann = joined("ann")
    for name in ["Home", "Barn"] { _ = add_own(ann, name) }
    tab = ann.open_tab("/week")
    (opener, sender) = each(("Add a place", "Add place"), ("Rename Barn", "Save"))
    tab.click(opener)
    expect tab.has_text(css("dialog"), "Only you")
    for (name, refusal) in [
      ("ho me", "You already have a place with that name."),
      ("\u{200B}", "Enter a name that can be seen."),
      ("x".repeat(61), "Enter a name of up to 60 characters."),
    ] {
      tab.type("Name", name)
      tab.click(sender)
      expect tab.is_visible(refusal) and tab.value("Name") == name
    }

    tab.click("Cancel")
    expect own_names(ann) == ["Home", "Barn"]
  })
}

type Change = add | rename | delete_saved | delete_typed

test "my changes to my places keep the other hours that I've typed, and one press saves them"
    with test_tabs {
  set_time_limit(2m)
  changes = [each(Change.all), each(Change.all)]
  play(() => {
    ann = ann_in(tested_town())
    enter_at(ann, PlaceHours { place_id: add_own(ann, "Home"), indoors: 60 })
    for i in 0..2 {
      enter_at(ann, PlaceHours { place_id: add_own(ann, "Barn {i}"), indoors: 10 })
      _ = add_own(ann, "Shed {i}")
    }

    tab = ann.open_tab("/week")
    typed = [
      ("Library indoors", "5"),
      ("School indoors", ""),
      ("Home outdoors (Only you)", "2.5"),
      ("Field outdoors", "many"),
    ]
    for (label, text) in typed { tab.type(label, text) }
    for i, change in changes {
      match change {
        :add => add_by_form(tab, "Road {i}")
        :rename => rename_by_form(tab, "Barn {i}", "Attic {i}")
        :delete_saved => delete_by_form(tab, "Barn {i}")
        :delete_typed => {
          tab.type("Shed {i} indoors (Only you)", "7")
          delete_by_form(tab, "Shed {i}")
        }
      }

      for (label, text) in typed { expect tab.value(label) == text }
      expect not tab.is_visible("Dismiss")
    }

    // A test's tab answers no when it's asked about leaving.
    tab.click("Coverage")
    tab.type("Field outdoors", "0.5")
    total = 88 - 10 * changes.count(it => it is :delete_saved)
    expect tab.is_visible("{total} of 168 hours")
    tab.click("Save my week")
    expect ann.send(Server.outlook.mine()).counted.units == total * 100
  })
}

test "adding a place doesn't hide that another device has saved other hours" with test_tabs {
  play(() => {
    town = tested_town()
    ann = ann_in(town)
    tab = ann.open_tab("/week")
    tab.type("School indoors", "30")
    enter_at(ann, PlaceHours { place_id: town.school, indoors: 40 })
    wait(5s)
    add_by_form(tab, "Home")
    tab.click("Save my week")
    expect tab.is_visible("Keep mine") and tab.value("School indoors") == "30"
    expect ann.send(Server.outlook.mine()).counted == 46
  })
}

test "hours that are typed at a place go with it, if it's deleted on another device"
    with test_tabs {
  play(() => {
    ann = ann_in(tested_town())
    home = add_own(ann, "Home")
    tab = ann.open_tab("/week")
    tab.type("Library indoors", "5")
    tab.type("Home indoors (Only you)", "60")
    delete_own(ann, home)
    wait(5s)
    expect tab.is_visible("40 of 168 hours")

    // The first press is stopped, to say that the week has changed.
    for _ in 0..2 { tab.click("Save my week") }
    chart = ann.send(Server.outlook.mine())
    expect chart.counted == 40 and chart.left_out == 0
  })
}

test "deleting asks first, and doesn't go ahead if the place is renamed meanwhile" with test_tabs {
  play(() => {
    ann = joined("ann")
    home = add_own(ann, "Home")
    tab = ann.open_tab("/week")
    tab.click("Delete Home")
    expect tab.is_visible("Delete Home (Only you)?")
    expect tab.is_visible("Its hours and results will be deleted too.")
    tab.click("Cancel")
    expect own_names(ann) == ["Home"]

    tab.click("Delete Home")
    rename_own(ann, home, "Ranch")
    wait(5s)
    tab.click(css("dialog button", text: "Delete"))
    expect own_names(ann) == ["Ranch"]
  })
}
