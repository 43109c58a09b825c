// The question that Town asks before it retires a place or a carrier.
import calls { Edit }
import test_tabs { BrowserTab, css }
import server/scenarios { anonymous, wait }
import ../share/coverage { square_at }
import ../share/place { PlaceDetails }
import ./carriers
import ./grid
import ./main { play }
import ./moderation
import ./outlook
import ./people { invited }
import ./places
import ./helpers/layout { is_in_view }
import ./helpers/lists { add_place, set_carrier_retired, set_place_retired }
import ./helpers/results { report }
import ./helpers/screens { ranges }
import ./helpers/small_town { Town, UsedTown, ann_in, tested_town, used_town }

with scenarios, test_tabs

fn moderators_tab() -> BrowserTab { invited("mo", :moderator).0.open_tab("/town") }

// Returns the names of the places and carriers that are on the grid.
fn listed() -> Text {
  shown = anonymous().send(Server.grid.current())
  (shown.places.map(it => it.details.name) + shown.carriers.map(it => it.name)).join(" ")
}

const all_six = "Clinic Field Library School Prairie Summit"

fn is_asking(tab: BrowserTab) -> Bool { tab.count(css("dialog[open]")) > 0 }

// Presses Retire, and returns the question's words below its title.
fn ask(tab: BrowserTab, name: Str) -> Text {
  tab.click("Retire {name}")
  expect tab.is_visible("Retire {name}?")
  tab.texts(css("dialog[open] p")).join(" ")
}

// Asks, reads both figures back, and cancels.
fn expect_figures(tab: BrowserTab, name: Str, residents: Int, results: Int) {
  words = ask(tab, name)
  expect words.contains(", {residents} resident") and words.contains(" hide {results} result")
  tab.click("Cancel")
}

test "each place and carrier is asked about, and neither Cancel nor Escape changes anything" {
  set_time_limit(2m)
  by_escape = each(false, true)
  play(() => {
    (UsedTown { town, bo, .. }, tab) = (used_town(), moderators_tab())
    before = (town.admin.send(Server.places.list()), town.admin.send(Server.carriers.list()))
    hours = "Residents' hours are private, so they aren't counted."
    tests = "Tests at residents' own places are private, so they aren't counted."
    back = "there, and restoring it brings them back."
    for (name, residents, results, left_out) in [
      ("School", "2 residents use", "4 results {back}", copy hours),
      ("Library", "3 residents use", "5 results {back}", copy hours),
      (
        "Field",
        "1 resident uses",
        "1 result there, and restoring it brings that result back.",
        copy hours,
      ),
      ("Clinic", "no residents use", "no results there, and you can restore it later.", copy hours),
      ("Prairie", "2 residents use", "4 results {back}", copy tests),
      ("Summit", "3 residents use", "6 results {back}", copy tests),
    ] {
      expect ask(tab, name)
        == "Going by the grid, {residents} it. Retiring it would hide {results} {left_out}"
      expect listed() == all_six and tab.is_focused("Cancel")
      if by_escape { tab.press("escape") } else { tab.click("Cancel") }
      expect not is_asking(tab)
    }

    expect listed() == all_six
    expect before
      == (town.admin.send(Server.places.list()), town.admin.send(Server.carriers.list()))
    expect ranges(bo.open_tab("/compare")) == "Summit 0 hours, Prairie 35 hours"
  })
}

test "confirming retires just that one, and restoring asks nothing and loses nothing" {
  set_time_limit(2m)
  (name, rest, shown) = each(
    (
      "School",
      "Clinic Field Library Prairie Summit",
      "This leaves out 35 hours at spots that are no longer listed.",
    ),
    ("Prairie", "Clinic Field Library School Summit", "0 hours"),
  )
  play(() => {
    (UsedTown { town, bo, .. }, tab) = (used_town(), moderators_tab())
    before = (bo.send(Server.grid.current()), town.admin.send(Server.moderation.reports()))
    chart = bo.send(Server.outlook.mine())
    _ = ask(tab, name)
    tab.click("Retire")
    expect listed() == rest and tab.is_focused("Restore {name}")
    expect bo.open_tab("/compare").is_visible(shown)

    tab.click("Restore {name}")
    expect not is_asking(tab) and tab.is_focused("Retire {name}")
    expect before == (bo.send(Server.grid.current()), town.admin.send(Server.moderation.reports()))
    expect bo.send(Server.outlook.mine()) == chart
    expect_figures(tab, name, residents: 2, results: 4)
  })
}

test "a retired carrier that's renamed stays retired, and has its results when it's restored" {
  play(() => {
    (ann, tab) = (ann_in(tested_town()), moderators_tab())
    _ = ask(tab, "Summit")
    tab.click("Retire")
    tab.click("Rename Summit")
    tab.type("Carrier's name", "Summit Mobile")
    tab.click("Save")
    expect tab.has_text(css("li", showing: "Summit Mobile"), "Retired")
    expect listed() == "Field Library School Prairie"

    tab.click("Restore Summit Mobile")
    expect ranges(ann.open_tab("/compare")) == "Summit Mobile 0 to 6 hours, Prairie 35 hours"
  })
}

test "the figures are up to date, however long Town has been open" {
  play(() => {
    (UsedTown { town, clinic, di, .. }, tab) = (used_town(), moderators_tab())
    wait(1h)
    expect_figures(tab, "School", residents: 2, results: 4)
    report(di, square_at(town.school, :outdoors, town.summit), :worked)
    expect_figures(tab, "School", residents: 3, results: 5)
    expect_figures(tab, "Summit", residents: 3, results: 7)
    report(town.admin, square_at(clinic, :indoors, town.prairie), :worked)
    expect_figures(tab, "Clinic", residents: 1, results: 1)
  })
}

fn says_it_has_changed(tab: BrowserTab) -> Bool { tab.has_text(css("body"), "this has changed") }

fn rename_school(town: Town) {
  change = Edit.of(PlaceDetails { name: "School" }, PlaceDetails { name: "High School" })
  _ = town.admin.send(Server.places.update(town.school, change))
}

// After the pause, Town has shown the change behind the question.
test "confirming does nothing if the place was renamed while the question was open" {
  pause = each(0s, 5s)
  play(() => {
    (town, tab) = (used_town().town, moderators_tab())
    _ = ask(tab, "School")
    rename_school(town)
    wait(pause)
    tab.click("Retire")
    expect says_it_has_changed(tab)
      and listed() == "Clinic Field High School Library Prairie Summit"

    _ = ask(tab, "High School")
    tab.click("Retire")
    expect listed() == "Clinic Field Library Prairie Summit"
    tab.click("Restore High School")
    expect listed() == "Clinic Field High School Library Prairie Summit"
  })
}

test "confirming undoes neither a retirement nor a restoration from while the question was open" {
  set_time_limit(2m)
  (name, pause, is_restored) = (each("Summit", "School"), each(0s, 5s), each(false, true))
  play(() => {
    (town, tab) = (used_town().town, moderators_tab())
    _ = ask(tab, name)
    for is_retired in [true, not is_restored] {
      if name == "Summit" {
        set_carrier_retired(town.admin, town.summit, is_retired)
      } else {
        set_place_retired(town.admin, town.school, is_retired)
      }
    }

    wait(pause)
    tab.click("Retire")
    expect says_it_has_changed(tab) and listed().contains(name) == is_restored
  })
}

test "a rename from before the question, a new result and a new row don't stop a retirement" {
  play(() => {
    (UsedTown { town, di, .. }, tab) = (used_town(), moderators_tab())
    rename_school(town)
    wait(5s)
    _ = ask(tab, "High School")
    report(di, square_at(town.school, :outdoors, town.summit), :worked)
    _ = add_place(town.admin, "Barn")
    wait(5s)
    tab.click("Retire")
    expect listed() == "Barn Clinic Field Library Prairie Summit"
  })
}

test "Restore is stopped once if another moderator has changed it since it was retired" {
  play(() => {
    (town, tab) = (used_town().town, moderators_tab())
    _ = ask(tab, "School")
    tab.click("Retire")
    rename_school(town)
    wait(5s)
    tab.click("Restore High School")
    expect says_it_has_changed(tab) and not listed().contains("High School")
    tab.click("Restore High School")
    expect listed().contains("High School")
  })
}

test "a press whose figures come late asks nothing after another press, or on another screen" {
  is_leaving = each(false, true)
  play(() => {
    (_, tab) = (used_town(), moderators_tab())
    tab.set_network(:late_reply(5s), only: "/_calls/usage/of")
    tab.click("Retire Summit")
    tab.click(if is_leaving { "Reports" } else { "Retire Field" })
    wait(10s)
    if not is_leaving { tab.click("Retire") }
    expect not is_asking(tab)
    expect listed() == if is_leaving { all_six } else { "Clinic Library School Prairie Summit" }
  })
}

test "with no connection, nothing is asked or retired" {
  play(() => {
    (_, tab) = (used_town(), moderators_tab())
    tab.set_network(:offline)
    tab.click("Retire School")
    wait(1m)
    tab.set_network(:ok)
    wait(1m)
    expect not is_asking(tab) and listed() == all_six
    expect_figures(tab, "School", residents: 2, results: 4)
  })
}

test "on a phone, the question shows the name, both figures and both buttons" {
  set_time_limit(2m)
  (width, height) = each((390, 844), (320, 568))
  play(() => {
    (UsedTown { town, bo, .. }, mill) = (used_town(), "Miller's Feed and Farm Supply")
    report(bo, square_at(add_place(town.admin, mill), :indoors, town.summit), :worked)
    _ = add_place(town.admin, "W".repeat(60))
    _ = town.admin.send(Server.carriers.add("M".repeat(30)))
    tab = moderators_tab()
    tab.resize(width, height)
    for name in [copy mill, "W".repeat(60), "M".repeat(30)] {
      words = ask(tab, name)
      if name == mill {
        expect words.contains("1 resident uses") and words.contains("1 result ")
      }

      expect not tab.overflows_horizontally(css("html, dialog[open], dialog[open] *"))
      for target in [css("dialog[open] h2"), css("dialog[open] p"), "Cancel", "Retire"] {
        expect is_in_view(tab.bounding_box(target), width, height)
      }

      tab.click("Cancel")
    }
  })
}
