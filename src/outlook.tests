// Every figure here is worked out by hand, from the grid in helpers/small_town.tests.
import calls { Edit }
import test_tabs { css }
import time
import server/scenarios { TestClient, becomes_true }
import ../share/coverage { square_at }
import ../share/place { PlaceDetails }
import ../share/test_call { TestCall }
import ./account { joined }
import ./carriers
import ./main { play }
import ./moderation
import ./people { invited }
import ./places
import ./week { PlaceHours }
import ./helpers/lists { set_carrier_retired, set_place_retired }
import ./helpers/results { report }
import ./helpers/small_town { Town, small_town, tested_town }
import ./helpers/weeks { entering }

with scenarios

// Ann's 50 hours are spread over all five spots.
fn teacher_in(town: Town) -> TestClient {
  ann = joined("ann")
  _ = ann.send(entering(ann, [
    PlaceHours { place_id: town.field, outdoors: 8 },
    PlaceHours { place_id: town.library, indoors: 10, outdoors: 2.5 },
    PlaceHours { place_id: town.school, indoors: 25, outdoors: 4.5 },
  ]))
  ann
}

test "the chart gives each carrier's range, with the best worst case first" with test_tabs {
  play(() => {
    tab = teacher_in(tested_town()).open_tab("/compare")
    expect tab.is_visible("Out of the 50 hours a week that you spend at the town's places.")
    expect tab.texts(css(".chart .name")) == ["Summit", "Prairie"]
    expect tab.texts(css(".range")) == ["2.5 to 25 hours", "25 to 32 hours"]
    expect tab.texts(css(".parts")) == [
      "2.5 h failing · 10 h disputed · 12.5 h untested · 25 h working",
      "25 h failing · 7 h untested · 18 h working",
    ]
  })
}

test "the bars are drawn to the scale of their axis" with test_tabs {
  play(() => {
    tab = teacher_in(tested_town()).open_tab("/compare")
    expect tab.texts(css(".axis span")) == ["0 h", "10 h", "20 h", "30 h", "40 h", "50 h"]
    for (selector, style) in [
      (".axis :nth-child(2)", "left: 20%"),
      ("li:first-child .bar .is-failing:nth-child(1)", "width: 5%"),
      ("li:first-child .bar .is-disputed:nth-child(2)", "width: 20%"),
      ("li:first-child .bar .is-untested:nth-child(3)", "width: 25%"),
      ("li:first-child .bar .is-working:nth-child(4)", "width: 50%"),
      ("li:first-child .doubt", "left: 5%; width: 45%"),
      ("li:last-child .doubt", "left: 50%; width: 14%"),
    ] {
      expect (tab.attribute(css(selector), "style") else "").contains(style)
    }
  })
}

test "in a town with no tests, all of a week is in doubt and none of it is working" with test_tabs {
  play(() => {
    (_, tab) = (small_town(), joined("ann").open_tab("/compare"))
    tab.click("Enter my hours")
    tab.type("School indoors", "30")
    tab.click("Save my week")
    expect tab.texts(css(".range")) == ["0 to 30 hours", "0 to 30 hours"]
    expect tab.count(css(".bar .is-working")) == 0
    expect tab.is_visible("It's too soon to tell")
    expect tab.has_text(css(".verdict"), "Prairie or Summit could come out best")
  })
}

test "the verdict follows a neighbor's report" with test_tabs {
  play(() => {
    town = tested_town()
    tab = teacher_in(town).open_tab("/compare")
    expect tab.is_visible("No carrier beats Summit")
    report(joined("ed"), square_at(town.field, :outdoors, town.summit), :worked)
    expect becomes_true(5s, () => tab.is_visible("Summit suits your week best"))
    expect tab.texts(css(".range")) == ["2.5 to 17 hours", "25 to 32 hours"]
  })
}

test "two neighbors get different answers from the same grid" with test_tabs {
  play(() => {
    town = tested_town()
    (_, ed) = (teacher_in(town), joined("ed"))
    _ = ed.send(entering(ed, [PlaceHours { place_id: town.library, indoors: 1 }]))
    tab = ed.open_tab("/compare")
    expect tab.is_visible("No carrier beats Prairie")
    expect tab.texts(css(".range")) == ["0 hours", "0 to 1 hours"]
  })
}

test "a lack of tests doesn't move a carrier up the chart" with test_tabs {
  play(() => {
    (town, ed) = (tested_town(), joined("ed"))
    _ = ed.send(entering(ed, [
      PlaceHours { place_id: town.field, outdoors: 20 },
      PlaceHours { place_id: town.school, indoors: 3 },
    ]))
    expect ed.open_tab("/compare").texts(css(".range")) == ["3 hours", "0 to 20 hours"]
  })
}

test "the chart leaves out what's retired, and says so" with test_tabs {
  play(() => {
    town = tested_town()
    ann = teacher_in(town)
    set_place_retired(town.admin, town.library, true)
    set_carrier_retired(town.admin, town.summit, true)
    tab = ann.open_tab("/compare")
    expect tab.is_visible("This leaves out 12.5 hours at spots that are no longer listed.")
    expect tab.texts(css(".parts")) == ["25 h failing · 4.5 h untested · 8 h working"]
    expect tab.is_visible("Only one carrier is listed.")

    set_carrier_retired(town.admin, town.prairie, true)
    tab.reload()
    expect tab.is_visible("Your chart will appear once a moderator has listed a carrier.")
  })
}

test "the biggest untested spot is named, until there are none left" with test_tabs {
  play(() => {
    tab = teacher_in(tested_town()).open_tab("/compare")

    // The library's 10 hours indoors are disputed, which isn't the same as untested.
    expect tab.is_visible("At 8 hours a week, it's your biggest untested spot.")
    for (spot, buttons) in [
      ("Field, outdoors", "Test Summit"),
      ("School, outdoors", "Test Prairie, Test Summit"),
      ("School, outdoors", "Test Summit"),
      ("Library, outdoors", "Test Prairie"),
    ] {
      expect tab.texts(css(".next-test h2")) == [spot]
      expect tab.texts(css(".next-test button")).join(", ") == buttons
      tab.click(css(".next-test button:first-child"))
      tab.click("It failed")
      tab.click("Send result")
    }

    expect tab.is_visible("All your spots have been tested")
    expect tab.texts(css(".range")) == ["15 to 25 hours", "32 hours"]
  })
}

test "a resident is told what a test gives away, for as long as a spot is named" with test_tabs {
  warning = "Moderators see where you test, so they may guess that you spend time there. They never see your hours."
  play(() => {
    (town, ann) = (small_town(), joined("ann"))
    _ = ann.send(entering(ann, [PlaceHours { place_id: town.school, indoors: 5 }]))
    tab = ann.open_tab("/compare")
    for carrier in ["Prairie", "Summit"] {
      expect tab.texts(css(".next-test h2")) == ["School, indoors"]
      expect tab.has_text(css(".next-test"), warning)
      tab.click("Test {carrier}")
      tab.click("It worked")
      tab.click("Send result")
    }

    expect tab.texts(css(".next-test h2")) == ["All your spots have been tested"]
    expect not tab.has_text(css("body"), warning)
  })
}

test "a result from the spot to test looks the same to moderators as one from the grid"
    with test_tabs {
  (address, opener) =
    each(("/", "School indoors on Prairie: untested"), ("/compare", "Test Prairie"))
  play(() => {
    (town, (ann, ann_id)) = (small_town(), invited("ann"))
    _ = ann.send(entering(ann, [PlaceHours { place_id: town.school, indoors: 5 }]))
    tab = ann.open_tab(address)
    tab.click(opener)
    tab.click("It failed")
    tab.click("Send result")
    [listed] = town.admin.send(Server.moderation.reports()) else panic("not just one result")
    expect listed.report.square == square_at(town.school, :indoors, town.prairie)
    expect listed.report.tester_id == ann_id and listed.tester == "ann"
    day = time.Date.parse("2027-03-01") else never
    expect listed.report.call == TestCall { outcome: :failed, day }
  })
}

test "the table under the chart has each spot, longest first, in the chart's order of carriers"
    with test_tabs {
  play(() => {
    tab = teacher_in(tested_town()).open_tab("/compare")
    expect tab.texts(css("thead th")) == ["Spot", "Hours", "Summit", "Prairie"]
    expect tab.texts(css(".stay-name")) == [
      "School, indoors", "Library, indoors", "Field, outdoors", "School, outdoors",
      "Library, outdoors",
    ]
    expect tab.texts(css(".stay-hours")) == ["25", "10", "8", "4.5", "2.5"]
    expect tab.texts(css("tbody tr > :nth-child(3) .word"))
      == ["Working", "Disputed", "Untested", "Untested", "Failing"]
    expect tab.texts(css("tbody tr > :nth-child(4) .word"))
      == ["Failing", "Working", "Working", "Untested", "Untested"]
    tab.click("Library indoors on Summit: disputed")
    expect tab.is_visible("A neighbor: “In the basement”")
  })
}

test "a place that becomes outdoors only loses its indoor spot, even with its form open"
    with test_tabs {
  play(() => {
    town = tested_town()
    tab = teacher_in(town).open_tab("/compare")
    tab.click("School indoors on Summit: working")
    school = PlaceDetails { name: "School" }
    change = Edit.of(school, PlaceDetails { ..school, is_outdoors_only: true })
    _ = town.admin.send(Server.places.update(town.school, change))
    expect becomes_true(5s, () => tab.has_text(css("body"), "That spot is no longer listed."))
    expect not tab.is_visible("Send result")
    expect tab.is_visible("This leaves out 25 hours at spots that are no longer listed.")
    expect tab.texts(css(".range")) == ["0 to 7 hours", "2.5 to 25 hours"]

    tab.visit("/week")
    expect tab.is_visible("Now outdoors only") and tab.value("School indoors") == "25"
  })
}

test "a carrier that's surely beaten isn't named among those that could win" with test_tabs {
  play(() => {
    (town, ed) = (tested_town(), joined("ed"))
    _ = town.admin.send(Server.carriers.add("Ridge"))
    _ = ed.send(entering(ed, [
      PlaceHours { place_id: town.school, indoors: 3 },
      PlaceHours { place_id: town.field, outdoors: 1 },
    ]))
    tab = ed.open_tab("/compare")
    expect tab.texts(css(".chart .name")) == ["Summit", "Prairie", "Ridge"]
    expect tab.texts(css(".range")) == ["0 to 1 hours", "3 hours", "0 to 4 hours"]
    expect tab.is_visible(
      "Summit or Ridge could come out best, depending on the spots that are in doubt."
    )
  })
}
