// One resident's story, through the page: she adds her home, tests it, and picks her carriers.
import calls { Edit, Seen }
import test_tabs { BrowserTab, css }
import time
import server/scenarios { TestClient, anonymous, kill, start, wait }
import ../share/coverage { square_at }
import ../share/test_call { TestCall }
import ./account { signed_in }
import ./carriers
import ./main { play }
import ./own_places { OwnPlace }
import ./people { invited }
import ./reports
import ./week { PlaceHours }
import ./helpers/lists { add_place, set_carrier_retired }
import ./helpers/results { reporting }
import ./helpers/screens { add_by_form, delete_by_form, ranges, rename_by_form, verdict_of }
import ./helpers/small_town { Town, ann_in, tested_town }
import ./helpers/weeks { add_own, entering, own_names, rows_of }

with scenarios

// Scenes begin on March 1.
const yesterday = "2027-02-28"
const tested_ranges = "Prairie 35 hours, Summit 60 to 66 hours"

fn add_home(tab: BrowserTab) {
  tab.click("My week")
  add_by_form(tab, "Home")
  tab.type("Home indoors (Only you)", "60")
  tab.click("Save my week")
}

fn send_result(tab: BrowserTab, outcome: Str, day: Str) {
  tab.click(outcome)
  tab.type("Day of the call", day)
  tab.click("Send result")
}

fn test_home(tab: BrowserTab) {
  tab.click("Test Prairie")
  send_result(tab, "It worked", yesterday)
  tab.click("Test Summit")
  send_result(tab, "It failed", yesterday)
}

// Returns Ann, and her page once she has added her Home and tested it.
fn ann_at_home(town: Town) -> (TestClient, BrowserTab) {
  ann = ann_in(town)
  tab = ann.open_tab("/compare")
  add_home(tab)
  test_home(tab)
  (ann, tab)
}

// Returns the card's heading, and then its buttons.
fn next_test(tab: BrowserTab) -> List<Text> { tab.texts(css(".next-test :is(h2, button)")) }

const no_spot: List<Text> = ["All your spots have been tested"]

test "Ann's Home puts the verdict in doubt, and her tests there reverse it" with test_tabs {
  set_time_limit(2m)
  play(() => {
    tab = ann_in(tested_town()).open_tab("/compare")
    expect ranges(tab) == "Summit 0 to 6 hours, Prairie 35 hours"
    expect verdict_of(tab)[0] == "Summit suits your week best"

    add_home(tab)
    expect tab.has_text(css("figcaption"), "Out of the 101 hours")
    expect ranges(tab) == "Summit 0 to 66 hours, Prairie 35 to 95 hours"
    expect verdict_of(tab)[0] == "It's too soon to tell"
    expect next_test(tab) == ["Home, indoors Only you", "Test Prairie", "Test Summit"]
    expect not tab.has_text(css("main"), "Moderators")

    test_home(tab)
    expect ranges(tab) == tested_ranges and next_test(tab) == no_spot
    expect verdict_of(tab)[0] == "Prairie suits your week best"
  })
}

test "Ann replaces her result at Home only with a later one, and withdraws it" with test_tabs {
  set_time_limit(2m)
  play(() => {
    (_, tab) = ann_at_home(tested_town())
    tab.click("Home indoors (Only you) on Summit: failing")
    send_result(tab, "It worked", "2027-02-22")
    expect tab.is_visible("You've reported a later test here, and only your latest counts.")
    send_result(tab, "It worked", "2027-03-03")
    expect tab.count(css(".field-error")) == 1 and ranges(tab) == tested_ranges
    send_result(tab, "It worked", "2027-03-01")
    expect ranges(tab) == "Summit 0 to 6 hours, Prairie 35 hours"

    tab.click("Home indoors (Only you) on Summit: working")
    tab.click("Withdraw")
    tab.click("Close")
    expect ranges(tab) == "Prairie 35 hours, Summit 0 to 66 hours"
    expect verdict_of(tab)[0] == "It's too soon to tell"
    expect next_test(tab) == ["Home, indoors Only you", "Test Summit"]
  })
}

fn expect_no_basin(tab: BrowserTab) {
  expect verdict_of(tab) == [
    "Of the ticked carriers, Prairie suits your week best",
    "Even its worst case beats every other ticked carrier's best.",
    "Not compared: Basin.",
  ]
  expect ranges(tab) == tested_ranges and next_test(tab) == no_spot
}

test "Ann unticks a new carrier, then the others, and ticks them all again" with test_tabs {
  set_time_limit(2m)
  play(() => {
    town = tested_town()
    (_, tab) = ann_at_home(town)
    basin = town.admin.send(Server.carriers.add("Basin"))
    wait(5s)
    all_ranges = "{tested_ranges}, Basin 0 to 101 hours"
    expect ranges(tab) == all_ranges and verdict_of(tab)[0] == "It's too soon to tell"
    expect next_test(tab) == ["Home, indoors Only you", "Test Basin"]
    tab.click("Basin")
    expect_no_basin(tab)

    expect_no_basin(signed_in("ann").open_tab("/compare"))
    kill()
    start([])
    for is_retired in [true, false] { set_carrier_retired(town.admin, basin, is_retired) }
    tab.reload()
    expect_no_basin(tab)
    bo = signed_in("bo")
    _ = bo.send(entering(bo, [PlaceHours { place_id: town.school, indoors: 1 }]))
    expect bo.open_tab("/compare").texts(css(".chart .name")).size == 3

    tab.click("Summit")
    expect ranges(tab) == "Prairie 35 hours"
    expect verdict_of(tab)[0] == "Tick at least two carriers to compare."
    tab.click("Prairie")
    expect ranges(tab) == "" and next_test(tab).is_empty()
    for name in ["Basin", "Prairie", "Summit"] { tab.click(name) }
    expect ranges(tab) == all_ranges
  })
}

fn screens_of(viewers: [TestClient]) -> List<Text> {
  viewers.flat_map(viewer => {
    tab = viewer.open_tab("/")
    seen = ["/", "/week", "/compare", "/town", "/reports", "/people"].map(address => {
      tab.visit(address)
      tab.screen()
    })

    tab.close()
    seen
  })
}

// Tries to read the place, report there, enter hours there, rename it and delete it.
fn refusals_at(
  town: Town,
  outsider: TestClient,
  place_id: Str,
  rows: List<PlaceHours>,
) -> List<(Int, Text)> {
  square = square_at(place_id, :indoors, town.summit)
  call = TestCall { outcome: :worked, day: time.date(Clock.now()) }
  home = OwnPlace { id: place_id, name: "Home", is_outdoors_only: false }
  [
    outsider.post_call(Server.reports.in_square(square)),
    outsider.post_call(Server.reports.send(square, Seen.of(none), call)),
    outsider.post_call(Server.week.save(Edit.of(rows, [PlaceHours { place_id, indoors: 1 }]))),
    outsider.post_call(Server.own_places.rename(place_id, Edit.of("Home", "Mine"))),
    outsider.post_call(Server.own_places.delete(Seen.of(home))),
  ].map(reply => (Int(reply.status()), Text(reply.body)))
}

test "nobody else is shown anything new, and Ann's Home is refused as if it never existed"
    with test_tabs {
  set_time_limit(5m)
  play(() => {
    town = tested_town()
    ann = ann_in(town)
    others = [anonymous(), signed_in("bo"), invited("mo", :moderator).0, copy town.admin]
    before = screens_of(others)
    tab = ann.open_tab("/compare")
    add_home(tab)
    test_home(tab)
    tab.click("Summit")
    expect screens_of(others) == before

    home = copy ann.send(Server.own_places.list())[0].id
    blank_week = rows_of(town.admin)
    for i, outsider in others {
      refusals = refusals_at(town, outsider, home, blank_week)
      expect refusals == refusals_at(town, outsider, "nowhere", blank_week)
      expect refusals.all(((status, _)) => status == if i == 0 { 401 } else { 404 })
    }

    tab.click("Summit")
    expect ranges(tab) == tested_ranges and own_names(ann) == ["Home"]
  })
}

test "Ann's names are hers alone, her week stops at 168, and her places at 10" with test_tabs {
  set_time_limit(2m)
  play(() => {
    town = tested_town()
    (ann, tab) = ann_at_home(town)
    for name in ["ho me", "\u{200B}"] { expect add_own(ann, name) fails e and e.kind is :invalid }
    tab.click("My week")
    add_by_form(tab, "School")
    _ = add_own(signed_in("bo"), "Home")
    _ = add_place(town.admin, "Home")
    wait(5s)
    tab.type("Home outdoors (Only you)", "67.01")
    tab.click("Save my week")
    expect tab.is_visible("That comes to 168.01 hours, and a week has only 168.")
    tab.type("Home outdoors (Only you)", "67")
    tab.click("Save my week")
    expect tab.has_text(css("figcaption"), "Out of the 168 hours")

    tab.click("My week")
    tab.type("Library indoors", "5")
    add_by_form(tab, "North pasture", is_outdoors_only: true)
    expect tab.value("Library indoors") == "5"
    expect tab.count(css("input[aria-label^='North pasture']")) == 1

    for number in 4..=10 { add_by_form(tab, "Field {number}") }
    expect own_names(ann).size == 10 and tab.is_disabled("Add a place")
    expect tab.is_visible("You can have up to 10 places of your own.")
    expect add_own(ann, "Field 11") fails e and e.kind is :invalid
    expect tab.value("Library indoors") == "5" and tab.is_visible("167 of 168 hours")
  })
}

test "Ann renames her Home and deletes it, and nothing brings it back" with test_tabs {
  set_time_limit(2m)
  play(() => {
    town = tested_town()
    (ann, tab) = ann_at_home(town)
    tab.click("My week")
    rename_by_form(tab, "Home", "Ranch")
    tab.click("Compare")
    expect ranges(tab) == tested_ranges
    tab.click("Ranch indoors (Only you) on Summit: failing")
    tab.click("It worked")
    tab.press("escape")
    expect tab.is_visible("Discard this report?")
    tab.click("Discard")

    place_id = copy ann.send(Server.own_places.list())[0].id
    late_save = entering(ann, [PlaceHours { place_id, indoors: 61 }])
    late_report = reporting(ann, square_at(place_id, :indoors, town.summit), :worked)
    tab.click("My week")
    delete_by_form(tab, "Ranch")
    expect ann.send(late_save) fails e and e.code == "changed_elsewhere"
    expect ann.send(late_report) fails e and e.kind is :not_found
    tab.click("Compare")
    expect tab.is_visible("Out of the 41 hours a week that you spend at the town's places.")
    expect ranges(tab) == "Summit 0 to 6 hours, Prairie 35 hours"
    expect not tab.has_text(css("main"), "leaves out")

    tab.click("My week")
    add_by_form(tab, "Ranch")
    expect ann.send(late_report) fails e and e.kind is :not_found
    expect tab.value("Ranch indoors (Only you)") == ""
    tab.type("Ranch indoors (Only you)", "60")
    tab.click("Save my week")
    expect next_test(tab) == ["Ranch, indoors Only you", "Test Prairie", "Test Summit"]
  })
}
