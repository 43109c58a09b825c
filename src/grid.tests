import test_tabs { css, open_tab }
import server/scenarios { becomes_true, wait }
import ../share/coverage { square_at }
import ./account { joined, signed_in }
import ./carriers
import ./main { play }
import ./helpers/lists { add_place, set_carrier_retired, set_place_retired }
import ./helpers/results { report }
import ./helpers/small_town { tested_town }

with scenarios

test "a new server's grid says what's missing, and shows a moderator where to go" with test_tabs {
  play(() => {
    tab = open_tab("/")
    expect tab.is_visible("The grid will appear once a moderator has listed a place and a carrier.")
    expect not tab.is_visible("Set up the town")
    expect signed_in("admin").open_tab("/").is_visible("Set up the town")
  })
}

test "a visitor sees each square's status and counts, and their totals" with test_tabs {
  play(() => {
    (_, tab) = (tested_town(), open_tab("/"))
    expect tab.texts(css("thead th")) == ["Place", "Spot", "Prairie", "Summit"]
    expect tab.texts(css(".place-name")) == ["Field", "Library", "School"]
    expect tab.texts(css(".setting")) == ["Outdoors", "Indoors", "Outdoors", "Indoors", "Outdoors"]
    expect tab.texts(css("tbody tr > :nth-child(3) .word"))
      == ["Working", "Working", "Untested", "Failing", "Untested"]
    expect tab.texts(css("tbody tr > :nth-child(4) .word"))
      == ["Untested", "Disputed", "Failing", "Working", "Untested"]
    expect tab.texts(css(".tile.is-working small")) == ["1 tester", "1 tester", "2 testers"]
    expect tab.texts(css(".tile.is-failing small")) == ["1 tester", "2 testers"]
    expect tab.texts(css(".tile.is-disputed small")) == ["2 yes, 1 no"]
    expect tab.texts(css(".total")) == ["3", "2", "1", "4"]
  })
}

test "the grid can be searched, and follows a neighbor's report" with test_tabs {
  play(() => {
    (town, tab) = (tested_town(), open_tab("/"))
    tab.type(css("input[type=search]"), "fie")
    expect becomes_true(2s, () => tab.texts(css(".word")) == ["Working", "Untested"])
    report(joined("ann"), square_at(town.field, :outdoors, town.summit), :failed)
    expect becomes_true(5s, () => tab.texts(css(".word")) == ["Working", "Failing"])
  })
}

test "what's retired leaves the grid, and comes back with its results" with test_tabs {
  play(() => {
    town = tested_town()
    whole_grid = town.admin.send(Server.grid.current())
    set_place_retired(town.admin, town.library, true)
    set_carrier_retired(town.admin, town.summit, true)
    expect open_tab("/").texts(css(".word")) == ["Working", "Failing", "Untested"]
    set_place_retired(town.admin, town.library, false)
    set_carrier_retired(town.admin, town.summit, false)
    expect town.admin.send(Server.grid.current()) == whole_grid
  })
}

test "an open grid takes in a new carrier, and more places than fit on a page" with test_tabs {
  play(() => {
    (town, tab) = (tested_town(), open_tab("/"))
    for number in 10..34 { _ = add_place(town.admin, "Farm {number}") }
    _ = town.admin.send(Server.carriers.add("Ridge"))

    // There are now 53 spots and three carriers, and six of their squares have been tested.
    expect becomes_true(5s, () => tab.texts(css(".total")) == ["3", "2", "1", "153"])
    expect tab.texts(css("thead th")) == ["Place", "Spot", "Prairie", "Ridge", "Summit"]
    wait(1s)
    tab.click("Next page")
    expect tab.texts(css(".place-name")) == ["Library", "School"]
    expect tab.is_visible("School indoors on Summit: working")
  })
}

test "a grid of ten rows to a page keeps its page buttons when a place is retired" with test_tabs {
  play(() => {
    town = tested_town()
    for number in 10..33 { _ = add_place(town.admin, "Farm {number}") }
    tab = open_tab("/")
    tab.type("Rows per page", "10")
    set_place_retired(town.admin, town.field, true)
    wait(5s)
    expect tab.count(css(".place-name")) == 10 and tab.is_visible("Next page")
  })
}
