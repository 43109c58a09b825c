// Reporting a test call through the page.
import test_tabs { css, open_blank_tab, open_tab }
import server/scenarios { becomes_true, wait }
import ./account { joined, sign_in_by_form }
import ./main { play }
import ./helpers/lists { set_place_retired }
import ./helpers/small_town { small_town, tested_town }

with scenarios

test "a visitor picks a square, signs in, and reports a call there" with test_tabs {
  play(() => {
    (_, tab) = (small_town(), open_tab("/"))
    tab.click("School outdoors on Prairie: untested")
    _ = joined("ann")
    sign_in_by_form(tab, "ann", "a-password")
    expect tab.is_visible("Outdoors, on Prairie") and tab.value("Day of the call") == "2027-03-01"
    tab.click("It failed")
    tab.click("Send result")
    expect tab.address() == "/" and tab.is_visible("School outdoors on Prairie: failing")
    expect tab.texts(css(".total")) == ["0", "1", "0", "9"]
  })
}

test "a tester replaces their result, is told of a mistake, and withdraws it" with test_tabs {
  play(() => {
    (_, tab) = (small_town(), joined("ann").open_tab("/"))
    tab.click("Library indoors on Summit: untested")
    tab.click("It failed")
    tab.type("Day of the call", "2027-02-20")
    tab.click("Send result")

    tab.click("Library indoors on Summit: failing")
    tab.click("It worked")
    tab.type("Note (optional)", "Upstairs")
    tab.type("Day of the call", "2027-02-19")
    tab.click("Send result")
    expect tab.is_visible("You've reported a later test here, and only your latest counts.")
    tab.type("Day of the call", "2027-02-21")
    tab.click("Send result")

    tab.click("Library indoors on Summit: working")
    expect tab.texts(css(".call")) == ["Worked on Feb 21, 2027"]
      and tab.is_visible("You: “Upstairs”")
    tab.click("Withdraw")
    tab.click("Close")
    expect tab.is_visible("Library indoors on Summit: untested")
  })
}

test "a square lists its neighbors' calls, newest first and without names" with test_tabs {
  play(() => {
    (_, tab) = (tested_town(), joined("ann").open_tab("/"))
    tab.click("Library indoors on Summit: disputed")
    expect tab.has_text(css(".summary"), "Testers disagree")
    expect tab.texts(css(".call"))
      == ["Failed on Feb 25, 2027", "Worked on Feb 20, 2027", "Worked on Jan 10, 2027"]
    expect tab.texts(css(".call + small"))
      == ["A neighbor: “In the basement”", "A neighbor: “By the window”", "A neighbor"]
  })
}

test "a report gets through a weak signal, and counts once" with test_tabs {
  play(() => {
    (_, tab) = (small_town(), joined("ann").open_tab("/"))
    tab.click("Field outdoors on Summit: untested")
    tab.click("It worked")
    tab.set_network(each(:lost_request(1), :lost_reply(1), :repeat(5s)))
    tab.click("Send result")
    wait(45s)
    tab.set_network(:ok)
    tab.click("Field outdoors on Summit: working")
    expect tab.texts(css(".call")) == ["Worked on Mar 1, 2027"]
  })
}

test "a tester is told if the place is retired while their form is open" with test_tabs {
  play(() => {
    (town, tab) = (small_town(), joined("ann").open_tab("/"))
    tab.click("Field outdoors on Summit: untested")
    set_place_retired(town.admin, town.field, true)
    expect becomes_true(5s, () => tab.is_visible("That spot is no longer listed."))
  })
}

test "a form that was opened yesterday takes today's call" with test_tabs {
  set_time_limit(2m)
  play(() => {
    (_, tab) = (small_town(), joined("ann").open_tab("/"))
    tab.click("Field outdoors on Summit: untested")
    tab.hide()
    wait(24h)
    tab.show()
    tab.click("It failed")
    tab.type("Day of the call", "2027-03-02")
    tab.click("Send result")
    expect tab.is_visible("Thank you. Your result is on the grid.")
    tab.click("Field outdoors on Summit: failing")
    expect tab.texts(css(".call")) == ["Failed on Mar 2, 2027"]
  })
}

// A report that has been begun, and perhaps couldn't be sent, is about a call that's already made.
test "the form's day follows the tester's calendar, until they begin a report" with test_tabs {
  set_time_limit(2m)
  (zone, until_midnight, first_day, next_day) = each(
    ("Pacific/Honolulu", 1h, "2027-02-28", "2027-03-01"),
    ("Pacific/Auckland", 2h, "2027-03-01", "2027-03-02"),
  )
  (is_begun, is_hidden) = (each(false, true), each(false, true))
  play(() => {
    wait(until_midnight - 5m)
    (_, tab) = (small_town(), open_blank_tab())
    tab.set_time_zone(zone)
    tab.visit("/")
    tab.click("Field outdoors on Summit: untested")
    _ = joined("ann")
    sign_in_by_form(tab, "ann", "a-password")
    expect tab.value("Day of the call") == first_day
    expect tab.attribute("Day of the call", "max") == first_day

    if is_begun { tab.click("It failed") }
    if is_hidden { tab.hide() }
    wait(7m)
    if is_hidden { tab.show() }
    expect tab.attribute("Day of the call", "max") == next_day
    expect tab.value("Day of the call") == if is_begun { first_day } else { next_day }

    tab.click("It failed")
    tab.click("Send result")
    expect tab.is_visible("Field outdoors on Summit: failing")
  })
}
