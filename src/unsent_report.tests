// A report that's begun isn't lost without a question.
import test_tabs { BrowserTab, css }
import server/scenarios { wait }
import ../share/coverage { square_at }
import ./account { joined, signed_in }
import ./main { play }
import ./moderation
import ./week { PlaceHours }
import ./helpers/lists { set_place_retired }
import ./helpers/results { report }
import ./helpers/small_town { Town, small_town }
import ./helpers/weeks { entering }

with scenarios

const question = "Discard this report?"

// Each of these opens the same square.
table Opener   | address: Str | label: Str {
  grid         | "/"          | "School indoors on Prairie: untested"
  next_test    | "/compare"   | "Test Prairie"
  spot_by_spot | "/compare"   | "School indoors on Prairie: untested"
}

fn anns_open_sheet(town: Town, opener: Opener) -> BrowserTab {
  ann = joined("ann")
  _ = ann.send(entering(ann, [PlaceHours { place_id: town.school, indoors: 5 }]))
  tab = ann.open_tab("/account")  // so that Back has somewhere to go
  tab.click(css("nav a[href='{opener.address}']"))
  tab.click(opener.label)
  tab
}

fn begin_report(tab: BrowserTab) {
  tab.click("It failed")
  tab.type("Note (optional)", "By the buses")
}

fn has_report(tab: BrowserTab) -> Bool {
  tab.is_checked("It failed") and tab.value("Note (optional)") == "By the buses"
}

test "Ann is asked, stays, is asked again, and discards her report" with test_tabs {
  opener = each(Opener.all)
  play(() => {
    town = small_town()
    tab = anns_open_sheet(town, opener)
    begin_report(tab)
    tab.press("escape")
    expect tab.is_visible(question)
    tab.click("Keep it")
    expect has_report(tab)

    tab.click("Close")
    expect tab.is_visible(question)
    tab.click("Discard")
    wait(1m)
    expect not tab.is_visible("Send result") and tab.address() == opener.address
    expect town.admin.send(Server.moderation.reports()).is_empty()

    tab.click(opener.label)
    expect not tab.is_checked("It failed") and tab.value("Note (optional)") == ""
    tab.press("escape")
    expect not tab.is_visible(question) and not tab.is_visible("Send result")
    expect tab.browser_messages().is_empty()
  })
}

type Exit = escape | close_button | click_outside | swipe | back

fn leave_by(tab: BrowserTab, exit: Exit) {
  match exit {
    :escape => tab.press("escape")
    :close_button => tab.click("Close")
    :click_outside => {
      tab.point_at(css(".square-sheet"), -100.0, 300.0)
      tab.pointer_down()
      tab.pointer_up()
    }
    :swipe => {
      tab.finger_down(css(".square-sheet h2"), 5.0, 5.0)
      tab.finger_move(css(".square-sheet h2"), 400.0, 5.0)
      tab.finger_up()
    }
    :back => tab.back()
  }

  wait(1s)
}

fn fields_of(tab: BrowserTab) -> (Bool, Text, Text) {
  (tab.is_checked("It failed"), tab.value("Day of the call"), tab.value("Note (optional)"))
}

// Back is asked about in the browser's own pop-up, to which a test's tab says no.
fn check_can_stay(tab: BrowserTab, exit: Exit) {
  (typed, pop_ups) = (fields_of(tab), tab.browser_messages().size)
  leave_by(tab, exit)
  if exit is :back {
    expect tab.browser_messages()[pop_ups..].any(message => message.contains(question))
  } else {
    expect tab.is_visible(question)
    tab.click("Keep it")
  }

  expect fields_of(tab) == typed
}

test "every way out asks, once any field has been changed" with test_tabs {
  set_time_limit(2m)
  (opener, field) = (each(Opener.grid, Opener.next_test), each("outcome", "day", "note"))
  play(() => {
    tab = anns_open_sheet(small_town(), opener)
    match field {
      "outcome" => tab.click("It failed")
      "day" => tab.type("Day of the call", "2027-02-20")
      else => tab.type("Note (optional)", "By the buses")
    }

    for exit in Exit.all { check_can_stay(tab, exit) }
    tab.reload()
    expect tab.browser_messages().any(message => message.contains("Leave site?"))
  })
}

test "every way out closes an untouched form at once" with test_tabs {
  set_time_limit(2m)
  (opener, exit) = (each(Opener.grid, Opener.next_test), each(Exit.all))
  play(() => {
    tab = anns_open_sheet(small_town(), opener)
    leave_by(tab, exit)
    expect not tab.is_visible("Send result") and not tab.is_visible(question)
    expect tab.browser_messages().is_empty()
  })
}

test "a form is still untouched after midnight has changed its day" with test_tabs {
  set_time_limit(2m)
  play(() => {
    tab = anns_open_sheet(small_town(), :grid)
    tab.hide()
    wait(24h)
    tab.show()
    expect tab.value("Day of the call") == "2027-03-02"
    tab.press("escape")
    expect not tab.is_visible("Send result") and not tab.is_visible(question)
  })
}

test "a report is kept through a dead spot, and closes at once when it's sent" with test_tabs {
  set_time_limit(2m)
  opener = each(Opener.grid, Opener.next_test)
  play(() => {
    town = small_town()
    tab = anns_open_sheet(town, opener)
    tab.set_network(:offline)
    begin_report(tab)
    tab.click("Send result")

    // A dialog ignores Escape for the first 30 seconds of sending.
    tab.press("escape")
    expect has_report(tab)
    for exit in [Exit.close_button, Exit.back] { check_can_stay(tab, exit) }
    wait(2m)
    for exit in Exit.all { check_can_stay(tab, exit) }

    tab.set_network(:ok)
    wait(1m)
    pop_ups = tab.browser_messages().size
    tab.click("Send result")
    expect not tab.is_visible("Send result") and not tab.is_visible(question)
    expect tab.browser_messages().size == pop_ups
    sent = town.admin.send(Server.moderation.reports())
    expect sent.size == 1 and sent[0].report.call.note == "By the buses"
  })
}

test "a report is kept while the screen behind it changes" with test_tabs {
  set_time_limit(2m)
  opener = each(Opener.grid, Opener.next_test)
  play(() => {
    town = small_town()
    (tab, laptop) = (anns_open_sheet(town, opener), signed_in("ann"))
    begin_report(tab)
    report(laptop, square_at(town.school, :indoors, town.prairie), :worked)
    wait(5s)
    tab.click("Withdraw")
    check_can_stay(tab, :escape)

    _ = laptop.send(entering(laptop, []))
    wait(5s)
    expect has_report(tab)
    check_can_stay(tab, :escape)
  })
}

test "a sheet closes in a dead spot, if it's untouched or discarded" with test_tabs {
  (opener, is_begun) = (each(Opener.grid, Opener.next_test), each(false, true))
  play(() => {
    tab = anns_open_sheet(small_town(), opener)
    tab.set_network(each(:offline, :late_request(20s)), optional: true)
    if is_begun { begin_report(tab) }
    tab.click("Close")
    if is_begun { tab.click("Discard") }
    expect not tab.is_visible("Send result")
  })
}

test "the question goes with the sheet if the report gets through meanwhile" with test_tabs {
  opener = each(Opener.grid, Opener.next_test)
  play(() => {
    town = small_town()
    tab = anns_open_sheet(town, opener)
    begin_report(tab)
    tab.set_network(:late_request(5s))
    tab.click("Send result")
    tab.click("Close")
    expect tab.is_visible("It's still being sent, so it may arrive anyway.")
    wait(20s)
    expect not tab.is_visible(question) and not tab.is_visible("Send result")
    expect tab.address() == opener.address
    expect town.admin.send(Server.moderation.reports()).size == 1
  })
}

test "pressing Escape again and again never discards a report" with test_tabs {
  opener = each(Opener.grid, Opener.next_test)
  play(() => {
    tab = anns_open_sheet(small_town(), opener)
    begin_report(tab)
    for _ in 0..7 { tab.press("escape") }
    tab.click("Keep it")
    expect has_report(tab)
    check_can_stay(tab, :click_outside)
  })
}

test "a report that's back after a reload is still asked about" with test_tabs {
  play(() => {
    tab = anns_open_sheet(small_town(), :grid)
    begin_report(tab)
    tab.reload()
    expect has_report(tab)
    check_can_stay(tab, :escape)
  })
}

test "if its place is retired, a report's tester is told why it has gone" with test_tabs {
  opener = each(Opener.grid, Opener.next_test)
  play(() => {
    town = small_town()
    tab = anns_open_sheet(town, opener)
    begin_report(tab)
    set_place_retired(town.admin, town.school, true)
    wait(5s)
    expect tab.has_text(css("body"), "That spot is no longer listed.")
    expect tab.has_text(css("body"), "By the buses")
  })
}
