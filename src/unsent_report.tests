// A report that's begun isn't lost without a question.
import test_tabs { BrowserTab, css }
import server/scenarios { wait }
import ./account { joined }
import ./main { play }
import ./moderation
import ./small_town { Town, entering, small_town }
import ./week { PlaceHours }

with scenarios

const question = "Discard this report?"

// Each of these opens the same square.
table Opener   | address: Str | label: Str {
  grid         | "/"          | "School indoors on Prairie: untested"
  next_test    | "/compare"   | "Test Prairie"
  spot_by_spot | "/compare"   | "School indoors on Prairie: untested"
}

fn anns_open_sheet(town: Town, opener: Opener) -> BrowserTab {
  ann = joined("ann")
  _ = ann.send(entering(ann, [PlaceHours { place_id: town.school, indoors: 5 }]))
  tab = ann.open_tab("/account")  // so that Back has somewhere to go
  tab.click(css("nav a[href='{opener.address}']"))
  tab.click(opener.label)
  tab
}

fn begin_report(tab: BrowserTab) {
  tab.click("It failed")
  tab.type("Note (optional)", "By the buses")
}

fn has_report(tab: BrowserTab) -> Bool {
  tab.is_checked("It failed") and tab.value("Note (optional)") == "By the buses"
}

test "Ann is asked, stays, is asked again, and discards her report" with test_tabs {
  opener = each(Opener.all)
  play(() => {
    town = small_town()
    tab = anns_open_sheet(town, opener)
    begin_report(tab)
    tab.press("escape")
    expect tab.is_visible(question)
    tab.click("Keep it")
    expect has_report(tab)

    tab.click("Close")
    expect tab.is_visible(question)
    tab.click("Discard")
    wait(1m)
    expect not tab.is_visible("Send result") and tab.address() == opener.address
    expect town.admin.send(Server.moderation.reports()).is_empty()

    tab.click(opener.label)
    expect not tab.is_checked("It failed") and tab.value("Note (optional)") == ""
    tab.press("escape")
    expect not tab.is_visible(question) and not tab.is_visible("Send result")
    expect tab.browser_messages().is_empty()
  })
}
