// The example in README.md, step by step.
import test_tabs { css, open_tab }
import server/scenarios
import ./account { sign_in_by_form }
import ./main { play }
import ./helpers/screens { ranges, verdict_of }

test "README.md's example goes from an empty server to its figures" with scenarios, test_tabs {
  play(() => {
    tab = open_tab("/")
    tab.click("Sign in to your account")
    sign_in_by_form(tab, "admin", "a-password")

    tab.click("Town")
    for name in ["School", "Library"] {
      tab.click("New place")
      tab.type("Name", name)
      tab.click("Add place")
    }

    for name in ["Prairie", "Summit"] {
      tab.type("New carrier", name)
      tab.click("Add carrier")
    }

    tab.click("Coverage")
    for (carrier, outcome) in [("Summit", "It worked"), ("Prairie", "It failed")] {
      tab.click("School indoors on {carrier}: untested")
      tab.click(outcome)
      tab.click("Send result")
    }

    tab.click("My week")
    tab.type("School indoors", "35")
    tab.type("Library indoors", "6")
    tab.click("Save my week")

    expect tab.address() == "/compare"
    expect ranges(tab) == "Summit 0 to 6 hours, Prairie 35 to 41 hours"
    expect verdict_of(tab)[0] == "Summit suits your week best"
    expect tab.texts(css(".next-test h2")) == ["Library, indoors"]
  })
}
