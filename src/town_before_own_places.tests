// test/town_before_own_places/ was saved by the last release that had no ticks, and no places of
// one's own. Ann has 35 hours at School indoors, where Prairie is failing and Summit is working,
// and 6 at Library indoors, where Prairie is working and Summit is disputed.
import test_tabs { css }
import server/scenarios
import ./account { with_new_password }
import ./main { play_in_saved_town }
import ./moderation

with scenarios

const saved_town = embed "../test/town_before_own_places/"

test "the town opens whole, and Ann's chart is as it was" with test_tabs {
  play_in_saved_town(saved_town, () => {
    expect with_new_password("admin").send(Server.moderation.reports()).size == 5
    tab = with_new_password("ann").open_tab("/compare")
    expect tab.texts(css(".chart .name")) == ["Summit", "Prairie"]
    expect tab.texts(css(".range")) == ["0 to 6 hours", "35 hours"]
    expect tab.is_visible("Out of the 41 hours a week that you spend at the town's places.")
    expect tab.is_visible("Summit suits your week best")
    expect tab.is_checked("Prairie") and tab.is_checked("Summit")

    tab.click("My week")
    expect tab.value("School indoors") == "35" and tab.value("Library indoors") == "6"
    expect tab.count(css(".own-name")) == 0
  })
}
