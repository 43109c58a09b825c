import calls { Edit }
import tasks
import test_tabs { css }
import server/scenarios { TestClient, anonymous, kill, start, wait }
import ./account { joined, signed_in }
import ./carriers
import ./grid
import ./main { play }
import ./outlook
import ./week { PlaceHours }
import ./helpers/lists { set_carrier_retired }
import ./helpers/screens { ranges, verdict_of }
import ./helpers/small_town { ann_in, tested_town }
import ./helpers/weeks { entering }

with scenarios

fn unticked_by(resident: TestClient) -> List<Text> {
  resident.send(Server.outlook.mine()).ticks.filter(it => not it.is_ticked).map(it => it.name)
}

test "a choice is its owner's, and outlasts a save, a restart and changes to the carrier" {
  play(() => {
    town = tested_town()
    (ann, grid_before) = (ann_in(town), anonymous().send(Server.grid.current()))
    for _ in 0..2 { ann.send(Server.ticks.set(town.summit, false)) }
    expect ann.send(Server.grid.current()) == grid_before
    _ = ann.send(entering(ann, [PlaceHours { place_id: town.field, outdoors: 1 }]))
    _ = town.admin.send(Server.carriers.rename(town.summit, Edit.of("Summit", "Peak")))
    set_carrier_retired(town.admin, town.summit, true)
    expect unticked_by(ann).is_empty()

    set_carrier_retired(town.admin, town.summit, false)
    _ = town.admin.send(Server.carriers.add("Basin"))
    kill()
    start([])
    expect unticked_by(signed_in("ann")) == ["Peak"] and unticked_by(signed_in("bo")).is_empty()
    ann.send(Server.ticks.set(town.summit, true))
    expect unticked_by(ann).is_empty()
  })
}

test "a tick is refused from a visitor, or for a carrier that was never listed" {
  play(() => {
    town = tested_town()
    expect anonymous().send(Server.ticks.set(town.summit, false)) fails e and e.kind is :signed_out
    expect joined("ann").send(Server.ticks.set("nobody", false)) fails e and e.kind is :not_found
  })
}

test "ticks and a week that are saved at the same time are all kept" {
  play(() => {
    (town, ann) = (tested_town(), joined("ann"))
    saving = entering(ann, [PlaceHours { place_id: town.field, outdoors: 2 }])
    _ = tasks.map_index(3, i => match i {
      0 => ann.post_call(Server.ticks.set(town.summit, false))
      1 => ann.post_call(saving)
      else => ann.post_call(Server.ticks.set(town.prairie, false))
    })

    expect unticked_by(ann) == ["Prairie", "Summit"]
    expect ann.send(Server.outlook.mine()).counted == 2
  })
}

// ## Through the page

test "unticked carriers leave every part of Compare, and are named in order" with test_tabs {
  play(() => {
    town = tested_town()
    for name in ["Northland", "basin"] { _ = town.admin.send(Server.carriers.add(name)) }
    tab = ann_in(town).open_tab("/compare")
    expect tab.texts(css(".ticks label")) == ["basin", "Northland", "Prairie", "Summit"]
    tab.click("Northland")
    expect tab.texts(css(".next-test button")) == ["Test basin"]
    expect verdict_of(tab) == [
      "It's too soon to tell",
      "Summit or basin could come out best of the ticked carriers, depending on the spots that are in doubt.",
      "Not compared: Northland.",
    ]

    tab.click("basin")
    expect ranges(tab) == "Summit 0 to 6 hours, Prairie 35 hours"
    expect tab.texts(css("thead th")) == ["Spot", "Hours", "Summit", "Prairie"]
    expect tab.is_visible("Every ticked carrier has a result wherever you spend the week.")
    expect verdict_of(tab) == [
      "Of the ticked carriers, Summit suits your week best",
      "Even its worst case beats every other ticked carrier's best.",
      "Not compared: basin, Northland.",
    ]
  })
}

test "a carrier that's unbeaten isn't said to be so against one that's unticked" with test_tabs {
  play(() => {
    (town, ed) = (tested_town(), joined("ed"))
    _ = ed.send(entering(ed, [PlaceHours { place_id: town.library, indoors: 1 }]))
    ed.send(Server.ticks.set(town.admin.send(Server.carriers.add("Basin")), false))
    expect verdict_of(ed.open_tab("/compare")) == [
      "No ticked carrier beats Prairie",
      "However the doubtful spots turn out, the best that another ticked carrier could do is tie.",
      "Not compared: Basin.",
    ]
  })
}

test "one ticked carrier has a bar and a spot to test, and none has neither" with test_tabs {
  play(() => {
    (town, ed) = (tested_town(), joined("ed"))
    _ = ed.send(entering(ed, [PlaceHours { place_id: town.field, outdoors: 8 }]))
    tab = ed.open_tab("/compare")
    tab.click("Prairie")
    expect verdict_of(tab) == ["Tick at least two carriers to compare.", "Not compared: Prairie."]
    expect ranges(tab) == "Summit 0 to 8 hours" and tab.is_visible("Field, outdoors")

    tab.click("Summit")
    expect verdict_of(tab)
      == ["Tick at least two carriers to compare.", "Not compared: Prairie, Summit."]
    expect tab.count(css(".chart, .next-test, table")) == 0
    expect not tab.has_text(css("main"), "tested") and not tab.has_text(css("main"), "moderator")

    // Summit is no longer left out by Ed's choice.
    tab.click("Prairie")
    set_carrier_retired(town.admin, town.summit, true)
    wait(5s)
    expect verdict_of(tab) == ["There's nothing to compare yet", "Only one carrier is listed."]
  })
}

test "a tick shows at once, and goes back if it can't be saved" with test_tabs {
  play(() => {
    tab = ann_in(tested_town()).open_tab("/compare")
    tab.set_network(:offline)
    tab.click("Summit")
    expect not tab.is_checked("Summit")
    wait(1m)
    expect tab.is_checked("Summit") and tab.is_visible("Summit suits your week best")
  })
}
