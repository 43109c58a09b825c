// test/old_town/ was saved by the app when anyone could join, and names could differ by a space or
// be invisible. Bo joined by himself, and has a result and 3 hours indoors at each Feed Store.
import calls { Edit }
import test_tabs { css }
import server/scenarios { kill, start }
import ../share/place { PlaceDetails }
import ./account { with_new_password }
import ./carriers
import ./grid
import ./main { play_in_saved_town }
import ./moderation
import ./outlook
import ./places
import ./helpers/lists { add_place, set_carrier_retired, set_place_retired }

with scenarios

const saved_town = embed "../test/old_town/"

const place_names: List<Text> = ["Feed  Store", "Feed Store", "North\nRidge", "\u{200B}"]
const carrier_names: List<Text> = ["Basin Wireless", "Basin\u{A0}Wireless", "Big\nSky", "\u{200B}"]

test "the old town opens with its lists, and Bo finds his results and his hours" with test_tabs {
  play_in_saved_town(saved_town, () => {
    admin = with_new_password("admin")
    expect admin.send(Server.places.list()).map(it => Text(it.details.name)) == place_names
    expect admin.send(Server.carriers.list()).map(it => Text(it.name)) == carrier_names

    tab = with_new_password("bo").open_tab("/")
    for (tile, call) in [
      (".tile.is-working", "Worked on Jan 8, 2027"),
      (".tile.is-failing", "Failed on Jan 8, 2027"),
    ] {
      tab.click(css(tile))
      expect tab.texts(css(".call")) == [call] and tab.texts(css(".call + small")) == ["You"]
      tab.click("Close")
    }

    tab.click("My week")
    expect tab.is_visible("6 of 168 hours")
  })
}

test "a moderator retires one Feed Store, edits the other, and names the invisible carrier" {
  play_in_saved_town(saved_town, () => {
    (admin, bo) = (with_new_password("admin"), with_new_password("bo"))
    [second, first, ..] = admin.send(Server.places.list()) else never
    set_place_retired(admin, second.id, true)
    details = PlaceDetails { ..first.details, directions: "Mill Road" }
    _ = admin.send(Server.places.update(first.id, Edit.of(first.details, details)))
    invisible = copy admin.send(Server.carriers.list())[3]
    _ = admin.send(Server.carriers.rename(invisible.id, Edit.of("\u{200B}", "Northland")))

    kill()
    start([])
    town = bo.send(Server.grid.current())
    expect town.places[0].details == details and town.carriers[3].name == "Northland"
    chart = bo.send(Server.outlook.mine())
    expect chart.counted == 3 and chart.left_out == 3
    expect admin.send(Server.moderation.reports()).size == 2
  })
}

test "each old name can be retired, restored, kept through an edit, and replaced" {
  at = each(0..4)
  play_in_saved_town(saved_town, () => {
    admin = with_new_password("admin")
    place = copy admin.send(Server.places.list())[at]
    carrier = copy admin.send(Server.carriers.list())[at]
    for is_retired in [true, false] {
      set_place_retired(admin, place.id, is_retired)
      set_carrier_retired(admin, carrier.id, is_retired)
    }

    edited = PlaceDetails { ..place.details, directions: "Mill Road" }
    expect admin.send(Server.places.update(place.id, Edit.of(place.details, edited))) == edited
    renamed = PlaceDetails { ..edited, name: "Depot" }
    expect admin.send(Server.places.update(place.id, Edit.of(edited, renamed))) == renamed
    _ = admin.send(Server.carriers.rename(carrier.id, Edit.of(carrier.name, carrier.name)))
    expect admin.send(Server.carriers.rename(carrier.id, Edit.of(carrier.name, "Mesa"))) == "Mesa"
  })
}

test "old twins don't get a third, whichever of them is retired" {
  at = each(0, 1)
  play_in_saved_town(saved_town, () => {
    admin = with_new_password("admin")
    set_place_retired(admin, admin.send(Server.places.list())[at].id, true)
    set_carrier_retired(admin, admin.send(Server.carriers.list())[at].id, true)
    expect add_place(admin, "FeedStore") fails e and e.message == "That place is already listed."
    expect admin.send(Server.carriers.add("BasinWireless")) fails e
      and e.message == "That carrier is already listed."
  })
}

test "the form edits the directions of a place whose name has a line break" with test_tabs {
  play_in_saved_town(saved_town, () => {
    tab = with_new_password("admin").open_tab("/town")
    tab.click(css("[aria-label^='Edit North']"))
    tab.type("Where it is (optional)", "Mill Road")
    tab.click("Save")
    expect tab.texts(css(".place small")) == ["Mill Road"]
  })
}
