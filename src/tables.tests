// What the grid and the table under the chart have in common.
import test_tabs { BrowserTab, css }
import server/scenarios { wait }
import ./account { joined, signed_in }
import ./carriers
import ./main { play }
import ./week { PlaceHours }
import ./helpers/lists { add_place, set_place_retired }
import ./helpers/weeks { entering }

with scenarios

fn can_press(tab: BrowserTab, button: Str) -> Bool {
  tab.is_visible(button) and not tab.is_disabled(button)
}

// This leaves the table at its last page.
fn places_on_all_pages(tab: BrowserTab) -> List<Text> {
  while can_press(tab, "Previous page") { tab.click("Previous page") }
  var names = tab.texts(css("tbody strong"))
  while can_press(tab, "Next page") {
    tab.click("Next page")
    names += tab.texts(css("tbody strong"))
  }

  names
}

test "each row of a table can be reached, at any page size, as places are retired" with test_tabs {
  set_time_limit(2m)
  (address, page_size) = (each("/", "/compare"), each("10", "25", "50"))
  play(() => {
    (admin, ann) = (signed_in("admin"), joined("ann"))
    _ = admin.send(Server.carriers.add("Summit"))
    names: List<Text> = List.filled_by(27, i => "Farm {i + 10}")
    ids = names.map(name => add_place(admin, name))
    _ = ann.send(entering(ann, ids.map(place_id => PlaceHours { place_id, outdoors: 1 })))
    tab = ann.open_tab(address)
    tab.type("Rows per page", page_size)
    for left in reverse 24..27 {
      set_place_retired(admin, ids[left], true)
      wait(5s)
      expect places_on_all_pages(tab) == names[..left]
    }
  })
}
