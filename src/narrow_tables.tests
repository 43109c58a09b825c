// How the grid and the table under the chart are laid out, which takes a real browser.
import test_tabs { BrowserTab, css }
import server/scenarios { TestClient }
import ./account { joined }
import ./carriers
import ./main { play }
import ./small_town { entering, tested_town }
import ./week { PlaceHours }

with scenarios

// Ann has hours at three spots of `tested_town`, which has these carriers beside its own two.
fn ann_with_carriers(names: [Str]) -> TestClient {
  (town, ann) = (tested_town(), joined("ann"))
  for name in names { _ = town.admin.send(Server.carriers.add(name)) }
  _ = ann.send(entering(ann, [
    PlaceHours { place_id: town.field, outdoors: 8 },
    PlaceHours { place_id: town.school, indoors: 25, outdoors: 4.5 },
  ]))
  ann
}

const four_more: [Str] = ["Basin Wireless", "Consumer Cellular", "Northland", "Ridgeline"]

test "with six carriers on a phone, Northland takes no more lines than Summit" with test_tabs {
  address = each("/", "/compare")
  play(() => {
    tab = ann_with_carriers(four_more).open_tab(address)
    tab.resize(390, 844)
    northland = tab.bounding_boxes(css(".squares :not(:has(*))", text: "Northland"))[0]
    summit = tab.bounding_boxes(css(".squares :not(:has(*))", text: "Summit"))[0]
    expect northland.height == summit.height
  })
}

test "on a phone, the search box is clear of the totals" with test_tabs {
  play(() => {
    tab = ann_with_carriers(four_more).open_tab("/")
    tab.resize(390, 844)
    totals = tab.bounding_box(css(".stats"))
    expect tab.bounding_box(css("input[type=search]")).y - (totals.y + totals.height) >= 12.0
  })
}
