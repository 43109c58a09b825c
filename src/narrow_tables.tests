// How the grid, My week and Compare are laid out, which takes a real browser.
import test_tabs { css }
import server/scenarios { TestClient }
import ../share/coverage { Setting }
import ./account { joined, signed_in }
import ./carriers
import ./main { play }
import ./ticks
import ./week { PlaceHours }
import ./helpers/layout { is_above, is_beside, labels }
import ./helpers/lists { add_place }
import ./helpers/small_town { tested_town }
import ./helpers/weeks { add_own, enter_at, entering }

with scenarios

// Ann has hours at three spots of `tested_town`, which has these carriers beside its own two.
fn ann_with_carriers(names: [Str]) -> TestClient {
  (town, ann) = (tested_town(), joined("ann"))
  for name in names { _ = town.admin.send(Server.carriers.add(name)) }
  _ = ann.send(entering(ann, [
    PlaceHours { place_id: town.field, outdoors: 8 },
    PlaceHours { place_id: town.school, indoors: 25, outdoors: 4.5 },
  ]))
  ann
}

const four_more: [Str] = ["Basin Wireless", "Consumer Cellular", "Northland", "Ridgeline"]

test "with six carriers on a phone, Northland takes no more lines than Summit" with test_tabs {
  address = each("/", "/compare")
  play(() => {
    tab = ann_with_carriers(four_more).open_tab(address)
    tab.resize(390, 844)
    northland = labels(tab, "Northland")[0]
    summit = labels(tab, "Summit")[0]
    expect northland.height == summit.height
  })
}

test "on a phone, the search box is clear of the totals" with test_tabs {
  play(() => {
    tab = ann_with_carriers(four_more).open_tab("/")
    tab.resize(390, 844)
    totals = tab.bounding_box(css(".stats"))
    expect tab.bounding_box(css("input[type=search]")).y - (totals.y + totals.height) >= 12.0
  })
}

// Each of these is one word, so it's broken if it takes more than one line.
const one_word_names: [Str] = [
  "Communications", "Northland", "CONSUMER", "Wireless", "Appalachian", "Ridgeline", "Mint",
  "Metro",
]

test "at any width, words are whole, and each square is in view and in line with its labels"
    with test_tabs {
  set_time_limit(5m)
  address = each("/", "/compare")
  (from, to) = each((0, 0), (0, 1), (1, 3), (1, 5), (0, 8))
  play(() => {
    tab = ann_with_carriers(one_word_names[from..to]).open_tab(address)
    for width in [320, 390, 500, 639, 640, 700, 800, 1024, 1280] {
      tab.resize(width, 844)
      expect not tab.overflows_horizontally(css("html, .squares, .squares tr > *, .tile"))
      for name in ["Prairie", "Summit"] + one_word_names[from..to] {
        names = labels(tab, name)
        expect names.all(label => label.height < 24.0)
        squares = tab.bounding_boxes(css(".tile[aria-label*=' on {name}:']"))
        expect squares.size == if address == "/" { 5 } else { 3 }
        for square in squares {
          expect square.width >= 24.0 and 0.0 <= square.x <= F64(width) - square.width
          expect names.any(label => is_above(label, square) or is_beside(label, square))
        }
      }

      if address != "/" { continue }
      for setting in Setting.all {
        settings = labels(tab, setting.label)
        for square in tab.bounding_boxes(css(".tile[aria-label*=' {setting.name} on ']")) {
          expect settings.any(label => is_above(label, square) or is_beside(label, square))
        }
      }
    }
  })
}

test "on a phone, each of six carriers is named in full, beside a square that opens"
    with test_tabs {
  set_time_limit(2m)
  address = each("/", "/compare")
  play(() => {
    tab = ann_with_carriers(four_more).open_tab(address)
    tab.resize(390, 844)
    for name in ["Prairie", "Summit"] + four_more {
      expect labels(tab, name).map(label => label.height < 24.0) == [true, true, true]
      tab.click(css(".tile[aria-label^='School outdoors on {name}:']"))
      expect tab.is_visible("Outdoors, on {name}")
      tab.click("Close")
    }
  })
}

test "the longest names that are allowed don't push a square out of view" with test_tabs {
  address = each("/", "/compare")
  play(() => {
    ann = ann_with_carriers(["W".repeat(30)])
    place_id = add_place(signed_in("admin"), "W".repeat(60))
    _ = ann.send(entering(ann, [PlaceHours { place_id, outdoors: 100.25 }]))
    tab = ann.open_tab(address)
    for width in [320, 390, 600, 700, 900, 1280] {
      tab.resize(width, 844)
      expect not tab.overflows_horizontally(css(".squares"))
    }
  })
}

// Each of these is one word.
const own_names: [Str] = [
  "Home", "Grandmother's", "Schoolhouse", "Slaughterhouse", "Interstate", "WORKSHOP", "Greenhouses",
  "Headquarters", "Barn", "Campgrounds",
]

fn ann_with_ten_places() -> TestClient {
  ann = ann_with_carriers(four_more)
  for i, name in own_names {
    place_id = add_own(ann, name, is_outdoors_only: i % 3 == 1)
    enter_at(ann, PlaceHours { place_id, outdoors: F64(i) + 0.25 })
  }

  ann
}

test "on a phone, ten places of my own and six carriers fit, with their words whole"
    with test_tabs {
  set_time_limit(2m)
  (address, name_selector) = each(("/week", ".own-name"), ("/compare", ".stay-name strong"))
  play(() => {
    tab = ann_with_ten_places().open_tab(address)
    for width in [320, 390] {
      tab.resize(width, 844)
      expect not tab.overflows_horizontally(css("html, main, main li, .card, .ticks, .squares, td"))
      for name in own_names {
        expect tab.bounding_box(css(name_selector, text: name)).height < 24.0
      }

      expect tab.bounding_boxes(css(".only-you")).all(mark => mark.height < 28.0)
      if address == "/compare" {
        expect tab.bounding_boxes(css(".ticks span")).all(name => name.height < 24.0)
      }

      targets = tab.bounding_boxes(css(".ticks label, .actions button"))
      expect targets.size == (if address == "/week" { 20 } else { 6 })
      expect targets.all(target => target.height >= 32.0 and target.width >= 32.0)
    }
  })
}

test "the longest names don't push My week or Compare sideways" with test_tabs {
  set_time_limit(2m)
  address = each("/week", "/compare")
  play(() => {
    ann = ann_with_carriers(["W".repeat(30)])
    ann.send(Server.ticks.set(signed_in("admin").send(Server.carriers.add("M".repeat(30))), false))
    enter_at(ann, PlaceHours { place_id: add_own(ann, "W".repeat(60)), outdoors: 100.25 })
    tab = ann.open_tab(address)
    for width in [320, 390, 700] {
      tab.resize(width, 844)
      expect not tab.overflows_horizontally(css("html, main, main li, .card, .ticks"))
    }
  })
}
