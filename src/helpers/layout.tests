// Measuring a page as Chromium lays it out.
import test_tabs { BoundingBox, BrowserTab, css }
import server/scenarios { TestClient }

pub fn open_at(person: TestClient, address: Str, width: Int) -> BrowserTab {
  tab = person.open_tab(address)
  tab.resize(width, 844)
  expect fits_window(tab)  // Asking this has the whole test run in Chromium.
  tab
}

fn fits_window(tab: BrowserTab) -> Bool { not tab.overflows_horizontally(css("html")) }

// `tab.texts` gives words that are cut off too, so this goes by the layout.
pub fn can_read(tab: BrowserTab, selector: Str, words: Str) -> Bool {
  target = css(selector, showing: words)
  (box, page) = (tab.bounding_box(target), tab.bounding_box(css("html")))
  fits_window(tab)
    and not tab.overflows_horizontally(target)
    and 0.0 <= box.x <= page.width - box.width
}

// Whatever holds words.
const everything = "html, :is(main, dialog, .toasts, #notices) :is(h1, h2, p, small, strong, li, td, button, form, .form-error)"

// This knows nothing of the screen, so it covers whatever is added to one.
pub fn expect_all_readable(tab: BrowserTab) {
  for width in [320, 390, 640, 770, 1000, 1280] {
    tab.resize(width, 844)
    expect not tab.overflows_horizontally(css(everything))
    for box in tab.bounding_boxes(css(":is(main, dialog) :is(button, input, small)")) {
      expect 0.0 <= box.x <= F64(width) - box.width + 1.0
    }
  }
}

// The box is inside a window of this size, from top to bottom as well.
pub fn is_in_view(box: BoundingBox, width: Int, height: Int) -> Bool {
  0.0 <= box.x <= F64(width) - box.width and 0.0 <= box.y <= F64(height) - box.height
}

// This allows a pixel for rounding.
pub fn is_inside(inner: BoundingBox, outer: BoundingBox) -> Bool {
  outer.x - 1.0 <= inner.x
    and inner.x + inner.width <= outer.x + outer.width + 1.0
    and outer.y - 1.0 <= inner.y
    and inner.y + inner.height <= outer.y + outer.height + 1.0
}

// Returns the boxes of whatever in a table of squares shows just this text.
pub fn labels(tab: BrowserTab, text: Str) -> List<BoundingBox> {
  tab.bounding_boxes(css(".squares :not(:has(*))", text: text))
}

pub fn is_above(label: BoundingBox, square: BoundingBox) -> Bool {
  label.y < square.y and square.x < label.x + label.width / 2.0 < square.x + square.width
}

pub fn is_beside(label: BoundingBox, square: BoundingBox) -> Bool {
  label.x < square.x and square.y < label.y + label.height / 2.0 < square.y + square.height
}
