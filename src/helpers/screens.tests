// Filling in My week's dialogs, and reading Compare.
import test_tabs { BrowserTab, css }

pub fn add_by_form(tab: BrowserTab, name: Str, is_outdoors_only: Bool = false) {
  tab.click("Add a place")
  tab.type("Name", name)
  if is_outdoors_only { tab.click("It's outdoors only") }
  tab.click("Add place")
}

pub fn rename_by_form(tab: BrowserTab, old_name: Str, name: Str) {
  tab.click("Rename {old_name}")
  tab.type("Name", name)
  tab.click("Save")
}

pub fn delete_by_form(tab: BrowserTab, name: Str) {
  tab.click("Delete {name}")
  tab.click(css("dialog button", text: "Delete"))
}

// Returns the chart's rows, as in "Summit 0 to 6 hours, Prairie 35 hours".
pub fn ranges(tab: BrowserTab) -> Text {
  (names, spans) = (tab.texts(css(".chart .name")), tab.texts(css(".range")))
  List.filled_by(names.size, i => "{names[i]} {spans[i]}").join(", ")
}

// Returns the lines of the verdict's card, below its title.
pub fn verdict_of(tab: BrowserTab) -> List<Text> { tab.texts(css(".verdict > :not(.eyebrow)")) }
