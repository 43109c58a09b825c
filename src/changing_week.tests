// Saving my week when it, or its list of places, has changed while I was typing.
import random
import test_tabs { BrowserTab, css, in_row }
import server/scenarios { TestClient, wait }
import ./account { joined, signed_in }
import ./main { play }
import ./week { PlaceHours }
import ./helpers/lists { add_place, set_place_retired }
import ./helpers/small_town { ann_in, small_town, tested_town }
import ./helpers/weeks { add_own, delete_own, enter_at, rename_own, saved_week }

with scenarios

fn save_with_nothing_to_choose(tab: BrowserTab) {
  for _ in 0..2 {
    tab.click("Save my week")
    if tab.address() == "/compare" { return }
    expect not tab.is_visible("Keep mine")
  }

  expect tab.address() == "/compare"
}

test "hours at a place that appears while I'm typing are saved, with nothing to choose"
    with test_tabs {
  is_own = each(true, false)
  play(() => {
    town = small_town()
    ann = ann_in(town)
    tab = ann.open_tab("/week")
    tab.type("Library indoors", "9")
    _ = if is_own { add_own(ann, "Home") } else { add_place(town.admin, "Grange") }
    wait(5s)
    if is_own {
      tab.type("Home indoors (Only you)", "80")
    } else {
      tab.type("Grange outdoors", "5")
    }

    save_with_nothing_to_choose(tab)
    new_line = if is_own { "Home indoors 80" } else { "Grange outdoors 5" }
    expect saved_week(ann) == [new_line, "Library indoors 9", "School indoors 35"]
  })
}

test "if my other device saves hours at that new place too, I'm shown them and choose"
    with test_tabs {
  ((choice, kept), delay) = (each(("Keep mine", 80), ("Use theirs", 70)), each(0s, 5s))
  play(() => {
    ann = ann_in(small_town())
    tab = ann.open_tab("/week")
    tab.type("Library indoors", "9")
    home = add_own(ann, "Home")
    wait(5s)
    tab.type("Home indoors (Only you)", "80")
    enter_at(ann, PlaceHours { place_id: home, indoors: 70 })
    wait(delay)
    for _ in 0..2 {
      tab.click("Save my week")
      expect tab.has_text(css("li", showing: "Home"), "“70”")
      expect saved_week(ann) == ["Home indoors 70", "Library indoors 6", "School indoors 35"]
    }

    tab.click(choice)
    tab.click("Save my week")
    expect saved_week(ann) == ["Home indoors {kept}", "Library indoors 9", "School indoors 35"]
  })
}

test "hours that I typed at a place that's then retired are saved, and left out" with test_tabs {
  delay = each(0s, 5s)
  play(() => {
    town = small_town()
    ann = ann_in(town)
    tab = ann.open_tab("/week")
    tab.type("Field outdoors", "4")
    set_place_retired(town.admin, town.field, true)
    wait(delay)
    save_with_nothing_to_choose(tab)
    expect saved_week(ann) == ["Field outdoors 4", "Library indoors 6", "School indoors 35"]
    expect tab.is_visible("This leaves out 4 hours at spots that are no longer listed.")
  })
}

test "choosing mine over one number doesn't let it overwrite the next" with test_tabs {
  (delay, has_chosen) = (each(0s, 5s), each(true, false))
  play(() => {
    town = small_town()
    ann = ann_in(town)
    tab = ann.open_tab("/week")
    tab.type("School indoors", "30")
    enter_at(ann, PlaceHours { place_id: town.school, indoors: 40 })
    tab.click("Save my week")
    if has_chosen { tab.click("Keep mine") }
    enter_at(ann, PlaceHours { place_id: town.school, indoors: 35 })
    wait(delay)

    // Until the page hears of the 35, it goes on asking about the 40.
    if tab.is_visible("Keep mine") { tab.click("Keep mine") }
    tab.click("Save my week")
    expect tab.has_text(css("li", showing: "School"), "“35”")
    expect saved_week(ann) == ["Library indoors 6", "School indoors 35"]
    tab.click("Keep mine")
    tab.click("Save my week")
    expect saved_week(ann) == ["Library indoors 6", "School indoors 30"]
  })
}

// Returns what's said in the rows, without their buttons.
fn news_in(tab: BrowserTab) -> List<Text> {
  tab.texts(css(".news")).map(it => Text(it.cut_text(" while you were editing.").0))
}

test "each row asks about its own number, and nothing is saved until both are answered"
    with test_tabs {
  play(() => {
    town = tested_town()
    ann = ann_in(town)
    tab = ann.open_tab("/week")
    tab.type("Library indoors", "9")
    tab.type("School indoors", "30")
    enter_at(ann, PlaceHours { place_id: town.library, indoors: 7 })
    enter_at(ann, PlaceHours { place_id: town.school, indoors: 40 })
    tab.click("Save my week")
    expect news_in(tab) == ["Library indoors changed to “7”", "School indoors changed to “40”"]
    expect tab.has_text(css("li", showing: "Library"), "“7”")
    expect tab.has_text(css("li", showing: "School"), "“40”")

    tab.click(in_row("Library", "Keep mine"))
    tab.click("Save my week")
    expect saved_week(ann) == ["Library indoors 7", "School indoors 40"]
    expect news_in(tab) == ["School indoors changed to “40”"]

    tab.click("Use theirs")
    tab.click("Save my week")
    expect saved_week(ann) == ["Library indoors 9", "School indoors 40"]
  })
}

test "I'm told of hours that my other device cleared, and can leave them cleared" with test_tabs {
  play(() => {
    town = tested_town()
    ann = ann_in(town)
    tab = ann.open_tab("/week")
    tab.type("Library indoors", "9")
    tab.type("School indoors", "30")
    enter_at(ann, PlaceHours { place_id: town.school })
    tab.click("Save my week")
    expect tab.has_text(css(".news"), "School indoors was cleared while you were editing.")
    tab.click("Use theirs")
    tab.click("Save my week")
    expect saved_week(ann) == ["Library indoors 9"]
  })
}

test "typing their number answers the question, with neither choice pressed" with test_tabs {
  play(() => {
    town = tested_town()
    ann = ann_in(town)
    tab = ann.open_tab("/week")
    tab.type("School indoors", "30")
    enter_at(ann, PlaceHours { place_id: town.school, indoors: 40 })
    tab.click("Save my week")
    expect tab.is_visible("Keep mine") and tab.is_visible("Use theirs")
    tab.type("School indoors", "40")
    tab.click("Save my week")
    expect tab.address() == "/compare"
    expect saved_week(ann) == ["Library indoors 6", "School indoors 40"]
  })
}

test "a change at the other spot of a place where I've typed is told, with nothing to choose"
    with test_tabs {
  play(() => {
    town = tested_town()
    ann = ann_in(town)
    tab = ann.open_tab("/week")
    tab.type("School indoors", "30")
    enter_at(ann, PlaceHours { place_id: town.school, indoors: 35, outdoors: 2 })
    tab.click("Save my week")
    expect tab.texts(css(".news")) == ["School outdoors changed to “2” while you were editing."]
    expect saved_week(ann) == ["Library indoors 6", "School indoors 35", "School outdoors 2"]
    tab.click("Save my week")
    expect saved_week(ann) == ["Library indoors 6", "School indoors 30", "School outdoors 2"]
  })
}

test "a week whose reply was lost can be sent again, or corrected" with test_tabs {
  hours = each("30", "31")
  play(() => {
    ann = ann_in(small_town())
    tab = ann.open_tab("/week")
    tab.type("School indoors", "30")
    tab.set_network(:lost_reply(1_000))
    tab.click("Save my week")
    wait(3m)
    tab.set_network(:ok)
    tab.type("School indoors", hours)
    save_with_nothing_to_choose(tab)
    expect saved_week(ann)[1] == "School indoors {hours}"
  })
}

test "a retired place's row goes, unless I've typed in it" with test_tabs {
  play(() => {
    town = small_town()
    tab = joined("ann").open_tab("/week")
    tab.type("Field outdoors", "4")
    for id in [copy town.field, copy town.school] { set_place_retired(town.admin, id, true) }
    wait(5s)
    expect tab.texts(css(".place-name")) == ["Field", "Library"]
  })
}

// ## Drawn changes

// A place, and the one field there that this run uses. `mine` is what I've typed. `history` has
// each number that's been saved there, and I'd been shown the one at `shown_at` when I typed or
// chose.
data Site {
  id: Text,
  name: Text,
  is_own: Bool,
  is_indoors: Bool,
  mine: Int? = none,
  history: List<Int> = [0],
  shown_at: Int = 0,
}

fn Site.label(self) -> Text { "{@name} {if @is_indoors { "indoors" } else { "outdoors" }}" }

fn Site.field(self) -> Text {
  if @is_own { "{@label()} (Only you)" } else { @label() }
}

fn Site.theirs(self) -> Int { @history[@history.size - 1] }

fn Site.save_elsewhere(edit self, ann: TestClient, hours: Int) {
  (indoors, outdoors) = if @is_indoors { (F64(hours), 0.0) } else { (0.0, F64(hours)) }
  enter_at(ann, PlaceHours { place_id: @id, indoors, outdoors })
  @history.push(hours)
}

// Answers the question about this place, if there is one.
fn Site.answer(edit self, tab: BrowserTab, keeps_mine: Bool) {
  row = css("li", showing: @name)
  if tab.count(row) == 0 or not tab.has_text(row, "Keep mine") { return }
  expect @mine is not none and @history.size > 1
  words = if @theirs() == 0 { "cleared" } else { "“{@theirs()}”" }
  expect tab.has_text(row, words)
  tab.click(in_row(@name, if keeps_mine { "Keep mine" } else { "Use theirs" }))
  @shown_at = @history.size - 1
  if not keeps_mine { @mine = none }
}

// Presses Save, and answers what's asked. Returns whether the week was saved.
fn press_save(tab: BrowserTab, edit sites: List<Site>, edit rng: random.Rng) -> Bool {
  tab.click("Save my week")
  if tab.address() == "/compare" { return true }
  for edit site in sites { site.answer(tab, keeps_mine: rng.below(2) == 0) }
  expect not tab.is_visible("Keep mine")
  false
}

test "whatever changes while I type, two presses save my week, and overwrite nothing unseen"
    with test_tabs {
  set_time_limit(2m)
  seed = each(1..=24)
  play(() => {
    (admin, ann) = (signed_in("admin"), joined("ann"))
    var rng = random.new(seed), sites: List<Site> = [], added = 0
    tab = ann.open_tab("/week")
    for step in 0..30 {
      (at, hours) = (rng.below(max(sites.size, 1)), rng.below(6))
      match if sites.size < 2 { 0 } else { rng.below(14) } {
        0 | 1 | 2 => {
          added += 1
          (name, is_own) = ("Farm {100 - added}", rng.below(2) == 0 and added <= 10)
          id = if is_own { add_own(ann, name) } else { add_place(admin, name) }
          sites.push(Site { id, name, is_own, is_indoors: rng.below(2) == 0 })
        }
        3 | 4 | 5 => sites[at].save_elsewhere(ann, hours)
        6 | 7 => if not sites[at].is_own {
          set_place_retired(admin, sites[at].id, rng.below(3) > 0)
        } else if rng.below(2) == 0 {
          rename_own(ann, sites[at].id, "Barn {100 - step}")
          sites[at].name = "Barn {100 - step}"
        } else {
          delete_own(ann, sites.remove(at).id)
        }
        8 => if press_save(tab, edit sites, edit rng) { break }
        else => if tab.is_visible(sites[at].field()) {
          // Mine never equal theirs, so that the saved week says whose was kept.
          edit site = sites[at]
          tab.type(site.field(), "{6 + hours}")
          if site.mine is none { site.shown_at = site.history.size - 1 }
          site.mine = 6 + hours
        }
      }

      wait(2s)
      for site in sites {
        if site.mine is some(mine) { expect tab.value(site.field()) == "{mine}" }
      }
    }

    expect tab.address() == "/compare"
      or press_save(tab, edit sites, edit rng)
      or press_save(tab, edit sites, edit rng)
    expect sites.all(it => it.mine is none or it.history[it.shown_at] == it.theirs())
    kept = sites.filter(it => (it.mine else it.theirs()) > 0)
    expect saved_week(ann) == kept.map(it => "{it.label()} {it.mine else it.theirs()}").sorted()
  })
}
