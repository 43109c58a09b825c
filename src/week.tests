import random
import test_tabs
import server/scenarios { anonymous, becomes_true, kill, start, wait }
import ./account { joined, signed_in }
import ./main { play }
import ./helpers/lists { add_place, set_outdoors_only, set_place_retired }
import ./helpers/small_town { small_town }
import ./helpers/weeks { entering, rows_of }

with scenarios

test "a week is its owner's alone, and lasts through a restart" {
  play(() => {
    (town, ann, bo) = (small_town(), joined("ann"), joined("bo"))
    blank = rows_of(ann)
    at_school = PlaceHours { place_id: town.school, indoors: 37.5, outdoors: 2 }
    _ = ann.send(entering(ann, [at_school]))
    kill()
    start([])
    expect rows_of(ann) == [blank[0], blank[1], at_school]
    expect rows_of(bo) == blank and rows_of(town.admin) == blank
    expect rows_of(anonymous()) fails e and e.kind is :signed_out
  })
}

test "a week can have 168 hours and no more, all at real places" {
  play(() => {
    (town, ann) = (small_town(), joined("ann"))
    full = PlaceHours { place_id: town.school, indoors: 100, outdoors: 68 }
    saved = ann.send(entering(ann, [full]))
    expect ann.send(entering(ann, [
      full,
      PlaceHours { place_id: town.field, outdoors: 0.01 },
    ])) fails e and e.message == "That comes to 168.01 hours, and a week has only 168."
    expect ann.send(entering(ann, [PlaceHours { place_id: "moon", outdoors: 1 }])) fails e
      and e.kind is :not_found
    expect rows_of(ann) == saved
  })
}

test "a week that lists a place twice is refused, and not saved without one of its rows" {
  play(() => {
    (town, ann) = (small_town(), joined("ann"))
    blank = rows_of(ann)
    twice = entering(ann, [
      PlaceHours { place_id: town.school, indoors: 100 },
      PlaceHours { place_id: town.school, indoors: 90 },
    ])
    expect ann.send(twice) fails e and e.message == "That lists a place twice."
    expect rows_of(ann) == blank
  })
}

test "a save from a screen that's out of date doesn't overwrite a newer one" {
  play(() => {
    (town, ann) = (small_town(), joined("ann"))
    late_save = entering(ann, [PlaceHours { place_id: town.school, indoors: 1 }])
    saved = ann.send(entering(ann, [PlaceHours { place_id: town.school, indoors: 2 }]))
    expect ann.send(late_save) fails e and e.code == "changed_elsewhere"
    expect rows_of(ann) == saved
  })
}

// ## Through the page

test "a resident enters their hours, sees them add up, and is told of mistakes" with test_tabs {
  play(() => {
    tab = joined("ann").open_tab("/week")
    expect tab.is_visible("You can enter hours here once a moderator has listed the town's places.")
    _ = small_town()
    tab.reload()
    expect tab.is_visible("0 of 168 hours") and not tab.is_visible("Field indoors")
    tab.type("School indoors", "-1")
    tab.click("Save my week")
    expect tab.is_visible("Enter from 0 to 168 hours.")

    tab.type("School indoors", "167")
    tab.type("Field outdoors", "2.25")
    tab.click("Save my week")
    expect tab.is_visible("That comes to 169.25 hours, and a week has only 168.")

    tab.type("School indoors", "40")
    expect tab.is_visible("42.25 of 168 hours")
    tab.click("Save my week")
    tab.visit("/week")
    expect tab.value("School indoors") == "40" and tab.value("Field outdoors") == "2.25"
    expect tab.value("School outdoors") == ""
  })
}

test "what's being typed survives a new place, and a save from another device" with test_tabs {
  play(() => {
    (town, ann) = (small_town(), joined("ann"))
    tab = ann.open_tab("/week")
    tab.type("School indoors", "30")
    _ = add_place(town.admin, "Diner")
    _ = ann.send(entering(ann, [PlaceHours { place_id: town.field, outdoors: 4 }]))
    wait(5s)
    tab.type("Diner indoors", "2")

    // The first press is stopped, to say what the other device has saved.
    tab.click("Save my week")
    expect tab.is_visible("Field outdoors changed to “4” while you were editing.")
    expect not tab.is_visible("Keep mine")
    tab.click("Save my week")
    rows = rows_of(ann)
    expect rows[0].indoors == 2 and rows[1].outdoors == 4 and rows[3].indoors == 30
  })
}

test "hours at a retired place are kept until their owner clears them" with test_tabs {
  play(() => {
    (town, ann) = (small_town(), joined("ann"))
    _ = ann.send(entering(ann, [PlaceHours { place_id: town.school, indoors: 30 }]))
    set_place_retired(town.admin, town.school, true)
    tab = ann.open_tab("/week")
    expect tab.is_visible("No longer listed") and tab.is_visible("30 of 168 hours")
    tab.type("School indoors", each("", "0"))
    tab.click("Save my week")
    expect rows_of(ann).map(row => row.place_id) == [town.field, town.library]
  })
}

test "hours typed indoors can still be cleared once the place is outdoors only" with test_tabs {
  play(() => {
    (town, ann) = (small_town(), joined("ann"))
    tab = ann.open_tab("/week")
    tab.type("School indoors", "100")
    set_outdoors_only(town.admin, town.school, true)
    wait(5s)
    expect tab.is_visible("Now outdoors only") and tab.value("School indoors") == "100"

    tab.type("School indoors", "")
    tab.type("School outdoors", "100")
    tab.click("Save my week")
    expect rows_of(ann)[2] == PlaceHours { place_id: town.school, outdoors: 100 }
  })
}

test "the form's total is that of the fields that show, however the town changes" with test_tabs {
  set_time_limit(2m)
  seed = each(1..=3)
  play(() => {
    (town, ann) = (small_town(), joined("ann"))
    (tab, place_ids) = (ann.open_tab("/week"), [copy town.field, copy town.school])
    labels: [Str] = ["Field indoors", "Field outdoors", "School indoors", "School outdoors"]
    var rng = random.new(seed)
    for _ in 0..40 {
      (place_id, label, hours) = (place_ids[rng.below(2)], labels[rng.below(4)], rng.below(4))
      match rng.below(6) {
        0 | 1 => set_outdoors_only(town.admin, place_id, rng.below(2) == 0)
        2 => set_place_retired(town.admin, place_id, rng.below(2) == 0)
        3 => _ = ann.send(entering(ann, [PlaceHours { place_id, indoors: F64(hours) }]))
        else => if tab.is_visible(label) {
          tab.type(label, if hours == 0 { "" } else { "{hours}" })
        }
      }

      wait(2s)
      shown = labels.filter(it => tab.is_visible(it)).sum(it => tab.value(it).to_int() else 0)
      expect tab.is_visible("{shown} of 168 hours")
    }
  })
}

test "a resident is asked before they leave hours that aren't saved, and only then" with test_tabs {
  play(() => {
    (_, tab) = (small_town(), joined("ann").open_tab("/week"))
    tab.reload()
    tab.type("School indoors", "30")
    tab.click("Save my week")
    tab.click("Edit my hours")
    expect tab.browser_messages().is_empty()

    tab.type("School indoors", "35")
    tab.reload()
    expect tab.browser_messages().any(message => message.contains("Leave site?"))

    // A test's tab answers no.
    tab.type("School indoors", "40")
    tab.click("Compare")
    expect tab.address() == "/week" and tab.value("School indoors") == "40"
  })
}

// ## Limits

test "one resident can't save their week without end, and nobody else is held up" {
  set_time_limit(5m)
  play(() => {
    (_, mal, ann) = (small_town(), joined("mal"), joined("ann"))
    saving = entering(mal, [])
    for _ in 0..2_000 { _ = mal.post_call(saving) }
    expect mal.post_call(saving).status() == 429
    expect ann.post_call(saving).status() == 200
    expect rows_of(signed_in("mal")).size == 3

    kill()
    wait(25h)
    start([])
    expect becomes_true(2m, () => mal.post_call(saving).status() == 200)
  })
}
