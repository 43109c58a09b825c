// Notes, directions and messages can be read in full, and choices tapped, as Chromium draws them.
import calls { Edit }
import random
import test_tabs { BoundingBox, BrowserTab, css }
import server/scenarios { anonymous, checkpoint, wait }
import ../share/coverage { square_at }
import ../share/place { PlaceDetails }
import ./account { joined, mailed_code, signed_in }
import ./carriers
import ./main { play }
import ./people { id_of }
import ./places
import ./reports
import ./reset
import ./week { PlaceHours }
import ./helpers/layout { can_read, expect_all_readable, is_inside, open_at }
import ./helpers/lists { add_place, set_carrier_retired }
import ./helpers/results { report }
import ./helpers/small_town { ann_in, small_town }
import ./helpers/weeks { add_own, enter_at, entering, own_names, rename_own, saved_week }

with scenarios

const widths: [Int] = [320, 390, 1280]

// A test's finger can land on a button that's clipped, so this first looks for both in the message.
fn choose(tab: BrowserTab, theirs: Str, choice: Str) {
  expect can_read(tab, ".field-error", "“{theirs}”")
  message = tab.bounding_box(css(".field-error", showing: "“{theirs}”"))
  expect ["Keep mine", "Use theirs"].all(it => is_inside(tab.bounding_box(it), message))
  tab.tap(choice)
}

test "Ann reads the 40 that her other device saved, and taps either choice" with test_tabs {
  set_time_limit(2m)
  (width, (choice, kept)) = (each(widths), each(("Keep mine", 30), ("Use theirs", 40)))
  play(() => {
    town = small_town()
    ann = ann_in(town)
    tab = open_at(ann, "/week", width)
    tab.type("Library indoors", "9")
    tab.type("School indoors", "30")
    enter_at(ann, PlaceHours { place_id: town.school, indoors: 40 })
    tab.tap("Save my week")
    expect saved_week(ann) == ["Library indoors 6", "School indoors 40"]
    choose(tab, "40", choice)
    tab.tap("Save my week")
    expect saved_week(ann) == ["Library indoors 9", "School indoors {kept}"]
  })
}

test "both messages about hours that don't fit can be read" with test_tabs {
  set_time_limit(2m)
  width = each(widths)
  play(() => {
    tab = open_at(ann_in(small_town()), "/week", width)
    tab.type("School indoors", "1,5")
    tab.type("School outdoors", "200")
    tab.tap("Save my week")
    expect can_read(tab, ".field-error", "Enter a number")
    expect can_read(tab, ".field-error", "Enter from 0 to 168 hours.")
  })
}

test "in a long list, a press that's stopped brings its reason into view" with test_tabs {
  set_time_limit(2m)
  (typed, at) = (each("30", "1,5"), each(0, 9, 19))
  play(() => {
    town = small_town()
    (ann, ids) = (ann_in(town), List.filled_by(20, i => add_place(town.admin, "Farm {i + 10}")))
    tab = open_at(ann, "/week", 390)
    tab.type("Farm {at + 10} indoors", typed)
    tab.type("Farm 14 indoors", "1")
    enter_at(ann, PlaceHours { place_id: ids[at], indoors: 40 })
    tab.tap("Save my week")
    (top, bottom) = (tab.bounding_box(css(".shell > header")), tab.bounding_box(css(".save-bar")))
    message = tab.bounding_box(css(".field-error"))
    expect top.y + top.height <= message.y and message.y + message.height <= bottom.y
  })
}

test "a moderator reads a carrier's other new name, and keeps his own" with test_tabs {
  set_time_limit(2m)
  width = each(widths)
  play(() => {
    town = small_town()
    tab = open_at(town.admin, "/town", width)
    tab.tap("Rename Summit")
    tab.type("Carrier's name", "Summit Mobile")
    _ = town.admin.send(Server.carriers.rename(town.summit, Edit.of("Summit", "Summit Wireless")))
    tab.tap("Save")
    choose(tab, "Summit Wireless", "Keep mine")
    tab.tap("Save")
    expect town.admin.send(Server.carriers.list())[1].name == "Summit Mobile"
  })
}

test "a moderator reads a place's other new name, and keeps his own" with test_tabs {
  set_time_limit(2m)
  width = each(widths)
  play(() => {
    town = small_town()
    tab = open_at(town.admin, "/town", width)
    tab.tap("Edit School")
    tab.type("Name", "High School")
    renaming = Edit.of(PlaceDetails { name: "School" }, PlaceDetails { name: "Grade School" })
    _ = town.admin.send(Server.places.update(town.school, renaming))
    tab.tap("Save")
    choose(tab, "Grade School", "Keep mine")
    tab.tap("Save")
    expect town.admin.send(Server.places.list())[1].details.name == "High School"
  })
}

test "Ann reads her own place's other new name, and keeps this device's" with test_tabs {
  set_time_limit(2m)
  width = each(widths)
  play(() => {
    ann = joined("ann")
    home = add_own(ann, "Home")
    tab = open_at(ann, "/week", width)
    tab.tap("Rename Home")
    tab.type("Name", "Ranch")
    rename_own(ann, home, "Farmhouse")
    tab.tap("Save")
    choose(tab, "Farmhouse", "Keep mine")
    tab.tap("Save")
    expect own_names(ann) == ["Ranch"]
  })
}

const to_grange = "Two miles north on County Road 12, then left at the grain elevator, by the creek"

test "the longest directions can be read on My week, clear of its fields" with test_tabs {
  set_time_limit(2m)
  width = each(widths)
  play(() => {
    town = small_town()
    listed: List<(Text, Text)> = [("Grange", to_grange), ("Mill", "w".repeat(80))]
    for (name, directions) in listed {
      _ = town.admin.send(Server.places.add(PlaceDetails { name, directions }))
    }

    tab = open_at(ann_in(town), "/week", width)
    fields = tab.bounding_boxes(css(".hours label"))
    for (_, directions) in listed {
      expect can_read(tab, "small", directions)
      box = tab.bounding_box(css("small", text: directions))
      expect not fields.any(field => field.overlaps(box))
    }

    window = BoundingBox { x: 0, y: 0, width: F64(width), height: 844 }
    expect tab.bounding_boxes(css("nav a")).all(link => is_inside(link, window))
    _ = open_at(town.admin, "/", width)
    _ = open_at(town.admin, "/town", width)
  })
}

const by_window = "Worked by the north window of the gym, but drops anywhere else in the building"

test "Ann reads the longest notes in a square, and withdraws her own" with test_tabs {
  set_time_limit(2m)
  width = each(widths)
  play(() => {
    town = small_town()
    (ann, square) = (ann_in(town), square_at(town.school, :indoors, town.summit))
    notes: List<Text> = [
      by_window,
      "{"It was fine until it rained. ".repeat(6)}Then it dropped every time",
      "w".repeat(200),
    ]
    for i, tester in [joined("ed"), joined("di"), copy ann] {
      report(tester, square, :worked, note: notes[i])
    }

    tab = open_at(ann, "/", width)
    tab.tap("School indoors on Summit: working")
    expect notes.all(note => can_read(tab, "small", note))
    tab.tap("Withdraw")
    expect ann.send(Server.reports.in_square(square)).mine is none

    home = add_own(ann, "Home")
    enter_at(ann, PlaceHours { place_id: home, indoors: 60 })
    report(ann, square_at(home, :indoors, town.summit), :worked, note: notes[1])
    tab.visit("/compare")
    tab.tap("Home indoors (Only you) on Summit: working")
    expect can_read(tab, "small", notes[1])
  })
}

// ## Every screen, with the longest of everything

// Text of just this size, which is drawn as words of up to `longest_word` letters.
data Writer { rng: random.Rng, longest_word: Int }

fn Writer.text(edit self, size: Int) -> Text {
  var text = ""
  while text.size < size {
    if not text.is_empty() and text.size < size - 1 { text.push(' ') }
    for _ in 0..=@rng.below(@longest_word) { text.push("WMweil"[@rng.below(6)]) }
  }

  Text(text.first_bytes(size))
}

fn press_for_message(tab: BrowserTab, button: Str) {
  tab.click(button)
  expect tab.count(css(".field-error, .form-error")) > 0
  expect_all_readable(tab)
}

type Screen =
  | coverage
  | square
  | week
  | own_place
  | compare
  | carrier
  | place
  | reports
  | people
  | account

test "no screen cuts off its words, or scrolls sideways, whatever has been typed" with test_tabs {
  set_time_limit(5m)
  (screen, longest_word) = (each(Screen.all), each(12, 5_000))
  play(() => {
    var write = Writer { rng: random.new(Int(screen)), longest_word }
    (town, address, since) = (small_town(), "w".repeat(64), checkpoint())
    town.admin.send(Server.people.invite(write.text(100), "{address}@example.com", :admin))
    anonymous().send(Server.reset.set_password(mailed_code(address, since), "a-password"))
    me = signed_in(address)
    details = PlaceDetails { name: write.text(60), directions: write.text(80) }
    (carrier, own) = (write.text(30), write.text(60))
    (place_id, carrier_id) =
      (me.send(Server.places.add(details)), me.send(Server.carriers.add(carrier)))
    own_id = add_own(me, own)
    for id in [copy place_id, copy own_id] {
      enter_at(me, PlaceHours { place_id: id, indoors: 10 })
    }

    for tester in [copy me, copy town.admin] {
      report(tester, square_at(place_id, :indoors, carrier_id), :worked, note: write.text(200))
    }

    tab = me.open_tab(match screen {
      :coverage => "/"
      :square => "/squares/{place_id}/indoors/{carrier_id}"
      :week | :own_place => "/week"
      :carrier | :place => "/town"
      else => "/{screen.name}"
    })

    expect_all_readable(tab)
    match screen {
      :square => {
        tab.click("It failed")
        tab.type("Note (optional)", write.text(201))
        press_for_message(tab, "Send result")

        // The sheet goes, and the page quotes the note.
        set_carrier_retired(me, carrier_id, true)
        wait(5s)
        expect_all_readable(tab)
      }
      :week => {
        labels: List<Text> = [
          "{details.name} indoors",
          "{own} indoors (Only you)",
          "Field outdoors",
        ]
        for label in labels { tab.type(label, "1,5") }
        press_for_message(tab, "Save my week")
        for label in labels { tab.type(label, "100") }
        press_for_message(tab, "Save my week")
        rows = [copy place_id, copy own_id].map(id => PlaceHours {
          place_id: id,
          indoors: 10.25,
          outdoors: 20.25,
        })

        _ = me.send(entering(me, rows))
        press_for_message(tab, "Save my week")
      }
      :own_place => {
        tab.click("Rename {own}")
        tab.type("Name", "Mine")
        rename_own(me, own_id, write.text(60))
        press_for_message(tab, "Save")
      }
      :carrier => {
        tab.type("New carrier", carrier)
        press_for_message(tab, "Add carrier")
        tab.click("Rename {carrier}")
        tab.type("Carrier's name", "Mine")
        _ = me.send(Server.carriers.rename(carrier_id, Edit.of(carrier, write.text(30))))
        press_for_message(tab, "Save")
      }
      :place => {
        tab.click("Edit {details.name}")
        for label in ["Name", "Where it is (optional)"] { tab.type(label, "Mine") }
        theirs = PlaceDetails {
          name: write.text(60),
          directions: write.text(80),
          kind: :work,
          is_outdoors_only: true,
        }

        _ = me.send(Server.places.update(place_id, Edit.of(details, theirs)))
        press_for_message(tab, "Save")
      }
      :people => {
        tab.type("Their name", write.text(101))
        press_for_message(tab, "Invite")
      }
      :account => press_for_message(tab, "Change password")
      :coverage | :compare | :reports => {}
    }
  })
}

test "nor do the forms for signing in and choosing a password" with test_tabs {
  set_time_limit(2m)
  play(() => {
    tab = joined("ann").open_tab("/account")
    signed_in("admin").send(Server.people.set_disabled(id_of(signed_in("admin"), "ann"), true))
    wait(1m)
    expect tab.is_visible("Your session has ended.")
    press_for_message(tab, "Sign in")
    for (address, button) in [
      ("/week", "Sign in"), ("/forgot-password", "Send a link"), ("/reset#old", "Set password"),
    ] {
      tab.visit(address)
      press_for_message(tab, button)
    }
  })
}
