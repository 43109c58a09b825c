// These call the server directly, as anyone could.
import tasks
import server/scenarios { TestClient, anonymous, kill, start }
import ../share/coverage { Spot, Square, Status, square_at }
import ./account { joined, signed_in }
import ./grid
import ./main { play }
import ./moderation
import ./outlook
import ./reports
import ./week { PlaceHours }
import ./helpers/lists { add_place, set_carrier_retired }
import ./helpers/results { report, reporting, withdraw_result }
import ./helpers/small_town { ann_in, small_town, tested_town }
import ./helpers/weeks {
  add_own, delete_own, enter_at, entering, find_own, own_names, rename_own, rows_of,
}

with scenarios

const taken = "You already have a place with that name."

test "my places are added, renamed and deleted, and keep their order through a restart" {
  play(() => {
    ann = joined("ann")
    ids = ["Home", "Road", "Barn", "Shed"].map(name => add_own(ann, name))
    rename_own(ann, ids[2], "Attic")
    delete_own(ann, ids[0])
    kill()
    start([])
    expect own_names(ann) == ["Road", "Attic", "Shed"]
    expect own_names(signed_in("admin")).is_empty()
    expect add_own(anonymous(), "Home") fails e and e.kind is :signed_out
  })
}

test "a name follows the rules for a place's, among my other places" {
  play(() => {
    ann = joined("ann")
    (home, barn) = (add_own(ann, "Home"), add_own(ann, "Barn"))
    for (name, refusal) in [
      ("ho me", taken),
      ("Ho\u{200B}me\u{A0}", taken),
      ("\u{200B}", "Enter a name that can be seen."),
      ("Big\nbarn", "Keep the name on one line."),
    ] {
      expect add_own(ann, name) fails e and e.message == refusal
      expect rename_own(ann, barn, name) fails e and e.message == refusal
    }

    rename_own(ann, home, "HOME")
    expect own_names(ann) == ["HOME", "Barn"]
  })
}

test "my place can have the name of a town place or a neighbor's, and stops neither" {
  play(() => {
    (town, ann, bo) = (small_town(), joined("ann"), joined("bo"))
    for name in ["Home", "School"] { _ = add_own(ann, name) }
    _ = add_own(bo, "Home")
    _ = add_place(town.admin, "Home")
    expect own_names(ann) == ["Home", "School"] and own_names(bo) == ["Home"]
  })
}

test "a tenth place is accepted and an eleventh is refused, even if they're sent at once" {
  play(() => {
    ann = joined("ann")
    ids = List.filled_by(9, i => add_own(ann, "Field {i}"))
    replies = tasks.map_index(4, i => ann.post_call(Server.own_places.add("Barn {i}", false)))
    expect replies.count(reply => reply.contains("You can have up to 10 places of your own.")) == 3
    expect own_names(ann).size == 10

    delete_own(ann, ids[0])
    _ = add_own(ann, "Field 0")
    _ = add_own(joined("bo"), "Home")
  })
}

test "a screen that's out of date can't undo a rename, or reach a new place by an old one's id" {
  play(() => {
    ann = joined("ann")
    seen = find_own(ann, add_own(ann, "Home"))
    renaming = Server.own_places.rename(seen.id, Edit.of("Home", "House"))
    deleting = Server.own_places.delete(Seen.of(seen))
    rename_own(ann, seen.id, "Ranch")
    expect ann.send(renaming) fails e and e.code == "changed_elsewhere"
    expect ann.send(deleting) fails e and e.code == "changed_elsewhere"

    delete_own(ann, seen.id)
    _ = add_own(ann, "Home")
    expect ann.send(renaming) fails e and e.kind is :not_found
    expect ann.send(deleting) fails e and e.kind is :not_found
    expect own_names(ann) == ["Home"]
  })
}

// ## Hours

test "hours at my places count toward the same 168, and are in doubt until they're tested" {
  play(() => {
    ann = ann_in(tested_town())
    home = add_own(ann, "Home")
    enter_at(ann, PlaceHours { place_id: home, indoors: 60, outdoors: 67 })
    expect enter_at(ann, PlaceHours { place_id: home, indoors: 60, outdoors: 67.01 }) fails e
      and e.message == "That comes to 168.01 hours, and a week has only 168."
    chart = ann.send(Server.outlook.mine())
    expect chart.counted == 168 and chart.carriers.all(it => it.forecast.untested == 127)
    expect chart.to_test?.spot == Spot { place_id: home, setting: :outdoors }
  })
}

test "a place of mine that's outdoors only takes no indoor hours" {
  play(() => {
    ann = joined("ann")
    place_id = add_own(ann, "Pasture", is_outdoors_only: true)
    expect enter_at(ann, PlaceHours { place_id, indoors: 1 }) fails e
      and e.message == "That place is outdoors only."
    enter_at(ann, PlaceHours { place_id, indoors: 0, outdoors: 1 })
  })
}

test "a deleted place's hours are gone, and an earlier screen can't bring them back" {
  play(() => {
    ann = ann_in(tested_town())
    before = ann.send(Server.outlook.mine())
    place_id = add_own(ann, "Ranch")
    enter_at(ann, PlaceHours { place_id, indoors: 60, outdoors: 2 })
    late_save = entering(ann, [PlaceHours { place_id, indoors: 61 }])
    delete_own(ann, place_id)
    _ = add_own(ann, "Ranch")
    expect ann.send(late_save) fails e and e.code == "changed_elsewhere"
    expect enter_at(ann, PlaceHours { place_id, indoors: 61 }) fails e and e.kind is :not_found
    expect ann.send(Server.outlook.mine()) == before
  })
}

test "a tie goes to the first by name, and to the town's if the names are the same" {
  (name, is_mine_first) =
    each(("Barn", true), ("Yard", false), ("School", false), ("sch ool", false), ("Schoo", true))
  play(() => {
    (town, ann) = (small_town(), joined("ann"))
    _ = ann.send(entering(ann, [
      PlaceHours { place_id: add_own(ann, name), indoors: 5 },
      PlaceHours { place_id: town.school, outdoors: 5 },
    ]))
    chart = ann.send(Server.outlook.mine())
    expect chart.stays.map(it => it.is_own) == [is_mine_first, not is_mine_first]
    expect chart.to_test == chart.stays[0]
  })
}

// ## Results

fn status_in(resident: TestClient, square: Square) -> Status {
  resident.send(Server.reports.in_square(square)).tally.status()
}

test "my latest result at my own spot counts there alone, and never reaches the grid or Reports" {
  play(() => {
    (town, ann) = (tested_town(), joined("ann"))
    (grid_before, reports_before) =
      (ann.send(Server.grid.current()), town.admin.send(Server.moderation.reports()))
    (home, barn) = (add_own(ann, "Home"), add_own(ann, "Barn"))
    square = square_at(home, :indoors, town.summit)
    report(ann, square, :worked, "2027-02-20")
    report(ann, square, :failed, "2027-02-20")
    rename_own(ann, home, "Ranch")
    kill()
    start([])
    expect status_in(ann, square) is :failing
    expect status_in(ann, square_at(home, :outdoors, town.summit)) is :untested
    expect status_in(ann, square_at(home, :indoors, town.prairie)) is :untested
    expect status_in(ann, square_at(barn, :indoors, town.summit)) is :untested
    expect ann.send(Server.grid.current()) == grid_before
    expect town.admin.send(Server.moderation.reports()) == reports_before

    withdraw_result(ann, square)
    expect status_in(ann, square) is :untested
  })
}

test "a result at my own spot follows the rules on days, spots and carriers" {
  play(() => {
    (town, ann) = (small_town(), joined("ann"))
    pasture = add_own(ann, "Pasture", is_outdoors_only: true)
    square = square_at(pasture, :outdoors, town.summit)
    late_report = reporting(ann, square, :worked)
    expect report(ann, square, :worked, "2026-02-28") fails e and e.message.contains("a year ago")
    report(ann, square, :failed, "2027-02-28")
    expect report(ann, square, :worked, "2027-02-21") fails e and e.message.contains("your latest")
    expect report(ann, square, :worked, "2027-03-03") fails e and e.message.contains("come yet")
    expect ann.send(late_report) fails e and e.code == "changed_elsewhere"
    expect report(ann, square_at(pasture, :indoors, town.summit), :worked) fails e
      and e.message == "That spot is no longer listed."

    sending = reporting(ann, square, :worked)
    set_carrier_retired(town.admin, town.summit, true)
    expect ann.send(sending) fails e and e.message == "That carrier is no longer listed."
    set_carrier_retired(town.admin, town.summit, false)
    expect status_in(ann, square) is :failing
  })
}

test "a report, a save and a deletion that race leave nothing of the place" {
  first = each(0..3)
  play(() => {
    town = tested_town()
    ann = ann_in(town)
    before = ann.send(Server.outlook.mine())
    place_id = add_own(ann, "Ranch")
    sending = reporting(ann, square_at(place_id, :indoors, town.summit), :worked)
    rows = rows_of(ann).filter(it => it.place_id != place_id)
    saving = entering(ann, rows + [PlaceHours { place_id, indoors: 9 }])
    deleting = Server.own_places.delete(Seen.of(find_own(ann, place_id)))
    _ = tasks.map_index(3, i => match (first + i) % 3 {
      0 => ann.post_call(sending)
      1 => ann.post_call(saving)
      else => ann.post_call(deleting)
    })

    expect own_names(ann).is_empty() and ann.send(Server.outlook.mine()) == before
    expect town.admin.send(Server.moderation.reports()).all(it => it.tester != "ann")
    expect status_in(ann, square_at(add_own(ann, "Ranch"), :indoors, town.summit)) is :untested
  })
}
