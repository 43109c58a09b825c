// A town for scenes to begin from. They start on 2027-03-01.
import calls { Edit, ExportCall, Seen }
import test_tabs { BrowserTab, css }
import time
import server/scenarios { TestClient }
import ../share/coverage { Outcome, Square, square_at }
import ../share/test_call { TestCall }
import ./account { joined, signed_in }
import ./carriers
import ./places { add_place }
import ./reports
import ./week { PlaceHours }

pub data Town {
  admin: TestClient,
  field: Text,
  library: Text,
  school: Text,
  prairie: Text,
  summit: Text,
}

// Lists three places, of which the field is outdoors only, and two carriers. They're added out of
// order, so that a screen has to sort them.
pub fn small_town() -> Town {
  admin = signed_in("admin")
  Town {
    school: add_place(admin, "School"),
    field: add_place(admin, "Field", is_outdoors_only: true),
    library: add_place(admin, "Library"),
    summit: admin.send(Server.carriers.add("Summit")),
    prairie: admin.send(Server.carriers.add("Prairie")),
    admin,
  }
}

// Returns the call that `tester`'s page would make now.
pub fn reporting(
  tester: TestClient,
  square: Square,
  outcome: Outcome,
  day: Str = "2027-03-01",
  note: Str = "",
) -> ExportCall<()> {
  seen = Seen.of(tester.send(Server.reports.in_square(square)).mine)
  Server.reports.send(square, seen, TestCall {
    outcome,
    day: time.Date.parse(day) else never,
    note,
  })
}

pub fn report(
  tester: TestClient,
  square: Square,
  outcome: Outcome,
  day: Str = "2027-03-01",
  note: Str = "",
) {
  tester.send(reporting(tester, square, outcome, day, note))
}

pub fn withdraw_result(tester: TestClient, square: Square) {
  seen = Seen.of(tester.send(Server.reports.in_square(square)).mine)
  tester.send(Server.reports.withdraw(square, seen))
}

// `small_town`, after three neighbors have made test calls:
//
//                       Prairie   Summit
//     Field outdoors    working   untested
//     Library indoors   working   disputed
//     Library outdoors  untested  failing
//     School indoors    failing   working
//     School outdoors   untested  untested
pub fn tested_town() -> Town {
  (town, bo, cy, di) = (small_town(), joined("bo"), joined("cy"), joined("di"))
  report(bo, square_at(town.field, :outdoors, town.prairie), :worked)
  report(bo, square_at(town.library, :indoors, town.prairie), :worked)
  report(di, square_at(town.library, :outdoors, town.summit), :failed)
  for tester in [copy bo, copy cy] {
    report(tester, square_at(town.school, :indoors, town.prairie), :failed)
    report(tester, square_at(town.school, :indoors, town.summit), :worked)
  }

  disputed = square_at(town.library, :indoors, town.summit)
  report(bo, disputed, :worked, "2027-02-20", "By the window")
  report(cy, disputed, :failed, "2027-02-25", "In the basement")
  report(di, disputed, :worked, "2027-01-10")
  town
}

// Ann has 35 hours at School indoors and 6 at Library indoors. In `tested_town`, she's then without
// service for 0 to 6 hours under Summit, and for 35 under Prairie.
pub fn ann_in(town: Town) -> TestClient {
  ann = joined("ann")
  _ = ann.send(entering(ann, [
    PlaceHours { place_id: town.library, indoors: 6 },
    PlaceHours { place_id: town.school, indoors: 35 },
  ]))
  ann
}

// Returns the chart's rows, as in "Summit 0 to 6 hours, Prairie 35 hours".
pub fn ranges(tab: BrowserTab) -> Text {
  (names, spans) = (tab.texts(css(".chart .name")), tab.texts(css(".range")))
  List.filled_by(names.size, i => "{names[i]} {spans[i]}").join(", ")
}

// Returns the call that makes these rows the whole of `resident`'s week.
pub fn entering(resident: TestClient, rows: List<PlaceHours>) -> ExportCall<List<PlaceHours>> {
  Server.week.save(Edit.of(resident.send(Server.week.mine()), rows))
}
