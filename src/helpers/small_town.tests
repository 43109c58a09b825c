// Towns for scenes to begin from. They start on 2027-03-01.
import server/scenarios { TestClient }
import ../../share/coverage { square_at }
import ../account { joined, signed_in }
import ../carriers
import ../week { PlaceHours }
import ./lists { add_place }
import ./results { report }
import ./weeks { entering }

pub data Town {
  admin: TestClient,
  field: Text,
  library: Text,
  school: Text,
  prairie: Text,
  summit: Text,
}

// Lists three places, of which the field is outdoors only, and two carriers. They're added out of
// order, so that a screen has to sort them.
pub fn small_town() -> Town {
  admin = signed_in("admin")
  Town {
    school: add_place(admin, "School"),
    field: add_place(admin, "Field", is_outdoors_only: true),
    library: add_place(admin, "Library"),
    summit: admin.send(Server.carriers.add("Summit")),
    prairie: admin.send(Server.carriers.add("Prairie")),
    admin,
  }
}

// `small_town`, after three neighbors have made test calls:
//
//                       Prairie   Summit
//     Field outdoors    working   untested
//     Library indoors   working   disputed
//     Library outdoors  untested  failing
//     School indoors    failing   working
//     School outdoors   untested  untested
pub fn tested_town() -> Town {
  (town, bo, cy, di) = (small_town(), joined("bo"), joined("cy"), joined("di"))
  report(bo, square_at(town.field, :outdoors, town.prairie), :worked)
  report(bo, square_at(town.library, :indoors, town.prairie), :worked)
  report(di, square_at(town.library, :outdoors, town.summit), :failed)
  for tester in [copy bo, copy cy] {
    report(tester, square_at(town.school, :indoors, town.prairie), :failed)
    report(tester, square_at(town.school, :indoors, town.summit), :worked)
  }

  disputed = square_at(town.library, :indoors, town.summit)
  report(bo, disputed, :worked, "2027-02-20", "By the window")
  report(cy, disputed, :failed, "2027-02-25", "In the basement")
  report(di, disputed, :worked, "2027-01-10")
  town
}

// Ann has 35 hours at School indoors and 6 at Library indoors. In `tested_town`, she's then without
// service for 0 to 6 hours under Summit, and for 35 under Prairie.
pub fn ann_in(town: Town) -> TestClient {
  ann = joined("ann")
  _ = ann.send(entering(ann, [
    PlaceHours { place_id: town.library, indoors: 6 },
    PlaceHours { place_id: town.school, indoors: 35 },
  ]))
  ann
}

pub data UsedTown { town: Town, clinic: Text, bo: TestClient, cy: TestClient, di: TestClient }

// `small_town`, with a clinic that nobody has tested, and ten results. Bo has 35 hours at School
// indoors, where Prairie failed and Summit worked.
//
//                       Prairie   Summit
//     Field outdoors    Bo
//     Library indoors   Bo        Bo, Cy, Di
//     Library outdoors            Di
//     School indoors    Bo, Cy    Bo, Cy
pub fn used_town() -> UsedTown {
  (town, bo, cy, di) = (small_town(), joined("bo"), joined("cy"), joined("di"))
  report(bo, square_at(town.field, :outdoors, town.prairie), :worked)
  report(bo, square_at(town.library, :indoors, town.prairie), :worked)
  report(di, square_at(town.library, :outdoors, town.summit), :worked)
  for tester in [copy bo, copy cy, copy di] {
    report(tester, square_at(town.library, :indoors, town.summit), :worked)
  }

  for tester in [copy bo, copy cy] {
    report(tester, square_at(town.school, :indoors, town.prairie), :failed)
    report(tester, square_at(town.school, :indoors, town.summit), :worked)
  }

  _ = bo.send(entering(bo, [PlaceHours { place_id: town.school, indoors: 35 }]))
  UsedTown { clinic: add_place(town.admin, "Clinic"), town, bo, cy, di }
}
