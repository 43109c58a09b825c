import server/scenarios { TestClient, anonymous, kill, start }
import ./account { joined }
import ./main { play }
import ./small_town { entering, small_town }

with scenarios

fn rows_of(resident: TestClient) -> List<PlaceHours> { resident.send(Server.week.mine()) }

test "a week is its owner's alone, and lasts through a restart" {
  play(() => {
    (town, ann, bo) = (small_town(), joined("ann"), joined("bo"))
    blank = rows_of(ann)
    at_school = PlaceHours { place_id: town.school, indoors: 37.5, outdoors: 2 }
    _ = ann.send(entering(ann, [at_school]))
    kill()
    start([])
    expect rows_of(ann) == [blank[0], blank[1], at_school]
    expect rows_of(bo) == blank and rows_of(town.admin) == blank
    expect rows_of(anonymous()) fails e and e.kind is :signed_out
  })
}

test "a week can have 168 hours and no more, all at real places" {
  play(() => {
    (town, ann) = (small_town(), joined("ann"))
    full = PlaceHours { place_id: town.school, indoors: 100, outdoors: 68 }
    saved = ann.send(entering(ann, [full]))
    expect ann.send(entering(ann, [
      full,
      PlaceHours { place_id: town.field, outdoors: 0.01 },
    ])) fails e and e.message == "That comes to 168.01 hours, and a week has only 168."
    expect ann.send(entering(ann, [PlaceHours { place_id: "moon", outdoors: 1 }])) fails e
      and e.kind is :not_found
    expect rows_of(ann) == saved
  })
}

test "a save from a screen that's out of date doesn't overwrite a newer one" {
  play(() => {
    (town, ann) = (small_town(), joined("ann"))
    late_save = entering(ann, [PlaceHours { place_id: town.school, indoors: 1 }])
    saved = ann.send(entering(ann, [PlaceHours { place_id: town.school, indoors: 2 }]))
    expect ann.send(late_save) fails e and e.code == "changed_elsewhere"
    expect rows_of(ann) == saved
  })
}
