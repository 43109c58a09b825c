// Who may see what. Queries and mutations get their rows from these functions, and don't test the
// user themselves.
import calls
import unicode
import server/backend { Staff, User }
import server/private_rows { Private }
import ../share/coverage { Setting, Spot, Square, Tally, tally_of }
import ./facts { is_compared, is_listed_carrier, is_spot_for, is_tally_of, status_for }
import ./naming
import ./state { Carrier, OwnPlace, Place, Report, SquareKey, State, Week }

// ## The town

// Anyone may see the places. They come in order of name, each with its id.
pub fn places(db: State) -> List<(Text, Place)> {
  claim every id: Text {
    if db.places.row(id) is some(saved) {
      any row in result { identical(row, (id, saved)) }
    }
  }

  db.places.all().to_list().sorted_by(((_, place)) => unicode.name_key(place.details.name))
}

pub fn listed_places(db: State) -> List<(Text, Place)> {
  claim every (id, place) in result {
    identical(db.places.row(id), some(place)) and not place.is_retired
  }

  claim every id: Text {
    if db.places.row(id)?.is_retired == false {
      any row in result { row.0 == id }
    }
  }

  claim result.all_distinct(row => row.0)

  places(db).filter(((_, place)) => not place.is_retired)
}

pub fn place(db: State, id: Str) -> Place {
  db.places.get(id) else fail calls.not_found("There's no such place.")
}

// Anyone may see the carriers too.
pub fn carriers(db: State) -> List<(Text, Carrier)> {
  db.carriers.all().to_list().sorted_by(((_, carrier)) => unicode.name_key(carrier.name))
}

pub fn listed_carriers(db: State) -> List<(Text, Carrier)> {
  claim every (id, carrier) in result {
    identical(db.carriers.row(id), some(carrier)) and not carrier.is_retired
  }

  claim every id: Text {
    if is_listed_carrier(db, id) {
      any row in result { row.0 == id }
    }
  }

  claim result.all_distinct(row => row.0)

  carriers(db).filter(((_, carrier)) => not carrier.is_retired)
}

pub fn carrier(db: State, id: Str) -> Carrier {
  db.carriers.get(id) else fail calls.not_found("There's no such carrier.")
}

// ## Reports

// Anyone may see how many calls worked and failed.
pub fn tally(db: State, square: Square) -> Tally {
  claim is_tally_of(db, square, result)

  tally_of(rows_in(db, square).map(((_, report)) => report.call.outcome))
}

fn rows_in(db: State, square: Square) -> List<((SquareKey, Text), Report)> {
  spec wanted = db.reports.entries().filter((((key, _), _)) => key == facts.key_of(square))
  claim identical(result, wanted)

  rows = db.reports.all().under(SquareKey(square)).to_list()
  prove every row in rows {
    row.0.0 == facts.key_of(square) and identical(db.reports.row(row.0), some(row.1))
  }

  prove every row in rows {
    any saved in db.reports.entries() { saved.0 == row.0 }
  }

  prove every row in rows {
    any saved in db.reports.entries() { identical(saved, row) }
  }

  prove every row in rows {
    any saved in wanted { identical(saved, row) }
  }

  prove every saved in wanted { rows.map(row => row.0).has(saved.0) }
  prove every saved in wanted {
    any row in rows { identical(saved, row) }
  }

  proof same_members_sorted(rows, wanted, (a, b) => a.0 < b.0)
  rows
}

// These come without names, since where someone tests hints at where they spend the week.
pub fn neighbors_reports(db: State, user: User, square: Square) -> List<Report> {
  rows_in(db, square).filter_map((((_, tester_id), report)) => if tester_id != user.id {
    some(copy report)
  } else {
    none
  })
}

// Only a moderator gets reports with their keys, which say who sent them.
pub fn signed_reports(db: State, _: Staff) -> List<((SquareKey, Text), Report)> {
  db.reports.all().to_list()
}

pub fn signed_keys(db: State, _: Staff) -> List<(SquareKey, Text)> { db.reports.all().keys() }

pub fn signed_report(db: State, _: Staff, key: (SquareKey, Text)) -> Report? { db.reports.get(key) }

// ## Weeks

// No role gives anyone a way into another's week.
pub fn own_week(db: State, user: User) -> Week {
  claim if db.sealed_week(user.id)?.owner != user.id { result.hours.size == 0 }
  claim identical(result, facts.week_of(db, user.id))

  stored = db.sealed_week(user.id) else return Week {}
  stored.read(private_rows.read_as(user.id)) else Week {}
}

pub fn save_own_week(edit db: State, user: User, take week: Week) {
  claim identical(facts.week_of(db, user.id), week)

  db.put_week(user.id, Private(user.id, week))
}

// These are in the order that they were added, and in the same form as the town's.
pub fn own_places(week: Week) -> List<(Text, Place)> {
  claim every (id, place) in result {
    week.places.get(id) is some(own) and identical(place, Place { details: own.details() })
  }

  claim every id, _ in week.places {
    any row in result { row.0 == id }
  }

  claim result.all_distinct(row => row.0)

  week.places.map((id, own) => (copy id, Place { details: own.details() }))
}

// The town's listed places and the week's own, in order of name.
pub fn places_for(db: State, week: Week) -> List<(Text, Place)> {
  claim every (place_id, place) in result {
    every setting: Setting {
      place.details.has(setting) == is_spot_for(db, week, Spot { place_id, setting })
    }
  }

  claim every spot: Spot {
    if is_spot_for(db, week, spot) {
      any row in result { row.0 == spot.place_id }
    }
  }

  claim result.all_distinct(row => row.0)

  if week.places.is_empty() { return listed_places(db) }  // They're already in order.

  // An id says which place is meant, so it can't be in both lists. An own place's id has a dash in
  // it, and a town place's is all hex digits, but that isn't proved.
  if week.places.any((id, _) => db.places.has(id)) { panic("an own place has a town place's id") }
  (listed_places(db) + own_places(week)).sorted_by(((id, place)) => {
    name = place.details.name
    if week.places.has(id) { key_after_twins(db, name) } else { unicode.name_key(name) }
  })
}

// A town place comes before a resident's of the same name, even if they're spaced differently.
fn key_after_twins(db: State, name: Str) -> Text {
  twins = db.places.all_with_key(it => it.name_key, naming.key(name)).values()
  var last = unicode.name_key(name)
  for twin in twins {
    key = unicode.name_key(twin.details.name)
    if not twin.is_retired and key > last { last = key }
  }

  last
}

pub fn compared_carriers(db: State, week: Week) -> List<(Text, Carrier)> {
  claim every (id, _) in result { is_compared(db, week, id) }
  claim every id: Text {
    if is_compared(db, week, id) {
      any row in result { row.0 == id }
    }
  }

  claim result.all_distinct(row => row.0)

  listed_carriers(db).filter(((id, _)) => not week.unticked.has(id))
}

// ## A square, for one resident

// At one of their own places, a resident's result is the only one, and it's kept in their week. At
// any other place, everyone's results are on the grid.
pub type FoundSquare { pub readonly square: read Square, pub readonly own_place: read OwnPlace? }

pub fn find_square(week: Week, square: Square) -> FoundSquare {
  FoundSquare { square, own_place: week.places.get(square.spot.place_id) }
}

// The spot is one of their own, or the town lists it.
pub fn FoundSquare.has_spot(self, db: State) -> Bool {
  own = @own_place else return db.lists_spot(@square.spot)
  own.details().has(@square.spot.setting)
}

pub fn FoundSquare.place_name(self, db: State) -> Text {
  @own_place?.name else place(db, @square.spot.place_id).details.name
}

// `user` is the one in whose week it was found.
pub fn FoundSquare.my_result(self, db: State, user: User) -> Report? {
  own = @own_place else return db.reports.get((SquareKey(@square), user.id))
  own.result_in(@square)
}

pub fn FoundSquare.tally(self, db: State) -> Tally {
  own = @own_place else return tally(db, @square)
  report = own.result_in(@square) else return Tally {}
  tally_of([report.call.outcome])
}

pub fn tally_for(db: State, week: Week, square: Square) -> Tally {
  claim result.status() == status_for(db, week, square)
  claim if not week.places.has(square.spot.place_id) { is_tally_of(db, square, result) }

  find_square(week, square).tally(db)
}
