// What the saved rows mean, in the words of NOTES.md. The claims on queries and mutations are
// written in these terms. They're worked out from the rows and not by the code that they judge, on
// purpose, so that one slip can't change both.
import server/private_rows
import ../share/coverage { Outcome, Spot, Square, Status, Tally }
import ./state { Report, SquareKey, State, Week }

// ## The town

pub spec fn is_listed_spot(db: State, spot: Spot) -> Bool {
  db.places.row(spot.place_id) is some(place)
    and not place.is_retired
    and not (spot.setting is :indoors and place.details.is_outdoors_only)
}

pub spec fn is_listed_carrier(db: State, id: Text) -> Bool {
  db.carriers.row(id)?.is_retired == false
}

pub spec fn is_listed_square(db: State, square: Square) -> Bool {
  is_listed_spot(db, square.spot) and is_listed_carrier(db, square.carrier_id)
}

// ## Results

pub spec fn key_of(square: Square) -> SquareKey {
  SquareKey {
    place_id: square.spot.place_id,
    is_indoors: square.spot.setting is :indoors,
    carrier_id: square.carrier_id,
  }
}

// A tester has at most one result in a square, and that's the one that counts.
pub spec fn result_of(db: State, square: Square, tester_id: Text) -> Report? {
  db.reports.row((key_of(square), tester_id))
}

pub spec fn someone_says(db: State, square: Square, outcome: Outcome) -> Bool {
  any tester_id: Text {
    result_of(db, square, tester_id) is some(report) and report.call.outcome == outcome
  }
}

pub spec fn number_saying(db: State, square: Square, outcome: Outcome) -> Int {
  db.reports.entries()
    .count((((key, _), report)) => key == key_of(square) and report.call.outcome == outcome)
}

pub spec fn status_of(db: State, square: Square) -> Status {
  if someone_says(db, square, :failed) {
    if someone_says(db, square, :worked) { :disputed } else { :failing }
  } else {
    if someone_says(db, square, :worked) { :working } else { :untested }
  }
}

pub spec fn is_tally_of(db: State, square: Square, tally: Tally) -> Bool {
  tally.worked == number_saying(db, square, :worked)
    and tally.failed == number_saying(db, square, :failed)
    and tally.status() == status_of(db, square)
}

// ## Weeks

pub spec fn week_of(db: State, user_id: Text) -> Week {
  stored = db.sealed_week(user_id) else return Week {}
  stored.read(private_rows.read_as(user_id)) else Week {}
}

// The spot is at one of the week's own places, or the town lists it.
pub spec fn is_spot_for(db: State, week: Week, spot: Spot) -> Bool {
  own = week.places.get(spot.place_id) else return is_listed_spot(db, spot)
  not (spot.setting is :indoors and own.is_outdoors_only)
}

pub spec fn is_compared(db: State, week: Week, carrier_id: Text) -> Bool {
  is_listed_carrier(db, carrier_id) and not week.unticked.has(carrier_id)
}

pub spec fn is_square_for(db: State, week: Week, square: Square) -> Bool {
  is_spot_for(db, week, square.spot) and is_listed_carrier(db, square.carrier_id)
}

pub spec fn own_result(week: Week, square: Square) -> Report? {
  own = try week.places.get(square.spot.place_id)
  own.results.get((square.spot.setting, square.carrier_id))
}

// At the week's own spots, its owner is the only tester.
pub spec fn status_for(db: State, week: Week, square: Square) -> Status {
  if not week.places.has(square.spot.place_id) { return status_of(db, square) }
  report = own_result(week, square) else return :untested
  if report.call.outcome is :worked { :working } else { :failing }
}

// One compared carrier without a result is enough.
pub spec fn is_untested(db: State, week: Week, spot: Spot) -> Bool {
  any carrier_id: Text {
    is_compared(db, week, carrier_id)
      and status_for(db, week, Square { spot, carrier_id }) is :untested
  }
}

// The week's hours at spots that are listed or its own, in hundredths.
pub spec fn counted_time(db: State, week: Week) -> Int {
  week.hours.entry_list().filter(it => is_spot_for(db, week, it.key)).sum(it => it.value.units)
}

// The part of those at which the carrier has this status.
pub spec fn time_with(db: State, week: Week, carrier_id: Text, status: Status) -> Int {
  week.hours.entry_list().filter(it => is_spot_for(db, week, it.key)).sum(it => {
    if status_for(db, week, Square { spot: it.key, carrier_id }) == status {
      it.value.units
    } else {
      0
    }
  })
}
