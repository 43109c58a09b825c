// A resident's weekly hours. No export takes a person's id, so there's no way to ask for another's.
import calls { Edit }
import server/backend { User }
import ../share/coverage { Setting, Spot }
import ../share/hours {
  SpotHours, TypedHours, as_typed, from_typed, hundredths, whole_week, with_unit,
}
import ./access
import ./facts { week_of }
import ./state { State, Week, total_of }

// One row of the form. A blank is the same as no hours.
pub data PlaceHours {
  key place_id: Text,
  indoors: TypedHours? = none,
  outdoors: TypedHours? = none,
}

export query mine(user: User, db: State) -> List<PlaceHours> {
  claim succeeds and shows(db, week_of(db, user.id), result)

  week = access.own_week(db, user)
  rows_for(week, places_in_form(db, week))
}

export mutation save(
  user: User,
  edit db: State,
  change: Edit<List<PlaceHours>>,
) -> List<PlaceHours> {
  // `over` gives what was typed, unless the form is out of date.
  claim if change.over(mine(user, old db)) returns typed {
    succeeds == is_valid(old db, week_of(old db, user.id), typed)
      and if succeeds { has_just(week_of(db, user.id).hours, typed) }
  } else {
    fails
  }

  claim if succeeds { shows(db, week_of(db, user.id), result) }

  // Only the hours change.
  spec before = week_of(old db, user.id)
  claim identical(before, Week { ..week_of(db, user.id), hours: before.hours })

  saved = access.own_week(db, user)
  places = places_in_form(db, saved)
  rows = change.over(rows_for(saved, places))
  check_places(db, saved, rows)
  if has_repeats(rows) { fail calls.invalid("That lists a place twice.") }
  hours = hours_by_spot(rows)
  total = total_of(hours)
  if total > whole_week {
    fail calls.invalid("That comes to {with_unit(total)}, and a week has only 168.")
  }

  week = Week { ..saved, hours }
  access.save_own_week(edit db, user, week)
  rows_for(week, places)
}

spec fn is_valid(db: State, week: Week, rows: [PlaceHours]) -> Bool {
  rows.all_distinct(row => row.place_id)
    and (every row in rows { is_at_a_place(db, week, row) })
    and typed_time(rows) <= 168 * 100
}

spec fn is_at_a_place(db: State, week: Week, row: PlaceHours) -> Bool {
  own = week.places.get(row.place_id) else return db.places.row(row.place_id) is not none
  not own.is_outdoors_only or hundredths(row.indoors) == 0
}

spec fn typed_time(rows: [PlaceHours]) -> Int {
  rows.sum(row => hundredths(row.indoors) + hundredths(row.outdoors))
}

// Each row's hours are at its own two spots, and there are no others.
spec fn has_just(hours: Map<Spot, SpotHours>, rows: [PlaceHours]) -> Bool {
  (every spot, spent in hours {
    spent > 0 and any row in rows { row.place_id == spot.place_id }
  })
    and every row in rows {
      indoors = hours.get(Spot { place_id: row.place_id, setting: :indoors })?.units else 0
      outdoors = hours.get(Spot { place_id: row.place_id, setting: :outdoors })?.units else 0
      indoors == hundredths(row.indoors) and outdoors == hundredths(row.outdoors)
    }
}

// A save replaces the whole week, so hours that the form didn't show would be lost.
spec fn shows(db: State, week: Week, rows: [PlaceHours]) -> Bool {
  (every row in rows { is_row_of(week, row) }) and every spot: Spot {
    if week.places.has(spot.place_id)
        or (db.places.row(spot.place_id) is some(place)
          and (week.hours.has(spot) or not place.is_retired)) {
      any row in rows { row.place_id == spot.place_id }
    }
  }
}

spec fn is_row_of(week: Week, row: PlaceHours) -> Bool {
  identical(row.indoors, field_for(week, Spot { place_id: row.place_id, setting: :indoors }))
    and identical(row.outdoors, field_for(week, Spot {
      place_id: row.place_id,
      setting: :outdoors,
    }))
}

spec fn field_for(week: Week, spot: Spot) -> TypedHours? { as_typed(try week.hours.get(spot)) }

fn places_in_form(db: State, week: Week) -> List<(Text, state.Place)> {
  claim every id: Text {
    if db.places.row(id) is some(saved) {
      any row in result { row.0 == id and row.1.is_retired == saved.is_retired }
    }
  }

  claim every id: Text {
    if week.places.has(id) {
      any row in result { row.0 == id and not row.1.is_retired }
    }
  }

  access.places(db) + access.own_places(week)
}

// A retired place keeps its row for as long as it has hours, so that they can be cleared.
fn rows_for(week: Week, places: [(Text, state.Place)]) -> List<PlaceHours> {
  claim every row in result { is_row_of(week, row) }
  claim every (place_id, place) in places {
    every setting: Setting {
      if week.hours.has(Spot { place_id, setting }) or not place.is_retired {
        any row in result { row.place_id == place_id }
      }
    }
  }

  places.filter_map(((place_id, place)) => {
    indoors = week.hours.get(Spot { place_id, setting: :indoors }).map(it => as_typed(it))
    outdoors = week.hours.get(Spot { place_id, setting: :outdoors }).map(it => as_typed(it))
    if place.is_retired and indoors is none and outdoors is none { return none }
    some(PlaceHours { place_id, indoors, outdoors })
  })
}

fn check_places(db: State, week: Week, rows: [PlaceHours]) {
  claim succeeds == (every row in rows { is_at_a_place(db, week, row) })

  if not rows.all(row => db.places.has(row.place_id) or week.places.has(row.place_id)) {
    fail calls.not_found("There's no such place.")
  }

  // A town place may have had an indoor spot when its hours were entered, but an own one never did.
  if rows.any(
    row => week.places.get(row.place_id)?.is_outdoors_only == true and from_typed(row.indoors) > 0
  ) {
    fail calls.invalid("That place is outdoors only.")
  }
}

fn has_repeats(rows: [PlaceHours]) -> Bool {
  claim result != rows.all_distinct(row => row.place_id)

  var ids = Set<Text>()
  for done, row in rows {
    invariant every id: Text {
      ids.has(id) == any i in 0..done { rows[i].place_id == id }
    }

    if ids.has(row.place_id) { return true }
    ids.add(row.place_id)
  }

  false
}

fn hours_by_spot(rows: [PlaceHours]) -> Map<Spot, SpotHours> {
  proved require rows.all_distinct(row => row.place_id)
  claim has_just(result, rows)
  claim result.values().sum(it => it.units) == typed_time(rows)

  var by_spot = Map<Spot, SpotHours>()
  for done, row in rows {
    invariant has_just(by_spot, rows[..done])
    invariant by_spot.values().sum(it => it.units) == typed_time(rows[..done])

    (indoors, outdoors) = (from_typed(row.indoors), from_typed(row.outdoors))
    prove every spot, _ in by_spot { spot.place_id != row.place_id }
    if indoors > 0 {
      by_spot[Spot { place_id: row.place_id, setting: :indoors }] = indoors
    }

    if outdoors > 0 {
      by_spot[Spot { place_id: row.place_id, setting: :outdoors }] = outdoors
    }
  }

  by_spot
}
