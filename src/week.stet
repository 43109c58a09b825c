// A resident's weekly hours. No export takes a person's id, so there's no way to ask for another's.
import calls { Edit }
import server/backend { User }
import server/private_rows { Private }
import ../share/coverage { Setting, Spot }
import ../share/hours { SpotHours, TypedHours, as_typed, from_typed, whole_week, with_unit }
import ./access
import ./state { State, Week, total_of }

// One row of the form. A blank is the same as no hours.
pub data PlaceHours {
  key place_id: Text,
  indoors: TypedHours? = none,
  outdoors: TypedHours? = none,
}

export query mine(user: User, db: State) -> List<PlaceHours> {
  rows_for(access.own_week(db, user), access.places(db))
}

export mutation save(
  user: User,
  edit db: State,
  change: Edit<List<PlaceHours>>,
) -> List<PlaceHours> {
  places = access.places(db)
  rows = change.over(rows_for(access.own_week(db, user), places))
  if not rows.all(row => db.places.has(row.place_id)) {
    fail calls.not_found("There's no such place.")
  }

  if has_repeats(rows) { fail calls.invalid("That lists a place twice.") }
  hours = hours_by_spot(rows)
  total = total_of(hours)
  if total > whole_week {
    fail calls.invalid("That comes to {with_unit(total)}, and a week has only 168.")
  }

  week = Week { hours }
  db.weeks.put(user.id, Private(user.id, week))
  rows_for(week, places)
}

// A retired place keeps its row for as long as it has hours, so that they can be cleared.
fn rows_for(week: Week, places: [(Text, state.Place)]) -> List<PlaceHours> {
  places.filter_map(((place_id, place)) => {
    indoors = week.hours.get(Spot { place_id, setting: :indoors }).map(it => as_typed(it))
    outdoors = week.hours.get(Spot { place_id, setting: :outdoors }).map(it => as_typed(it))
    if place.is_retired and indoors is none and outdoors is none { return none }
    some(PlaceHours { place_id, indoors, outdoors })
  })
}

fn has_repeats(rows: [PlaceHours]) -> Bool {
  var ids = Set<Text>()
  for row in rows {
    if ids.has(row.place_id) { return true }
    ids.add(row.place_id)
  }

  false
}

fn hours_by_spot(rows: [PlaceHours]) -> Map<Spot, SpotHours> {
  var by_spot = Map<Spot, SpotHours>()
  for row in rows {
    for setting in Setting.all {
      hours = from_typed(if setting is :indoors { row.indoors } else { row.outdoors })
      if hours > 0 { by_spot[Spot { place_id: row.place_id, setting }] = hours }
    }
  }

  by_spot
}
