// A resident's own places, such as their home. An id is only looked up in the caller's own week, so
// another's place is refused just as one that never existed is.
import calls { Edit, Seen }
import server/backend { User }
import ../share/coverage { Spot }
import ../share/place { PlaceName, max_own_places }
import ./access
import ./facts { week_of }
import ./naming
import ./state { State, Week }

pub data OwnPlace { key id: Text, name: PlaceName, is_outdoors_only: Bool }

fn shown(id: Str, saved: state.OwnPlace) -> OwnPlace {
  OwnPlace { id, name: saved.name, is_outdoors_only: saved.is_outdoors_only }
}

// They come in the order that they were added.
export query list(user: User, db: State) -> List<OwnPlace> {
  access.own_week(db, user).places.map((id, saved) => shown(id, saved))
}

export mutation add(user: User, edit db: State, name: PlaceName, is_outdoors_only: Bool) -> Text {
  spec before = week_of(old db, user.id)
  claim succeeds
    == (before.places.size < 10
      and naming.is_readable(name)
      and every _, other in before.places { naming.key(other.name) != naming.key(name) })
  claim if succeeds {
    not before.places.has(result)
      and identical(
        week_of(db, user.id).places.get(result),
        some(state.OwnPlace { name, is_outdoors_only }),
      )
      and keeps_other_places(before, week_of(db, user.id), result)
  }

  claim keeps_hours_and_ticks(before, week_of(db, user.id))

  var week = access.own_week(db, user)
  if week.places.size >= max_own_places {
    fail calls.invalid("You can have up to {max_own_places} places of your own.")
  }

  // `tx.new_id` has a counter that everyone shares, so its gaps could give this place away.
  id: Text = "{user.id}-{week.places_added}"
  if week.places.has(id) { panic("a place's number is never used again") }
  check_new_name(week, id, name, field: "name")
  week.places[id] = state.OwnPlace { name, is_outdoors_only }
  week.places_added += 1
  access.save_own_week(edit db, user, week)
  id
}

export mutation rename(
  user: User,
  edit db: State,
  place_id: Text,
  change: Edit<PlaceName>,
) -> PlaceName {
  spec before = week_of(old db, user.id)
  claim if succeeds {
    before.places.get(place_id) is some(saved)
      and identical(
        week_of(db, user.id).places.get(place_id),
        some(state.OwnPlace { ..saved, name: result }),
      )
      and naming.is_readable(result)
      and every id, other in before.places {
        id == place_id or naming.key(other.name) != naming.key(result)
      }
  }

  claim keeps_other_places(before, week_of(db, user.id), place_id)
  claim keeps_hours_and_ticks(before, week_of(db, user.id))

  var week = access.own_week(db, user)
  saved = place_in(week, place_id)
  name = change.over(saved.name)
  check_new_name(week, place_id, name)
  week.places[place_id] = state.OwnPlace { ..saved, name }
  access.save_own_week(edit db, user, week)
  name
}

export mutation delete(user: User, edit db: State, seen: Seen<OwnPlace>) {
  spec before = week_of(old db, user.id)
  spec deleted_id = seen.value.id
  claim succeeds
    == (before.places.get(deleted_id) is some(saved) and shown(deleted_id, saved) == seen.value)
  claim if succeeds { not week_of(db, user.id).places.has(deleted_id) }

  // Its hours go too, and nothing else does.
  claim if succeeds {
    every spot: Spot {
      week_of(db, user.id).hours.get(spot)
        == if spot.place_id == deleted_id { none } else { before.hours.get(spot) }
    }
  }

  claim keeps_other_places(before, week_of(db, user.id), deleted_id)
  claim identical(week_of(db, user.id).unticked, before.unticked)

  (week, place_id) = (access.own_week(db, user), seen.value.id)
  seen.check_unchanged(shown(place_id, place_in(week, place_id)))
  access.save_own_week(edit db, user, without_place(week, place_id))
}

fn without_place(week: Week, place_id: Text) -> Week {
  claim not result.places.has(place_id) and keeps_other_places(week, result, place_id)
  claim every spot: Spot {
    result.hours.get(spot) == if spot.place_id == place_id { none } else { week.hours.get(spot) }
  }

  claim identical(result.unticked, week.unticked)

  var places = copy week.places, hours = copy week.hours
  places.retain((id, _) => id != place_id)
  hours.retain((spot, _) => spot.place_id != place_id)
  Week { ..week, places, hours }
}

spec fn keeps_other_places(before: Week, after: Week, place_id: Text) -> Bool {
  every id: Text {
    id == place_id or identical(after.places.get(id), before.places.get(id))
  }
}

spec fn keeps_hours_and_ticks(before: Week, after: Week) -> Bool {
  identical(after.hours, before.hours) and identical(after.unticked, before.unticked)
}

fn place_in(week: Week, id: Str) -> state.OwnPlace {
  week.places.get(id) else fail calls.not_found("There's no such place.")
}

fn check_new_name(week: Week, place_id: Str, name: Str, field: Str? = none) {
  naming.check_is_readable(name, field)
  if week.places.any((id, other) => id != place_id and naming.key(other.name) == naming.key(name)) {
    fail calls.invalid("You already have a place with that name.", field)
  }
}
