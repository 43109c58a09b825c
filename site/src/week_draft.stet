// Keeps My week's fields in step with the saved week. Stet's form would do that by itself, but it
// takes typing in a row that has come or gone for a conflict, so this goes spot by spot.
import editing { Draft }
import ../../share/coverage { Setting, Spot }
import ../../share/hours { Hours, SpotHours, as_typed, from_typed }
import ../../src/week { PlaceHours }

// A blank has no entry.
pub fn by_spot(rows: [PlaceHours]) -> Map<Spot, SpotHours> {
  var hours = Map<Spot, SpotHours>()
  for row in rows {
    for (setting, typed) in [(Setting.indoors, row.indoors), (Setting.outdoors, row.outdoors)] {
      spent = from_typed(typed)
      if spent > 0 { hours[Spot { place_id: row.place_id, setting }] = spent }
    }
  }

  hours
}

fn spots_at(place_id: Str) -> List<Spot> { Setting.all.map(setting => Spot { place_id, setting }) }

pub fn position(draft: Draft<List<PlaceHours>>, place_id: Str) -> Size? {
  draft.find_where(row => row.place_id.text() == place_id)
}

// A field that doesn't fit counts as none.
pub fn typed_total(draft: Draft<List<PlaceHours>>) -> Hours {
  Hours.units(
    draft.sum(row => from_typed(row.indoors.value()).units + from_typed(row.outdoors.value()).units)
  )
}

// Returns the spots whose fields have anything but the saved hours.
pub fn edited_spots(draft: Draft<List<PlaceHours>>, saved: Map<Spot, SpotHours>) -> Set<Spot> {
  Set.of(draft.flat_map(row => spots_at(row.place_id.text()).filter(spot => {
    field = if spot.setting is :indoors { row.indoors } else { row.outdoors }
    fits = field.value() is not none or field.text().is_blank()
    not fits or from_typed(field.value()) != (saved.get(spot) else 0)
  })))
}

pub fn show_saved(edit draft: Draft<List<PlaceHours>>, saved: Map<Spot, SpotHours>, spot: Spot) {
  edit row = draft[position(draft, spot.place_id) else return]
  hours = saved.get(spot).map(it => as_typed(it))
  if spot.setting is :indoors { row.indoors.set(hours) } else { row.outdoors.set(hours) }
}

// Brings the fields that aren't edited from `before` up to `week`, and returns the spots that have
// changed. A deleted place's spots count as changed. A retired place keeps a row that's typed in.
pub fn catch_up(
  edit draft: Draft<List<PlaceHours>>,
  before: [PlaceHours],
  week: [PlaceHours],
  town_ids: Set<Text>,
) -> List<Spot> {
  (was, now, week_ids) = (by_spot(before), by_spot(week), Set.of(week.map(row => row.place_id)))
  edited = edited_spots(draft, was)
  for row in week {
    if position(draft, row.place_id) is none {
      draft.push(Draft.of(PlaceHours { place_id: row.place_id }))
    }
  }

  var changed: List<Spot> = []
  for place_id in draft.map(row => Text(row.place_id.text())) {
    is_deleted = not week_ids.has(place_id) and not town_ids.has(place_id)
    for spot in spots_at(place_id) {
      if not is_deleted and now.get(spot) == was.get(spot) { continue }
      if not edited.has(spot) { show_saved(edit draft, now, spot) }
      changed.push(spot)
    }

    is_typed_in = spots_at(place_id).any(spot => edited.has(spot))
    if is_deleted or not (week_ids.has(place_id) or is_typed_in) {
      draft.retain(row => row.place_id.text() != place_id)
    }
  }

  changed
}
