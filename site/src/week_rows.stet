// My week's two lists, with a row of fields for each place.
import editing { Draft }
import ../../share/coverage { Setting, Spot }
import ../../share/hours { TypedHours, hours_text }
import ../../src/own_places { OwnPlace }
import ../../src/places { Place }
import ../../src/week { PlaceHours }
import ./own_place_controls { OwnPlaceLabel }
import ./place_label { PlaceLabel, marked }
import ./week_draft { position, show_saved, spots_at }
import ./week_tracker { Tracker }

pub view OwnRows(
  all: List<OwnPlace>,
  edit draft: Draft<List<PlaceHours>>,
  edit tracker: Tracker,
  on.rename: Text,
) {
  <ul class="list">
    for own in all {
      i = position(@draft, own.id) else continue
      <HoursRow
        row={edit @draft[i]}
        place_name={own.name}
        is_own={true}
        has_indoors={not own.is_outdoors_only}
        tracker={edit @tracker}
      >
        <OwnPlaceLabel
          own={own}
          on.rename={on.rename(own.id)}
          on.deleted={@tracker.note_deletion(own.id)}
        />
      </HoursRow>
    }
  </ul>
}

pub view TownRows(
  all: List<Place>,
  saved: List<PlaceHours>,
  edit draft: Draft<List<PlaceHours>>,
  edit tracker: Tracker,
) {
  <ul class="list">
    for listed in all {
      i = position(@draft, listed.id) else continue
      as_saved = saved.first_where(it => it.place_id == listed.id)

      // What's in the draft is saved whether or not it's drawn, so it has to keep its field.
      has_indoor_hours = as_saved?.indoors is not none or not @draft[i].indoors.text().is_empty()
      <HoursRow
        row={edit @draft[i]}
        place_name={listed.details.name}
        is_own={false}
        has_indoors={listed.details.has(:indoors) or has_indoor_hours}
        tracker={edit @tracker}
      >
        <div>
          <PlaceLabel details={listed.details}/>
          if listed.is_retired {
            <span class="badge warning">"No longer listed"</span>
          } else if listed.details.is_outdoors_only and has_indoor_hours {
            <span class="badge warning">"Now outdoors only"</span>
          }
        </div>
      </HoursRow>
    }
  </ul>
}

// The children are the place's label.
view HoursRow(
  edit row: Draft<PlaceHours>,
  place_name: Str,
  is_own: Bool,
  has_indoors: Bool,
  edit tracker: Tracker,
  children: view(),
) {
  <li tabindex="-1">
    children()
    if has_indoors {
      <HoursField
        hours={edit @row.indoors}
        place_name={place_name}
        setting={:indoors}
        is_own={is_own}
      />
    }
    <HoursField
      hours={edit @row.outdoors}
      place_name={place_name}
      setting={:outdoors}
      is_own={is_own}
    />
    <NewsInRow row={edit @row} place_name={place_name} tracker={edit @tracker}/>
  </li>
}

view HoursField(edit hours: Draft<TypedHours?>, place_name: Str, setting: Setting, is_own: Bool) {
  <div class="hours">
    <label>
      <small>{setting.label}</small>
      <span class="input">
        <input
          inputmode="decimal"
          aria-label={marked("{place_name} {setting.name}", is_own)}
          value={edit @hours}
        />
        <span>"h"</span>
      </span>
    </label>
  </div>
}

view NewsInRow(edit row: Draft<PlaceHours>, place_name: Str, edit tracker: Tracker) {
  fn use_theirs(spot: Spot) {
    theirs = @tracker.saved_at(spot)
    show_saved(edit @row, spot.setting, theirs)
    @tracker.note_answer(spot)
  }

  for spot in spots_at(@row.place_id.text()) key spot.setting {
    news = @tracker.news_at(spot) else continue
    if news is :untold { continue }
    change = @tracker.saved_at(spot).map(it => "changed to “{hours_text(it)}”") else "was cleared"
    <small class="field-error news" tabindex="-1">
      "{place_name} {spot.setting.name} {change} while you were editing."
      if news is :asked {
        <span class="row">
          <button type="button" on.click={@tracker.note_answer(spot)}>"Keep mine"</button>
          <button type="button" on.click={use_theirs(spot)}>"Use theirs"</button>
        </span>
      }
    </small>
  }
}
