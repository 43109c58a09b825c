// A place's row on My week.
import editing { Draft }
import ../../share/coverage { Setting, Spot }
import ../../share/hours { TypedHours, hours_text }
import ../../src/own_places { OwnPlace }
import ../../src/places { Place }
import ./place_label { PlaceLabel, marked }
import ./week_tracker { Answer, Tracker }

pub data RowPlace { id: Text, name: Text, is_own: Bool, has_indoors: Bool }

pub fn RowPlace.own(own: OwnPlace) -> RowPlace {
  RowPlace { id: own.id, name: own.name, is_own: true, has_indoors: not own.is_outdoors_only }
}

// What's in the draft is saved whether or not it's drawn, so indoor hours have to keep their field.
pub fn RowPlace.town(listed: Place, has_indoor_hours: Bool) -> RowPlace {
  has_indoors = listed.details.has(:indoors) or has_indoor_hours
  RowPlace { id: listed.id, name: listed.details.name, is_own: false, has_indoors }
}

// The children are the place's label. This only passes its two fields on: given the draft's list it
// slows typing, and if it does more with them, Stet quotes a deleted place's hours as lost text.
pub view HoursRow(
  place: RowPlace,
  edit indoors: Draft<TypedHours?>,
  edit outdoors: Draft<TypedHours?>,
  tracker: Tracker,
  children: view(),
  on.answer: Answer,
) {
  <li tabindex="-1">
    children()
    if place.has_indoors {
      <HoursField place={place} setting={:indoors} hours={edit @indoors}/>
    }
    <HoursField place={place} setting={:outdoors} hours={edit @outdoors}/>
    for setting in Setting.all key setting {
      spot = Spot { place_id: place.id, setting }
      <NewsAt spot={spot} place_name={place.name} tracker={tracker} on.answer={on.answer(value)}/>
    }
  </li>
}

pub view TownLabel(listed: Place, has_indoor_hours: Bool) {
  <div>
    <PlaceLabel details={listed.details}/>
    if listed.is_retired {
      <span class="badge warning">"No longer listed"</span>
    } else if listed.details.is_outdoors_only and has_indoor_hours {
      <span class="badge warning">"Now outdoors only"</span>
    }
  </div>
}

view HoursField(place: RowPlace, setting: Setting, edit hours: Draft<TypedHours?>) {
  <div class="hours">
    <label>
      <small>{setting.label}</small>
      <span class="input">
        <input
          inputmode="decimal"
          aria-label={marked("{place.name} {setting.name}", place.is_own)}
          value={edit @hours}
        />
        <span>"h"</span>
      </span>
    </label>
  </div>
}

view NewsAt(spot: Spot, place_name: Str, tracker: Tracker, on.answer: Answer) {
  if tracker.news_at(spot) is some(news) and news is not :untold {
    change = tracker.saved_at(spot).map(it => "changed to “{hours_text(it)}”") else "was cleared"
    <small class="field-error news" tabindex="-1">
      "{place_name} {spot.setting.name} {change} while you were editing."
      if news is :asked {
        <span class="row">
          <button type="button" on.click={on.answer(:keep_mine(spot))}>"Keep mine"</button>
          <button type="button" on.click={on.answer(:use_theirs(spot))}>"Use theirs"</button>
        </span>
      }
    </small>
  }
}
