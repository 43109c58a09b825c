// How a place is named, wherever it's listed.
import icons { Icon }
import ../../share/place { PlaceDetails, PlaceKind }

pub view PlaceLabel(details: PlaceDetails) {
  <div class="place">
    <span class="kind"><KindIcon kind={details.kind}/></span>
    <div>
      <strong class="place-name">{details.name}</strong>
      if not details.directions.is_blank() { <small>{details.directions}</small> }
    </div>
  </div>
}

// This goes beside a resident's own place, wherever it's shown.
pub view OnlyYou() {
  <span class="badge only-you"><Icon name={icons.lock}/>"Only you"</span>
}

// The same mark, for where there's only text. A town place may have the same name.
pub fn marked(label: Str, is_own: Bool) -> Text {
  if is_own { "{label} (Only you)" } else { label }
}

view KindIcon(kind: PlaceKind) {
  live name = match kind {
    :community => icons.landmark
    :school => icons.school
    :shop => icons.store
    :food => icons.coffee
    :health => icons.stethoscope
    :worship => icons.church
    :work => icons.tractor
    :recreation => icons.trees
  }

  <Icon name={@name}/>
}
