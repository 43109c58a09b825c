// What describes a gathering place. A form shows the message that follows each `where`.
import unicode
import ./coverage { Setting, Spot }

pub type PlaceName = Text
  where not unicode.trim(it).is_empty() and it.char_count() <= 60,
    "Enter a name of up to 60 characters."

pub const max_own_places = 10

pub type Directions = Text where it.char_count() <= 80, "Keep this to 80 characters."

pub table PlaceKind | label: Str {
  community         | "Community"
  school            | "School"
  shop              | "Shop"
  food              | "Food and drink"
  health            | "Health"
  worship           | "Worship"
  work              | "Farm and work"
  recreation        | "Recreation"
}

pub data PlaceDetails {
  name: PlaceName,
  kind: PlaceKind = :community,
  directions: Directions = "",
  is_outdoors_only: Bool = false,
}

pub fn PlaceDetails.has(self, setting: Setting) -> Bool {
  setting is :outdoors or not @is_outdoors_only
}

pub fn PlaceDetails.spots(self, place_id: Str) -> List<Spot> {
  claim every spot: Spot {
    result.has(spot) == (spot.place_id == place_id and @has(spot.setting))
  }

  claim result.all_distinct(spot => spot)

  Setting.all.filter(setting => @has(setting)).map(setting => Spot { place_id, setting })
}
