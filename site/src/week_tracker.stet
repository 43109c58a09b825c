// Tracks what has been saved elsewhere while a resident types, and what they've been told of it.
import editing { Draft }
import ../../share/coverage { Spot }
import ../../share/hours { SpotHours }
import ../../src/week { PlaceHours }
import ./week_draft { by_spot, catch_up, edited_spots, show_saved }

// A spot's new number is `told` if its field has it, and `asked` about if its field has another.
pub type News = untold | told | asked

table News.after_press(self, is_edited: Bool) -> News? {
  :told   | _     => none
  _       | true  => some(:asked)
  :untold | false => some(:told)
  :asked  | false => none
}

pub type Answer = keep_mine(Spot) | use_theirs(Spot)

pub type Tracker {
  // The last saved week that the fields have caught up with. One that differs from it is edited.
  pub readonly base: List<PlaceHours>,
  base_hours: Map<Spot, SpotHours>,  // the same, by spot

  // The changed spots that a save still has to stop for.
  news: Map<Spot, News> = Map(),
  deleted_here: Set<Text> = Set(),  // These are places' ids, which are never used again.
}

pub fn Tracker.new(saved: List<PlaceHours>) -> Tracker {
  Tracker { base: saved, base_hours: by_spot(saved) }
}

pub fn Tracker.is_begun(self, draft: Draft<List<PlaceHours>>) -> Bool {
  not edited_spots(draft, @base_hours).is_empty()
}

pub fn Tracker.saved_at(self, spot: Spot) -> SpotHours? { @base_hours.get(spot) }

// They may be saved, or only typed.
pub fn Tracker.has_indoor_hours(self, row: Draft<PlaceHours>) -> Bool {
  @base_hours.has(Spot { place_id: row.place_id.text(), setting: :indoors })
    or not row.indoors.text().is_empty()
}

pub fn Tracker.news_at(self, spot: Spot) -> News? { @news.get(spot) }

pub fn Tracker.has_stopped_a_save(self) -> Bool { @news.any((_, it) => it is not :untold) }

// Brings the fields up to `saved`. A change is only news to someone who is partway through typing.
pub fn Tracker.follow(
  edit self,
  edit draft: Draft<List<PlaceHours>>,
  saved: List<PlaceHours>,
  town_ids: Set<Text>,
) {
  was_begun = @is_begun(draft)
  changed = catch_up(edit draft, @base, saved, town_ids)
  @base = saved
  @base_hours = by_spot(saved)
  for spot in changed {
    if not @deleted_here.has(spot.place_id) { @news[spot] = :untold }
  }

  if not (was_begun and @is_begun(draft)) { @news = Map() }
}

// A deletion that's made on this screen isn't news, whether or not `follow` has had it yet.
pub fn Tracker.note_deletion(edit self, place_id: Str) {
  _ = @deleted_here.add(place_id)
  @news.retain((spot, _) => spot.place_id != place_id)
}

// Returns whether there's news to stop this press of Save for.
pub fn Tracker.stops_save(edit self, draft: Draft<List<PlaceHours>>) -> Bool {
  edited = edited_spots(draft, @base_hours)
  var left = Map<Spot, News>()
  for spot, it in @news {
    if it.after_press(edited.has(spot)) is some(next) { left[spot] = next }
  }

  @news = left
  not @news.is_empty()
}

pub fn Tracker.answer(edit self, edit draft: Draft<List<PlaceHours>>, answer: Answer) {
  match answer {
    :keep_mine(spot) => _ = @news.swap_remove(spot)
    :use_theirs(spot) => {
      show_saved(edit draft, @base_hours, spot)
      _ = @news.swap_remove(spot)
    }
  }
}
