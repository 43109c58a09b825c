// What My week says about hours that were saved elsewhere while the resident was typing.
import ../../share/coverage { Spot }
import ../../share/hours { SpotHours, hours_text }
import ./week_draft { spots_at }

// A spot's new number is `told` if its field has it, and `asked` about if its field has another.
pub type News = untold | told | asked

// Returns the news that's left after a press of Save, which is stopped if there's any.
pub fn after_press(news: Map<Spot, News>, edited: Set<Spot>) -> Map<Spot, News> {
  var left = Map<Spot, News>()
  for spot, it in news {
    if it.next(edited.has(spot)) is some(next) { left[spot] = next }
  }

  left
}

table News.next(self, is_edited: Bool) -> News? {
  :told   | _     => none
  _       | true  => some(:asked)
  :untold | false => some(:told)
  :asked  | false => none
}

pub view NewsAt(
  place_id: Str,
  place_name: Str,
  edit news: Map<Spot, News>,
  saved: Map<Spot, SpotHours>,
  on.use_theirs: Spot,
) {
  for spot in spots_at(place_id) if @news.get(spot) is some(:told | :asked) key spot.setting {
    name = "{place_name} {spot.setting.name}"
    change = saved.get(spot).map(hours => "changed to “{hours_text(hours)}”") else "was cleared"
    <small class="field-error news" tabindex="-1">
      "{name} {change} while you were editing."
      if @news.get(spot) is some(:asked) {
        <span class="row">
          <button type="button" on.click={_ = @news.swap_remove(spot)}>"Keep mine"</button>
          <button
            type="button"
            on.click={
              on.use_theirs(spot)
              _ = @news.swap_remove(spot)
            }
          >
            "Use theirs"
          </button>
        </span>
      }
    </small>
  }
}
