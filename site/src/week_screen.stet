// Where a resident enters the hours that they spend at each place.
import browser
import calls { Edit }
import editing { Draft }
import icons { Icon }
import router
import widgets/toasts
import ../../share/coverage { Setting, Spot }
import ../../share/hours { Hours, TypedHours, from_typed, hours_text, whole_week }
import ../../share/place { max_own_places }
import ../../src/own_places { OwnPlace }
import ../../src/places { Place }
import ../../src/week { PlaceHours }
import ./layout { Layout }
import ./own_place_controls { NewOwnPlaceDialog, OwnPlaceLabel, RenameOwnPlaceDialog }
import ./place_label { PlaceLabel, marked }
import ./week_draft { by_spot, catch_up, edited_spots, position, show_saved }
import ./week_news { News, NewsAt, after_press }

view WeekScreen() at "/week" in Layout {
  live saved = await Server.week.mine()
  live all_places = await Server.places.list()
  live all_own = await Server.own_places.list()

  <title>"My week"</title>
  <div class="week stack">
    <hgroup>
      <h1>"Where do you spend the week?"</h1>
      <p>"Enter your hours in a typical week. Rough guesses are fine, and a blank means none."</p>
    </hgroup>
    <p class="alert">
      <Icon name={icons.lock}/>"Only you can see your hours and your own places. Moderators can't."
    </p>
    <WeekForm saved={@saved} all_places={@all_places} all_own={@all_own}/>
  </div>
}

view WeekForm(saved: List<PlaceHours>, all_places: List<Place>, all_own: List<OwnPlace>) {
  var first = saved

  // allow(unchecked-edit): `follow_saved` brings in later weeks, and `save` checks against those.
  var draft = Draft.of(@first)
  var followed = saved
  var news = Map<Spot, News>()
  var is_adding = false
  var renamed_id: Text? = none
  live theirs = by_spot(@followed)
  live edited = edited_spots(@draft, @theirs)
  live is_begun = not @edited.is_empty()
  live total = Hours.units(@draft.sum(row => units_in(row.indoors) + units_in(row.outdoors)))

  // What's typed is kept off the device, which may be the library's, so leaving can lose it.
  task ask_before_leaving {
    run while @is_begun

    await router.ask_before_leaving("Leave without saving your hours?")
  }

  task follow_saved {
    restart on saved

    was_begun = @is_begun
    changed = catch_up(edit @draft, @followed, saved, Set.of(all_places.map(it => it.id)))
    @followed = saved
    for spot in changed { @news[spot] = :untold }
    if not (was_begun and @is_begun) { @news = Map() }
  }

  // A deletion that's made here isn't news.
  action forget(place_id: Text) {
    overlap if running

    await next_draw()  // so that `follow_saved` has had the deletion
    @news.retain((spot, _) => spot.place_id != place_id)
  }

  // Returns whether there's anything to stop a save for.
  fn tell_news() -> Bool {
    @news = after_press(@news, @edited)
    if @news.is_empty() { return false }
    await next_draw()
    document.query_selector("small.news")?.focus()
    true
  }

  // After a call, `follow_saved` has the week as it's now saved by the next draw.
  fn save(rows: List<PlaceHours>) {
    // allow(unchecked-edit): `tell_news` stops this until they know of each change up to this week.
    change = Edit.of(@followed, rows)
    if await tell_news() { return }
    await Server.week.save(change) catch error {
      await next_draw()
      if error.code == "changed_elsewhere" and await tell_news() { return }
      fail error
    }

    await next_draw()
    toasts.show("Your week is saved.", kind: :success)
    router.push("/compare")
  }

  <header class="row">
    <h2>"Your own places"</h2>
    <button class="end" disabled={all_own.size >= max_own_places} on.click={@is_adding = true}>
      <Icon name={icons.plus}/>"Add a place"
    </button>
  </header>
  if all_own.is_empty() {
    <p class="muted">"Add your home, your farm or a road, so that they count too."</p>
  } else if all_own.size >= max_own_places {
    <p class="muted">"You can have up to {max_own_places} places of your own."</p>
  }
  <form
    id="week"
    edits={edit @draft}
    key={1}
    data-never-store=""
    autocomplete="off"
    on.submit={await save(form)}
  >
    <ul class="list">
      for own in all_own {
        i = position(@draft, own.id) else continue
        <li tabindex="-1">
          <OwnPlaceLabel own={own} on.rename={@renamed_id = own.id} on.deleted={forget(own.id)}/>
          if not own.is_outdoors_only {
            <HoursField
              hours={edit @draft[i].indoors}
              place_name={own.name}
              setting={:indoors}
              is_own={true}
            />
          }
          <HoursField
            hours={edit @draft[i].outdoors}
            place_name={own.name}
            setting={:outdoors}
            is_own={true}
          />
          <NewsAt
            place_id={own.id}
            place_name={own.name}
            news={edit @news}
            saved={@theirs}
            on.use_theirs={show_saved(edit @draft, @theirs, value)}
          />
        </li>
      }
    </ul>
    <h2>"The town's places"</h2>
    if saved.size == all_own.size {
      <p class="empty">"You can enter hours here once a moderator has listed the town's places."</p>
    }
    <ul class="list">
      for listed in all_places {
        i = position(@draft, listed.id) else continue
        as_saved = saved.first_where(it => it.place_id == listed.id)

        // What's in the draft is saved whether or not it's drawn, so it has to keep its field.
        has_indoor_hours = as_saved?.indoors is not none or not @draft[i].indoors.text().is_empty()
        <li tabindex="-1">
          <div>
            <PlaceLabel details={listed.details}/>
            if listed.is_retired {
              <span class="badge warning">"No longer listed"</span>
            } else if listed.details.is_outdoors_only and has_indoor_hours {
              <span class="badge warning">"Now outdoors only"</span>
            }
          </div>
          if listed.details.has(:indoors) or has_indoor_hours {
            <HoursField
              hours={edit @draft[i].indoors}
              place_name={listed.details.name}
              setting={:indoors}
            />
          }
          <HoursField
            hours={edit @draft[i].outdoors}
            place_name={listed.details.name}
            setting={:outdoors}
          />
          <NewsAt
            place_id={listed.id}
            place_name={listed.details.name}
            news={edit @news}
            saved={@theirs}
            on.use_theirs={show_saved(edit @draft, @theirs, value)}
          />
        </li>
      }
    </ul>
    <div class="save-bar">
      if @news.any((_, it) => it is not :untold) {
        <p class="form-error" role="alert">
          "Not saved, since your week has changed. Check it, and save again."
        </p>
      }
      <div class="sum" class.over={@total > whole_week}>
        <output>"{hours_text(@total)} of 168 hours"</output>
        <div class="track">
          <div style.width="{min(100, @total.units * 100 / whole_week.units)}%"></div>
        </div>
      </div>
      <button class="primary">"Save my week"</button>
    </div>
  </form>
  if @is_adding {
    <NewOwnPlaceDialog on.close={@is_adding = false}/>
  }
  if all_own.first_where(it => it.id == @renamed_id) is some(own) {
    <RenameOwnPlaceDialog own={own} on.close={@renamed_id = none}/>
  }
}

view HoursField(
  edit hours: Draft<TypedHours?>,
  place_name: Str,
  setting: Setting,
  is_own: Bool = false,
) {
  <div class="hours">
    <label>
      <small>{setting.label}</small>
      <span class="input">
        <input
          inputmode="decimal"
          aria-label={marked("{place_name} {setting.name}", is_own)}
          value={edit @hours}
        />
        <span>"h"</span>
      </span>
    </label>
  </div>
}

fn units_in(field: Draft<TypedHours?>) -> Int { from_typed(field.value()).units }
