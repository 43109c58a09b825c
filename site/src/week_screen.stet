// Where a resident enters the hours that they spend at each place.
import browser
import editing { Draft }
import form_state
import icons { Icon }
import router
import widgets/toasts
import ../../share/coverage { Setting }
import ../../share/hours { Hours, TypedHours, from_typed, hours_text, whole_week }
import ../../share/place { max_own_places }
import ../../src/own_places { OwnPlace }
import ../../src/places { Place }
import ../../src/week { PlaceHours }
import ./layout { Layout }
import ./own_place_controls { NewOwnPlaceDialog, OwnPlaceLabel, RenameOwnPlaceDialog }
import ./place_label { PlaceLabel, marked }

view WeekScreen() at "/week" in Layout {
  live saved = await Server.week.mine()
  live all_places = await Server.places.list()
  live all_own = await Server.own_places.list()

  <title>"My week"</title>
  <div class="week stack">
    <hgroup>
      <h1>"Where do you spend the week?"</h1>
      <p>"Enter your hours in a typical week. Rough guesses are fine, and a blank means none."</p>
    </hgroup>
    <p class="alert">
      <Icon name={icons.lock}/>"Only you can see your hours and your own places. Moderators can't."
    </p>
    <WeekForm saved={@saved} all_places={@all_places} all_own={@all_own}/>
  </div>
}

view WeekForm(saved: List<PlaceHours>, all_places: List<Place>, all_own: List<OwnPlace>) {
  var draft = Draft.of(saved)
  var began_from = saved
  var is_adding = false
  var renamed_id: Text? = none
  live is_begun = form_state.is_dirty("week")
  live known_ids = Set.of(saved.map(row => row.place_id) + all_places.map(listed => listed.id))
  live total = Hours.units(@draft.sum(row => units_in(row.indoors) + units_in(row.outdoors)))

  // What's typed is kept off the device, which may be the library's, so leaving can lose it.
  task ask_before_leaving {
    run while @is_begun

    await router.ask_before_leaving("Leave without saving your hours?")
  }

  task remember_start {
    run while not @is_begun
    restart on saved

    @began_from = saved
  }

  // The form would keep a deleted place's row if it had been typed in, and could then never be
  // saved.
  task drop_deleted_rows {
    restart on saved

    @draft.retain(row => row.place_id.value() is some(id) and @known_ids.has(id))
  }

  // The form takes a new or a missing row for someone else's change, and would stop the next save
  // to ask about it. So it starts again from the saved week, and is given back what was typed.
  action carry_typing_over() {
    queue if running

    await next_draw()

    // If another device or a moderator has changed a row too, that does call for asking.
    has_other_news = @began_from.any(row => @known_ids.has(row.place_id) and not saved.has(row))
    if not @is_begun or has_other_news { return }
    typed = copy @draft
    @began_from = saved
    await document.element("form#week").reset()
    await next_draw()
    for edit row in @draft {
      row = typed.first_where(it => it.place_id.value() == row.place_id.value()) else continue
    }
  }

  <header class="row">
    <h2>"Your own places"</h2>
    <button class="end" disabled={all_own.size >= max_own_places} on.click={@is_adding = true}>
      <Icon name={icons.plus}/>"Add a place"
    </button>
  </header>
  if all_own.is_empty() {
    <p class="muted">"Add your home, your farm or a road, so that they count too."</p>
  } else if all_own.size >= max_own_places {
    <p class="muted">"You can have up to {max_own_places} places of your own."</p>
  }
  <form
    id="week"
    edits={edit @draft}
    key={1}
    data-never-store=""
    autocomplete="off"
    on.submit={
      await Server.week.save(form)
      toasts.show("Your week is saved.", kind: :success)
      router.push("/compare")
    }
  >
    <ul class="list">
      for i, row in @draft {
        own = all_own.first_where(it => it.id == row.place_id.value()) else continue
        <li tabindex="-1">
          <OwnPlaceLabel
            own={own}
            on.rename={@renamed_id = own.id}
            on.deleted={carry_typing_over()}
          />
          if not own.is_outdoors_only {
            <HoursField
              hours={edit @draft[i].indoors}
              place_name={own.name}
              setting={:indoors}
              is_own={true}
            />
          }
          <HoursField
            hours={edit @draft[i].outdoors}
            place_name={own.name}
            setting={:outdoors}
            is_own={true}
          />
        </li>
      }
    </ul>
    <h2>"The town's places"</h2>
    if saved.size == all_own.size {
      <p class="empty">"You can enter hours here once a moderator has listed the town's places."</p>
    }
    <ul class="list">
      for i, row in @draft {
        listed = all_places.first_where(it => it.id == row.place_id.value()) else continue
        as_saved = saved.first_where(it => it.place_id == listed.id)

        // What's in the draft is saved whether or not it's drawn, so it has to keep its field.
        has_indoor_hours = as_saved?.indoors is not none or not row.indoors.text().is_empty()
        <li tabindex="-1">
          <div>
            <PlaceLabel details={listed.details}/>
            if listed.is_retired {
              <span class="badge warning">"No longer listed"</span>
            } else if listed.details.is_outdoors_only and has_indoor_hours {
              <span class="badge warning">"Now outdoors only"</span>
            }
          </div>
          if listed.details.has(:indoors) or has_indoor_hours {
            <HoursField
              hours={edit @draft[i].indoors}
              place_name={listed.details.name}
              setting={:indoors}
            />
          }
          <HoursField
            hours={edit @draft[i].outdoors}
            place_name={listed.details.name}
            setting={:outdoors}
          />
        </li>
      }
    </ul>
    <div class="save-bar">
      <div class="sum" class.over={@total > whole_week}>
        <output>"{hours_text(@total)} of 168 hours"</output>
        <div class="track">
          <div style.width="{min(100, @total.units * 100 / whole_week.units)}%"></div>
        </div>
      </div>
      <button class="primary">"Save my week"</button>
    </div>
  </form>
  if @is_adding {
    <NewOwnPlaceDialog on.added={carry_typing_over()} on.close={@is_adding = false}/>
  }
  if all_own.first_where(it => it.id == @renamed_id) is some(own) {
    <RenameOwnPlaceDialog own={own} on.close={@renamed_id = none}/>
  }
}

view HoursField(
  edit hours: Draft<TypedHours?>,
  place_name: Str,
  setting: Setting,
  is_own: Bool = false,
) {
  <div class="hours">
    <label>
      <small>{setting.label}</small>
      <span class="input">
        <input
          inputmode="decimal"
          aria-label={marked("{place_name} {setting.name}", is_own)}
          value={edit @hours}
        />
        <span>"h"</span>
      </span>
    </label>
  </div>
}

fn units_in(field: Draft<TypedHours?>) -> Int { from_typed(field.value()).units }
