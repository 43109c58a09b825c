// Where a resident enters the hours that they spend at each place.
import editing { Draft }
import form_state
import icons { Icon }
import router
import widgets/toasts
import ../../share/coverage { Setting }
import ../../share/hours { Hours, TypedHours, from_typed, hours_text, whole_week }
import ../../src/places { Place }
import ../../src/week { PlaceHours }
import ./layout { Layout }
import ./place_label { PlaceLabel }

view WeekScreen() at "/week" in Layout {
  live saved = await Server.week.mine()
  live all_places = await Server.places.list()

  <title>"My week"</title>
  <div class="week stack">
    <hgroup>
      <h1>"Where do you spend the week?"</h1>
      <p>"Enter your hours in a typical week. Rough guesses are fine, and a blank means none."</p>
    </hgroup>
    <p class="alert"><Icon name={icons.lock}/>"Only you can see your hours. Moderators can't."</p>
    if @saved.is_empty() {
      <p class="empty">"You can enter your hours once a moderator has listed the town's places."</p>
    } else {
      <WeekForm saved={@saved} all_places={@all_places}/>
    }
  </div>
}

view WeekForm(saved: List<PlaceHours>, all_places: List<Place>) {
  var draft = Draft.of(saved)
  live total = Hours.units(@draft.sum(row => units_in(row.indoors) + units_in(row.outdoors)))

  // What's typed is kept off the device, which may be the library's, so leaving can lose it.
  task ask_before_leaving {
    run while form_state.is_dirty("week")

    await router.ask_before_leaving("Leave without saving your hours?")
  }

  <form
    id="week"
    edits={edit @draft}
    key={1}
    data-never-store=""
    autocomplete="off"
    on.submit={
      await Server.week.save(form)
      toasts.show("Your week is saved.", kind: :success)
      router.push("/compare")
    }
  >
    <ul class="list">
      for i, row in @draft {
        listed = all_places.first_where(it => it.id == row.place_id.value()) else continue
        as_saved = saved.first_where(it => it.place_id == listed.id)

        // What's in the draft is saved whether or not it's drawn, so it has to keep its field.
        has_indoor_hours = as_saved?.indoors is not none or not row.indoors.text().is_empty()
        <li tabindex="-1">
          <div>
            <PlaceLabel details={listed.details}/>
            if listed.is_retired {
              <span class="badge warning">"No longer listed"</span>
            } else if listed.details.is_outdoors_only and has_indoor_hours {
              <span class="badge warning">"Now outdoors only"</span>
            }
          </div>
          if listed.details.has(:indoors) or has_indoor_hours {
            <HoursField
              hours={edit @draft[i].indoors}
              place_name={listed.details.name}
              setting={:indoors}
            />
          }
          <HoursField
            hours={edit @draft[i].outdoors}
            place_name={listed.details.name}
            setting={:outdoors}
          />
        </li>
      }
    </ul>
    <div class="save-bar">
      <div class="sum" class.over={@total > whole_week}>
        <output>"{hours_text(@total)} of 168 hours"</output>
        <div class="track">
          <div style.width="{min(100, @total.units * 100 / whole_week.units)}%"></div>
        </div>
      </div>
      <button class="primary">"Save my week"</button>
    </div>
  </form>
}

view HoursField(edit hours: Draft<TypedHours?>, place_name: Str, setting: Setting) {
  <div class="hours">
    <label>
      <small>{setting.label}</small>
      <span class="input">
        <input inputmode="decimal" aria-label="{place_name} {setting.name}" value={edit @hours}/>
        <span>"h"</span>
      </span>
    </label>
  </div>
}

fn units_in(field: Draft<TypedHours?>) -> Int { from_typed(field.value()).units }
