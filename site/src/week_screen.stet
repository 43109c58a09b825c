// Where a resident enters the hours that they spend at each place.
import browser
import calls { Edit }
import editing { Draft }
import icons { Icon }
import router
import widgets/toasts
import ../../share/hours { Hours, hours_text, whole_week }
import ../../src/own_places { OwnPlace }
import ../../src/places { Place }
import ../../src/week { PlaceHours }
import ./layout { Layout }
import ./own_place_controls {
  NewOwnPlaceDialog, OwnPlaceLabel, OwnPlacesHeader, RenameOwnPlaceDialog,
}
import ./week_draft { position, typed_total }
import ./week_rows { HoursRow, RowPlace, TownLabel }
import ./week_tracker { Tracker }

view WeekScreen() at "/week" in Layout {
  live saved = await Server.week.mine()
  live all_places = await Server.places.list()
  live all_own = await Server.own_places.list()
  var is_adding = false
  var renamed_id: Text? = none

  <title>"My week"</title>
  <div class="week stack">
    <hgroup>
      <h1>"Where do you spend the week?"</h1>
      <p>"Enter your hours in a typical week. Rough guesses are fine, and a blank means none."</p>
    </hgroup>
    <p class="alert">
      <Icon name={icons.lock}/>"Only you can see your hours and your own places. Moderators can't."
    </p>
    <OwnPlacesHeader count={@all_own.size} on.add={@is_adding = true}/>
    <WeekForm
      saved={@saved}
      all_places={@all_places}
      all_own={@all_own}
      on.rename={@renamed_id = value}
    />

    // These have forms of their own, so they can't go inside the week's.
    if @is_adding {
      <NewOwnPlaceDialog on.close={@is_adding = false}/>
    }
    if @all_own.first_where(it => it.id == @renamed_id) is some(own) {
      <RenameOwnPlaceDialog own={own} on.close={@renamed_id = none}/>
    }
  </div>
}

view WeekForm(
  saved: List<PlaceHours>,
  all_places: List<Place>,
  all_own: List<OwnPlace>,
  on.rename: Text,
) {
  // Stet's form merges in each change to the value that its draft was made from. That's the
  // tracker's job here, so the draft is made from a copy that never changes.
  var as_opened = saved

  // allow(unchecked-edit): the tracker brings in later weeks, and `save` checks against those.
  var draft = Draft.of(@as_opened)
  var tracker = Tracker(saved)

  task follow_saved {
    restart on saved

    @tracker.follow(edit @draft, saved, town_ids: Set.of(all_places.map(it => it.id)))
  }

  // What's typed is kept off the device, which may be the library's, so leaving can lose it.
  task ask_before_leaving {
    run while @tracker.is_begun(@draft)

    await router.ask_before_leaving("Leave without saving your hours?")
  }

  fn save(rows: List<PlaceHours>) {
    // allow(unchecked-edit): the tracker stops this until they know of each change up to its base.
    change = Edit.of(@tracker.base, rows)
    if @tracker.stops_save(@draft) { return await focus_on_news() }
    await Server.week.save(change) catch error {
      await until_followed()
      if error.code != "changed_elsewhere" or not @tracker.stops_save(@draft) { fail error }
      return await focus_on_news()
    }

    await until_followed()  // so that leaving doesn't ask
    toasts.show("Your week is saved.", kind: :success)
    router.push("/compare")
  }

  <form
    id="week"
    edits={edit @draft}
    key={1}
    data-never-store=""
    autocomplete="off"
    on.submit={await save(form)}
  >
    <ul class="list">
      for own in all_own {
        i = position(@draft, own.id) else continue
        <HoursRow
          place={RowPlace.own(own)}
          indoors={edit @draft[i].indoors}
          outdoors={edit @draft[i].outdoors}
          tracker={@tracker}
          on.answer={@tracker.answer(edit @draft, value)}
        >
          <OwnPlaceLabel
            own={own}
            on.rename={on.rename(own.id)}
            on.deleted={@tracker.note_deletion(own.id)}
          />
        </HoursRow>
      }
    </ul>
    <h2>"The town's places"</h2>
    if saved.size == all_own.size {
      <p class="empty">"You can enter hours here once a moderator has listed the town's places."</p>
    }
    <ul class="list">
      for listed in all_places {
        i = position(@draft, listed.id) else continue
        has_indoor_hours = @tracker.has_indoor_hours(@draft[i])
        <HoursRow
          place={RowPlace.town(listed, has_indoor_hours)}
          indoors={edit @draft[i].indoors}
          outdoors={edit @draft[i].outdoors}
          tracker={@tracker}
          on.answer={@tracker.answer(edit @draft, value)}
        >
          <TownLabel listed={listed} has_indoor_hours={has_indoor_hours}/>
        </HoursRow>
      }
    </ul>
    <SaveBar total={typed_total(@draft)} was_stopped={@tracker.has_stopped_a_save()}/>
  </form>
}

// A call's reply brings the week as it's now saved, and `follow_saved` has it by the next draw.
fn until_followed() { await next_draw() }

fn focus_on_news() {
  await next_draw()
  document.query_selector("small.news")?.focus()
}

view SaveBar(total: Hours, was_stopped: Bool) {
  <div class="save-bar">
    if was_stopped {
      <p class="form-error" role="alert">
        "Not saved, since your week has changed. Check it, and save again."
      </p>
    }
    <div class="sum" class.over={total > whole_week}>
      <output>"{hours_text(total)} of 168 hours"</output>
      <div class="track">
        <div style.width="{min(100, total.units * 100 / whole_week.units)}%"></div>
      </div>
    </div>
    <button class="primary">"Save my week"</button>
  </div>
}
