// Where a moderator lists, edits and retires places.
import editing { Draft }
import icons { Icon }
import widgets/dialog
import ../../share/place { PlaceDetails, PlaceKind }
import ../../src/places { Place }
import ./layout { Field }
import ./place_label { PlaceLabel }
import ./retire_button { RetireButton }

pub view PlacesSection(all: List<Place>) {
  var is_adding = false

  <section aria-label="Gathering places">
    <header class="row">
      <h2>"Gathering places"</h2>
      <button class="primary end" on.click={@is_adding = true}>
        <Icon name={icons.plus}/>"New place"
      </button>
    </header>
    if all.is_empty() {
      <p class="empty">
        "Start with where people spend the most time, such as the school and the store."
      </p>
    }
    <ul class="list">
      for listed in all { <PlaceRow listed={listed}/> }
    </ul>
    if @is_adding { <NewPlaceDialog on.close={@is_adding = false}/> }
  </section>
}

view PlaceRow(listed: Place) {
  var is_editing = false

  <li>
    <PlaceLabel details={listed.details}/>
    if listed.is_retired {
      <span class="badge warning">"Retired"</span>
    } else if listed.details.is_outdoors_only {
      <span class="badge wide-only">"Outdoors only"</span>
    }
    <button
      class="ghost small"
      aria-label="Edit {listed.details.name}"
      on.click={@is_editing = true}
    >
      "Edit"
    </button>
    <RetireButton
      row={listed}
      on.retire={await Server.places.set_retired(value, true)}
      on.restore={await Server.places.set_retired(value, false)}
    />
    if @is_editing {
      <EditPlaceDialog listed={listed} on.close={@is_editing = false}/>
    }
  </li>
}

view NewPlaceDialog(on.close) {
  var draft = Draft<PlaceDetails>.blank()

  <dialog.Dialog aria-label="List a place" on.close={on.close()}>
    <form
      edits={edit @draft}
      key={1}
      on.submit={
        _ = await Server.places.add(form)
        on.close()
      }
    >
      <h2>"List a place"</h2>
      <PlaceFields details={edit @draft}/>
      <footer>
        <button type="button" on.click={on.close()}>"Cancel"</button>
        <button class="primary">"Add place"</button>
      </footer>
    </form>
  </dialog.Dialog>
}

view EditPlaceDialog(listed: Place, on.close) {
  var draft = Draft.of(listed.details)

  <dialog.Dialog aria-label="Edit a place" on.close={on.close()}>
    <form
      edits={edit @draft}
      key={listed.id}
      on.submit={
        await Server.places.update(listed.id, form)
        on.close()
      }
    >
      <h2>"Edit a place"</h2>
      <p class="muted">
        "Its results stay with it. If it has moved, retire it and list the new site."
      </p>
      <PlaceFields details={edit @draft}/>
      <footer>
        <button type="button" on.click={on.close()}>"Cancel"</button>
        <button class="primary">"Save"</button>
      </footer>
    </form>
  </dialog.Dialog>
}

view PlaceFields(edit details: Draft<PlaceDetails>) {
  <Field label="Name" value={edit @details.name} required autofocus autocomplete="off"/>
  <label>
    "Kind"
    <select value={edit @details.kind}>
      for kind in PlaceKind.all { <option value={kind.name}>{kind.label}</option> }
    </select>
  </label>
  <Field label="Where it is (optional)" value={edit @details.directions} autocomplete="off"/>
  <label>
    <input type="checkbox" checked={edit @details.is_outdoors_only}/> "It's outdoors only"
  </label>
}
