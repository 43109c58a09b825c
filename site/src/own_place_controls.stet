// Where a resident adds, renames and deletes their own places. What's typed is kept off the device.
import calls
import editing { Draft }
import icons { Icon }
import widgets/dialog
import ../../share/place { max_own_places }
import ../../src/own_places { OwnPlace }
import ./layout { Field }
import ./place_label { OnlyYou, marked }

pub view OwnPlacesHeader(count: Size, on.add) {
  <header class="row">
    <h2>"Your own places"</h2>
    <button class="end" disabled={count >= max_own_places} on.click={on.add()}>
      <Icon name={icons.plus}/>"Add a place"
    </button>
  </header>
  if count == 0 {
    <p class="muted">"Add your home, your farm or a road, so that they count too."</p>
  } else if count >= max_own_places {
    <p class="muted">"You can have up to {max_own_places} places of your own."</p>
  }
}

pub view OwnPlaceLabel(own: OwnPlace, on.rename, on.deleted) {
  live decision = calls.deciding_on(own)

  <div>
    <strong class="own-name">{own.name}</strong> " " <OnlyYou/>
    <div class="row actions">
      <button type="button" class="link" aria-label="Rename {own.name}" on.click={on.rename()}>
        "Rename"
      </button>
      <button
        type="button"
        class="link"
        aria-label="Delete {own.name}"
        on.click={
          should_delete = await dialog.confirm(
            "Delete {marked(own.name, is_own: true)}?",
            "Its hours and results will be deleted too.",
            accept: "Delete",
            is_destructive: true,
          )
          if should_delete {
            await Server.own_places.delete(@decision.seen)
            await on.deleted()
          }
        }
      >
        "Delete"
      </button>
    </div>
  </div>
}

pub view NewOwnPlaceDialog(on.close) {
  <dialog.Dialog aria-label="Add your own place" on.close={on.close()}>
    <form
      data-never-store=""
      on.submit={
        _ = await Server.own_places.add(form)
        on.close()
      }
    >
      <h2>"Add your own place " <OnlyYou/></h2>
      <Field label="Name" name="name" required autofocus autocomplete="off"/>
      <label><input type="checkbox" name="is_outdoors_only"/> "It's outdoors only"</label>
      <footer>
        <button type="button" on.click={on.close()}>"Cancel"</button>
        <button class="primary">"Add place"</button>
      </footer>
    </form>
  </dialog.Dialog>
}

pub view RenameOwnPlaceDialog(own: OwnPlace, on.close) {
  var draft = Draft.of(own.name)

  <dialog.Dialog aria-label="Rename your place" on.close={on.close()}>
    <form
      edits={edit @draft}
      key={own.id}
      data-never-store=""
      on.submit={
        await Server.own_places.rename(own.id, form)
        on.close()
      }
    >
      <h2>"Rename your place " <OnlyYou/></h2>
      <Field label="Name" value={edit @draft} required autofocus autocomplete="off"/>
      <footer>
        <button type="button" on.click={on.close()}>"Cancel"</button>
        <button class="primary">"Save"</button>
      </footer>
    </form>
  </dialog.Dialog>
}
