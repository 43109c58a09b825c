// Where a moderator lists, renames and retires carriers.
import editing { Draft }
import ../../src/carriers { Carrier }
import ./retire_button { RetireButton }

pub view CarriersSection(all: List<Carrier>) {
  <section aria-label="Carriers">
    <h2>"Carriers"</h2>
    <form
      class="row"
      on.submit={
        _ = await Server.carriers.add(form)
        form.reset()
      }
    >
      <div><input name="name" aria-label="New carrier" placeholder="New carrier" required/></div>
      <button>"Add carrier"</button>
    </form>
    if all.is_empty() {
      <p class="empty">"Add each carrier that sells service in town."</p>
    }
    <ul class="list">
      for carrier in all { <CarrierRow carrier={carrier}/> }
    </ul>
  </section>
}

view CarrierRow(carrier: Carrier) {
  var is_editing = false

  <li tabindex="-1">
    if @is_editing {
      <RenameForm carrier={carrier} on.close={@is_editing = false}/>
    } else {
      <div><strong class="carrier-name">{carrier.name}</strong></div>
      if carrier.is_retired { <span class="badge warning">"Retired"</span> }
      <button class="ghost small" aria-label="Rename {carrier.name}" on.click={@is_editing = true}>
        "Rename"
      </button>
      <RetireButton
        row={carrier}
        on.retire={await Server.carriers.set_retired(value, true)}
        on.restore={await Server.carriers.set_retired(value, false)}
      />
    }
  </li>
}

view RenameForm(carrier: Carrier, on.close) {
  var draft = Draft.of(carrier.name)

  <form
    class="row"
    edits={edit @draft}
    key={carrier.id}
    on.submit={
      await Server.carriers.rename(carrier.id, form)
      on.close()
    }
  >
    <div><input aria-label="Carrier's name" value={edit @draft} required autofocus/></div>
    <button class="primary">"Save"</button>
    <button type="button" on.click={on.close()}>"Cancel"</button>
  </form>
}
