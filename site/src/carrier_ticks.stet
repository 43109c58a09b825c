// Where a resident ticks the carriers that they'd buy.
import ../../src/outlook { Tick }
import ../../src/ticks

pub view CarrierTicks(all: List<Tick>) {
  <fieldset class="ticks">
    <legend>"Carriers that you'd buy"</legend>
    <div class="row">
      for tick in all { <TickBox tick={tick}/> }
    </div>
  </fieldset>
}

view TickBox(tick: Tick) {
  live is_ticked = Server.ticks.set.pending_for(tick.carrier_id)?.is_ticked else tick.is_ticked

  <label>
    <input
      type="checkbox"
      data-never-store=""
      checked={@is_ticked}
      on.change={Server.ticks.set(tick.carrier_id, checked)}
    />
    <span>{tick.name}</span>
  </label>
}
