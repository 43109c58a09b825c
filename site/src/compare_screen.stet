// How the carriers compare over the resident's own week.
import icons { Icon }
import ../../share/coverage { Square }
import ../../share/hours { with_unit }
import ../../src/outlook { Outlook }
import ../../src/reports
import ./carrier_ticks { CarrierTicks }
import ./layout { Layout }
import ./next_test { NextTest }
import ./service_chart { ServiceChart }
import ./square_sheet { SquareSheet }
import ./stays_table { StaysTable }
import ./verdict { verdict_on }

view CompareScreen() at "/compare" in Layout {
  live mine = await Server.outlook.mine()

  // This isn't in the address, or the browser's history would show where they spend the week.
  var picked: Square? = none

  <title>"Compare carriers"</title>
  <header>
    <hgroup>
      <h1>"Which carrier suits your week?"</h1>
      <p>"Only you can see this page."</p>
    </hgroup>
    if not @mine.stays.is_empty() {
      <a class="button" href="/week"><Icon name={icons.pencil}/>"Edit my hours"</a>
    }
  </header>
  if @mine.left_out > 0 {
    <p class="alert warning">
      "This leaves out {with_unit(@mine.left_out)} at spots that are no longer listed."
    </p>
  }
  if not @mine.ticks.is_empty() { <CarrierTicks all={@mine.ticks}/> }
  if @mine.stays.is_empty() {
    <div class="empty">
      <Icon name={icons.calendar_clock}/>
      <p>
        "Say where you spend your time, and you'll see how much of it each carrier would leave without service."
      </p>
      <a class="button primary" href="/week">"Enter my hours"</a>
    </div>
  } else if @mine.ticks.is_empty() {
    <p class="empty">"Your chart will appear once a moderator has listed a carrier."</p>
  } else {
    <Comparison mine={@mine} on.pick={@picked = value}/>
  }

  // This is outside the comparison, so that a report outlasts a change to the week.
  if @picked is some(square) {
    <PickedSquare square={square} on.close={@picked = none}/>
  }
}

view Comparison(mine: Outlook, on.pick: Square) {
  live unticked = mine.ticks.filter(tick => not tick.is_ticked).map(tick => tick.name)
  live has_unticked = not @unticked.is_empty()
  live said = verdict_on(mine.carriers, has_unticked: @has_unticked)

  <div class="columns findings">
    <div class="card finding verdict">
      <p class="eyebrow"><Icon name={icons.scale}/>"What the tests show"</p>
      <h2>{@said.headline}</h2>
      if @said.reason is some(reason) { <p class="muted">{reason}</p> }
      if @has_unticked {
        <p class="not-compared">"Not compared: {@unticked.join(", ")}."</p>
      }
    </div>
    if not mine.carriers.is_empty() {
      <NextTest to_test={mine.to_test} has_unticked={@has_unticked} on.pick={on.pick(value)}/>
    }
  </div>
  if not mine.carriers.is_empty() {
    <ServiceChart carriers={mine.carriers} stays={mine.stays} total={mine.counted}/>
    <h2>"Spot by spot"</h2>
    <StaysTable stays={mine.stays} carriers={mine.carriers} on.pick={on.pick(value)}/>
  }
}

view PickedSquare(square: Square, on.close) {
  live found = Server.reports.in_square(square)

  if @found is some(found) {
    <SquareSheet square={square} found={found} on.close={on.close()}/>
  }
}
