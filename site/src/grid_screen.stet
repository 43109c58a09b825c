// The first screen, which anyone may see.
import router
import ../../share/coverage { Setting, Status, square_at }
import ../../src/account
import ../../src/grid { Grid }
import ../../src/reports
import ./grid_table { GridTable }
import ./layout { Layout }
import ./square_sheet { SquareSheet }
import ./status { StatusBadge, meaning_of }

view GridScreen() at "/" in GridLayout { <title>"Signal Where You Need It"</title> }

// A square has an address of its own, so that someone can ask a neighbor to test it.
view SquareScreen(
  place_id: Text,
  setting: Setting,
  carrier_id: Text,
) at "/squares/{place_id}/{setting}/{carrier_id}" in GridLayout {
  live found = await Server.reports.in_square(square_at(place_id, setting, carrier_id))

  <title>{@found.place_name}</title>
  <SquareSheet
    square={square_at(place_id, setting, carrier_id)}
    found={@found}
    on.close={router.return_to("/")}
  />
}

view GridLayout(children: view()) in Layout {
  live town = await Server.grid.current()
  live profile = await Server.account.my_profile()

  <header>
    <hgroup>
      <h1>"Where calls work"</h1>
      <p>"Real test calls by your neighbors. Pick a square to see its results, or to add yours."</p>
    </hgroup>
  </header>
  if @town.places.is_empty() or @town.carriers.is_empty() {
    <div class="empty">
      <p>"The grid will appear once a moderator has listed a place and a carrier."</p>
      if @profile?.is_moderator == true {
        <a class="button primary" href="/town">"Set up the town"</a>
      }
    </div>
  } else {
    <Totals town={@town}/>
    <GridTable town={@town}/>
  }
  children()
}

// This is also the grid's key.
view Totals(town: Grid) {
  live statuses = town.places.flat_map(place => place.tiles.map(tile => tile.tally.status()))

  <dl class="stats">
    for status in Status.all {
      <div>
        <dt><StatusBadge status={status}/></dt>
        <dd class="total">"{@statuses.count(it => it == status)}"</dd>
        <dd class="wide-only">{meaning_of(status)}</dd>
      </div>
    }
  </dl>
}
