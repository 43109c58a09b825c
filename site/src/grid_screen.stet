// The first screen, which anyone may see.
import ../../share/coverage { Status }
import ../../src/account
import ../../src/grid { Grid }
import ./grid_table { GridTable }
import ./layout { Layout }
import ./status { StatusBadge, meaning_of }

view GridScreen() at "/" in Layout {
  live coverage = await Server.grid.current()
  live profile = await Server.account.my_profile()

  <header>
    <hgroup>
      <h1>"Where calls work"</h1>
      <p>"Real test calls by your neighbors. Pick a square to see its results, or to add yours."</p>
    </hgroup>
  </header>
  if @coverage.places.is_empty() or @coverage.carriers.is_empty() {
    <div class="empty">
      <p>"The grid will appear once a moderator has listed a place and a carrier."</p>
      if @profile?.is_moderator == true {
        <a class="button primary" href="/town">"Set up the town"</a>
      }
    </div>
  } else {
    <Totals coverage={@coverage}/>
    <GridTable coverage={@coverage}/>
  }
}

// This is also the grid's key.
view Totals(coverage: Grid) {
  live statuses = coverage.places.flat_map(place => place.tiles.map(tile => tile.tally.status()))

  <dl class="stats">
    for status in Status.all {
      <div>
        <dt><StatusBadge status={status}/></dt>
        <dd class="total">"{@statuses.count(it => it == status)}"</dd>
        <dd class="wide-only">{meaning_of(status)}</dd>
      </div>
    }
  </dl>
}
