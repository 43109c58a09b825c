// Retires a place or a carrier once the moderator has confirmed, or restores it at once.
import calls { Seen }
import widgets/dialog
import ../../src/usage { Listing, Usage }

// One button does both, so that the focus and an open question outlast a change of its word.
pub view RetireButton<T: Owned + Copy + Equal>(
  shown: T,
  name: Str,
  listing: Listing,
  is_retired: Bool,
  revision: Size,
  on.retire: Seen<T>,
  on.restore: Seen<T>,
) {
  live decision = calls.deciding_on(shown)
  live verb = if is_retired { "Restore" } else { "Retire" }
  var own_revision: Size? = none  // the one that this moderator's Retire made

  fn retire() {
    // allow(unchecked-edit): they confirm this very value, even if the row changes meanwhile.
    (asked, next_revision) = (Seen.of(shown), revision + 1)
    if not await is_confirmed(name, listing) { return }
    await on.retire(asked)
    @own_revision = next_revision
  }

  // The decision would stop this for a change that they had already seen when they confirmed.
  fn restore() {
    // allow(unchecked-edit): the last change was their own.
    await on.restore(if @own_revision == revision { Seen.of(shown) } else { @decision.seen })
  }

  <button
    class="ghost small"
    aria-label="{@verb} {name}"
    on.click={if is_retired { await restore() } else { await retire() }}
  >
    {@verb}
  </button>
}

var presses = 0

fn is_confirmed(name: Str, listing: Listing) -> Bool {
  @presses += 1
  this_press = @presses
  figures = await Server.usage.of(listing)

  // On a slow connection, an earlier press's question would wait behind this one, and go stale.
  if this_press != @presses { return false }
  detail = "{who_uses(figures)} {what_it_hides(figures)} {what_is_private(listing)}"
  await dialog.confirm("Retire {name}?", detail, accept: "Retire", is_destructive: true)
}

fn who_uses(figures: Usage) -> Text {
  match figures.residents {
    0 => "Going by the grid, no residents use it."
    1 => "Going by the grid, 1 resident uses it."
    else => "Going by the grid, {figures.residents.with_commas()} residents use it."
  }
}

fn what_it_hides(figures: Usage) -> Text {
  match figures.results {
    0 => "Retiring it would hide no results there, and you can restore it later."
    1 => "Retiring it would hide 1 result there, and restoring it brings that result back."
    else => "Retiring it would hide {figures.results.with_commas()} results there, and restoring it brings them back."
  }
}

// Without this, "no residents" would promise more than the server may know.
table what_is_private(listing: Listing) -> Str {
  :place(_)   => "Residents' hours are private, so they aren't counted."
  :carrier(_) => "Tests at residents' own places are private, so they aren't counted."
}
