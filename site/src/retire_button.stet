// Retires a place or a carrier once the moderator has confirmed, or restores it at once.
import calls { Seen }
import widgets/dialog
import ../../src/carriers { Carrier }
import ../../src/listing { Listing }
import ../../src/places { Place }
import ../../src/usage { Usage }

// What the button needs to know of a row on either list.
pub data Summary { listing: Listing, name: Text, is_retired: Bool, revision: Size }

pub trait Retirable { summary(self) -> Summary uses nothing }

pub Place is Retirable {
  fn summary(self) -> Summary {
    Summary {
      listing: :place(@id),
      name: @details.name,
      is_retired: @is_retired,
      revision: @revision,
    }
  }
}

pub Carrier is Retirable {
  fn summary(self) -> Summary {
    Summary { listing: :carrier(@id), name: @name, is_retired: @is_retired, revision: @revision }
  }
}

// One button does both, so that the focus and an open question outlast a change of its word.
//
// The server refuses either request unless the row is still as the moderator saw it:
// - Retire asks first, so they've seen the row as it was when the question opened.
// - Restore doesn't ask, so they may have missed a change that came while Town was open. It goes
//   through `unnoticed_changes`, which stops the first press after one.
// - Restore skips that if the last change was their Retire, since any other came before its
//   question.
pub view RetireButton<T: Retirable + Owned + Copy + Equal>(
  row: T,
  on.retire: Seen<T>,
  on.restore: Seen<T>,
) {
  live summary = row.summary()
  live verb = if @summary.is_retired { "Restore" } else { "Retire" }
  live unnoticed_changes = calls.deciding_on(row)
  var revision_retired_here: Size? = none

  fn retire() {
    // allow(unchecked-edit): they confirm this very value, even if the row changes meanwhile.
    (asked, next_revision) = (Seen.of(row), @summary.revision + 1)
    if not await is_confirmed(@summary.name, @summary.listing) { return }
    await on.retire(asked)
    @revision_retired_here = next_revision
  }

  fn restore() {
    was_retired_here = @revision_retired_here == @summary.revision

    // allow(unchecked-edit): the last change was their Retire.
    await on.restore(if was_retired_here { Seen.of(row) } else { @unnoticed_changes.seen })
  }

  <button
    class="ghost small"
    aria-label="{@verb} {@summary.name}"
    on.click={if @summary.is_retired { await restore() } else { await retire() }}
  >
    {@verb}
  </button>
}

var presses = 0

fn is_confirmed(name: Str, listing: Listing) -> Bool {
  @presses += 1
  this_press = @presses
  figures = await Server.usage.of(listing)

  // On a slow connection, an earlier press's question would wait behind this one, and go stale.
  if this_press != @presses { return false }
  detail = "{who_uses(figures)} {what_it_hides(figures)} {what_is_private(listing)}"
  await dialog.confirm("Retire {name}?", detail, accept: "Retire", is_destructive: true)
}

fn who_uses(figures: Usage) -> Text {
  match figures.residents {
    0 => "Going by the grid, no residents use it."
    1 => "Going by the grid, 1 resident uses it."
    else => "Going by the grid, {figures.residents.with_commas()} residents use it."
  }
}

fn what_it_hides(figures: Usage) -> Text {
  match figures.results {
    0 => "Retiring it would hide no results there, and you can restore it later."
    1 => "Retiring it would hide 1 result there, and restoring it brings that result back."
    else => "Retiring it would hide {figures.results.with_commas()} results there, and restoring it brings them back."
  }
}

// Without this, "no residents" would promise more than the server may know.
table what_is_private(listing: Listing) -> Str {
  :place(_)   => "Residents' hours are private, so they aren't counted."
  :carrier(_) => "Tests at residents' own places are private, so they aren't counted."
}
