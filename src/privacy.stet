// Proves that nobody's hours make any difference to what someone else is shown. Nothing calls this.
// access.tests checks the same of the whole server, with its mutations and its accounts.
import calls { CallError }
import error
import server/backend { Staff, User }
import server/private_rows { Private }
import ../share/coverage { Square }
import ./carriers
import ./grid
import ./moderation
import ./outlook
import ./places
import ./reports
import ./state { State, Week }
import ./week

type Reply<T> = answered(T) | refused(CallError) | failed(error.Error)

fn reply_to<T>(query: fn() -> T fails CallError | error.Error) -> Reply<T> {
  :answered(query() catch e {
    return match e {
      CallError(refusal) => :refused(refusal)
      error.Error(failure) => :failed(failure)
    }
  })
}

// The viewer can have any role, and `owner_id` needn't have had a week before.
pub fn anothers_week_changes_no_screen(
  edit db: State,
  viewer: User,
  moderator: Staff,
  square: Square,
  owner_id: Str,
  secret: Private<Week>,
) -> ProofOnly<Bool> fails nothing {
  claim result

  if viewer.id == owner_id { return proof_only(true) }
  before = screens(db, viewer, moderator, square)
  db.weeks.put(owner_id, secret)
  after = screens(db, viewer, moderator, square)
  proof_only(identical(before, after))
}

// Add a field here for each new query.
data Screens {
  grid: Reply<grid.Grid>,
  square: Reply<reports.SquareReports>,
  week: Reply<List<week.PlaceHours>>,
  outlook: Reply<outlook.Outlook>,
  places: Reply<List<places.Place>>,
  carriers: Reply<List<carriers.Carrier>>,
  reports: Reply<List<moderation.ListedReport>>,
}

fn screens(db: State, viewer: User, moderator: Staff, square: Square) -> Screens {
  Screens {
    grid: reply_to(() => grid.current(db)),
    square: reply_to(() => reports.in_square(viewer, db, square)),
    week: reply_to(() => week.mine(viewer, db)),
    outlook: reply_to(() => outlook.mine(viewer, db)),
    places: reply_to(() => places.list(viewer, db)),
    carriers: reply_to(() => carriers.list(moderator, db)),
    reports: reply_to(() => moderation.reports(moderator, db)),
  }
}
