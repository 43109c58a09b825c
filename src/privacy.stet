// Proves that nobody's hours make any difference to what someone else is shown. Nothing calls this.
// access.tests checks the same of the whole server, with its mutations and its accounts.
import calls { CallError, Edit }
import error
import server/backend { Staff, User }
import server/private_rows { Private }
import ../share/coverage { Square }
import ./carriers
import ./grid
import ./moderation
import ./outlook
import ./places
import ./reports
import ./state { State, Week }
import ./week

type Reply<T> = answered(T) | refused(CallError) | failed(error.Error)

fn reply_to<T>(query: fn() -> T fails CallError | error.Error) -> Reply<T> {
  :answered(query() catch e {
    return match e {
      CallError(refusal) => :refused(refusal)
      error.Error(failure) => :failed(failure)
    }
  })
}

// The viewer can have any role, and `owner_id` needn't have had a week before.
pub fn anothers_week_changes_no_screen(
  edit db: State,
  viewer: User,
  moderator: Staff,
  square: Square,
  owner_id: Str,
  secret: Private<Week>,
) -> ProofOnly<Bool> fails nothing {
  claim result

  if viewer.id == owner_id { return proof_only(true) }
  before = screens(db, viewer, moderator, square)
  db.put_week(owner_id, secret)
  after = screens(db, viewer, moderator, square)
  proof_only(identical(before, after))
}

// Nor does saving one leave a trace in some other table.
pub fn anothers_save_changes_no_screen(
  edit db: State,
  viewer: User,
  moderator: Staff,
  square: Square,
  owner: User,
  change: Edit<List<week.PlaceHours>>,
) -> ProofOnly<Bool> fails nothing {
  claim result

  if viewer.id == owner.id { return proof_only(true) }
  before = screens(db, viewer, moderator, square)
  _ = reply_to(() => week.save(owner, edit db, change))
  after = screens(db, viewer, moderator, square)
  proof_only(identical(before, after))
}

// `week.save` is the only mutation that reads a week.
pub fn anothers_week_changes_no_save(
  edit db: State,
  viewer: User,
  change: Edit<List<week.PlaceHours>>,
  owner_id: Str,
  secret: Private<Week>,
) -> ProofOnly<Bool> fails nothing {
  claim result

  if viewer.id == owner_id { return proof_only(true) }
  before = reply_to_save(db, viewer, change)
  db.put_week(owner_id, secret)
  after = reply_to_save(db, viewer, change)
  proof_only(identical(before, after))
}

fn reply_to_save(
  db: State,
  viewer: User,
  change: Edit<List<week.PlaceHours>>,
) -> Reply<List<week.PlaceHours>> {
  var scratch = copy db

  // allow(lost-edit): it's a dry run, for the sake of its reply.
  reply_to(() => week.save(viewer, edit scratch, change))
}

// This has to include each query that src/main.stet allows to read a week.
data Screens {
  grid: Reply<grid.Grid>,
  square: Reply<reports.SquareReports>,
  week: Reply<List<week.PlaceHours>>,
  outlook: Reply<outlook.Outlook>,
  places: Reply<List<places.Place>>,
  carriers: Reply<List<carriers.Carrier>>,
  reports: Reply<List<moderation.ListedReport>>,
}

fn screens(db: State, viewer: User, moderator: Staff, square: Square) -> Screens {
  Screens {
    grid: reply_to(() => grid.current(db)),
    square: reply_to(() => reports.in_square(viewer, db, square)),
    week: reply_to(() => week.mine(viewer, db)),
    outlook: reply_to(() => outlook.mine(viewer, db)),
    places: reply_to(() => places.list(viewer, db)),
    carriers: reply_to(() => carriers.list(moderator, db)),
    reports: reply_to(() => moderation.reports(moderator, db)),
  }
}
