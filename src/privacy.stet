// Proves that nobody's week makes any difference to what someone else is shown. That's their hours,
// their own places and results, and their ticks. Nothing calls this. access.tests checks the same
// of the whole server, with its mutations and its accounts.
import calls { CallError, Edit, Seen }
import error
import server/backend { Staff, Tx, User }
import server/private_rows { Private }
import ../share/coverage { Square }
import ../share/place { PlaceName }
import ../share/test_call { TestCall }
import ./access
import ./carriers
import ./grid
import ./listing { Listing }
import ./moderation
import ./outlook
import ./own_places
import ./places
import ./reports
import ./state { State, Week }
import ./ticks
import ./usage
import ./week

type Reply<T> = answered(T) | refused(CallError) | failed(error.Error)

fn reply_to<T>(query: fn() -> T fails CallError | error.Error) -> Reply<T> {
  :answered(query() catch e {
    return match e {
      CallError(refusal) => :refused(refusal)
      error.Error(failure) => :failed(failure)
    }
  })
}

// The viewer can have any role, and `owner_id` needn't have had a week before.
pub fn anothers_week_changes_no_screen(
  edit db: State,
  viewer: User,
  moderator: Staff,
  asked: Query,
  owner_id: Str,
  secret: Private<Week>,
) -> ProofOnly<Bool> fails nothing {
  claim result

  if viewer.id == owner_id { return proof_only(true) }
  before = reply_to(() => screen(db, viewer, moderator, asked))
  db.put_week(owner_id, secret)
  after = reply_to(() => screen(db, viewer, moderator, asked))
  proof_only(identical(before, after))
}

// A private change does nothing but replace its owner's week. So it leaves no trace in another
// table, and the claims above and below cover all that it does.
pub fn private_change_only_replaces_a_week(
  edit db: State,
  edit tx: Tx,
  owner: User,
  change: Change,
) -> ProofOnly<Bool> fails nothing {
  claim result

  if is_for_the_grid(change, access.own_week(db, owner)) { return proof_only(true) }
  before = copy db
  _ = reply_to(() => make(owner, edit db, edit tx, change))
  var replaced = copy before

  // allow(lost-edit): it's only made to be compared.
  if db.sealed_week(owner.id) is some(saved) { replaced.put_week(owner.id, saved) }

  // A result is saved by way of several helpers, so the prover needs those changes one at a time.
  prove if change is :withdraw(_, _) { identical(db, before) or identical(db, replaced) }
  prove if change is :report(_, _, _) { identical(db, before) or identical(db, replaced) }
  proof_only(identical(db, before) or identical(db, replaced))
}

// Sending or withdrawing one reads a week too, so this shows that none of it goes to another table.
pub fn result_for_the_grid_only_changes_reports(
  edit db: State,
  edit tx: Tx,
  tester: User,
  change: Change,
) -> ProofOnly<Bool> fails nothing {
  claim result

  if not is_for_the_grid(change, access.own_week(db, tester)) { return proof_only(true) }
  var expected = copy db
  _ = reply_to(() => make(tester, edit db, edit tx, change))

  // allow(lost-edit): it's only made to be compared.
  expected.reports = copy db.reports
  proof_only(identical(db, expected))
}

pub fn anothers_week_changes_no_reply(
  edit db: State,
  edit tx: Tx,
  viewer: User,
  change: Change,
  owner_id: Str,
  secret: Private<Week>,
) -> ProofOnly<Bool> fails nothing {
  claim result

  if viewer.id == owner_id { return proof_only(true) }
  before = dry_run(viewer, db, edit tx, change)
  db.put_week(owner_id, secret)
  after = dry_run(viewer, db, edit tx, change)
  proof_only(identical(before, after))
}

// This has to include each mutation that src/main.stet allows to read a week.
pub type Change =
  | save_hours(Edit<List<week.PlaceHours>>)
  | add_place(name: PlaceName, is_outdoors_only: Bool)
  | rename_place(id: Text, name: Edit<PlaceName>)
  | delete_place(Seen<own_places.OwnPlace>)
  | tick(carrier_id: Text, is_ticked: Bool)
  | report(square: Square, replaces: Seen<reports.MyReport?>, call: TestCall)
  | withdraw(square: Square, seen: Seen<reports.MyReport?>)

type Answer = rows(List<week.PlaceHours>) | text(Text) | done

fn make(user: User, edit db: State, edit tx: Tx, change: Change) -> Answer {
  match change {
    :save_hours(rows) => return :rows(week.save(user, edit db, rows))
    :add_place(name, is_outdoors_only) =>
      return :text(own_places.add(user, edit db, name, is_outdoors_only))
    :rename_place(id, name) => return :text(own_places.rename(user, edit db, id, name))
    :delete_place(seen) => own_places.delete(user, edit db, seen)
    :tick(carrier_id, is_ticked) => ticks.set(user, edit db, carrier_id, is_ticked)
    :report(square, replaces, call) => reports.send(user, edit db, edit tx, square, replaces, call)
    :withdraw(square, seen) => reports.withdraw(user, edit db, square, seen)
  }

  :done
}

// A result at a town place is meant to be seen. Its own claims say just what it saves.
fn is_for_the_grid(change: Change, saved: Week) -> Bool {
  match change {
    :report(square, _, _) | :withdraw(square, _) => not saved.places.has(square.spot.place_id)
    else => false
  }
}

fn dry_run(user: User, db: State, edit tx: Tx, change: Change) -> Reply<Answer> {
  var scratch = copy db

  // allow(lost-edit): it's a dry run, for the sake of its reply.
  reply_to(() => make(user, edit scratch, edit tx, change))
}

// This has to include each query that src/main.stet allows to read a week.
pub type Query =
  | grid
  | square(Square)
  | week
  | outlook
  | own_places
  | places
  | carriers
  | reports
  | usage(Listing)

type Screen =
  | grid(grid.Grid)
  | square(reports.SquareReports)
  | week(List<week.PlaceHours>)
  | outlook(outlook.Outlook)
  | own_places(List<own_places.OwnPlace>)
  | places(List<places.Place>)
  | carriers(List<carriers.Carrier>)
  | reports(List<moderation.ListedReport>)
  | usage(usage.Usage)

fn screen(db: State, viewer: User, moderator: Staff, asked: Query) -> Screen {
  match asked {
    :grid => :grid(grid.current(db))
    :square(square) => :square(reports.in_square(viewer, db, square))
    :week => :week(week.mine(viewer, db))
    :outlook => :outlook(outlook.mine(viewer, db))
    :own_places => :own_places(own_places.list(viewer, db))
    :places => :places(places.list(viewer, db))
    :carriers => :carriers(carriers.list(moderator, db))
    :reports => :reports(moderation.reports(moderator, db))
    :usage(listing) => :usage(usage.of(moderator, db, listing))
  }
}
