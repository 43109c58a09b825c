// Reporting a test call, and reading the reports in one square of the grid.
import calls { Seen }
import time
import server/backend { Tx, User }
import ../share/coverage { Square, Tally }
import ../share/test_call { TestCall, has_begun }
import ./access
import ./facts { is_listed_square, is_tally_of, key_of, result_of }
import ./state { Report, SquareKey, State }

// `sent_at` tells apart two reports that say the same thing.
pub data OwnReport { call: TestCall, sent_at: Moment }

pub data SquareReports {
  place_name: Text,
  carrier_name: Text,
  tally: Tally,
  mine: OwnReport?,
  others: List<TestCall>,  // newest first
}

const max_age_in_days = 365

export query in_square(user: User, db: State, square: Square) -> SquareReports {
  claim succeeds == is_listed_square(db, square)
  claim if succeeds { is_tally_of(db, square, result.tally) }
  claim if succeeds { result.mine == shown_to(db, square, user.id) }

  check_is_listed(db, square)
  others = access.neighbors_reports(db, user, square)
  SquareReports {
    place_name: access.place(db, square.spot.place_id).details.name,
    carrier_name: access.carrier(db, square.carrier_id).name,
    tally: access.tally(db, square),
    mine: own_report(db, user, square),
    others: others.sorted_by(it => (it.call.day, it.sent_at)).reversed().map(it => it.call),
  }
}

// On a weak signal, a report can arrive long after it was sent. `replaces` keeps it from
// overwriting one that its tester has sent since.
export mutation send(
  user: User,
  edit db: State,
  edit tx: Tx,
  square: Square,
  replaces: Seen<OwnReport?>,
  call: TestCall,
) {
  spec last = shown_to(old db, square, user.id)
  claim succeeds
    == (is_listed_square(old db, square)
      and is_in_last_year(call.day, tx.now)
      and replaces.value == last
      and (if last is some(replaced) { replaced.call.day <= call.day }))
  claim if succeeds {
    result_of(db, square, user.id) == Report { call, sent_at: tx.now }
  }

  claim db.reports.differs_only_at((old db).reports, (key_of(square), user.id))

  // The harm: a square is never shown as working where my latest call has just failed.
  claim if succeeds and call.outcome is :failed {
    facts.status_of(db, square) is :failing | :disputed
  }

  check_is_listed(db, square)
  check_day(call.day, tx.now)
  mine = own_report(db, user, square)
  replaces.check_unchanged(mine, message: changed_elsewhere)
  if mine is some(earlier) and call.day < earlier.call.day {
    fail calls.invalid(
      "You've reported a later test here, and only your latest counts.",
      field: "day",
    )
  }

  db.reports.put((SquareKey(square), user.id), Report { call, sent_at: tx.now })
}

export mutation withdraw(user: User, edit db: State, square: Square, seen: Seen<OwnReport?>) {
  spec last = shown_to(old db, square, user.id)
  claim succeeds == (last is none or seen.value == last)
  claim if succeeds { result_of(db, square, user.id) is none }
  claim db.reports.differs_only_at((old db).reports, (key_of(square), user.id))

  mine = own_report(db, user, square)
  if mine is none { return }
  seen.check_unchanged(mine, message: changed_elsewhere)
  db.reports.remove((SquareKey(square), user.id))
}

const changed_elsewhere = "Your result here has changed since you saw it. Check it, and try again."

spec fn shown_to(db: State, square: Square, tester_id: Text) -> OwnReport? {
  saved = try result_of(db, square, tester_id)
  OwnReport { call: saved.call, sent_at: saved.sent_at }
}

// The day has begun somewhere on Earth, and in UTC it's no more than 365 days ago.
spec fn is_in_last_year(day: time.Date, now: Moment) -> Bool {
  last_day_begun = (now.ms().floor_div(3_600_000) + 14).floor_div(24)
  time.date(now).day_number() - 365 <= day.day_number() <= last_day_begun
}

fn own_report(db: State, user: User, square: Square) -> OwnReport? {
  Report { call, sent_at } = try access.own_report(db, user, square)
  OwnReport { call, sent_at }
}

fn check_is_listed(db: State, square: Square) {
  if not db.lists_spot(square.spot) { fail calls.not_found("That spot is no longer listed.") }
  if not db.lists_carrier(square.carrier_id) {
    fail calls.not_found("That carrier is no longer listed.")
  }
}

fn check_day(day: time.Date, now: Moment) {
  if not has_begun(day, now) {
    fail calls.invalid("That day hasn't come yet.", field: "day")
  }

  if time.date(now).day_number() - day.day_number() > max_age_in_days {
    fail calls.invalid("That's over a year ago. Please make a new test call.", field: "day")
  }
}
