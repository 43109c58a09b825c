// Reporting a test call, and reading the reports in one square. That's on the grid, or at one of
// the caller's own places, where the same rules apply and nobody else sees anything.
import calls { Seen }
import time
import server/backend { Tx, User }
import ../share/coverage { Square, Tally }
import ../share/test_call { TestCall, has_begun }
import ./access
import ./access { FoundSquare }
import ./facts { is_square_for, is_tally_of, key_of, own_result, result_of, status_for, week_of }
import ./state { OwnPlace, Report, SquareKey, State, Week }

// The caller's result, at any place. `sent_at` tells apart two reports that say the same thing.
pub data MyReport { call: TestCall, sent_at: Moment }

pub data SquareReports {
  place_name: Text,
  is_own: Bool,  // The place is the caller's own.
  carrier_name: Text,
  tally: Tally,
  mine: MyReport?,
  others: List<TestCall>,  // newest first
}

const max_age_in_days = 365

export query in_square(user: User, db: State, square: Square) -> SquareReports {
  spec saved = week_of(db, user.id)
  claim succeeds == is_square_for(db, saved, square)
  claim if succeeds { result.is_own == saved.places.has(square.spot.place_id) }
  claim if succeeds { result.tally.status() == status_for(db, saved, square) }
  claim if succeeds and not result.is_own { is_tally_of(db, square, result.tally) }
  claim if succeeds { result.mine == shown_to(db, square, user.id) }

  week = access.own_week(db, user)
  found = find_reportable(db, week, square)
  others = access.neighbors_reports(db, user, square)
  SquareReports {
    place_name: found.place_name(db),
    is_own: found.own_place is not none,
    carrier_name: access.carrier(db, square.carrier_id).name,
    tally: found.tally(db),
    mine: shown(found.my_result(db, user)),
    others: others.sorted_by(it => (it.call.day, it.sent_at)).reversed().map(it => it.call),
  }
}

// On a weak signal, a report can arrive long after it was sent. `replaces` keeps it from
// overwriting one that its tester has sent since.
export mutation send(
  user: User,
  edit db: State,
  edit tx: Tx,
  square: Square,
  replaces: Seen<MyReport?>,
  call: TestCall,
) {
  spec last = shown_to(old db, square, user.id)
  claim succeeds
    == (is_square_for(old db, week_of(old db, user.id), square)
      and is_in_last_year(call.day, tx.now)
      and replaces.value == last
      and (if last is some(replaced) { replaced.call.day <= call.day }))
  claim if succeeds {
    latest_of(db, square, user.id) == Report { call, sent_at: tx.now }
  }

  claim changes_one_result(old db, db, square, user.id)

  // The harm: a square is never shown as working where my latest call has just failed.
  claim if succeeds and call.outcome is :failed {
    status_for(db, week_of(db, user.id), square) is :failing | :disputed
  }

  week = access.own_week(db, user)
  found = find_reportable(db, week, square)
  check_day(call.day, tx.now)
  mine = shown(found.my_result(db, user))
  replaces.check_unchanged(mine, message: changed_elsewhere)
  if mine is some(earlier) and call.day < earlier.call.day {
    fail calls.invalid(
      "You've reported a later test here, and only your latest counts.",
      field: "day",
    )
  }

  set_my_result(edit db, user, week, found, Report { call, sent_at: tx.now })
}

export mutation withdraw(user: User, edit db: State, square: Square, seen: Seen<MyReport?>) {
  spec last = shown_to(old db, square, user.id)
  claim succeeds == (last is none or seen.value == last)
  claim if succeeds { latest_of(db, square, user.id) is none }
  claim changes_one_result(old db, db, square, user.id)

  week = access.own_week(db, user)
  found = access.find_square(week, square)
  mine = shown(found.my_result(db, user))
  if mine is none { return }
  seen.check_unchanged(mine, message: changed_elsewhere)
  set_my_result(edit db, user, week, found, none)
}

// A report of none withdraws the result.
fn set_my_result(edit db: State, user: User, week: Week, found: FoundSquare, report: Report?) {
  proved require identical(found.own_place, week.places.get(found.square.spot.place_id))

  if found.own_place is some(own) {
    access.save_own_week(edit db, user, with_result(week, own, found.square, report))
  } else if report is some(latest) {
    db.reports.put((SquareKey(found.square), user.id), latest)
  } else {
    db.reports.remove((SquareKey(found.square), user.id))
  }
}

fn with_result(week: Week, take own: OwnPlace, square: Square, report: Report?) -> Week {
  proved require identical(week.places.get(square.spot.place_id), some(own))
  claim result.places.has(square.spot.place_id) and own_result(result, square) == report
  claim differs_only_in(week, result, square)

  key = (square.spot.setting, copy square.carrier_id)
  if report is some(latest) { own.results[key] = latest } else { _ = own.results.swap_remove(key) }
  var changed = week
  changed.places[square.spot.place_id] = own
  changed
}

const changed_elsewhere = "Your result here has changed since you saw it. Check it, and try again."

spec fn latest_of(db: State, square: Square, tester_id: Text) -> Report? {
  week = week_of(db, tester_id)
  if week.places.has(square.spot.place_id) {
    own_result(week, square)
  } else {
    result_of(db, square, tester_id)
  }
}

// A result at the tester's own place leaves the grid alone, and any other leaves their week alone.
spec fn changes_one_result(before: State, after: State, square: Square, tester_id: Text) -> Bool {
  (was, week) = (week_of(before, tester_id), week_of(after, tester_id))
  if not was.places.has(square.spot.place_id) {
    return identical(week, was)
      and after.reports.differs_only_at(before.reports, (key_of(square), tester_id))
  }

  identical(after.reports, before.reports) and differs_only_in(was, week, square)
}

spec fn differs_only_in(was: Week, week: Week, square: Square) -> Bool {
  identical(week.hours, was.hours)
    and identical(week.unticked, was.unticked)
    and (every id: Text {
      week.places.get(id)?.name == was.places.get(id)?.name
        and week.places.get(id)?.is_outdoors_only == was.places.get(id)?.is_outdoors_only
    })
    and every other: Square {
      other == square or own_result(week, other) == own_result(was, other)
    }
}

spec fn shown_to(db: State, square: Square, tester_id: Text) -> MyReport? {
  saved = try latest_of(db, square, tester_id)
  MyReport { call: saved.call, sent_at: saved.sent_at }
}

// The day has begun somewhere on Earth, and in UTC it's no more than 365 days ago.
spec fn is_in_last_year(day: time.Date, now: Moment) -> Bool {
  last_day_begun = (now.ms().floor_div(3_600_000) + 14).floor_div(24)
  time.date(now).day_number() - 365 <= day.day_number() <= last_day_begun
}

fn shown(saved: Report?) -> MyReport? {
  Report { call, sent_at } = try saved
  MyReport { call, sent_at }
}

// Another's own place gets the same refusal as one that's deleted, or never existed.
fn find_reportable(db: State, week: Week, square: Square) -> FoundSquare {
  from week, square

  claim succeeds == is_square_for(db, week, square)

  found = access.find_square(week, square)
  if not found.has_spot(db) { fail calls.not_found("That spot is no longer listed.") }
  if not db.lists_carrier(square.carrier_id) {
    fail calls.not_found("That carrier is no longer listed.")
  }

  found
}

fn check_day(day: time.Date, now: Moment) {
  if not has_begun(day, now) {
    fail calls.invalid("That day hasn't come yet.", field: "day")
  }

  if time.date(now).day_number() - day.day_number() > max_age_in_days {
    fail calls.invalid("That's over a year ago. Please make a new test call.", field: "day")
  }
}
