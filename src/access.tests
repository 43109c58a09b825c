import server/access_test { Customer }
import server/scenarios { TestClient, anonymous }
import server/two_worlds
import ../share/coverage { Outcome, Setting, square_at }
import ./account { joined, signed_in }
import ./carriers
import ./main { play }
import ./people { invited }
import ./reports
import ./ticks
import ./week { PlaceHours }
import ./helpers/lists { add_place, set_carrier_retired, set_outdoors_only, set_place_retired }
import ./helpers/results { report, reporting, withdraw_result }
import ./helpers/small_town { Town, small_town, tested_town }
import ./helpers/weeks { add_own, entering }

// This fails if a user can see or change what's another's, or use what's only for moderators. It
// finds each export by itself.
test "each route keeps users apart" with scenarios {
  set_time_limit(5m)
  access_test.run(play, set_up_users, [
    :shared("/_calls/account/join"),
    :shared("/_calls/reset/*"),
    :shared("/_calls/grid/current"),
    :shared("/_calls/places/list"),
    :shared("/_calls/reports/in_square"),
    :shared_input("/_calls/reports/*", "place_id"),
    :shared_input("/_calls/reports/*", "carrier_id"),
    :shared_input("/_calls/ticks/set", "carrier_id"),
    // A chart draws on everyone's reports. The next test shows that it has nobody else's hours.
    :shared_reply("/_calls/outlook/mine"),
  ])
}

// The test above lets a `:shared` route send anything. These play a scene twice, changing only a
// secret, and fail if any query or mutation then sends an outsider something different.
test "nobody else can tell that a resident has entered hours, not even an admin" with scenarios {
  set_time_limit(5m)
  two_worlds.run(play, worlds => {
    (town, ann, ed) = (tested_town(), joined("ann"), joined("ed"))
    _ = ed.send(entering(ed, [PlaceHours { place_id: town.school, outdoors: 5 }]))
    secret = entering(ann, [PlaceHours { place_id: town.school, indoors: 30, outdoors: 9 }])
    _ = worlds.secretly(
      owner: ann,
      outsiders: [copy ed, copy town.admin, anonymous()],
      () => ann.post_call(secret),
    )

    for outsider in [copy ed, copy town.admin] { pry_at_the_school(outsider, town) }
    _ = invited("flo")  // so that a visitor sets a password, with a code that works

    // It would give her away if a place couldn't be retired while someone has hours there.
    set_place_retired(town.admin, town.school, true)
    set_place_retired(town.admin, town.school, false)
    set_outdoors_only(town.admin, town.school, true)
    set_outdoors_only(town.admin, town.school, false)
  })
}

test "nobody else can tell that a resident has a place, a result there or an unticked carrier"
    with scenarios {
  set_time_limit(5m)
  two_worlds.run(play, worlds => {
    (town, ann, ed) = (small_town(), joined("ann"), joined("ed"))
    _ = ed.send(entering(ed, [PlaceHours { place_id: town.school, outdoors: 5 }]))
    _ = worlds.secretly(owner: ann, outsiders: [copy ed, copy town.admin, anonymous()], () => {
      place_id = add_own(ann, "Home")
      _ = ann.send(entering(ann, [PlaceHours { place_id, indoors: 60 }]))
      report(ann, square_at(place_id, :indoors, town.prairie), :failed)
      ann.post_call(Server.ticks.set(town.summit, false))
    })

    // It would give her away if the name were taken, or if an id skipped a number.
    place_id = add_own(ed, "Home")
    report(ed, square_at(place_id, :indoors, town.prairie), :worked)
    _ = add_place(town.admin, "Home")
    for is_retired in [true, false] { set_carrier_retired(town.admin, town.prairie, is_retired) }
    _ = invited("flo")  // as above
  })
}

test "only a moderator can tell who sent a result" with scenarios {
  set_time_limit(5m)
  two_worlds.run(play, worlds => {
    (town, ann, bo, ed) = (small_town(), joined("ann"), joined("bo"), joined("ed"))
    square = square_at(town.school, :indoors, town.summit)
    call = reporting(ann, square, :failed)
    _ = worlds.secretly_either(
      owner: town.admin,
      outsiders: [copy ed, anonymous()],
      () => ann.post_call(call),
      () => bo.post_call(call),
    )
    expect ed.send(Server.reports.in_square(square)).others.size == 1
    pry_at_the_school(ed, town)
    _ = invited("flo")  // as above
  })
}

// Makes the calls whose arguments two_worlds can't find by itself, since they have to agree with
// what's saved. It compares each reply, including the refusals.
fn pry_at_the_school(outsider: TestClient, town: Town) {
  for setting in Setting.all {
    for carrier_id in [copy town.prairie, copy town.summit] {
      square = square_at(town.school, setting, carrier_id)
      report(outsider, square, :failed)
      expect report(outsider, square, :worked, "2027-01-01") fails e and e.kind is :invalid
      withdraw_result(outsider, square)
    }
  }

  too_long = entering(outsider, [PlaceHours { place_id: town.school, indoors: 168, outdoors: 1 }])
  expect outsider.send(too_long) fails e and e.kind is :invalid
  guess = entering(outsider, [PlaceHours { place_id: town.school, indoors: 30, outdoors: 9 }])
  _ = outsider.send(guess)
  expect outsider.send(too_long) fails e and e.code == "changed_elsewhere"
}

test "only a moderator can tell what a resident's email address is" with scenarios {
  set_time_limit(5m)
  two_worlds.run(play, worlds => {
    (admin, (bo, _)) = (signed_in("admin"), invited("bo"))
    _ = worlds.secretly_either(
      owner: admin,
      outsiders: [bo, anonymous()],
      () => admin.post_call(Server.people.invite("Ann", "ann@example.com", :resident)),
      () => admin.post_call(Server.people.invite("Ann", "amy@example.com", :resident)),
    )
  })
}

// List what a lower role may use after `except`, so that a route that's added later is refused too.
const only_for_admins = """
  /_calls/people/* except /_calls/people/list /_calls/people/invite /_calls/people/withdraw
  /_calls/people/set_disabled
  """

// This is called for each of two users, on one server. If the test can't make an export work, it
// prints a line to add here, and a release waits for that.
fn set_up_users(name: Str) -> Customer {
  (user, signed_out, admin) = (joined(name), joined("old-{name}"), signed_in("admin"))
  expect signed_out.post("/_calls/sign_out", "").status() == 204
  ((clerk, _), (leaver, leaver_id)) =
    (invited("clerk-{name}", :moderator), invited("left-{name}", :moderator))

  // Places and carriers are public, so theirs mustn't have the user's name in them.
  side = if name == access_test.names[0] { "North" } else { "South" }
  carrier_id = admin.send(Server.carriers.add("{side} Wireless"))
  place_id = add_place(admin, "{side} Hall")

  // Each withdrawal lets the test send that same report again.
  for setting in Setting.all {
    for outcome in Outcome.all {
      report(user, square_at(place_id, setting, carrier_id), outcome)
      withdraw_result(user, square_at(place_id, setting, carrier_id))
    }
  }

  for resident in [copy user, copy leaver] {
    _ = add_own(resident, "{name}'s home")
    _ = resident.send(entering(resident, [PlaceHours { place_id, indoors: 7 }]))
  }

  Customer {
    people: [user],
    staff: [copy admin, copy clerk],  // They may see every user's data.
    staff_only: [
      "/_calls/people/*",
      "/_calls/carriers/*",
      "/_calls/moderation/*",
      "/_calls/usage/*",
      "/_calls/places/* except /_calls/places/list",
    ],
    refused: [(signed_out, "/_calls/account/my_name"), (clerk, only_for_admins)],
    leavers: [(leaver, admin.new_call(Server.people.set_disabled(leaver_id, true)))],
  }
}
