// These tests break each rule in `State.rules` on purpose. The mutations never do, so nothing else
// would notice if a rule were weakened or removed.
import time

fn place_named(name: Str) -> Place { Place { details: PlaceDetails { name } } }

fn key_for(
  tester_id: Str,
  place_id: Str = "library",
  carrier_id: Str = "summit",
) -> (SquareKey, Text) {
  (SquareKey { place_id, is_indoors: true, carrier_id }, tester_id)
}

// These tests make their changes at the start of day 0.
fn report_on(day_number: time.DayNumber) -> Report {
  call = TestCall { outcome: :worked, day: time.Date.from_day_number(day_number) }
  Report { call, sent_at: Moment.epoch() }
}

fn small_town() -> State {
  var town = State {}
  town.places.insert("library", place_named("Library"))
  town.carriers.insert("summit", Carrier { name: "Summit" })
  town.places.insert("mill", Place { ..place_named("Mill"), is_retired: true })
  town.places.insert("field", Place {
    details: PlaceDetails { name: "Field", is_outdoors_only: true },
  })

  town.carriers.insert("bygone", Carrier { name: "Bygone", is_retired: true })
  town.reports.insert(key_for("ann"), report_on(-5))
  town.put_week("ann", Private("ann", Week {}))
  town.inviters.insert("yan", "zed")
  town
}

// Returns whether the rules let `user_id` make this edit to `small_town`.
fn is_allowed(user_id: Str, role: Role = :resident, make_edit: fn(edit State)) -> Bool {
  before = small_town()
  var after = copy before, tx = saved_state.fake_tx(user_id, Moment.epoch(), role.rank())
  make_edit(edit after)
  saved_state.run_rules(before, after, edit tx)
  tx.broken_rule is none
}

test "only a moderator can set someone else's name" {
  expect is_allowed("ann", town => town.names.put("ann", "Ann"))
  expect not is_allowed("bo", town => town.names.put("ann", "Ann"))
  expect is_allowed("mo", :moderator, town => town.names.put("ann", "Ann"))
}

test "an invitation is in its sender's name, and only a moderator changes that" {
  id = each("yan", "uma")
  expect is_allowed("mo", :moderator, town => town.inviters.put(id, "mo"))
  expect not is_allowed("mo", :admin, town => town.inviters.put(id, "ann"))
  expect not is_allowed("ann", town => town.inviters.put(id, "ann"))
  expect is_allowed("mo", :moderator, town => town.inviters.remove("yan"))
  expect not is_allowed("ann", town => town.inviters.remove("yan"))
}

test "only a moderator changes the places, and never deletes one" {
  id = each("library", "diner")
  expect is_allowed("mo", :moderator, town => town.places.put(id, place_named("Diner")))
  expect not is_allowed("ann", town => town.places.put(id, place_named("Diner")))
  expect not is_allowed("mo", :admin, town => town.places.remove("library"))
}

test "only a moderator changes the carriers, and never deletes one" {
  id = each("summit", "prairie")
  expect is_allowed("mo", :moderator, town => town.carriers.put(id, Carrier { name: "Prairie" }))
  expect not is_allowed("ann", town => town.carriers.put(id, Carrier { name: "Prairie" }))
  expect not is_allowed("mo", :admin, town => town.carriers.remove("summit"))
}

test "a new name can be read, and has no twin, even a retired one" {
  (place_id, carrier_id) = each(("field", "summit"), ("new", "new"))
  (place_name, name) = each(("M ill", "By gone"), ("\u{200B}", "\u{200B}"), ("A\nB", "A\nB"))
  expect not is_allowed("mo", :admin, town => town.places.put(place_id, place_named(place_name)))
  expect not is_allowed("mo", :admin, town => town.carriers.put(carrier_id, Carrier { name }))
}

test "no result is lost in a change to the town's lists" {
  expect not is_allowed("mo", :moderator, town => {
    town.places.put("library", Place { ..place_named("Library"), is_retired: true })
    town.reports.remove(key_for("ann"))
  })

  expect not is_allowed("mo", :moderator, town => {
    town.carriers.put("summit", Carrier { name: "Summit", is_retired: true })
    town.reports.remove(key_for("ann"))
  })
}

test "nobody reports in another's name, or alters their report" {
  expect is_allowed("ann", town => town.reports.put(key_for("ann"), report_on(0)))
  expect is_allowed("bo", town => town.reports.put(key_for("bo"), report_on(0)))
  (role, tester_id) = (each(Role.all), each("ann", "bo"))
  expect not is_allowed("mo", role, town => town.reports.put(key_for(tester_id), report_on(0)))
}

test "only its tester or a moderator removes a report" {
  expect is_allowed("ann", town => town.reports.remove(key_for("ann")))
  expect is_allowed("mo", :moderator, town => town.reports.remove(key_for("ann")))
  expect not is_allowed("bo", town => town.reports.remove(key_for("ann")))
}

test "an older test never replaces a newer one" {
  expect not is_allowed("ann", town => town.reports.put(key_for("ann"), report_on(-6)))
}

test "a report is for a listed square, and not for a future day" {
  expect not is_allowed("bo", town => town.reports.put(key_for("bo"), report_on(1)))
  for place_id in ["mill", "field", "nowhere"] {
    expect not is_allowed("bo", town => town.reports.put(key_for("bo", place_id), report_on(0)))
  }

  for carrier_id in ["bygone", "nobody"] {
    key = key_for("bo", "library", carrier_id)
    expect not is_allowed("bo", town => town.reports.put(key, report_on(0)))
  }
}

fn an_hour_for(owner_id: Str) -> Private<Week> {
  var hours = Map<Spot, SpotHours>()
  hours[Spot { place_id: "library", setting: :indoors }] = 1
  Private(owner_id, Week { hours })
}

test "only its owner adds, changes or removes a week, and can't hand it to someone else" {
  role = each(Role.all)
  for id in ["ann", "bo"] {
    expect is_allowed(id, role, town => town.put_week(id, an_hour_for(id)))
    expect not is_allowed(id, role, town => town.put_week(id, an_hour_for("mo")))
    expect not is_allowed("mo", role, town => town.put_week(id, an_hour_for(id)))
    expect not is_allowed("mo", role, town => town.put_week(id, an_hour_for("mo")))
  }

  expect not is_allowed("mo", role, town => town.weeks.remove("ann"))
}
