// These tests break each rule in `State.rules` on purpose. The mutations never do, so nothing else
// would notice if a rule were weakened or removed.

fn place_named(name: Str) -> Place { Place { details: PlaceDetails { name } } }

fn small_town() -> State {
  var town = State {}
  town.places.insert("library", place_named("Library"))
  town.carriers.insert("summit", Carrier { name: "Summit" })
  town
}

// Returns whether the rules let `user_id` make this edit to `small_town`.
fn is_allowed(user_id: Str, role: Role = :resident, make_edit: fn(edit State)) -> Bool {
  before = small_town()
  var after = copy before, tx = saved_state.fake_tx(user_id, Moment.epoch(), role.rank())
  make_edit(edit after)
  saved_state.run_rules(before, after, edit tx)
  tx.broken_rule is none
}

test "only a moderator can set someone else's name" {
  expect is_allowed("ann", town => town.names.put("ann", "Ann"))
  expect not is_allowed("bo", town => town.names.put("ann", "Ann"))
  expect is_allowed("mo", :moderator, town => town.names.put("ann", "Ann"))
}

test "only a moderator changes the places, and never deletes one" {
  id = each("library", "diner")
  expect is_allowed("mo", :moderator, town => town.places.put(id, place_named("Diner")))
  expect not is_allowed("ann", town => town.places.put(id, place_named("Diner")))
  expect not is_allowed("mo", :admin, town => town.places.remove("library"))
}

test "only a moderator changes the carriers, and never deletes one" {
  id = each("summit", "prairie")
  expect is_allowed("mo", :moderator, town => town.carriers.put(id, Carrier { name: "Prairie" }))
  expect not is_allowed("ann", town => town.carriers.put(id, Carrier { name: "Prairie" }))
  expect not is_allowed("mo", :admin, town => town.carriers.remove("summit"))
}
