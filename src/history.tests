// A town lives through a drawn history, and after each event the server's answers are compared with
// those of a plain model. The model shares no code with the server's rules, on purpose.
import calls { Seen }
import random
import time
import server/scenarios { TestClient, anonymous, kill, start, wait }
import ../share/coverage { Outcome, Setting, Spot, Square, Status }
import ../share/forecast { Standing }
import ../share/test_call { TestCall }
import ./account { joined }
import ./carriers
import ./grid { Grid }
import ./main { play }
import ./moderation
import ./outlook { Outlook }
import ./reports { MyReport }
import ./ticks
import ./usage { Usage }
import ./week { PlaceHours }
import ./helpers/lists { set_carrier_retired, set_outdoors_only, set_place_retired }
import ./helpers/small_town { small_town }
import ./helpers/weeks { add_own, delete_own, entering }

// ## The model

// A call of none is a withdrawal or a removal.
data Entry { tester: Int, square: Square, call: TestCall? }
data Visit { spot: Spot, hundredths: Int }
data Range { carrier_id: Text, least: Int, most: Int }
data Own { owner: Int, id: Text, name: Text, is_outdoors_only: Bool }

// The town's places and the carriers are ids, in order of name.
data Model {
  places: List<Text>,
  carriers: List<Text>,
  outdoors_only: Set<Text>,
  retired: Set<Text> = Set(),
  log: List<Entry> = [],
  weeks: List<List<Visit>> = [[], [], []],
  own: List<Own> = [],
  deleted: List<Own> = [],
  unticked: Set<(Int, Text)> = Set(),
}

const town_names: List<Text> = ["Field", "Library", "School"]

// These come before the town's names, tie with one, and come after them.
const own_names: List<Text> = ["Barn", "Library", "Yard"]

fn Model.lists(self, spot: Spot) -> Bool {
  @places.has(spot.place_id)
    and not @retired.has(spot.place_id)
    and (spot.setting is :outdoors or not @outdoors_only.has(spot.place_id))
}

fn Model.is_open_to(self, resident: Int, spot: Spot) -> Bool {
  @lists(spot) or @own.any(it => {
    it.owner == resident
      and it.id == spot.place_id
      and (spot.setting is :outdoors or not it.is_outdoors_only)
  })
}

// These are in order of name, with the town's first.
fn Model.places_of(self, resident: Int) -> List<Text> {
  towns = List.filled_by(3, i => (copy town_names[i], 0, copy @places[i]))
  theirs = @own.filter(it => it.owner == resident).map(it => (copy it.name, 1, copy it.id))
  (towns + theirs).sorted().map(it => it.2)
}

fn Model.ticked_by(self, resident: Int) -> List<Text> {
  @listed_carriers().filter(id => not @unticked.has((resident, id)))
}

fn Model.squares_at(self, spot: Spot) -> List<Square> {
  @listed_carriers().map(carrier_id => Square { spot, carrier_id })
}

fn Model.listed_carriers(self) -> List<Text> { @carriers.filter(id => not @retired.has(id)) }

fn Model.all_spots(self) -> List<Spot> {
  @places.flat_map(place_id => Setting.all.map(setting => Spot { place_id, setting }))
}

fn Model.last_call(self, tester: Int, square: Square) -> TestCall? {
  @log.last_where(it => it.tester == tester and it.square == square)?.call
}

fn Model.count(self, square: Square, outcome: Outcome) -> Int {
  [0, 1, 2].count(tester => @last_call(tester, square)?.outcome == outcome)
}

fn Model.status(self, square: Square) -> Status {
  match (@count(square, :worked), @count(square, :failed)) {
    (0, 0) => :untested
    (_, 0) => :working
    (0, _) => :failing
    else => :disputed
  }
}

fn Model.time_with(self, visits: [Visit], carrier_id: Str, status: Status) -> Int {
  visits
    .filter(it => @status(Square { spot: it.spot, carrier_id }) == status)
    .sum(it => it.hundredths)
}

fn Model.usage(self, is_asked_about: fn(Square) -> Bool) -> Usage {
  on_the_grid = @all_spots().filter(spot => @lists(spot)).flat_map(spot => @squares_at(spot))
  squares = on_the_grid.filter(is_asked_about)
  counts = [0, 1, 2].map(tester => squares.count(square => @last_call(tester, square) is not none))
  Usage { residents: counts.count(it => it > 0), results: counts.sum() }
}

fn standing_of(own: Range, all: [Range]) -> Standing {
  rivals = all.filter(it => it != own)
  if rivals.any(it => it.most < own.least) { return :beaten }
  if rivals.any(it => it.least < own.most) { return :in_the_running }
  if rivals.any(it => it.least == own.most) { :unbeaten } else { :best }
}

// ## Comparing

fn compare_grid(shown: Grid, model: Model) {
  expect shown.carriers.map(it => it.id) == model.listed_carriers()
  expect shown.places.map(it => it.id) == model.places.filter(id => not model.retired.has(id))
  tiles = shown.places.flat_map(it => it.tiles)
  spots = model.all_spots().filter(spot => model.lists(spot))
  expect tiles.map(it => it.square) == spots.flat_map(spot => model.squares_at(spot))
  for tile in tiles {
    expect tile.tally.worked == model.count(tile.square, :worked)
    expect tile.tally.failed == model.count(tile.square, :failed)
    expect tile.tally.status() == model.status(tile.square)
  }
}

fn compare_chart(shown: Outlook, model: Model, resident: Int) {
  (entered, ticked) = (model.weeks[resident], model.ticked_by(resident))
  expect shown.ticks.map(it => it.carrier_id) == model.listed_carriers()
  expect shown.ticks.filter(it => it.is_ticked).map(it => it.carrier_id) == ticked
  expect shown.stays.all(it => it.is_own != model.places.has(it.spot.place_id))

  visits = entered.filter(it => model.is_open_to(resident, it.spot))
  total = visits.sum(it => it.hundredths)
  expect shown.counted.units == total
  expect shown.left_out.units == entered.sum(it => it.hundredths) - total
  expect shown.stays.map(it => Visit { spot: it.spot, hundredths: it.hours.units }) == visits

  var ranges = ticked.map(id => Range {
    carrier_id: id,
    least: model.time_with(visits, id, :failing),
    most: total - model.time_with(visits, id, :working),
  })

  ranges.sort_by(it => (it.most, it.least))
  expect shown.carriers.map(it => it.id) == ranges.map(it => it.carrier_id)
  for i, carrier in shown.carriers {
    expect carrier.forecast.best_case().units == ranges[i].least
    expect carrier.forecast.worst_case().units == ranges[i].most
    expect carrier.forecast.working.units == model.time_with(visits, carrier.id, :working)
    expect carrier.forecast.disputed.units == model.time_with(visits, carrier.id, :disputed)
    expect carrier.standing == standing_of(ranges[i], ranges)
  }

  var to_test: Spot? = none, biggest = (0, 0)
  for visit in visits {
    missing =
      ticked.count(carrier_id => model.status(Square { spot: visit.spot, carrier_id }) is :untested)
    size = (visit.hundredths, Int(missing))
    if missing > 0 and size > biggest {
      to_test = visit.spot
      biggest = size
    }
  }

  expect shown.to_test?.spot == to_test
}

fn compare_usage(moderator: TestClient, model: Model) {
  for id in model.places {
    expect moderator.send(Server.usage.of(:place(id))) == model.usage(it => it.spot.place_id == id)
  }

  for id in model.carriers {
    expect moderator.send(Server.usage.of(:carrier(id))) == model.usage(it => it.carrier_id == id)
  }
}

// ## What can happen

const names: List<Text> = ["ann", "bo", "cy"]

// `own_reports` has what each resident was last shown of their results at their own places.
data World {
  admin: TestClient,
  residents: List<TestClient>,
  model: Model,
  own_reports: Map<(Int, Square), MyReport?> = Map(),
}

fn new_world() -> World {
  town = small_town()
  ridge = town.admin.send(Server.carriers.add("ridge"))
  World {
    admin: town.admin,
    residents: names.map(name => joined(name)),
    model: Model {
      places: [town.field, town.library, town.school],
      carriers: [town.prairie, ridge, town.summit],
      outdoors_only: Set.of([town.field]),
    },
  }
}

// The moderators' list has a result even while its square isn't listed, and none at an own place.
fn World.saved(self, tester: Int, square: Square) -> moderation.SignedReport? {
  all = @admin.send(Server.moderation.reports())
  found = all.first_where(it => it.tester == names[tester] and it.report.square == square)?.report
  is_towns = @model.places.has(square.spot.place_id)
  expect found?.call == if is_towns { @model.last_call(tester, square) } else { none }
  found
}

fn World.seen(self, tester: Int, square: Square) -> Seen<MyReport?> {
  if @own_reports.get((tester, square)) is some(shown) { return Seen.of(shown) }
  Seen.of(@saved(tester, square).map(it => MyReport { call: it.call, sent_at: it.sent_at }))
}

// It's always just after 09:00 UTC, when tomorrow hasn't begun anywhere.
fn World.report(edit self, tester: Int, square: Square, outcome: Outcome, days_ago: Int) {
  call = TestCall { outcome, day: time.date(Clock.now()).plus_days(-days_ago) else never }
  is_valid = @model.is_open_to(tester, square.spot)
    and not @model.retired.has(square.carrier_id)
    and 0 <= days_ago <= 365
    and not (@model.last_call(tester, square) is some(last) and call.day < last.day)
  sending = Server.reports.send(square, @seen(tester, square), call)
  if is_valid {
    @residents[tester].send(sending)
    @model.log.push(Entry { tester, square, call })
    if not @model.places.has(square.spot.place_id) {
      @own_reports[(tester, square)] =
        @residents[tester].send(Server.reports.in_square(square)).mine
    }
  } else {
    expect @residents[tester].send(sending) fails e and e.kind is :invalid | :not_found
  }
}

fn World.withdraw(edit self, tester: Int, square: Square) {
  @residents[tester].send(Server.reports.withdraw(square, @seen(tester, square)))
  _ = @own_reports.swap_remove((tester, square))
  @model.log.push(Entry { tester, square, call: none })
}

fn World.remove(edit self, tester: Int, square: Square) {
  saved = @saved(tester, square) else return
  @admin.send(Server.moderation.remove([saved]))
  @model.log.push(Entry { tester, square, call: none })
}

// There are few lengths, so that spots and carriers often tie. Two of the longest fill a week.
fn World.enter_week(edit self, resident: Int, edit rng: random.Rng) {
  lengths = [0, 0, 25, 25, 25, 250, 250, 8400]
  ids = @model.places_of(resident)
  spots = ids.flat_map(place_id => Setting.all.map(setting => Spot { place_id, setting }))
  visits = spots.map(spot => {
    has_field = @model.places.has(spot.place_id) or @model.is_open_to(resident, spot)
    Visit { spot, hundredths: if has_field { lengths[rng.below(8)] } else { 0 } }
  })

  rows = List.filled_by(ids.size, i => PlaceHours {
    place_id: ids[i],
    indoors: F64(visits[2 * i].hundredths) / 100.0,
    outdoors: F64(visits[2 * i + 1].hundredths) / 100.0,
  })

  saving = entering(@residents[resident], rows)
  if visits.sum(it => it.hundredths) <= 16_800 {
    _ = @residents[resident].send(saving)
    @model.weeks[resident] = visits.filter(it => it.hundredths > 0)
  } else {
    expect @residents[resident].send(saving) fails e and e.kind is :invalid
  }
}

// Adds a place, or deletes it if the resident has one by that name.
fn World.change_own(edit self, owner: Int, edit rng: random.Rng) {
  (name, is_outdoors_only) = (copy own_names[rng.below(3)], rng.below(3) == 0)
  if @model.own.find_where(it => it.owner == owner and it.name == name) is some(at) {
    gone = @model.own.remove(at)
    delete_own(@residents[owner], gone.id)
    @model.weeks[owner].retain(it => it.spot.place_id != gone.id)
    @model.deleted.push(gone)
  } else {
    id = add_own(@residents[owner], name, is_outdoors_only)
    @model.own.push(Own { owner, id, name, is_outdoors_only })
  }
}

fn World.tick(edit self, resident: Int, carrier_id: Text, is_ticked: Bool) {
  @residents[resident].send(Server.ticks.set(carrier_id, is_ticked))
  key = (resident, copy carrier_id)
  if is_ticked { _ = @model.unticked.swap_remove(key) } else { _ = @model.unticked.add(key) }
}

fn World.change_town(edit self, square: Square, edit rng: random.Rng) {
  (place_id, is_on) = (copy @model.places[rng.below(3)], rng.below(3) == 0)
  match rng.below(3) {
    0 => {
      set_place_retired(@admin, place_id, is_on)
      mark(edit @model.retired, place_id, is_on)
    }
    1 => {
      set_carrier_retired(@admin, square.carrier_id, is_on)
      mark(edit @model.retired, square.carrier_id, is_on)
    }
    else => {
      set_outdoors_only(@admin, place_id, is_on)
      mark(edit @model.outdoors_only, place_id, is_on)
    }
  }
}

fn mark(edit ids: Set<Text>, id: Str, is_on: Bool) {
  if is_on { _ = ids.add(id) } else { _ = ids.swap_remove(id) }
}

// Half of the time, a tester goes back to a square where they've been before.
fn draw_target(model: Model, edit rng: random.Rng) -> (Int, Square) {
  if not model.log.is_empty() and rng.below(2) == 0 {
    earlier = model.log[rng.below(model.log.size)]
    return (earlier.tester, earlier.square)
  }

  // A place that's someone's own may have been deleted, and may be tried by a neighbor.
  ever_owned = model.own + model.own + model.deleted
  if not ever_owned.is_empty() and rng.below(3) == 0 {
    own = ever_owned[rng.below(ever_owned.size)]
    spot = Spot { place_id: own.id, setting: Setting.all[rng.below(2)] }
    tester = if rng.below(6) == 0 { rng.below(3) } else { own.owner }
    return (tester, Square { spot, carrier_id: model.carriers[rng.below(3)] })
  }

  spot = copy model.all_spots()[rng.below(6)]
  (rng.below(3), Square { spot, carrier_id: model.carriers[rng.below(3)] })
}

fn World.take_step(edit self, edit rng: random.Rng) {
  (resident, square) = draw_target(@model, edit rng)
  days_ago = [-1, 0, 0, 0, 1, 1, 2, 365, 366][rng.below(9)]
  match rng.below(30) {
    0..=12 => @report(resident, square, Outcome.all[rng.below(2)], days_ago)
    13 => @withdraw(resident, square)
    14 => @remove(resident, square)
    15..=17 => @enter_week(resident, edit rng)
    18..=21 => @change_town(square, edit rng)
    22 => wait(1s)
    23..=25 => @change_own(resident, edit rng)
    26..=28 => @tick(resident, square.carrier_id, is_ticked: rng.below(2) == 0)
    else => {
      kill()
      wait(24h)
      start([])
    }
  }
}

test "the grid, the charts and the usage figures always agree with a plain model of the town"
    with scenarios {
  set_time_limit(5m)
  seed = each(1..=6)
  play(() => {
    var world = new_world(), rng = random.new(seed)
    for _ in 0..250 {
      world.take_step(edit rng)
      compare_grid(anonymous().send(Server.grid.current()), world.model)
      compare_usage(world.admin, world.model)
      for i, resident in world.residents {
        compare_chart(resident.send(Server.outlook.mine()), world.model, i)
      }
    }
  })
}
