// A town lives through a drawn history, and after each event the server's answers are compared with
// those of a plain model. The model shares no code with the server's rules, on purpose.
import calls { Seen }
import random
import time
import server/scenarios { TestClient, anonymous, kill, start, wait }
import ../share/coverage { Outcome, Setting, Spot, Square, Status }
import ../share/forecast { Standing }
import ../share/test_call { TestCall }
import ./account { joined }
import ./carriers { set_carrier_retired }
import ./grid { Grid }
import ./main { play }
import ./moderation
import ./outlook { Outlook }
import ./places { set_outdoors_only, set_place_retired }
import ./reports { OwnReport }
import ./small_town { entering, small_town }
import ./week { PlaceHours }

// ## The model

// A call of none is a withdrawal or a removal.
data Entry { tester: Int, square: Square, call: TestCall? }
data Visit { spot: Spot, hundredths: Int }
data Range { carrier_id: Text, least: Int, most: Int }

// The places and the carriers are ids, in order of name.
data Model {
  places: List<Text>,
  carriers: List<Text>,
  outdoors_only: Set<Text>,
  retired: Set<Text> = Set(),
  log: List<Entry> = [],
  weeks: List<List<Visit>> = [[], [], []],
}

fn Model.lists(self, spot: Spot) -> Bool {
  not @retired.has(spot.place_id)
    and (spot.setting is :outdoors or not @outdoors_only.has(spot.place_id))
}

fn Model.squares_at(self, spot: Spot) -> List<Square> {
  @listed_carriers().map(carrier_id => Square { spot, carrier_id })
}

fn Model.listed_carriers(self) -> List<Text> { @carriers.filter(id => not @retired.has(id)) }

fn Model.all_spots(self) -> List<Spot> {
  @places.flat_map(place_id => Setting.all.map(setting => Spot { place_id, setting }))
}

fn Model.last_call(self, tester: Int, square: Square) -> TestCall? {
  @log.last_where(it => it.tester == tester and it.square == square)?.call
}

fn Model.count(self, square: Square, outcome: Outcome) -> Int {
  [0, 1, 2].count(tester => @last_call(tester, square)?.outcome == outcome)
}

fn Model.status(self, square: Square) -> Status {
  match (@count(square, :worked), @count(square, :failed)) {
    (0, 0) => :untested
    (_, 0) => :working
    (0, _) => :failing
    else => :disputed
  }
}

fn Model.time_with(self, visits: [Visit], carrier_id: Str, status: Status) -> Int {
  visits
    .filter(it => @status(Square { spot: it.spot, carrier_id }) == status)
    .sum(it => it.hundredths)
}

fn standing_of(own: Range, all: [Range]) -> Standing {
  rivals = all.filter(it => it != own)
  if rivals.any(it => it.most < own.least) { return :beaten }
  if rivals.any(it => it.least < own.most) { return :in_the_running }
  if rivals.any(it => it.least == own.most) { :unbeaten } else { :best }
}

// ## Comparing

fn compare_grid(shown: Grid, model: Model) {
  expect shown.carriers.map(it => it.id) == model.listed_carriers()
  expect shown.places.map(it => it.id) == model.places.filter(id => not model.retired.has(id))
  tiles = shown.places.flat_map(it => it.tiles)
  spots = model.all_spots().filter(spot => model.lists(spot))
  expect tiles.map(it => it.square) == spots.flat_map(spot => model.squares_at(spot))
  for tile in tiles {
    expect tile.tally.worked == model.count(tile.square, :worked)
    expect tile.tally.failed == model.count(tile.square, :failed)
    expect tile.tally.status() == model.status(tile.square)
  }
}

fn compare_chart(shown: Outlook, model: Model, entered: [Visit]) {
  visits = entered.filter(it => model.lists(it.spot))
  total = visits.sum(it => it.hundredths)
  expect shown.counted.units == total
  expect shown.left_out.units == entered.sum(it => it.hundredths) - total
  expect shown.stays.map(it => Visit { spot: it.spot, hundredths: it.hours.units }) == visits

  var ranges = model.listed_carriers().map(id => Range {
    carrier_id: id,
    least: model.time_with(visits, id, :failing),
    most: total - model.time_with(visits, id, :working),
  })

  ranges.sort_by(it => (it.most, it.least))
  expect shown.carriers.map(it => it.id) == ranges.map(it => it.carrier_id)
  for i, carrier in shown.carriers {
    expect carrier.forecast.best_case().units == ranges[i].least
    expect carrier.forecast.worst_case().units == ranges[i].most
    expect carrier.forecast.working.units == model.time_with(visits, carrier.id, :working)
    expect carrier.forecast.disputed.units == model.time_with(visits, carrier.id, :disputed)
    expect carrier.standing == standing_of(ranges[i], ranges)
  }

  var to_test: Spot? = none, biggest = (0, 0)
  for visit in visits {
    missing = model.squares_at(visit.spot).count(square => model.status(square) is :untested)
    size = (visit.hundredths, Int(missing))
    if missing > 0 and size > biggest {
      to_test = visit.spot
      biggest = size
    }
  }

  expect shown.to_test?.spot == to_test
}

// ## What can happen

const names: List<Text> = ["ann", "bo", "cy"]

data World { admin: TestClient, residents: List<TestClient>, model: Model }

fn new_world() -> World {
  town = small_town()
  ridge = town.admin.send(Server.carriers.add("ridge"))
  World {
    admin: town.admin,
    residents: names.map(name => joined(name)),
    model: Model {
      places: [town.field, town.library, town.school],
      carriers: [town.prairie, ridge, town.summit],
      outdoors_only: Set.of([town.field]),
    },
  }
}

// The moderators' list has a result even while its square isn't listed.
fn World.saved(self, tester: Int, square: Square) -> moderation.SignedReport? {
  all = @admin.send(Server.moderation.reports())
  found = all.first_where(it => it.tester == names[tester] and it.report.square == square)?.report
  expect found?.call == @model.last_call(tester, square)
  found
}

fn World.seen(self, tester: Int, square: Square) -> Seen<OwnReport?> {
  Seen.of(@saved(tester, square).map(it => OwnReport { call: it.call, sent_at: it.sent_at }))
}

// It's always just after 09:00 UTC, when tomorrow hasn't begun anywhere.
fn World.report(edit self, tester: Int, square: Square, outcome: Outcome, days_ago: Int) {
  call = TestCall { outcome, day: time.date(Clock.now()).plus_days(-days_ago) else never }
  is_valid = @model.lists(square.spot)
    and not @model.retired.has(square.carrier_id)
    and 0 <= days_ago <= 365
    and not (@model.last_call(tester, square) is some(last) and call.day < last.day)
  sending = Server.reports.send(square, @seen(tester, square), call)
  if is_valid {
    @residents[tester].send(sending)
    @model.log.push(Entry { tester, square, call })
  } else {
    expect @residents[tester].send(sending) fails e and e.kind is :invalid | :not_found
  }
}

fn World.withdraw(edit self, tester: Int, square: Square) {
  @residents[tester].send(Server.reports.withdraw(square, @seen(tester, square)))
  @model.log.push(Entry { tester, square, call: none })
}

fn World.remove(edit self, tester: Int, square: Square) {
  saved = @saved(tester, square) else return
  @admin.send(Server.moderation.remove([saved]))
  @model.log.push(Entry { tester, square, call: none })
}

// There are few lengths, so that spots and carriers often tie. Two of the longest fill a week.
fn World.enter_week(edit self, resident: Int, edit rng: random.Rng) {
  lengths = [0, 0, 25, 25, 25, 250, 250, 8400]
  visits = @model.all_spots().map(spot => Visit { spot, hundredths: lengths[rng.below(8)] })
  rows = List.filled_by(3, i => PlaceHours {
    place_id: @model.places[i],
    indoors: F64(visits[2 * i].hundredths) / 100.0,
    outdoors: F64(visits[2 * i + 1].hundredths) / 100.0,
  })

  saving = entering(@residents[resident], rows)
  if visits.sum(it => it.hundredths) <= 16_800 {
    _ = @residents[resident].send(saving)
    @model.weeks[resident] = visits.filter(it => it.hundredths > 0)
  } else {
    expect @residents[resident].send(saving) fails e and e.kind is :invalid
  }
}

fn World.change_town(edit self, square: Square, edit rng: random.Rng) {
  (place_id, is_on) = (square.spot.place_id, rng.below(3) == 0)
  match rng.below(3) {
    0 => {
      set_place_retired(@admin, place_id, is_on)
      mark(edit @model.retired, place_id, is_on)
    }
    1 => {
      set_carrier_retired(@admin, square.carrier_id, is_on)
      mark(edit @model.retired, square.carrier_id, is_on)
    }
    else => {
      set_outdoors_only(@admin, place_id, is_on)
      mark(edit @model.outdoors_only, place_id, is_on)
    }
  }
}

fn mark(edit ids: Set<Text>, id: Str, is_on: Bool) {
  if is_on { _ = ids.add(id) } else { _ = ids.swap_remove(id) }
}

// Half of the time, a tester goes back to a square where they've been before.
fn draw_target(model: Model, edit rng: random.Rng) -> (Int, Square) {
  if not model.log.is_empty() and rng.below(2) == 0 {
    earlier = model.log[rng.below(model.log.size)]
    return (earlier.tester, earlier.square)
  }

  spot = copy model.all_spots()[rng.below(6)]
  (rng.below(3), Square { spot, carrier_id: model.carriers[rng.below(3)] })
}

fn World.take_step(edit self, edit rng: random.Rng) {
  (resident, square) = draw_target(@model, edit rng)
  days_ago = [-1, 0, 0, 0, 1, 1, 2, 365, 366][rng.below(9)]
  match rng.below(24) {
    0..=12 => @report(resident, square, Outcome.all[rng.below(2)], days_ago)
    13 => @withdraw(resident, square)
    14 => @remove(resident, square)
    15..=17 => @enter_week(resident, edit rng)
    18..=21 => @change_town(square, edit rng)
    22 => wait(1s)
    else => {
      kill()
      wait(24h)
      start([])
    }
  }
}

test "the grid and everyone's charts always agree with a plain model of the town" with scenarios {
  set_time_limit(5m)
  seed = each(1..=6)
  play(() => {
    var world = new_world(), rng = random.new(seed)
    for _ in 0..150 {
      world.take_step(edit rng)
      compare_grid(anonymous().send(Server.grid.current()), world.model)
      for i, resident in world.residents {
        compare_chart(resident.send(Server.outlook.mine()), world.model, world.model.weeks[i])
      }
    }
  })
}
