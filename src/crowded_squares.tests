// Neighbors report and withdraw at random, and after each step Ann's chart is compared with one
// that's worked out from a plain log. This shares no code with the server's rules, on purpose.
//
// history.tests draws far more kinds of event, and so seldom withdraws a result from a square where
// a neighbor has one too. Here three testers share six squares, and a third of the steps are
// withdrawals.
import random
import server/scenarios { TestClient }
import ../share/coverage { Outcome, Spot, Square }
import ./account { joined }
import ./main { play }
import ./outlook { Outlook }
import ./week { PlaceHours }
import ./helpers/results { report, withdraw_result }
import ./helpers/small_town { small_town }
import ./helpers/weeks { entering }

// An outcome of none is a withdrawal.
data Step { tester: Int, square: Square, outcome: Outcome? }

test "a chart always agrees with the log of who said what" with scenarios {
  set_time_limit(2m)
  seed = each(1, 2, 3)
  play(() => {
    (town, testers) = (small_town(), ["ann", "bo", "cy"].map(name => joined(name)))
    _ = testers[0].send(entering(testers[0], [
      PlaceHours { place_id: town.field, outdoors: 2 },
      PlaceHours { place_id: town.school, indoors: 4, outdoors: 1 },
    ]))
    longest_first = [
      (Spot { place_id: town.school, setting: :indoors }, 4),
      (Spot { place_id: town.field, setting: :outdoors }, 2),
      (Spot { place_id: town.school, setting: :outdoors }, 1),
    ]
    outcomes: List<Outcome?> = [some(:worked), some(:failed), none]
    var rng = random.new(seed), log = List<Step>()
    for _ in 0..60 {
      carrier_id = [town.prairie, town.summit][rng.below(2)]
      square = Square { spot: longest_first[rng.below(3)].0, carrier_id }
      step = Step { tester: rng.below(3), square, outcome: outcomes[rng.below(3)] }
      take_step(testers[step.tester], step)
      log.push(step)
      compare(testers[0].send(Server.outlook.mine()), log, longest_first)
    }
  })
}

fn take_step(tester: TestClient, step: Step) {
  if step.outcome is some(outcome) { return report(tester, step.square, outcome) }
  withdraw_result(tester, step.square)
}

fn compare(shown: Outlook, log: [Step], longest_first: [(Spot, Int)]) {
  expect shown.carriers.size == 2
  for carrier in shown.carriers {
    var least = 0, most = 0
    for (spot, hours) in longest_first {
      said = last_words(log, spot, carrier.id)
      if said.has(:failed) and not said.has(:worked) { least += hours }
      if said.has(:failed) or said.is_empty() { most += hours }
    }

    expect carrier.forecast.best_case().units == least * 100
    expect carrier.forecast.worst_case().units == most * 100
    expect carrier.forecast.working.units == (7 - most) * 100
  }

  biggest_gap = longest_first.first_where(((spot, _)) => {
    shown.carriers.any(carrier => last_words(log, spot, carrier.id).is_empty())
  })

  expect shown.to_test?.spot == biggest_gap.map(it => it.0)
}

fn last_words(log: [Step], spot: Spot, carrier_id: Str) -> List<Outcome> {
  here = log.filter(step => step.square == Square { spot, carrier_id })
  [0, 1, 2].filter_map(tester => here.last_where(step => step.tester == tester)?.outcome)
}
