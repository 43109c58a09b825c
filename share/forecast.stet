// What a person's week would be like under each carrier.
import fields
import ./coverage { Spot, Status }
import ./hours { Hours, SpotHours }

// Some of a person's hours, and the status that one carrier has where they spend them.
pub data Stretch { hours: SpotHours, status: Status }

// This keeps a range's worst case from being better than its best.
pub type Doubt = Hours where it >= 0

// A person's hours under one carrier, by status.
pub data Forecast { working: Hours, failing: Hours, disputed: Doubt, untested: Doubt }

pub fn forecast_of(stretches: [Stretch]) -> Forecast {
  claim result.working.units
    == stretches.sum(it => if it.status is :working { it.hours.units } else { 0 })
  claim result.disputed.units
    == stretches.sum(it => if it.status is :disputed { it.hours.units } else { 0 })
  claim result.untested.units
    == stretches.sum(it => if it.status is :untested { it.hours.units } else { 0 })
  claim result.best_case().units
    == stretches.sum(it => if it.status is :failing { it.hours.units } else { 0 })
  claim result.worst_case().units
    == stretches.sum(it => if it.status is :working { 0 } else { it.hours.units })

  var sum = Forecast { working: 0, failing: 0, disputed: 0, untested: 0 }
  for stretch in stretches {
    match stretch.status {
      :working => sum.working += stretch.hours
      :failing => sum.failing += stretch.hours
      :disputed => sum.disputed += stretch.hours
      :untested => sum.untested += stretch.hours
    }
  }

  sum
}

// These are the two ends of the range of hours without service.
pub fn Forecast.best_case(self) -> Hours { @failing }
pub fn Forecast.worst_case(self) -> Hours { @failing + @disputed + @untested }

// However the doubtful spots turn out, the hours that are really lost are inside the range.
pub proof fn range_holds_the_truth(truth: [(Stretch, Bool)]) {
  require every (stretch, has_service) in truth {
    (if stretch.status is :working { has_service })
      and (if stretch.status is :failing { not has_service })
  }

  spec shown = forecast_of(truth.map(it => it.0))
  spec lost =
    truth.sum(((stretch, has_service)) => if has_service { 0 } else { stretch.hours.units })
  claim shown.best_case().units <= lost <= shown.worst_case().units
}

// How one carrier compares with the rest, however the doubtful spots turn out.
pub type Standing =
  | best      // It loses fewer hours than any other.
  | unbeaten  // Another may equal it, but none can do better.
  | in_the_running
  | beaten  // Some other carrier loses fewer hours.

pub fn Forecast.standing(self, rivals: [Forecast]) -> Standing {
  claim (result is :best) == (every rival in rivals { @worst_case() < rival.best_case() })
  claim (result is :best | :unbeaten)
    == (every rival in rivals { @worst_case() <= rival.best_case() })
  claim (result is :beaten) == (any rival in rivals { rival.worst_case() < @best_case() })

  // A carrier is never recommended over one that could still turn out better.
  claim if result is :best | :unbeaten {
    every rival in rivals {
      @failing.units + @disputed.units + @untested.units <= rival.failing.units
    }
  }

  if rivals.all(rival => @worst_case() < rival.best_case()) { return :best }
  if rivals.all(rival => @worst_case() <= rival.best_case()) { return :unbeaten }
  if rivals.any(rival => rival.worst_case() < @best_case()) { :beaten } else { :in_the_running }
}

// A carrier that could still win or tie is never dropped from the verdict. Each forecast comes with
// the hours that would really be lost, once its doubtful spots had turned out one way or the other.
pub proof fn possible_winner_is_not_beaten(
  own: Forecast,
  lost: Hours,
  rivals: [(Forecast, Hours)],
) {
  require could_lose(own, lost)
  require every (rival, rival_lost) in rivals {
    could_lose(rival, rival_lost) and lost <= rival_lost
  }

  claim own.standing(rivals.map(it => it.0)) is not :beaten
}

spec fn could_lose(week: Forecast, lost: Hours) -> Bool {
  0 <= lost.units - week.failing.units <= week.disputed.units + week.untested.units
}

// A person's hours at one spot. `statuses` has that spot's status for each carrier.
pub data Stay {
  key spot: Spot,
  place_name: Text,
  is_own: Bool,
  hours: SpotHours,
  statuses: List<CarrierStatus>,
}

pub Stay is fields.Fields

pub data CarrierStatus { key carrier_id: Text, carrier_name: Text, status: Status }

// Of two spots with equal hours, this picks the one that lacks more carriers, and then the first.
pub fn spot_to_test(stays: [Stay]) -> Stay? {
  claim (result is none) == (every stay in stays { not lacks_a_test(stay) })
  claim if result is some(chosen) {
    stays.has(chosen) and lacks_a_test(chosen) and every stay in stays {
      if lacks_a_test(stay) { stay.hours <= chosen.hours }
    }
  }

  stays
    .filter(stay => stay.untested_count() > 0)
    .max_by(stay => (stay.hours.units, stay.untested_count()))
}

fn Stay.untested_count(self) -> Size { @statuses.count(it => it.status is :untested) }

spec fn lacks_a_test(stay: Stay) -> Bool {
  any entry in stay.statuses { entry.status is :untested }
}
