// How each carrier would serve the caller's own week.
part proofs/outlook

import server/backend { User }
import ../share/coverage { Spot, Square, Status }
import ../share/forecast {
  CarrierStatus, Forecast, Standing, Stay, Stretch, forecast_of, spot_to_test,
}
import ../share/hours { Hours }
import ../share/place { PlaceDetails }
import ./access
import ./facts {
  is_compared, is_listed_carrier, is_spot_for, is_untested, counted_time, status_for, time_with,
  week_of,
}
import ./state { Carrier, State, Week, total_of }

pub data CarrierOutlook { key id: Text, name: Text, forecast: Forecast, standing: Standing }

pub data Tick { key carrier_id: Text, name: Text, is_ticked: Bool }

pub data Outlook {
  ticks: List<Tick>,               // Each listed carrier has one, in order of name.
  carriers: List<CarrierOutlook>,  // These are the ticked ones. The best worst case is first.
  stays: List<Stay>,
  to_test: Stay?,
  counted: Hours,
  left_out: Hours,  // These are at spots that are no longer listed.
}

export query mine(user: User, db: State) -> Outlook {
  spec saved = week_of(db, user.id)
  claim succeeds and are_stays_of(db, saved, result.stays)
  claim succeeds and every stay in result.stays {
    every entry in stay.statuses {
      entry.status
        == status_for(db, saved, Square { spot: stay.spot, carrier_id: entry.carrier_id })
    }
  }

  // The page offers a test with each carrier that's untested at a stay, so none may be missing.
  claim succeeds and every stay in result.stays {
    every id: Text {
      is_compared(db, saved, id) == (any entry in stay.statuses { entry.carrier_id == id })
    }
  }

  // Each listed carrier can be ticked, and is shown as ticked just when it's compared.
  claim succeeds and are_ticks_of(db, saved, result.ticks)

  // Under each compared carrier, each of my hours at a spot that's listed or my own is counted
  // once, by its status.
  claim succeeds
    and every carrier in result.carriers { is_forecast_of(db, saved, carrier.id, carrier.forecast) }
  claim succeeds and result.carriers.all_distinct(carrier => carrier.id)
  claim succeeds and every id: Text {
    is_compared(db, saved, id) == (any carrier in result.carriers { carrier.id == id })
  }

  // Each carrier is rated against all of the others, and the best worst case comes first.
  claim succeeds and every carrier in result.carriers { is_rated_among(carrier, result.carriers) }
  claim succeeds and are_in_order(result.carriers)

  // The rest of my hours are said to be left out.
  claim succeeds and result.counted.units == counted_time(db, saved)
  claim succeeds
    and result.counted.units + result.left_out.units == saved.hours.values().sum(it => it.units)

  // The spot to test is one of mine that's untested, and no other such spot has more of my hours.
  claim succeeds
    and if result.to_test is some(chosen) {
      result.stays.has(chosen) and is_untested(db, saved, chosen.spot)
    }

  claim succeeds and every spot, hours in saved.hours {
    if is_spot_for(db, saved, spot) and is_untested(db, saved, spot) {
      result.to_test is some(chosen) and hours <= chosen.hours
    }
  }

  week = access.own_week(db, user)
  carriers = access.compared_carriers(db, week)
  stays = stays_in(db, week, carriers)
  counted = Hours.units(stays.sum(stay => stay.hours.units))
  proof stays_are_the_counted_hours(db, week, stays)
  prove every i, (id, _) in carriers {
    every status: Status {
      time_under(stays, i, status) == time_with(db, week, id, status)
    }
  } by {
    counts_each_hour_once(db, week, stays, i, id, status)
  }

  Outlook {
    ticks: ticks_in(db, week),
    carriers: ranked(carriers, stays),
    stays,
    to_test: spot_to_test(stays),
    counted,
    left_out: total_of(week.hours) - counted,
  }
}

spec fn are_ticks_of(db: State, week: Week, ticks: [Tick]) -> Bool {
  (every id: Text {
    is_listed_carrier(db, id) == (any tick in ticks { tick.carrier_id == id })
  }) and every tick in ticks { tick.is_ticked == is_compared(db, week, tick.carrier_id) }
}

spec fn is_forecast_of(db: State, week: Week, carrier_id: Text, forecast: Forecast) -> Bool {
  forecast.working.units == time_with(db, week, carrier_id, :working)
    and forecast.failing.units == time_with(db, week, carrier_id, :failing)
    and forecast.disputed.units == time_with(db, week, carrier_id, :disputed)
    and forecast.untested.units == time_with(db, week, carrier_id, :untested)
}

spec fn least_lost(week: Forecast) -> Int { week.failing.units }

spec fn most_lost(week: Forecast) -> Int {
  week.failing.units + week.disputed.units + week.untested.units
}

spec fn is_rated_among(own: CarrierOutlook, all: [CarrierOutlook]) -> Bool {
  is_best = every rival in all {
    rival.id == own.id or most_lost(own.forecast) < least_lost(rival.forecast)
  }

  is_unbeaten = every rival in all {
    rival.id == own.id or most_lost(own.forecast) <= least_lost(rival.forecast)
  }

  is_beaten = any rival in all { most_lost(rival.forecast) < least_lost(own.forecast) }
  (own.standing is :best) == is_best
    and (own.standing is :best | :unbeaten) == is_unbeaten
    and (own.standing is :beaten) == is_beaten
}

spec fn are_in_order(carriers: [CarrierOutlook]) -> Bool {
  every i in 1..carriers.size {
    (above, below) = (carriers[i - 1].forecast, carriers[i].forecast)
    most_lost(above) < most_lost(below)
      or (most_lost(above) == most_lost(below) and least_lost(above) <= least_lost(below))
  }
}

// Each spot of the week that's listed or its own comes just once, with its hours, and says which.
spec fn are_stays_of(db: State, week: Week, stays: [Stay]) -> Bool {
  stays.all_distinct(stay => stay.spot)
    and (every stay in stays {
      is_spot_for(db, week, stay.spot)
        and week.hours.get(stay.spot) == stay.hours
        and stay.is_own == week.places.has(stay.spot.place_id)
    })
    and every spot, _ in week.hours {
      if is_spot_for(db, week, spot) {
        any stay in stays { stay.spot == spot }
      }
    }
}

fn ticks_in(db: State, week: Week) -> List<Tick> {
  claim are_ticks_of(db, week, result)

  access.listed_carriers(db).map(((carrier_id, carrier)) => Tick {
    carrier_id,
    name: carrier.name,
    is_ticked: not week.unticked.has(carrier_id),
  })
}

// Each stay's statuses are in the order of `carriers`.
fn stays_in(db: State, week: Week, carriers: [(Text, Carrier)]) -> List<Stay> {
  claim are_stays_of(db, week, result)
  claim every stay in result {
    are_statuses_at(db, week, stay.spot, carriers, stay.statuses)
  }

  places = access.places_for(db, week)
  var stays = List<Stay>()
  for done, (id, place) in places {
    invariant stays.all_distinct(stay => stay.spot)
    invariant every stay in stays {
      any i in 0..done { places[i].0 == stay.spot.place_id }
    }

    invariant every i in 0..done { covers(stays, week, places[i].0, places[i].1.details) }

    stays.append(stays_at(db, week, carriers, id, place.details))
  }

  stays
}

fn stays_at(
  db: State,
  week: Week,
  carriers: [(Text, Carrier)],
  place_id: Str,
  place: PlaceDetails,
) -> List<Stay> {
  claim result.all_distinct(stay => stay.spot)
  claim every stay in result {
    stay.spot.place_id == place_id
      and place.has(stay.spot.setting)
      and week.hours.get(stay.spot) == stay.hours
      and stay.is_own == week.places.has(place_id)
  }

  claim covers(result, week, place_id, place)
  claim every stay in result {
    are_statuses_at(db, week, stay.spot, carriers, stay.statuses)
  }

  place.spots(place_id).filter_map(spot => {
    hours = try week.hours.get(spot)
    some(Stay {
      spot,
      place_name: place.name,
      is_own: week.places.has(place_id),
      hours,
      statuses: statuses_at(db, week, spot, carriers),
    })
  })
}

fn statuses_at(
  db: State,
  week: Week,
  spot: Spot,
  carriers: [(Text, Carrier)],
) -> List<CarrierStatus> {
  claim are_statuses_at(db, week, spot, carriers, result)

  carriers.map(((carrier_id, carrier)) => CarrierStatus {
    carrier_id,
    carrier_name: carrier.name,
    status: access.tally_for(db, week, Square { spot, carrier_id }).status(),
  })
}

// Going by the worst case means that a lack of tests never moves a carrier up.
fn ranked(carriers: [(Text, Carrier)], stays: [Stay]) -> List<CarrierOutlook> {
  claim result.size == carriers.size
  claim every shown in result {
    any i in 0..carriers.size {
      shown.id == carriers[i].0 and adds_up(stays, i, shown.forecast)
    }
  }

  claim every (id, _) in carriers {
    any shown in result { shown.id == id }
  }

  claim if carriers.all_distinct(row => row.0) { result.all_distinct(shown => shown.id) }
  claim if carriers.all_distinct(row => row.0) {
    every shown in result { is_rated_among(shown, result) }
  }

  claim are_in_order(result)

  forecasts = List.filled_by(carriers.size, i => forecast_under(stays, i))
  var outlooks = List<CarrierOutlook>()
  for i, (id, carrier) in carriers {
    invariant outlooks.size == i
    invariant every j, shown in outlooks {
      shown.id == carriers[j].0
        and shown.forecast == forecasts[j]
        and is_rated_at(forecasts, j, shown.standing)
    }

    standing = standing_at(forecasts, i)
    outlooks.push(CarrierOutlook { id, name: carrier.name, forecast: forecasts[i], standing })
  }

  prove if carriers.all_distinct(row => row.0) {
    every shown in outlooks { is_rated_among(shown, outlooks) }
  }

  outlooks.sorted_by(it => (it.forecast.worst_case().units, it.forecast.best_case().units))
}

fn standing_at(forecasts: [Forecast], at: Int) -> Standing {
  claim is_rated_at(forecasts, at, result)

  forecasts[at].standing(forecasts[..at] + forecasts[at + 1..])
}

fn forecast_under(stays: [Stay], column: Int) -> Forecast {
  claim adds_up(stays, column, result)

  forecast_of(stays.map(stay => Stretch {
    hours: stay.hours,
    status: stay.statuses[column].status,
  }))
}
