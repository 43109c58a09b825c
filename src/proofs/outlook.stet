// The steps between the saved week and the claims of `mine`.
part of outlook

// None of the week's spots at this place is missing from `stays`.
spec fn covers(stays: [Stay], week: Week, place_id: Str, place: PlaceDetails) -> Bool {
  every spot, _ in week.hours {
    if spot.place_id == place_id and place.has(spot.setting) {
      any stay in stays { stay.spot == spot }
    }
  }
}

spec fn are_statuses_at(
  db: State,
  week: Week,
  spot: Spot,
  carriers: [(Text, Carrier)],
  statuses: [CarrierStatus],
) -> Bool {
  statuses.size == carriers.size and every i, entry in statuses {
    entry.carrier_id == carriers[i].0
      and entry.status == status_for(db, week, Square { spot, carrier_id: entry.carrier_id })
  }
}

// A column is one carrier's position in each stay's statuses.
spec fn time_under(stays: [Stay], column: Int, status: Status) -> Int {
  stays.sum(stay => if stay.statuses.get(column)?.status == status { stay.hours.units } else { 0 })
}

spec fn adds_up(stays: [Stay], column: Int, forecast: Forecast) -> Bool {
  forecast.working.units == time_under(stays, column, :working)
    and forecast.failing.units == time_under(stays, column, :failing)
    and forecast.disputed.units == time_under(stays, column, :disputed)
    and forecast.untested.units == time_under(stays, column, :untested)
}

// `is_rated_among`, by position and not by id.
spec fn is_rated_at(all: [Forecast], at: Int, standing: Standing) -> Bool {
  is_best = every i, rival in all { i == at or most_lost(all[at]) < least_lost(rival) }
  is_unbeaten = every i, rival in all { i == at or most_lost(all[at]) <= least_lost(rival) }
  is_beaten = any rival in all { most_lost(rival) < least_lost(all[at]) }
  (standing is :best) == is_best
    and (standing is :best | :unbeaten) == is_unbeaten
    and (standing is :beaten) == is_beaten
}

proof fn stays_are_the_counted_hours(db: State, week: Week, stays: [Stay]) {
  require are_stays_of(db, week, stays)

  spec shown = stays.map(stay => MapEntry { key: stay.spot, value: stay.hours })
  spec counted = week.hours.entry_list().filter(it => is_spot_for(db, week, it.key))
  claim is_permutation(shown, counted)
  claim stays.sum(stay => stay.hours.units) == counted_time(db, week)

  same_members(shown, counted)
  permutation_sum(shown, counted, it => it.value.units)
}

proof fn counts_each_hour_once(
  db: State,
  week: Week,
  stays: [Stay],
  column: Int,
  carrier_id: Text,
  status: Status,
) {
  require are_stays_of(db, week, stays)
  require every stay in stays {
    stay.statuses.get(column)?.status
      == status_for(db, week, Square { spot: stay.spot, carrier_id })
  }

  claim time_under(stays, column, status) == time_with(db, week, carrier_id, status)

  stays_are_the_counted_hours(db, week, stays)
  permutation_sum(
    stays.map(stay => MapEntry { key: stay.spot, value: stay.hours }),
    week.hours.entry_list().filter(it => is_spot_for(db, week, it.key)),
    it => if status_for(db, week, Square { spot: it.key, carrier_id }) == status {
      it.value.units
    } else {
      0
    },
  )
}

// Lists with no repeats and the same members differ only in their order.
proof fn same_members<T: Exact>(a: [T], b: [T]) {
  require a.all_distinct(x => x) and b.all_distinct(x => x)
  require every x in a {
    any y in b { identical(x, y) }
  }

  require every y in b {
    any x in a { identical(x, y) }
  }

  claim is_permutation(a, b)
}
