test "each hour is counted once, under its own status" {
  week = forecast_of([
    Stretch { hours: 1, status: :working },
    Stretch { hours: 2.5, status: :failing },
    Stretch { hours: 4, status: :disputed },
    Stretch { hours: 8, status: :untested },
    Stretch { hours: 16, status: :failing },
  ])
  expect week == Forecast { working: 1, failing: 18.5, disputed: 4, untested: 8 }
  expect week.best_case() == 18.5 and week.worst_case() == 30.5
  expect forecast_of([]).worst_case() == 0
}

fn losing(least: Hours, most: Hours) -> Forecast {
  Forecast { working: 40 - most, failing: least, disputed: 0, untested: most - least }
}

test "a carrier only leads if no doubt could change that" {
  expect losing(2, 4).standing([losing(5, 5), losing(6, 30)]) is :best
  expect losing(2, 5).standing([losing(5, 5), losing(6, 30)]) is :unbeaten
  expect losing(0, 0).standing([losing(0, 0)]) is :unbeaten
  expect losing(5, 5).standing([losing(2, 5)]) is :in_the_running
  expect losing(5, 5).standing([losing(2, 4), losing(6, 30)]) is :beaten
}

test "a carrier that nobody has tested neither wins nor is ruled out" {
  expect losing(0, 40).standing([losing(1, 1)]) is :in_the_running
  expect losing(1, 1).standing([losing(0, 40)]) is :in_the_running
}

fn stay_at(place_name: Str, hours: SpotHours, statuses: [Status]) -> Stay {
  Stay {
    spot: Spot { place_id: place_name, setting: :indoors },
    place_name,
    is_own: false,
    hours,
    statuses: statuses.map(status => CarrierStatus { carrier_id: "", carrier_name: "", status }),
  }
}

test "the spot to test goes by hours, then by missing carriers, and then by order" {
  (school, barn, mill, shop, park) = (
    stay_at("school", 40, [:disputed, :failing]),
    stay_at("barn", 9, [:working, :untested]),
    stay_at("mill", 9, [:untested, :untested]),
    stay_at("shop", 9, [:untested, :untested]),
    stay_at("park", 8, [:untested, :untested]),
  )
  expect spot_to_test([]) is none and spot_to_test([school]) is none
  expect spot_to_test([school, park, barn]) == barn
  expect spot_to_test([barn, mill, shop]) == mill
}
