// How each carrier would serve the caller's own week.
import server/backend { User }
import ../share/coverage { Spot, Square }
import ../share/forecast {
  CarrierStatus, Forecast, Standing, Stay, Stretch, forecast_of, spot_to_test,
}
import ../share/hours { Hours }
import ./access
import ./state { Carrier, State, Week, total_of }

pub data CarrierOutlook { key id: Text, name: Text, forecast: Forecast, standing: Standing }

pub data Outlook {
  carriers: List<CarrierOutlook>,  // The one with the best worst case is first.
  stays: List<Stay>,
  to_test: Stay?,
  counted: Hours,
  left_out: Hours,  // These are at spots that are no longer listed.
}

export query mine(user: User, db: State) -> Outlook {
  (week, carriers) = (access.own_week(db, user), access.listed_carriers(db))
  stays = stays_in(db, week, carriers)
  counted = Hours.units(stays.sum(stay => stay.hours.units))
  Outlook {
    carriers: ranked(carriers, stays),
    stays,
    to_test: spot_to_test(stays),
    counted,
    left_out: total_of(week.hours) - counted,
  }
}

// Each stay's statuses are in the order of `carriers`.
fn stays_in(db: State, week: Week, carriers: [(Text, Carrier)]) -> List<Stay> {
  access.listed_places(db).flat_map(((place_id, place)) => {
    place.details.spots(place_id).filter_map(spot => {
      hours = try week.hours.get(spot)
      some(Stay {
        spot,
        place_name: place.details.name,
        hours,
        statuses: statuses_at(db, spot, carriers),
      })
    })
  })
}

fn statuses_at(db: State, spot: Spot, carriers: [(Text, Carrier)]) -> List<CarrierStatus> {
  carriers.map(((carrier_id, carrier)) => CarrierStatus {
    carrier_id,
    carrier_name: carrier.name,
    status: access.tally(db, Square { spot, carrier_id }).status(),
  })
}

// Going by the worst case means that a lack of tests never moves a carrier up.
fn ranked(carriers: [(Text, Carrier)], stays: [Stay]) -> List<CarrierOutlook> {
  forecasts = List.filled_by(carriers.size, i => {
    forecast_of(stays.map(stay => Stretch { hours: stay.hours, status: stay.statuses[i].status }))
  })

  var outlooks = List<CarrierOutlook>()
  for i, (id, carrier) in carriers {
    standing = forecasts[i].standing(forecasts[..i] + forecasts[i + 1..])
    outlooks.push(CarrierOutlook { id, name: carrier.name, forecast: forecasts[i], standing })
  }

  outlooks.sorted_by(it => (it.forecast.worst_case().units, it.forecast.best_case().units))
}
