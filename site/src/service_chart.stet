// One bar for each carrier, as long as the hours that were entered. It begins with those that are
// surely lost, and then has those in doubt, so the range can be read off the axis.
import ../../share/coverage { Status }
import ../../share/forecast { Forecast, Stay }
import ../../share/hours { Hours, hours_text, with_unit }
import ../../src/outlook { CarrierOutlook }
import ./verdict { range_text }

const bar_order: List<Status> = [:failing, :disputed, :untested, :working]

pub view ServiceChart(carriers: List<CarrierOutlook>, stays: List<Stay>, total: Hours) {
  live places =
    places_text(has_towns: stays.any(it => not it.is_own), has_own: stays.any(it => it.is_own))

  <figure class="card chart">
    <figcaption>
      <h2>"Your likely hours without service"</h2>
      <p class="muted">"Out of the {with_unit(total)} a week that you spend at {@places}."</p>
    </figcaption>
    <ul class="key">
      for status in bar_order {
        <li><span class="swatch is-{status.name}"></span>{key_label(status)}</li>
      }
    </ul>
    <ol>
      for carrier in carriers { <CarrierBar carrier={carrier} total={total}/> }
    </ol>
    <div class="axis" aria-hidden="true">
      for tick in ticks_up_to(total) {
        <span style.left="{percent(Hours.units(tick * 100), total)}%">"{tick} h"</span>
      }
    </div>
  </figure>
}

view CarrierBar(carrier: CarrierOutlook, total: Hours) {
  live week = carrier.forecast
  live parts = bar_order.filter(status => hours_with(@week, status) > 0)
  live doubt = @week.worst_case() - @week.best_case()

  <li>
    <div class="heading">
      <strong class="name">{carrier.name}</strong>
      <span><span class="range">{range_text(@week)}</span> " without service"</span>
    </div>
    <div class="bar" aria-hidden="true">
      for status in @parts {
        <div
          class="swatch is-{status.name}"
          style.width="{percent(hours_with(@week, status), total)}%"
        ></div>
      }
      if @doubt > 0 {
        <div
          class="doubt"
          style.left="{percent(@week.best_case(), total)}%"
          style.width="{percent(@doubt, total)}%"
        ></div>
      }
    </div>
    <small class="parts">
      {@parts.map(status => "{hours_text(hours_with(@week, status))} h {status.name}").join(" · ")}
    </small>
  </li>
}

table places_text(has_towns: Bool, has_own: Bool) -> Str {
  _     | false => "the town's places"
  true  | true  => "the town's places and your own"
  false | true  => "your own places"
}

table key_label(status: Status) -> Str {
  :failing  => "No service"
  :disputed => "In doubt: disputed"
  :untested => "In doubt: untested"
  :working  => "Working"
}

fn hours_with(week: Forecast, status: Status) -> Hours {
  match status {
    :working => week.working
    :failing => week.failing
    :disputed => week.disputed
    :untested => week.untested
  }
}

fn percent(part: Hours, total: Hours) -> F64 { 100.0 * F64(part.units) / F64(total.units) }

// Returns round numbers of hours, few enough to fit on a phone.
fn ticks_up_to(total: Hours) -> List<Int> {
  whole = total.to_int(:down)
  step = [1, 2, 5, 10, 20].first_where(size => whole / size <= 6) else 40
  List.filled_by(whole / step + 1, i => i * step)
}

expect ticks_up_to(0.5) == [0] and ticks_up_to(13.5) == [0, 2, 4, 6, 8, 10, 12]
expect ticks_up_to(168) == [0, 40, 80, 120, 160]
