// The rows behind the chart: each spot in the resident's week, and how each carrier does there.
import extra/data_table
import ../../share/coverage { Square }
import ../../share/forecast { Stay }
import ../../share/hours { hours_text }
import ../../src/outlook { CarrierOutlook }
import ./carrier_columns { CarrierColumns, CarrierLabel }
import ./place_label { OnlyYou, marked }
import ./status { StatusIcon }
import ./table_pages { TablePages }

pub view StaysTable(stays: List<Stay>, carriers: List<CarrierOutlook>, on.pick: Square) {
  live columns = columns_for(carriers)
  live table = data_table.table(
    stays,
    stay => "{stay.spot.place_id} {stay.spot.setting.name}",
    @columns,
    default_sort: "-hours",
  )

  <CarrierColumns names={carriers.map(carrier => carrier.name)}>
    <data_table.Table table={@table} label="Your spots" cards={false} class="squares stays">
      view cell(stay, field) {
        spot_name = marked("{stay.place_name} {stay.spot.setting.name}", stay.is_own)
        if stay.statuses.first_where(it => it.carrier_id == field) is some(entry) {
          <CarrierLabel name={entry.carrier_name}/>
          <div class="tiles">
            <button
              class="plain tile toned is-{entry.status.name}"
              aria-label="{spot_name} on {entry.carrier_name}: {entry.status.name}"
              on.click={on.pick(Square { spot: stay.spot, carrier_id: entry.carrier_id })}
            >
              <StatusIcon status={entry.status}/>
              <span class="word">{entry.status.label}</span>
            </button>
          </div>
        } else if field == "hours" {
          <span class="stay-hours">{hours_text(stay.hours)}</span>
        } else {
          <span class="stay-name">
            <strong>{stay.place_name}</strong> ", {stay.spot.setting.name}"
            if stay.is_own { " " <OnlyYou/> }
          </span>
        }
      }
    </data_table.Table>
  </CarrierColumns>
  <TablePages table={@table}/>
}

fn columns_for(carriers: [CarrierOutlook]) -> List<data_table.Column> {
  [data_table.column("place_name", "Spot", cell_class: "wrap"), data_table.column("hours", "Hours")]
    + carriers.map(carrier => data_table.column(carrier.id, carrier.name, has_data: false))
}
