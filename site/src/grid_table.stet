// The grid has a row for each place and a column for each carrier. A cell has the place's indoor
// square above its outdoor one.
import fields
import extra/data_table
import ../../share/coverage { Tally }
import ../../share/place { PlaceDetails, PlaceKind }
import ../../src/grid { Grid, GridCarrier, Tile }
import ./carrier_columns { CarrierColumns, CarrierLabel }
import ./place_label { PlaceLabel }
import ./status { StatusIcon }
import ./table_pages { TablePages }

data PlaceRow { id: Text, details: PlaceDetails, tiles: List<Tile> }

PlaceRow is fields.Fields

pub view GridTable(town: Grid) {
  live rows = town.places.map(it => PlaceRow { id: it.id, details: it.details, tiles: it.tiles })
  live columns = columns_for(town.carriers)
  live table = data_table.table(@rows, row => row.id, @columns)

  <data_table.Search table={@table}/>
  <CarrierColumns names={town.carriers.map(carrier => carrier.name)}>
    <data_table.Table table={@table} label="Coverage" cards={false} class="squares">
      view cell(row, field) {
        if town.carriers.first_where(it => it.id == field) is some(carrier) {
          <CarrierLabel name={carrier.name}/>
          <div class="tiles">
            for tile in row.tiles if tile.square.carrier_id == carrier.id {
              <TileLink tile={tile} place_name={row.details.name} carrier_name={carrier.name}/>
            }
          </div>
        } else if field == "setting" {
          <div class="tiles">
            for spot in row.details.spots(row.id) key spot.setting {
              <span class="setting">{spot.setting.label}</span>
            }
          </div>
        } else {
          <PlaceLabel details={row.details}/>
        }
      }
    </data_table.Table>
  </CarrierColumns>
  <TablePages table={@table}/>
}

fn columns_for(carriers: [GridCarrier]) -> List<data_table.Column> {
  [
    data_table.column("details.name", "Place", also_shows: ["details.directions"]),
    data_table.column("setting", "Spot", has_data: false),
  ] + carriers.map(carrier => data_table.column(carrier.id, carrier.name, has_data: false))
}

view TileLink(tile: Tile, place_name: Str, carrier_name: Str) {
  live spot = tile.square.spot
  live status = tile.tally.status()

  <a
    class="tile toned is-{@status.name}"
    href="/squares/{@spot.place_id}/{@spot.setting.name}/{tile.square.carrier_id}"
    aria-label="{place_name} {@spot.setting.name} on {carrier_name}: {@status.name}"
  >
    <StatusIcon status={@status}/>
    <span class="word">{@status.label}</span>
    <small>{evidence(tile.tally)}</small>
  </a>
}

fn evidence(tally: Tally) -> Text {
  match tally.status() {
    :working => tally.worked.with_noun("tester", "testers")
    :failing => tally.failed.with_noun("tester", "testers")
    :disputed => "{tally.worked} yes, {tally.failed} no"
    :untested => ""
  }
}
