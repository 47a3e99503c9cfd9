// The district's roads, as a map and as a table.
import fields
import icons { Icon }
import extra/data_table { DataTable }
import ../../share/distances
import ../../src/account
import ../../src/road_map { MapStretch }
import ../../src/rulings
import ./layout { Shell }
import ./map { DistrictMap }
import ./map_frame
import ./parts { WalkersBadge }
import ./ruling_parts { RulingList }
import ./stretch_forms { NewStretchDialog }
import ./wording

view RoadsScreen() at "/roads" in Shell {
  live me = await Server.account.me()
  live roads = await Server.road_map.whole()
  live in_force = await Server.rulings.in_force()
  var is_adding = false

  <title>"Roads"</title>
  <header>
    <hgroup>
      <h1>"Roads"</h1>
      <p>"Choose a stretch to read its rulings, or to challenge it."</p>
    </hgroup>
    if @me.powers.has(:keep_records) {
      <a class="button" href="/corners"><Icon name={icons.map_pin}/>"Corners"</a>
      <button class="primary" disabled={@roads.corners.size < 2} on.click={@is_adding = true}>
        <Icon name={icons.plus}/>
        "Add a stretch"
      </button>
    }
  </header>
  if @roads.corners.is_empty() {
    <p class="empty">"The transportation office hasn't put any corners on the map yet."</p>
  } else {
    <div class="beside">
      <DistrictMap map={@roads} frame={map_frame.around(@roads, @roads.corners)}/>
      <div class="card stack">
        <h2>"Latest rulings"</h2>
        <RulingList listed={@in_force[..min(@in_force.size, 6)]}/>
      </div>
    </div>
    <StretchTable stretches={@roads.stretches}/>
  }
  if @is_adding {
    <NewStretchDialog corners={@roads.corners} on.close={@is_adding = false}/>
  }
}

data Row { id: Int, road: Text, between: Text, meters: Int, walkers: Text }
Row is fields.Fields

const columns: List<data_table.Column> = [
  data_table.column("road", "Road"),
  data_table.column("between", "Between"),
  data_table.column("meters", "Length"),
  data_table.column("walkers", "Who may walk it", filter: true),
]

view StretchTable(stretches: List<MapStretch>) {
  live by_id = Map.of(stretches, it => (it.id, it))
  live rows = stretches.map(it => Row {
    id: it.id,
    road: it.road,
    between: wording.ends(it),
    meters: it.meters,
    walkers: wording.standing(it),
  })

  live table = data_table.table(@rows, row => "{row.id}", columns, default_sort: "road")

  <DataTable table={@table} label="Stretches" empty="There are no stretches yet.">
    view cell(row, field) {
      match field {
        "road" => <a class="row-link" href="/roads/{row.id}">{row.road}</a>
        "meters" => "{distances.meters(row.meters)}"
        "walkers" => {
          if @by_id.get(row.id) is some(stretch) { <WalkersBadge stretch={stretch}/> }
        }
        else => "{@table.cell_text(row, field)}"
      }
    }
  </DataTable>
}
