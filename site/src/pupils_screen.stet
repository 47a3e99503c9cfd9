// The register: every pupil, and whether they ride.
import browser
import fields
import icons { Icon }
import extra/data_table { DataTable, Query }
import ../../share/distances
import ../../src/account
import ../../src/results { PupilResult }
import ./layout { Shell }
import ./parts { ResultBadge, gets_bus }
import ./pupil_form { PupilDialog }
import ./spreadsheets
import ./wording

data Row {
  id: Text,
  name: Text,
  age: Int,
  home: Text,
  school: Text,
  walk: Int?,
  limit: Int,
  result: Text,
}

Row is fields.Fields

const columns: List<data_table.Column> = [
  data_table.column("name", "Pupil"),
  data_table.column("age", "Age"),
  data_table.column("home", "Home corner"),
  data_table.column("school", "School", filter: true),
  data_table.column("walk", "Safe walk"),
  data_table.column("limit", "Limit"),
  data_table.column("result", "Result", filter: true),
]

fn row_for(pupil: PupilResult) -> Row {
  Row {
    id: pupil.id,
    name: pupil.name,
    age: pupil.age,
    home: pupil.home.name,
    school: pupil.school.name,
    walk: pupil.outcome.meters(),
    limit: pupil.limit,
    result: wording.result(pupil),
  }
}

view PupilsScreen() at "/pupils" in Shell {
  live me = await Server.account.me()
  live everyone = await Server.results.everyone()
  live riders = @everyone.count(gets_bus)
  var is_adding = false
  var is_pasting = false

  <title>"Pupils"</title>
  <header>
    <hgroup>
      <h1>"Pupils"</h1>
      <p>"{@riders} of {@everyone.size.with_noun("pupil", "pupils")} on the bus"</p>
    </hgroup>
    <button
      disabled={@riders == 0}
      on.click={Files.download(File([spreadsheets.bus_list(@everyone)], "bus-list.csv"))}
    >
      <Icon name={icons.download}/>
      "Bus list"
    </button>
    if @me.powers.has(:keep_records) {
      <button on.click={@is_pasting = true}>
        <Icon name={icons.clipboard_paste}/>"Paste pupils"
      </button>
      <button class="primary" on.click={@is_adding = true}>
        <Icon name={icons.plus}/>"Add a pupil"
      </button>
    }
  </header>
  <PupilTable pupils={@everyone}/>
  if @is_pasting { <spreadsheets.PasteDialog on.close={@is_pasting = false}/> }
  if @is_adding {
    <PupilDialog id={none} saved={none} on.close={@is_adding = false}/>
  }
}

view PupilTable(pupils: List<PupilResult>) {
  live by_id = Map.of(pupils, pupil => (pupil.id, pupil))
  live table = data_table.table(pupils.map(row_for), row => row.id, columns, default_sort: "name")

  <DataTable table={@table} label="Pupils" empty="There are no pupils on the register yet.">
    view cell(row, field) {
      match field {
        "name" => <a class="row-link" href="/pupils/{row.id}">{row.name}</a>
        "walk" => "{row.walk.map(distances.meters) else "None"}"
        "limit" => "{distances.meters(row.limit)}"
        "result" => {
          if @by_id.get(row.id) is some(pupil) { <ResultBadge pupil={pupil}/> }
        }
        else => "{@table.cell_text(row, field)}"
      }
    }
  </DataTable>
}
