// The office's list of running notices.
import calls
import fields
import locale
import extra/data_table { DataTable }
import widgets/dialog
import widgets/toasts
import ../../src/notice_list { IfTold, ListedNotice, Standing }
import ./layout { Shell }

data Row { id: Text, name: Text, last_day: Text, addresses: Text, family: Text }
Row is fields.Fields

// The server gives the order.
const columns: List<data_table.Column> = [
  data_table.column("name", "Pupil", sortable: false),
  data_table.column("last_day", "Last day", sortable: false),
  data_table.column("addresses", "Addresses", sortable: false),
  data_table.column("family", "Family", sortable: false, filter: true),
  data_table.actions_column("Actions", width: 150),
]

fn describe(standing: Standing) -> Text {
  match standing {
    :untold(:no_address, _) => "Untold: no address"
    :untold(:letter_waiting, _) => "Untold: letter waiting"
    :untold(:not_delivered, _) => "Untold: not delivered in time"
    :told(_, none) => "Told by letter"
    :told(_, some(officer)) => "Told by {officer}"
  }
}

view NoticesScreen() at "/notices" in Shell {
  live listed = await Server.notice_list.running()
  live by_id = Map.of(@listed, it => (it.id, it.standing))
  live rows = @listed.map(it => Row {
    id: it.id,
    name: it.name,
    last_day: if it.standing is :told(day, _) { locale.date(day, :long) } else { "" },
    addresses: it.addresses.join(", "),
    family: describe(it.standing),
  })

  live table = data_table.table(@rows, row => row.id, columns)

  <title>"Notices"</title>
  <header>
    <hgroup>
      <h1>"Notices"</h1>
      <p>
        "These children no longer qualify. Each rides until their family has been told, and the last day has passed."
      </p>
    </hgroup>
  </header>
  <DataTable table={@table} label="Notices" empty="Nobody is on notice.">
    view cell(row, field) {
      standing = @by_id.get(row.id) else return
      match field {
        "name" => <a href="/pupils/{row.id}">{row.name}</a>
        "family" => <span class="badge" class.warning={standing is :untold(_, _)}>
          {row.family}
        </span>
        "actions" => {
          if standing is :untold(_, if_told) {
            <ToldButton id={row.id} name={row.name} if_told={if_told}/>
          }
        }
        else => "{@table.cell_text(row, field)}"
      }
    }
  </DataTable>
}

view ToldButton(id: Text, name: Text, if_told: IfTold) {
  live decision = calls.deciding_on(if_told)

  <button
    class="small"
    aria-label="Record telling the family of {name}"
    on.click={
      if await dialog.confirm(
        "Have you told the family of {name}?",
        detail: "Their last day on the bus will be {locale.date(if_told.last_day, :long)}.",
        accept: "I've told them",
      ) {
        await Server.notice_list.record_told(id, @decision.seen)
        toasts.show("The family of {name} is recorded as told.", kind: :success)
      }
    }
  >
    "Record as told"
  </button>
}
