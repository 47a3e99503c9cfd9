// Who a proposed ruling would affect.
import fields
import extra/data_table
import ../../share/measures { Walkers }
import ../../share/outcomes { Outcome }
import ../../share/stakes
import ../../share/stakes { Effect }
import ../../src/appeals { Dependent }
import ../../src/results { PupilResult }
import ./parts { OutcomeCell }
import ./wording

pub data Change { pupil: PupilResult, after: Outcome, effect: Effect }

pub fn changes(dependents: [Dependent], proposed: Walkers) -> List<Change> {
  claim result.size == dependents.size
  claim every i, it in dependents {
    after = it.stake.under(proposed)
    (result[i].pupil, result[i].after) == (it.pupil, after)
      and (result[i].effect is :gains_ride)
        == (after.qualifies() and not it.pupil.outcome.qualifies())
      and (result[i].effect is :loses_ride)
        == (it.pupil.outcome.qualifies() and not after.qualifies())
  }

  dependents.map(it => {
    after = it.stake.under(proposed)
    Change { pupil: it.pupil, after, effect: stakes.effect(it.pupil.outcome, after) }
  })
}

pub fn count(listed: [Change], effect: Effect) -> Int { listed.count(it => it.effect == effect) }

// One ruling can't both give rides and take them away, so one number says which it does.
pub fn net_rides(listed: [Change]) -> Int {
  count(listed, :gains_ride) - count(listed, :loses_ride)
}

pub fn summary(listed: [Change]) -> Text {
  gain = count(listed, :gains_ride).with_noun("pupil gains", "pupils gain")
  lose = count(listed, :loses_ride).with_noun("loses", "lose")
  "{gain} a ride, and {lose} one."
}

table label(effect: Effect) -> Str {
  :gains_ride    => "Gains a ride"
  :loses_ride    => "Loses a ride"
  :walks_farther => "Walks farther"
  :walks_less    => "Walks less"
  :still_rides   => "Still rides"
  :unchanged     => "No change"
}

pub view ImpactTotals(changes: List<Change>) {
  <dl class="stats" aria-live="polite">
    <div><dt>"Gain a ride"</dt><dd>{count(changes, :gains_ride)}</dd></div>
    <div><dt>"Lose a ride"</dt><dd>{count(changes, :loses_ride)}</dd></div>
    <div><dt>"Walk farther"</dt><dd>{count(changes, :walks_farther)}</dd></div>
    <div><dt>"Walk less"</dt><dd>{count(changes, :walks_less)}</dd></div>
  </dl>
}

data Row {
  id: Text,
  name: Text,
  age: Int,
  home: Text,
  today: Text,
  is_on_notice: Bool,
  after: Text,
  effect: Effect,
}

Row is fields.Fields

const columns: List<data_table.Column> = [
  data_table.column("name", "Pupil"),
  data_table.column("age", "Age"),
  data_table.column("home", "Home corner"),
  data_table.column("today", "Today", sortable: false),
  data_table.column("after", "With this ruling", sortable: false),
  data_table.column("effect", "Effect"),
]

// Those who would gain or lose a ride come first.
pub view ImpactTable(changes: List<Change>) {
  live rows = changes.map(it => Row {
    id: it.pupil.id,
    name: it.pupil.name,
    age: it.pupil.age,
    home: it.pupil.home.name,
    today: wording.outcome(it.pupil.outcome),
    is_on_notice: it.pupil.notice is not none,
    after: wording.outcome(it.after),
    effect: it.effect,
  })

  live table = data_table.table(@rows, row => row.id, columns, default_sort: "effect,age")

  <data_table.Table
    table={@table}
    label="Pupils whose walk depends on this stretch"
    empty="No pupil's walk depends on this stretch."
  >
    view cell(row, field) {
      match field {
        "name" => <a href="/pupils/{row.id}">{row.name}</a>
        "today" => <OutcomeCell outcome={row.today} is_on_notice={row.is_on_notice}/>
        "effect" => {
          <span
            class="badge"
            class.rides={row.effect is :gains_ride}
            class.danger={row.effect is :loses_ride}
            class.primary={row.effect is :walks_farther | :walks_less}
          >
            {label(row.effect)}
          </span>
        }
        else => "{@table.cell_text(row, field)}"
      }
    }
  </data_table.Table>
  if not changes.is_empty() { <data_table.Footer table={@table}/> }
}
