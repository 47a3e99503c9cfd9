// Showing an officer who a change would give a ride or take one from, before it's saved.
import calls { CallError }
import fields
import locale
import router
import extra/data_table
import widgets/dialog
import ../../share/looking { look_first }
import ../../src/office_changes { Affected, Effects, Preview }
import ../../src/proposals { Proposal }
import ./parts { OutcomeCell }
import ./wording

data Question { proposal: Proposal, effects: Effects, has_changed: Bool }

var question: Question? = none
var questions_asked = 0
var answer: Bool? = none

// `send` makes the change, with the fingerprint of what was shown. The server says whether that
// needs a look, so most changes go straight through. Returns false if the officer cancels.
pub fn save(proposal: Proposal, send: fn(Text?) fails CallError, confirmed: Text? = none) -> Bool {
  var shown = confirmed, has_looked = confirmed is not none
  while not await is_accepted(shown, send) {
    preview = await Server.proposals.preview(proposal)
    if not await ask(Question { proposal, effects: preview.effects, has_changed: has_looked }) {
      return false
    }

    (shown, has_looked) = (preview.fingerprint, true)
  }

  true
}

// Like `save`, but this doesn't wait for a refusal to learn that a look is needed. After one, the
// page quotes all that was typed as perhaps unsaved, even if the same press goes on to save it.
pub fn preview_and_save(proposal: Proposal, send: fn(Text?) fails CallError) -> Bool {
  Preview { effects, fingerprint } = await Server.proposals.preview(proposal)
  if fingerprint is not none and not await ask(Question { proposal, effects, has_changed: false }) {
    return false
  }

  await save(proposal, send, confirmed: fingerprint)
}

fn is_accepted(shown: Text?, send: fn(Text?) fails CallError) -> Bool {
  await send(shown) catch refusal {
    if refusal.code == look_first { return false }
    fail refusal
  }

  true
}

// A newer question cancels this one, so that one press never confirms two changes.
fn ask(asked: Question) -> Bool {
  number = @questions_asked + 1
  (@question, @questions_asked, @answer) = (asked, number, none)
  await until @answer is not none or @questions_asked != number
  if @questions_asked != number { return false }
  @question = none
  @answer == true
}

table title(proposal: Proposal) -> Str {
  :add_stretch(_)     => "Before you add this stretch"
  :edit_stretch(_, _) => "Before you change this stretch"
  :remove_stretch(_)  => "Before you remove this stretch"
  :set_limits(_)      => "Before you change the limits"
  :edit_school(_, _)  => "Before you move this school"
  :edit_pupil(_, _)   => "Before you change this record"
  :paste(_)           => "Before you save these rows"
  :start_year         => "Before you start a new year"
}

// The layout draws this once.
pub view LookDialog() {
  task cancel_on_leaving {
    restart on router.segments()

    @answer = false
  }

  if @question is some(asked) {
    <dialog.AlertDialog class="look" aria-label="Who this affects" on.close={@answer = false}>
      <Look asked={asked}/>
    </dialog.AlertDialog>
  }
}

// This keeps the table out of every parent's first download. The buttons come with it, so nobody
// can confirm before the list is drawn.
lazy view Look(asked: Question) {
  <div class="stack">
    <h2>{title(asked.proposal)}</h2>
    if asked.has_changed {
      <p class="alert warning">"Nothing was saved, because this has changed since you looked."</p>
    }
    <Summary effects={asked.effects}/>
    <AffectedTable pupils={asked.effects.pupils}/>
    <footer>
      <button type="button" on.click={@answer = false}>"Cancel the change"</button>
      <button type="button" class="primary" on.click={@answer = true}>"Confirm the change"</button>
    </footer>
  </div>
}

view Summary(effects: Effects) {
  start = effects.pupils.count(it => it.after.has_ride())
  stop = effects.pupils.size - start

  <p class="summary">
    "{start.with_noun("pupil starts", "pupils start")} qualifying for the bus, and {stop.with_noun("stops", "stop")}."
    if effects.last_day is some(day) {
      " Those who stop get notice, with the last day "
      <strong>{locale.date(day, :long)}</strong>
      "."
    }
  </p>
}

data Row { id: Text, name: Text, before: Text, is_on_notice: Bool, after: Text }
Row is fields.Fields

const columns: List<data_table.Column> = [
  data_table.column("name", "Pupil"),
  data_table.column("before", "Today"),
  data_table.column("after", "With this change"),
]

view AffectedTable(pupils: List<Affected>) {
  live rows = pupils.map(it => Row {
    id: it.id,
    name: it.name,
    before: wording.outcome(it.before),
    is_on_notice: it.is_on_notice,
    after: wording.outcome(it.after),
  })

  live table = data_table.table(@rows, row => row.id, columns, default_sort: "name")

  <data_table.Table table={@table} label="Pupils whom this affects" empty="It now affects nobody.">
    view cell(row, field) {
      match field {
        "before" => <OutcomeCell outcome={row.before} is_on_notice={row.is_on_notice}/>
        else => "{@table.cell_text(row, field)}"
      }
    }
  </data_table.Table>
  if pupils.size > 10 { <data_table.Footer table={@table}/> }
}
