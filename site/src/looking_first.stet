// Showing an officer who a change would give a ride or take one from, before it's saved.
import calls { CallError }
import fields
import locale
import router
import extra/data_table
import widgets/dialog
import ../../share/looking { look_first }
import ../../src/office_changes { Affected, Effects, Preview }
import ../../src/proposals { Proposal }
import ./parts { OutcomeCell }
import ./wording

// `form_id` names the form whose change it is, unless a button made it.
data Question { proposal: Proposal, preview: Preview, has_changed: Bool, form_id: HtmlName? }

var question: Question? = none
var questions_asked = 0
var answer: Bool? = none

// For a button. `send` makes the change, with the fingerprint of what was shown. The server says
// whether that needs a look, so most changes go straight through. Returns whether it was saved.
pub fn save(proposal: Proposal, send: fn(Text?) fails CallError) -> Bool {
  var shown: Text? = none, has_changed = false
  while not await is_accepted(() => await send(shown)) {
    preview = await Server.proposals.preview(proposal)
    if not await ask(Question { proposal, preview, has_changed, form_id: none }) { return false }
    (shown, has_changed) = (preview.fingerprint, true)
  }

  true
}

// For a form. Once a press has met a refusal, the page takes what was typed for unsaved, even if
// that press goes on to save it. So this doesn't wait for the look, whose button submits the form
// afresh, with the fingerprint as its field `shown`.
pub fn submit(form_id: HtmlName, proposal: Proposal, send: fn() fails CallError) -> Bool {
  has_changed = @question is not none  // A look is still up as its button submits.
  if await is_accepted(send) { return true }
  preview = await Server.proposals.preview(proposal)
  show(Question { proposal, preview, has_changed, form_id })
  false
}

action show(asked: Question) {
  overlap if running

  _ = await ask(asked)
}

// A button that's removed during its click submits nothing.
action confirm() {
  skip if running

  await sleep(0s)
  @answer = true
}

fn is_accepted(send: fn() fails CallError) -> Bool {
  await send() catch refusal {
    if refusal.code == look_first { return false }
    fail refusal
  }

  true
}

// A newer question cancels this one, so that one press never confirms two changes.
fn ask(asked: Question) -> Bool {
  number = @questions_asked + 1
  (@question, @questions_asked, @answer) = (asked, number, none)
  await until @answer is not none or @questions_asked != number
  if @questions_asked != number { return false }
  @question = none
  @answer == true
}

table title(proposal: Proposal) -> Str {
  :add_stretch(_)     => "Before you add this stretch"
  :edit_stretch(_, _) => "Before you change this stretch"
  :remove_stretch(_)  => "Before you remove this stretch"
  :set_limits(_)      => "Before you change the limits"
  :edit_school(_, _)  => "Before you move this school"
  :edit_pupil(_, _)   => "Before you change this record"
  :paste(_)           => "Before you save these rows"
  :start_year         => "Before you start a new year"
}

// The layout draws this once.
pub view LookDialog() {
  task cancel_on_leaving {
    restart on router.segments()

    @answer = false
  }

  if @question is some(asked) {
    <dialog.AlertDialog class="look" aria-label="Who this affects" on.close={@answer = false}>
      <Look asked={asked}/>
    </dialog.AlertDialog>
  }
}

// This keeps the table out of every parent's first download. The buttons come with it, so nobody
// can confirm before the list is drawn.
lazy view Look(asked: Question) {
  <div class="stack">
    <h2>{title(asked.proposal)}</h2>
    if asked.has_changed {
      <p class="alert warning">"Nothing was saved, because this has changed since you looked."</p>
    }
    <Summary effects={asked.preview.effects}/>
    <AffectedTable pupils={asked.preview.effects.pupils}/>
    <footer>
      <button type="button" on.click={@answer = false}>"Cancel the change"</button>
      <button
        class="primary"
        form={asked.form_id}
        name="shown"
        value={asked.preview.fingerprint else ""}
        on.click={confirm()}
      >
        "Confirm the change"
      </button>
    </footer>
  </div>
}

view Summary(effects: Effects) {
  start = effects.pupils.count(it => it.after.has_ride())
  stop = effects.pupils.size - start

  <p class="summary">
    "{start.with_noun("pupil starts", "pupils start")} qualifying for the bus, and {stop.with_noun("stops", "stop")}."
    if effects.last_day is some(day) {
      " Those who stop get notice, with the last day "
      <strong>{locale.date(day, :long)}</strong>
      "."
    }
  </p>
}

data Row { id: Text, name: Text, before: Text, is_on_notice: Bool, after: Text }
Row is fields.Fields

const columns: List<data_table.Column> = [
  data_table.column("name", "Pupil"),
  data_table.column("before", "Today"),
  data_table.column("after", "With this change"),
]

view AffectedTable(pupils: List<Affected>) {
  live rows = pupils.map(it => Row {
    id: it.id,
    name: it.name,
    before: wording.outcome(it.before),
    is_on_notice: it.is_on_notice,
    after: wording.outcome(it.after),
  })

  live table = data_table.table(@rows, row => row.id, columns, default_sort: "name")

  <data_table.Table table={@table} label="Pupils whom this affects" empty="It now affects nobody.">
    view cell(row, field) {
      match field {
        "before" => <OutcomeCell outcome={row.before} is_on_notice={row.is_on_notice}/>
        else => "{@table.cell_text(row, field)}"
      }
    }
  </data_table.Table>
  if pupils.size > 10 { <data_table.Footer table={@table}/> }
}
