// Showing an officer who a change would give a ride or take one from, before it's saved.
//
// Every change goes by `submit`, which sends it once. If the server asks for a look first, that
// opens, and nothing is saved. Confirming it leads to one more `submit`, with the fingerprint of
// what was shown.
import calls { CallError }
import fields
import locale
import router
import extra/data_table
import widgets/dialog
import ../../share/looking { look_first }
import ../../src/office_changes { Affected, Effects, Preview }
import ../../src/proposals { Proposal }
import ./parts { OutcomeCell }
import ./wording

data Look { proposal: Proposal, preview: Preview, has_changed: Bool, is_confirmed: Bool = false }

var look: Look? = none

// `send` makes the change, and most go straight through. Returns whether it was saved.
//
// This doesn't wait for the look, since the page takes what was typed for unsaved once a press has
// met a refusal. Instead the look submits the form afresh, with the fingerprint as a field `shown`.
pub fn submit(proposal: Proposal, send: fn() fails CallError) -> Bool {
  is_confirmation = @look is not none
  @look = none
  await send() catch refusal {
    if refusal.code != look_first { fail refusal }
    preview = await Server.proposals.preview(proposal)
    @look = Look { proposal, preview, has_changed: is_confirmation }
    return false
  }

  true
}

// A plain button has no form for the look to submit, so this does it for each confirmation.
pub fn submit_for_button(proposal: Proposal, send: fn(Text?) fails CallError) -> Bool {
  var shown: Text? = none
  while not await submit(proposal, () => await send(shown)) {
    await until @look?.proposal != proposal or @look?.is_confirmed == true
    if @look?.proposal != proposal { return false }  // It was cancelled, or another took its place.
    shown = @look?.preview.fingerprint
  }

  true
}

// Each form that calls `submit` is drawn with its id from here.
pub table Form | id: HtmlName {
  new_stretch  | "new-stretch-form"
  stretch      | "stretch-form"
  limits       | "limits-form"
  school       | "school-form"
  pupil        | "pupil-form"
  paste        | "paste-form"
}

table form_for(proposal: Proposal) -> Form? {
  :add_stretch(_)                   => :new_stretch
  :edit_stretch(_, _)               => :stretch
  :set_limits(_)                    => :limits
  :edit_school(_, _)                => :school
  :edit_pupil(_, _)                 => :pupil
  :paste(_)                         => :paste
  :remove_stretch(_) or :start_year => none
}

table title(proposal: Proposal) -> Str {
  :add_stretch(_)     => "Before you add this stretch"
  :edit_stretch(_, _) => "Before you change this stretch"
  :remove_stretch(_)  => "Before you remove this stretch"
  :set_limits(_)      => "Before you change the limits"
  :edit_school(_, _)  => "Before you move this school"
  :edit_pupil(_, _)   => "Before you change this record"
  :paste(_)           => "Before you save these rows"
  :start_year         => "Before you start a new year"
}

// The layout draws this once.
pub view LookDialog() {
  task cancel_on_leaving {
    restart on router.segments()

    @look = none
  }

  if @look is some(asked) {
    <dialog.AlertDialog class="look" aria-label="Who this affects" on.close={@look = none}>
      <LookContents asked={asked}/>
    </dialog.AlertDialog>
  }
}

// This keeps the table out of every parent's first download. The buttons come with it, so nobody
// can confirm before the list is drawn.
lazy view LookContents(asked: Look) {
  <div class="stack">
    <h2>{title(asked.proposal)}</h2>
    if asked.has_changed {
      <p class="alert warning">"Nothing was saved, because this has changed since you looked."</p>
    }
    <Summary effects={asked.preview.effects}/>
    <AffectedTable pupils={asked.preview.effects.pupils}/>
    <footer>
      <button type="button" on.click={@look = none}>"Cancel the change"</button>
      <ConfirmButton asked={asked}/>
    </footer>
  </div>
}

view ConfirmButton(asked: Look) {
  if form_for(asked.proposal) is some(form) {
    <button
      class="primary"
      form={form.id}
      name="shown"
      value={asked.preview.fingerprint else ""}
      on.click={close_after_click()}
    >
      "Confirm the change"
    </button>
  } else {
    <button class="primary" on.click={if edit @look is some(it) { it.is_confirmed = true }}>
      "Confirm the change"
    </button>
  }
}

// The form may stop short of `submit`, as it does to show another officer's edit. This waits, since
// a button that's removed during its click submits nothing.
action close_after_click() {
  skip if running

  await sleep(0s)
  @look = none
}

view Summary(effects: Effects) {
  start = effects.pupils.count(it => it.after.qualifies())
  stop = effects.pupils.size - start

  <p class="summary">
    "{start.with_noun("pupil starts", "pupils start")} qualifying for the bus, and {stop.with_noun("stops", "stop")}."
    if effects.last_day is some(day) {
      " Those who stop get notice, with the last day "
      <strong>{locale.date(day, :long)}</strong>
      "."
    }
  </p>
}

data Row { id: Text, name: Text, before: Text, is_on_notice: Bool, after: Text }
Row is fields.Fields

const columns: List<data_table.Column> = [
  data_table.column("name", "Pupil"),
  data_table.column("before", "Today"),
  data_table.column("after", "With this change"),
]

view AffectedTable(pupils: List<Affected>) {
  live rows = pupils.map(it => Row {
    id: it.id,
    name: it.name,
    before: wording.outcome(it.before),
    is_on_notice: it.is_on_notice,
    after: wording.outcome(it.after),
  })

  live table = data_table.table(@rows, row => row.id, columns, default_sort: "name")

  <data_table.Table table={@table} label="Pupils whom this affects" empty="It now affects nobody.">
    view cell(row, field) {
      match field {
        "before" => <OutcomeCell outcome={row.before} is_on_notice={row.is_on_notice}/>
        else => "{@table.cell_text(row, field)}"
      }
    }
  </data_table.Table>
  if pupils.size > 10 { <data_table.Footer table={@table}/> }
}
