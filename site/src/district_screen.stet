// Where the office sets the limits on walking and the period of notice, lists the schools and
// starts each year.
import calls { Edit, Seen }
import editing { Draft }
import form_state
import icons { Icon }
import locale
import widgets/dialog
import widgets/toasts
import ../../share/limits { Limits }
import ../../share/measures { NoticeDays }
import ../../src/notices
import ../../src/proposals { Proposal }
import ../../src/road_map { MapCorner }
import ../../src/school_year { NextYear }
import ../../src/schools { ListedSchool, SchoolDetails }
import ./corner_picker { CornerField }
import ./layout { Shell }
import ./looking_first { Form, submit, submit_for_button }
import ./parts { Field }

view DistrictScreen() at "/district" in Shell {
  live next_year = await Server.school_year.forecast()
  live roads = await Server.road_map.whole()
  live saved_limits = await Server.schools.walking_limits()
  live period = await Server.notices.period()
  live listed = await Server.schools.list()
  var is_adding = false

  <title>"District"</title>
  <h1>"District"</h1>
  <div class="columns settings">
    <LimitsForm saved={@saved_limits}/>
    <div class="card stack">
      <div class="row">
        <h2>"Schools"</h2>
        <button class="end" disabled={@roads.corners.is_empty()} on.click={@is_adding = true}>
          <Icon name={icons.plus}/>
          "Add a school"
        </button>
      </div>
      if @roads.corners.is_empty() {
        <p class="empty"><a href="/corners">"Put a school's corner on the map first."</a></p>
      } else if @listed.is_empty() {
        <p class="empty">"There are no schools yet."</p>
      }
      <ul class="list">
        for school in @listed { <SchoolRow school={school} corners={@roads.corners}/> }
      </ul>
    </div>
    <PeriodForm saved={@period}/>
    <NewYear next={@next_year}/>
  </div>
  if @is_adding {
    <SchoolDialog school={none} corners={@roads.corners} on.close={@is_adding = false}/>
  }
}

view LimitsForm(saved: Limits) {
  var draft = Draft.of(saved)

  fn save(change: Edit<Limits>, shown: Text?) {
    proposal = Proposal.set_limits(form_state.typed(change))
    if await submit(proposal, () => await Server.schools.set_limits(change, shown)) {
      toasts.show("The new limits now apply to every pupil.", kind: :success)
    }
  }

  <form id={Form.limits.id} class="card" edits={edit @draft} key={1} on.submit={await save(form)}>
    <h2>"Limits on walking"</h2>
    <p class="muted">"A child whose shortest safe walk is longer than this gets the bus."</p>
    <Field
      label="Younger children may walk (meters)"
      value={edit @draft.younger}
      inputmode="numeric"
    />
    <Field
      label="Children count as older from age"
      value={edit @draft.older_from}
      inputmode="numeric"
    />
    <Field label="Older children may walk (meters)" value={edit @draft.older} inputmode="numeric"/>
    <button class="primary">"Save the limits"</button>
  </form>
}

view PeriodForm(saved: NoticeDays) {
  var draft = Draft.of(saved)

  <form
    class="card"
    edits={edit @draft}
    key={1}
    on.submit={
      await Server.notices.set_period(form)
      toasts.show("The period applies to notices from now on.", kind: :success)
    }
  >
    <h2>"Notice before a bus stops"</h2>
    <p class="muted">
      "A child who stops qualifying keeps the bus for this long. A new period doesn't move a notice that has been given."
    </p>
    <Field label="Days of notice" value={edit @draft} inputmode="numeric"/>
    <button class="primary">"Save the period"</button>
  </form>
}

view NewYear(next: NextYear) {
  live decision = calls.deciding_on(next.last_started)
  live effect = "{next.gain_rides.with_noun("pupil", "pupils")} would gain a ride, and {next.lose_rides} would lose one."

  fn start(seen: Seen<Moment?>) {
    if await submit_for_button(:start_year, shown => await Server.school_year.start(seen, shown)) {
      toasts.show("Every pupil is a year older.", kind: :success)
    }
  }

  <div class="card stack">
    <h2>"A new school year"</h2>
    <p class="muted">
      "This adds a year to every pupil's age. Afterward, move those who change school by pasting their rows under "
      <a href="/pupils">"Pupils"</a>
      ", with their new ages."
    </p>
    <p class="next-year">{@effect}</p>
    if next.last_started is some(started) {
      <p class="muted">"Last done on {locale.moment_date(started)}."</p>
    }
    <div>
      <button
        on.click={
          if await dialog.confirm(
            "Make every pupil a year older?",
            detail: "{@effect} This can't be undone.",
            accept: "Add a year",
          ) {
            await start(@decision.seen)
          }
        }
      >
        "Start a new year"
      </button>
    </div>
  </div>
}

view SchoolRow(school: ListedSchool, corners: List<MapCorner>) {
  live name = school.details.name
  live decision = calls.deciding_on(school)
  var is_editing = false

  <li>
    <div>{@name}<small>"At {school.details.corner else ""}"</small></div>
    <button class="ghost" aria-label="Edit {@name}" on.click={@is_editing = true}>"Edit"</button>
    <button
      class="ghost"
      aria-label="Remove {@name}"
      on.click={
        if await dialog.confirm("Remove {@name}?", accept: "Remove it", is_destructive: true) {
          await Server.schools.remove(@decision.seen)
        }
      }
    >
      "Remove"
    </button>
    if @is_editing {
      <SchoolDialog school={school} corners={corners} on.close={@is_editing = false}/>
    }
  </li>
}

// This adds a school if it isn't given one.
view SchoolDialog(school: ListedSchool?, corners: List<MapCorner>, on.close) {
  var draft = Draft.of(school?.details)
  live title = if school is none { "Add a school" } else { "Edit this school" }

  fn save(id: Int, change: Edit<SchoolDetails>, shown: Text?) {
    proposal = Proposal.edit_school(id, form_state.typed(change))
    if await submit(proposal, () => await Server.schools.update(id, change, shown)) { on.close() }
  }

  <dialog.Dialog aria-label={@title} on.close={on.close()}>
    <form
      id={Form.school.id}
      edits={edit @draft}
      key={school?.id}
      on.submit={
        if school is some(saved) {
          await save(saved.id, form)
        } else {
          _ = await Server.schools.add(form)
          on.close()
        }
      }
    >
      <h2>{@title}</h2>
      <Field label="Name" value={edit @draft.name} required autofocus/>
      <CornerField
        label="Corner"
        chosen={edit @draft.corner}
        saved={school?.details.corner}
        corners={corners}
      />
      <footer>
        <button type="button" on.click={on.close()}>"Cancel"</button>
        <button class="primary">"Save"</button>
      </footer>
    </form>
  </dialog.Dialog>
}
