// Where the office sets the limits on walking, and lists the schools.
import calls
import editing { Draft }
import icons { Icon }
import widgets/dialog
import widgets/toasts
import ../../share/limits { Limits }
import ../../src/corners
import ../../src/road_map { MapCorner }
import ../../src/schools { ListedSchool, SchoolDetails }
import ./corner_picker { CornerField }
import ./layout { Shell }
import ./parts { Field }

view DistrictScreen() at "/district" in Shell {
  // This is refused for anyone outside the office, who then gets the error page.
  live office_corners = await Server.corners.list()
  live roads = await Server.road_map.whole()
  live saved_limits = await Server.schools.walking_limits()
  live listed = await Server.schools.list()
  var is_adding = false

  <title>"District"</title>
  <h1>"District"</h1>
  <div class="columns">
    <LimitsForm saved={@saved_limits}/>
    <div class="card stack">
      <div class="row">
        <h2>"Schools"</h2>
        <button class="end" disabled={@office_corners.is_empty()} on.click={@is_adding = true}>
          <Icon name={icons.plus}/>
          "Add a school"
        </button>
      </div>
      if @office_corners.is_empty() {
        <p class="empty"><a href="/corners">"Put a school's corner on the map first."</a></p>
      } else if @listed.is_empty() {
        <p class="empty">"There are no schools yet."</p>
      }
      <ul class="list">
        for school in @listed { <SchoolRow school={school} places={@roads.corners}/> }
      </ul>
    </div>
  </div>
  if @is_adding {
    <SchoolDialog school={none} places={@roads.corners} on.close={@is_adding = false}/>
  }
}

view LimitsForm(saved: Limits) {
  var draft = Draft.of(saved)

  <form
    class="card"
    edits={edit @draft}
    key={1}
    on.submit={
      await Server.schools.set_limits(form)
      toasts.show("The new limits now apply to every pupil.", kind: :success)
    }
  >
    <h2>"Limits on walking"</h2>
    <p class="muted">"A child whose shortest safe walk is longer than this gets the bus."</p>
    <Field
      label="Younger children may walk (meters)"
      value={edit @draft.younger}
      inputmode="numeric"
    />
    <Field
      label="Children count as older from age"
      value={edit @draft.older_from}
      inputmode="numeric"
    />
    <Field label="Older children may walk (meters)" value={edit @draft.older} inputmode="numeric"/>
    <button class="primary">"Save the limits"</button>
  </form>
}

view SchoolRow(school: ListedSchool, places: List<MapCorner>) {
  live name = school.details.name
  live decision = calls.deciding_on(school)
  var is_editing = false

  <li>
    <div>{@name}<small>"At {school.details.corner else ""}"</small></div>
    <button class="ghost" aria-label="Edit {@name}" on.click={@is_editing = true}>"Edit"</button>
    <button
      class="ghost"
      aria-label="Remove {@name}"
      on.click={
        if await dialog.confirm("Remove {@name}?", accept: "Remove it", is_destructive: true) {
          await Server.schools.remove(@decision.seen)
        }
      }
    >
      "Remove"
    </button>
    if @is_editing {
      <SchoolDialog school={school} places={places} on.close={@is_editing = false}/>
    }
  </li>
}

// This adds a school if it isn't given one.
view SchoolDialog(school: ListedSchool?, places: List<MapCorner>, on.close) {
  var draft = Draft.of(school?.details)
  live title = if school is none { "Add a school" } else { "Edit this school" }

  <dialog.Dialog aria-label={@title} on.close={on.close()}>
    <form
      edits={edit @draft}
      key={school?.id}
      on.submit={
        if school is some(saved) {
          await Server.schools.update(saved.id, form)
        } else {
          _ = await Server.schools.add(form)
        }

        on.close()
      }
    >
      <h2>{@title}</h2>
      <Field label="Name" value={edit @draft.name} required autofocus/>
      <CornerField
        label="Corner"
        chosen={edit @draft.corner}
        saved={school?.details.corner}
        corners={places}
      />
      <footer>
        <button type="button" on.click={on.close()}>"Cancel"</button>
        <button class="primary">"Save"</button>
      </footer>
    </form>
  </dialog.Dialog>
}
