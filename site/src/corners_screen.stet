// Where the office names the corners and puts them on the map.
import calls
import editing { Draft }
import locale
import widgets/dialog
import ../../share/measures { map_height, map_width }
import ../../src/corners { CornerDetails }
import ../../src/road_map { MapCorner, RoadMap }
import ./layout { Shell }
import ./map { CornerDot, RoadLine }
import ./map_frame
import ./parts { Field }

view CornersScreen() at "/corners" in Shell {
  live saved = await Server.corners.list()
  live roads = await Server.road_map.whole()
  var chosen_id: Int? = none
  live chosen = @saved.first_where(it => it.id == @chosen_id)

  <title>"Corners"</title>
  <header>
    <hgroup>
      <h1>"Corners"</h1>
      <p>
        "A corner's place is only for the drawing. Walks are measured by the stretches' lengths."
      </p>
    </hgroup>
    <a class="button" href="/roads">"Back to the roads"</a>
  </header>
  <CornerEditor
    roads={@roads}
    id={@chosen?.id}
    saved={@chosen?.details}
    on.done={@chosen_id = none}
  />
  <section>
    <h2>"On the map"</h2>
    if @saved.is_empty() {
      <p class="empty">"Add the school's corner first, and work outward."</p>
    }
    <div class="row">
      for corner in by_name(@roads.corners) {
        <button
          class="small"
          aria-label="Edit {corner.name}"
          aria-pressed={corner.id == @chosen_id}
          on.click={
            @chosen_id = corner.id
            Window.focus("corner-name")
          }
        >
          {corner.name}
        </button>
      }
    </div>
  </section>
}

fn by_name(take corners: List<MapCorner>) -> List<MapCorner> {
  locale.sort_by(edit corners, corner => corner.name)
  corners
}

// This adds a corner while `id` is none.
view CornerEditor(roads: RoadMap, id: Int?, saved: CornerDetails?, on.done) {
  var draft = Draft.of(saved)

  <form
    class="beside"
    edits={edit @draft}
    key={id}
    on.submit={
      if id is some(corner_id) {
        await Server.corners.update(corner_id, form)
      } else {
        _ = await Server.corners.add(form)
      }

      form.reset()
      on.done()
    }
  >
    <PlacingMap roads={roads} x={edit @draft.x} y={edit @draft.y}/>
    <div class="card stack">
      <h2>
        if saved is some(corner) { "Edit {corner.name}" } else { "Add a corner" }
      </h2>
      <Field id="corner-name" label="Name" value={edit @draft.name} required/>
      <p class="muted">"Click the map to place it, or type where it goes."</p>
      <div class="pair">
        <Field label="Across" value={edit @draft.x} inputmode="numeric" required/>
        <Field label="Down" value={edit @draft.y} inputmode="numeric" required/>
      </div>
      <div class="row">
        <button class="primary">
          if id is none { "Add the corner" } else { "Save" }
        </button>
        if (id, saved) is (some(corner_id), some(corner)) {
          <button type="button" on.click={on.done()}>"Cancel"</button>
          <RemoveButton id={corner_id} corner={corner} key={corner_id}/>
        }
      </div>
    </div>
  </form>
}

view PlacingMap(roads: RoadMap, edit x: Draft<measures.Across>, edit y: Draft<measures.Down>) {
  frame = map_frame.whole(roads)

  // allow(a11y): The fields beside the map do the same for someone who has no pointer.
  <svg
    class="placing"
    viewBox="0 0 {map_width} {map_height}"
    style.--marks={frame.marks}
    role="img"
    aria-label="Where the corner goes"
    on.click={
      @x.set((event.x / event.width * F64(map_width)).to_int_clamped(0, map_width))
      @y.set((event.y / event.height * F64(map_height)).to_int_clamped(0, map_height))
    }
  >
    for stretch in roads.stretches { <RoadLine stretch={stretch} frame={frame}/> }
    for corner in roads.corners { <CornerDot corner={corner} frame={frame}/> }
    if (@x.value(), @y.value()) is (some(across), some(down)) {
      <circle class="placed" cx={across} cy={down} r={4.0 + 8.0 * frame.marks}/>
    }
  </svg>
}

view RemoveButton(id: Int, corner: CornerDetails) {
  live decision = calls.deciding_on(corner)

  <button
    type="button"
    class="ghost danger end"
    on.click={
      if await dialog.confirm("Remove {corner.name}?", accept: "Remove it", is_destructive: true) {
        await Server.corners.remove(id, @decision.seen)
      }
    }
  >
    "Remove"
  </button>
}
