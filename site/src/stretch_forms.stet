// The office's forms for a stretch.
import calls
import editing { Draft }
import router
import widgets/dialog
import widgets/toasts
import ../../src/road_map { MapCorner }
import ../../src/stretches { StretchDetails }
import ./corner_picker { CornerPicker }
import ./parts { Field }

// This stays open after a save, since roads are listed many at a time.
pub view NewStretchDialog(corners: List<MapCorner>, on.close) {
  <dialog.Dialog aria-label="Add a stretch" on.close={on.close()}>
    // allow(unchecked-edit): This only adds, and its fields start blank.
    <form
      on.submit={
        _ = await Server.stretches.add(form)
        form.reset()
        toasts.show("The stretch is on the map.", kind: :success)
        Window.focus("new-road")
      }
    >
      <h2>"Add a stretch"</h2>
      <Field id="new-road" label="Road" name="road" required autofocus/>
      <CornerPicker label="From" name="from" corners={corners}/>
      <CornerPicker label="To" name="to" corners={corners}/>
      <Field label="Length in meters" name="meters" inputmode="numeric" required/>
      <footer>
        <button type="button" on.click={on.close()}>"Done"</button>
        <button class="primary">"Add"</button>
      </footer>
    </form>
  </dialog.Dialog>
}

pub view EditStretchDialog(id: Int, on.close) {
  live details = Server.stretches.details(id)

  if @details is some(saved) {
    <dialog.Dialog aria-label="Edit this stretch" on.close={on.close()}>
      <StretchEditor id={id} saved={saved} on.close={on.close()}/>
    </dialog.Dialog>
  }
}

view StretchEditor(id: Int, saved: StretchDetails, on.close) {
  var draft = Draft.of(saved)
  live decision = calls.deciding_on(saved)

  action remove() {
    skip if running

    detail = "Every walk that uses it will be worked out again."
    if await dialog.confirm(
      "Remove {saved.road}?",
      detail: detail,
      accept: "Remove it",
      is_destructive: true,
    ) {
      await Server.stretches.remove(id, @decision.seen)
      router.push("/roads")
    }
  }

  <form
    edits={edit @draft}
    key={id}
    on.submit={
      await Server.stretches.update(id, form)
      on.close()
    }
  >
    <h2>"Edit this stretch"</h2>
    <Field label="Road" value={edit @draft.road} required/>
    <Field label="Length in meters" value={edit @draft.meters} inputmode="numeric" required/>
    <label>
      <input type="checkbox" checked={edit @draft.is_closed}/>"Closed, so that no walk uses it"
    </label>
    <footer>
      <button type="button" class="ghost danger start" on.click={remove()}>"Remove"</button>
      <button type="button" on.click={on.close()}>"Cancel"</button>
      <button class="primary">"Save"</button>
    </footer>
  </form>
}
