// The office's forms for a stretch.
import calls { Edit, Seen }
import editing { Draft }
import form_state
import router
import widgets/dialog
import widgets/toasts
import ../../share/distances
import ../../src/proposals { Proposal }
import ../../src/road_map { MapCorner, MapStretch }
import ../../src/splitting
import ../../src/stretches { NewStretch, StretchDetails }
import ./corner_picker { CornerPicker }
import ./looking_first
import ./parts { Field }
import ./wording

fn add_stretch(added: NewStretch, shown: Text?) -> Bool {
  await looking_first.submit("new-stretch-form", :add_stretch(added), () => {
    _ = await Server.stretches.add(added.road, added.from, added.to, added.meters, shown)
  })
}

fn save_stretch(id: Int, change: Edit<StretchDetails>, shown: Text?) -> Bool {
  proposal = Proposal.edit_stretch(id, form_state.typed(change))
  await looking_first.submit(
    "stretch-form",
    proposal,
    () => await Server.stretches.update(id, change, shown),
  )
}

fn remove_stretch(id: Int, seen: Seen<StretchDetails>) -> Bool {
  await looking_first.save(
    :remove_stretch(id),
    shown => await Server.stretches.remove(id, seen, shown),
  )
}

// This stays open after a save, since roads are listed many at a time.
pub view NewStretchDialog(corners: List<MapCorner>, on.close) {
  <dialog.Dialog aria-label="Add a stretch" on.close={on.close()}>
    // allow(unchecked-edit): This only adds, and its fields start blank.
    <form
      id="new-stretch-form"
      on.submit={
        if not await add_stretch(form) { return }
        form.reset()
        toasts.show("The stretch is on the map.", kind: :success)
        Window.focus("new-road")
      }
    >
      <h2>"Add a stretch"</h2>
      <Field id="new-road" label="Road" name="road" required autofocus/>
      <CornerPicker label="From" name="from" corners={corners}/>
      <CornerPicker label="To" name="to" corners={corners}/>
      <Field label="Length in meters" name="meters" inputmode="numeric" required/>
      <footer>
        <button type="button" on.click={on.close()}>"Done"</button>
        <button class="primary">"Add"</button>
      </footer>
    </form>
  </dialog.Dialog>
}

pub view SplitStretchDialog(stretch: MapStretch, on.close) {
  live details = Server.stretches.details(stretch.id)

  if @details is some(saved) {
    <dialog.Dialog aria-label="Split this stretch" on.close={on.close()}>
      <SplitForm stretch={stretch} saved={saved} on.close={on.close()}/>
    </dialog.Dialog>
  }
}

view SplitForm(stretch: MapStretch, saved: StretchDetails, on.close) {
  live decision = calls.deciding_on(saved)

  <form
    key={stretch.id}
    on.submit={
      (first, _) = await Server.splitting.split(stretch.id, @decision.seen, form)
      toasts.show("The stretch is split in two.", kind: :success)
      router.replace("/roads/{first}")
    }
  >
    <hgroup>
      <h2>"Split {saved.road}"</h2>
      <p>"{wording.ends(stretch)} · {distances.meters(saved.meters)}"</p>
    </hgroup>
    <Field label="New corner's name" name="name" required autofocus/>
    <Field label="Distance in meters" name="distance" inputmode="numeric" required/>
    <label>
      "Measured from"
      <select name="end">
        for end in [stretch.from, stretch.to] { <option value="{end.id}">{end.name}</option> }
      </select>
    </label>
    <p class="muted">"Both parts keep any ruling, and nobody's ride or length of walk changes."</p>
    <footer>
      <button type="button" on.click={on.close()}>"Cancel"</button>
      <button class="primary">"Split it"</button>
    </footer>
  </form>
}

pub view EditStretchDialog(id: Int, on.close) {
  live details = Server.stretches.details(id)

  if @details is some(saved) {
    <dialog.Dialog aria-label="Edit this stretch" on.close={on.close()}>
      <StretchEditor id={id} saved={saved} on.close={on.close()}/>
    </dialog.Dialog>
  }
}

view StretchEditor(id: Int, saved: StretchDetails, on.close) {
  var draft = Draft.of(saved)
  live decision = calls.deciding_on(saved)

  action remove() {
    skip if running

    detail = "Every walk that uses it will be worked out again."
    if await dialog.confirm(
      "Remove {saved.road}?",
      detail: detail,
      accept: "Remove it",
      is_destructive: true,
    ) {
      if await remove_stretch(id, @decision.seen) { router.push("/roads") }
    }
  }

  <form
    id="stretch-form"
    edits={edit @draft}
    key={id}
    on.submit={if await save_stretch(id, form) { on.close() }}
  >
    <h2>"Edit this stretch"</h2>
    <Field label="Road" value={edit @draft.road} required/>
    <Field label="Length in meters" value={edit @draft.meters} inputmode="numeric" required/>
    <label>
      <input type="checkbox" checked={edit @draft.is_closed}/>"Closed, so that no walk uses it"
    </label>
    <footer>
      <button type="button" class="ghost danger start" on.click={remove()}>"Remove"</button>
      <button type="button" on.click={on.close()}>"Cancel"</button>
      <button class="primary">"Save"</button>
    </footer>
  </form>
}
