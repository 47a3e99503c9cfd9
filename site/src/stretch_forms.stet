// The office's forms for a stretch.
import calls { Edit }
import editing { Draft }
import form_state
import router
import widgets/dialog
import widgets/toasts
import ../../share/distances
import ../../src/proposals { Proposal }
import ../../src/road_map { MapCorner, MapStretch }
import ../../src/splitting
import ../../src/stretches { NewStretch, StretchDetails }
import ./corner_picker { CornerPicker }
import ./looking_first { Form, submit, submit_for_button }
import ./parts { Field }
import ./wording

// This stays open after a save, since roads are listed many at a time.
pub view NewStretchDialog(corners: List<MapCorner>, on.close) {
  fn add(added: NewStretch, shown: Text?) -> Bool {
    await submit(:add_stretch(added), () => {
      _ = await Server.stretches.add(added.road, added.from, added.to, added.meters, shown)
    })
  }

  <dialog.Dialog aria-label="Add a stretch" on.close={on.close()}>
    // allow(unchecked-edit): This only adds, and its fields start blank.
    <form
      id={Form.new_stretch.id}
      on.submit={
        if not await add(form) { return }
        form.reset()
        toasts.show("The stretch is on the map.", kind: :success)
        Window.focus("new-road")
      }
    >
      <h2>"Add a stretch"</h2>
      <Field id="new-road" label="Road" name="road" required autofocus/>
      <CornerPicker label="From" name="from" corners={corners}/>
      <CornerPicker label="To" name="to" corners={corners}/>
      <Field label="Length in meters" name="meters" inputmode="numeric" required/>
      <footer>
        <button type="button" on.click={on.close()}>"Done"</button>
        <button class="primary">"Add"</button>
      </footer>
    </form>
  </dialog.Dialog>
}

pub view SplitStretchDialog(stretch: MapStretch, on.close) {
  live details = Server.stretches.details(stretch.id)

  if @details is some(saved) {
    <dialog.Dialog aria-label="Split this stretch" on.close={on.close()}>
      <SplitForm stretch={stretch} saved={saved} on.close={on.close()}/>
    </dialog.Dialog>
  }
}

view SplitForm(stretch: MapStretch, saved: StretchDetails, on.close) {
  live decision = calls.deciding_on(saved)

  <form
    key={stretch.id}
    on.submit={
      (first, _) = await Server.splitting.split(stretch.id, @decision.seen, form)
      toasts.show("The stretch is split in two.", kind: :success)
      router.replace("/roads/{first}")
    }
  >
    <hgroup>
      <h2>"Split {saved.road}"</h2>
      <p>"{wording.ends(stretch)} · {distances.meters(saved.meters)}"</p>
    </hgroup>
    <Field label="New corner's name" name="name" required autofocus/>
    <Field label="Distance in meters" name="distance" inputmode="numeric" required/>
    <label>
      "Measured from"
      <select name="end">
        for end in [stretch.from, stretch.to] { <option value="{end.id}">{end.name}</option> }
      </select>
    </label>
    <p class="muted">"Both parts keep any ruling, and nobody's ride or length of walk changes."</p>
    <footer>
      <button type="button" on.click={on.close()}>"Cancel"</button>
      <button class="primary">"Split it"</button>
    </footer>
  </form>
}

pub view EditStretchDialog(id: Int, on.close) {
  live details = Server.stretches.details(id)

  if @details is some(saved) {
    <dialog.Dialog aria-label="Edit this stretch" on.close={on.close()}>
      <StretchEditor id={id} saved={saved} on.close={on.close()}/>
    </dialog.Dialog>
  }
}

view StretchEditor(id: Int, saved: StretchDetails, on.close) {
  var draft = Draft.of(saved)
  live decision = calls.deciding_on(saved)

  fn save(change: Edit<StretchDetails>, shown: Text?) {
    proposal = Proposal.edit_stretch(id, form_state.typed(change))
    if await submit(proposal, () => await Server.stretches.update(id, change, shown)) { on.close() }
  }

  action remove() {
    skip if running

    detail = "Every walk that uses it will be worked out again."
    if await dialog.confirm(
      "Remove {saved.road}?",
      detail: detail,
      accept: "Remove it",
      is_destructive: true,
    ) {
      seen = @decision.seen
      is_removed = await submit_for_button(:remove_stretch(id), shown => {
        await Server.stretches.remove(id, seen, shown)
      })

      if is_removed { router.push("/roads") }
    }
  }

  <form id={Form.stretch.id} edits={edit @draft} key={id} on.submit={await save(form)}>
    <h2>"Edit this stretch"</h2>
    <Field label="Road" value={edit @draft.road} required/>
    <Field label="Length in meters" value={edit @draft.meters} inputmode="numeric" required/>
    <label>
      <input type="checkbox" checked={edit @draft.is_closed}/>"Closed, so that no walk uses it"
    </label>
    <footer>
      <button type="button" class="ghost danger start" on.click={remove()}>"Remove"</button>
      <button type="button" on.click={on.close()}>"Cancel"</button>
      <button class="primary">"Save"</button>
    </footer>
  </form>
}
