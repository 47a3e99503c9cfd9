// The office's form for a pupil.
import calls { Edit }
import editing { Draft }
import form_state
import router
import widgets/dialog
import widgets/toasts
import ../../src/proposals { Proposal }
import ../../src/pupils { PupilDetails }
import ../../src/road_map { RoadMap }
import ./corner_picker { CornerField }
import ./looking_first { Form, submit }
import ./parts { Field }

// This adds a pupil if it isn't given one.
pub view PupilDialog(id: Text?, saved: PupilDetails?, on.close) {
  live loaded = Server.road_map.whole()

  if @loaded is some(roads) {
    <dialog.Dialog aria-label="Pupil" on.close={on.close()}>
      if roads.schools.is_empty() {
        <p>"A pupil needs a school to walk to. " <a href="/district">"Add a school first."</a></p>
      } else {
        <PupilForm id={id} saved={saved} roads={roads} on.close={on.close()}/>
      }
    </dialog.Dialog>
  }
}

view PupilForm(id: Text?, saved: PupilDetails?, roads: RoadMap, on.close) {
  var draft = Draft.of(saved)

  fn save(pupil_id: Text, change: Edit<PupilDetails>, shown: Text?) {
    proposal = Proposal.edit_pupil(pupil_id, form_state.typed(change))
    if await submit(proposal, () => await Server.pupils.update(pupil_id, change, shown)) {
      on.close()
    }
  }

  <form
    id={Form.pupil.id}
    edits={edit @draft}
    key={id}
    on.submit={
      if id is some(pupil_id) {
        await save(pupil_id, form)
      } else {
        _ = await Server.pupils.add(form)
        form.reset()
        toasts.show("The pupil is on the register.", kind: :success)
        on.close()
      }
    }
  >
    <h2>
      if id is none { "Add a pupil" } else { "Edit this pupil" }
    </h2>
    <Field label="Name" value={edit @draft.name} required autofocus autocomplete="off"/>
    <div class="pair">
      <Field label="Age" value={edit @draft.age} inputmode="numeric" required/>
      <CornerField
        label="Home corner"
        chosen={edit @draft.home}
        saved={saved?.home}
        corners={roads.corners}
      />
    </div>
    <label>
      "School"
      <select value={edit @draft.school} required>
        <option value="">"Choose a school"</option>
        for school in roads.schools { <option value={school.name}>{school.name}</option> }
      </select>
    </label>
    <Field label="Parent's email" type="email" value={edit @draft.parent} autocomplete="off"/>
    <Field
      label="Another parent's email"
      type="email"
      value={edit @draft.other_parent}
      autocomplete="off"
    />
    <p class="muted">"Whoever signs in with one of these addresses sees where this child lives."</p>
    <footer>
      if (id, saved) is (some(pupil_id), some(pupil)) {
        <RemoveButton id={pupil_id} pupil={pupil}/>
      }
      <button type="button" on.click={on.close()}>"Cancel"</button>
      <button class="primary">"Save"</button>
    </footer>
  </form>
}

view RemoveButton(id: Text, pupil: PupilDetails) {
  live decision = calls.deciding_on(pupil)

  <button
    type="button"
    class="ghost danger start"
    on.click={
      if await dialog.confirm(
        "Take {pupil.name} off the register?",
        accept: "Take off",
        is_destructive: true,
      ) {
        await Server.pupils.remove(id, @decision.seen)
        router.push("/pupils")
      }
    }
  >
    "Remove"
  </button>
}
