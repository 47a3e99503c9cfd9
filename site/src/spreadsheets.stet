// Pupils that come from a spreadsheet, and the bus list that goes to one.
import csv
import widgets/dialog
import widgets/toasts
import ../../src/pasting { Tally }
import ../../src/results { PupilResult }
import ./looking_first { Form, submit }
import ./parts { gets_bus }
import ./wording

fn save_rows(pasted: Text, shown: Text?) -> Bool {
  await submit(:paste(pasted), () => {
    tally = await Server.pasting.save(pasted, shown)
    toasts.show(summary(tally), kind: :success)
  })
}

fn summary(tally: Tally) -> Text {
  Tally { added, updated, unchanged } = tally
  "{added.with_commas()} added, {updated.with_commas()} updated and {unchanged.with_commas()} unchanged."
}

pub view PasteDialog(on.close) {
  <dialog.Dialog aria-label="Paste pupils" on.close={on.close()}>
    <form
      id={Form.paste.id}
      on.submit={
        if not await save_rows(form) { return }
        form.reset()
        on.close()
      }
    >
      <h2>"Paste pupils from a spreadsheet"</h2>
      <p class="muted">
        "Give each pupil a row with their name, age, home corner and school, and then up to two parents' email addresses. "
        "Listed pupils are updated: a row with their name and home corner sets their age and school. Any other row adds a pupil."
      </p>
      <div>
        <label>
          "Rows"
          <textarea
            class="pasted"
            name="pasted"
            rows="8"
            required
            autofocus
            data-never-store=""
            placeholder="Rosa Bell, 6, Tannery, Millbrook Primary, dana@example.com"
          ></textarea>
        </label>
      </div>
      <footer>
        <button type="button" on.click={on.close()}>"Cancel"</button>
        <button class="primary">"Save them"</button>
      </footer>
    </form>
  </dialog.Dialog>
}

// The pupils who ride, in an order that suits planning the stops.
pub fn bus_list(pupils: [PupilResult]) -> Text {
  var sheet = csv.Writer.for_people(',', [:words, :words, :words])
  sheet.write_row(["School", "Home corner", "Pupil", "Age", "Reason", "Last day"])
  riders = pupils.filter(gets_bus)
  for it in riders.sorted_by(it => (it.school.name[..], it.home.name[..], it.name[..])) {
    sheet.write_row([
      it.school.name,
      it.home.name,
      it.name,
      "{it.age}",
      wording.result(it),
      if it.notice?.last_day is some(day) { "{day}" } else { "" },
    ])
  }

  "\u{feff}{sheet.take_text()}"  // Excel needs that mark to read accents.
}
