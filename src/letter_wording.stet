// What the letters say. They name no child, since an address may be mistyped.
import ./proposals { Proposal }
import ./road_map { name_of }
import ./rows { Stretch }
import ./state { State }
import ./stretches

// ## What happened

pub fn opening_for_ruling(db: State, ruled: Stretch) -> Text {
  "The committee has ruled {name_of(db, ruled)}, {ruled.walkers.as_ruling().lower_ascii()}."
}

pub fn opening_for_change(before: State, after: State, made: Proposal) -> Text {
  done: Text = match made {
    :add_stretch(added) => "added a stretch: {name_of(after, stretches.find_added(after, added))}"
    :edit_stretch(id, now) => {
      kind = kind_of_edit(changed_stretch(before, id).is_closed, now.is_closed)
      "{kind} a stretch: {name_of(after, changed_stretch(after, id))}"
    }
    :remove_stretch(id) => "removed a stretch: {name_of(before, changed_stretch(before, id))}"
    :set_limits(_) => "changed the limits on walking"
    :edit_school(_, school) => "moved {school.name}"

    // A family's letter doesn't say that anyone else's record has changed.
    :edit_pupil(_, _) | :paste(_) => "changed a pupil's record"
    :start_year => "started a new school year"
  }

  "The transportation office has {done}."
}

fn changed_stretch(db: State, id: Int) -> Stretch {
  db.stretches.get(id) else panic("a change to a stretch that isn't on the map is refused")
}

// A new name changes nobody's ride, so it's never mailed.
table kind_of_edit(was_closed: Bool, is_closed: Bool) -> Str {
  false | true  => "closed"
  true  | false => "reopened"
  _     | _     => "changed the length of"
}
