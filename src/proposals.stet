// The office's changes that could give a ride or take one away. The same code applies one whether
// it's being tried, to show who it would affect, or saved by office_changes.stet.
import server/backend { Now, ServerZone, User }
import ../share/limits { Limits }
import ./access
import ./notices { day_of }
import ./office_changes { Preview }
import ./paste_matching { match_rows }
import ./pasting
import ./pupils { PupilDetails }
import ./school_year
import ./schools { SchoolDetails }
import ./state { State }
import ./stretches { NewStretch, StretchDetails }

pub type Proposal =
  | add_stretch(NewStretch)
  | edit_stretch(Int, StretchDetails)
  | remove_stretch(Int)
  | set_limits(Limits)
  | edit_school(Int, SchoolDetails)
  | edit_pupil(Text, PupilDetails)
  | paste(Text)
  | start_year

// Only edits the records, as do the functions that it calls. None looks, gives notice or mails.
pub fn apply(edit db: State, user: User, proposal: Proposal) {
  match proposal {
    :add_stretch(added) => stretches.insert(edit db, added)
    :edit_stretch(id, details) => stretches.put(edit db, id, details)
    :remove_stretch(id) => stretches.delete(edit db, id)
    :set_limits(limits) => db.limits = limits
    :edit_school(id, details) => schools.put(edit db, id, details)
    :edit_pupil(id, details) => pupils.put(edit db, id, details)
    :paste(pasted) => _ = pasting.update_listed(edit db, match_rows(db, user, pasted))
    :start_year => school_year.age_everyone(edit db, user)
  }
}

// allow(mass-assignment): Nothing here is saved.
export query preview(
  user: User,
  db: State,
  now: Now,
  zone: ServerZone,
  proposal: Proposal,
) -> Preview {
  claim if succeeds {
    result.fingerprint == office_changes.fingerprint_of(result.effects)
  }

  access.permit(user, :keep_records)
  var after = copy db

  // allow(lost-edit): This is a dry run.
  apply(edit after, user, proposal)
  office_changes.compare(db, after, user, day_of(now, zone)).preview
}
