// Trying an office change on a copy of the district, to show who it would affect.
import server/backend { Now, ServerZone, User }
import ../share/limits { Limits }
import ./access
import ./notices { day_of }
import ./office_changes { Preview }
import ./pasting
import ./pupils { PupilDetails }
import ./school_year
import ./schools { SchoolDetails }
import ./shifts
import ./state { State }
import ./stretches { NewStretch, StretchDetails }

// Every change that could make a listed pupil start or stop qualifying.
pub type Proposal =
  | add_stretch(NewStretch)
  | edit_stretch(Int, StretchDetails)
  | remove_stretch(Int)
  | set_limits(Limits)
  | edit_school(Int, SchoolDetails)
  | edit_pupil(Text, PupilDetails)
  | paste(Text)
  | start_year

// allow(mass-assignment): Nothing here is saved.
export query preview(
  user: User,
  db: State,
  now: Now,
  zone: ServerZone,
  proposal: Proposal,
) -> Preview {
  claim if succeeds {
    result.fingerprint == office_changes.fingerprint_of(result.effects)
  }

  access.permit(user, :keep_records)
  var after = copy db

  // allow(lost-edit): This is a dry run.
  match proposal {
    :add_stretch(added) => _ = stretches.insert(edit after, added)
    :edit_stretch(id, details) => stretches.save(edit after, id, details)
    :remove_stretch(id) => stretches.delete(edit after, id)
    :set_limits(limits) => after.limits = limits
    :edit_school(id, details) => schools.save(edit after, id, details)
    :edit_pupil(id, details) => pupils.save(edit after, id, details)
    :paste(pasted) => _ = pasting.update_listed(edit after, pasting.match_rows(db, user, pasted))
    :start_year => school_year.age_everyone(edit after, user)
  }

  changed = office_changes.affected(db, after, shifts.between(db, after, user))
  office_changes.preview_of(db, changed, day_of(now, zone))
}
