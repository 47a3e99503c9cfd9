// Who may see and do what. Queries and mutations ask these functions, and don't test the user
// themselves.

import calls
import server/backend { User }
import ./roles
import ./roles { Power }

pub fn has_power(user: User, power: Power) -> Bool { roles.with_rank(user.role).may(power) }

pub fn permit(user: User, power: Power) {
  claim succeeds == roles.with_rank(user.role).may(power)

  if not has_power(user, power) { fail calls.forbidden(refusal(power)) }
}

table refusal(power: Power) -> Str {
  :review        => "Only the committee and the transportation office can see that."
  :keep_records  => "Only the transportation office can do that."
  :rule          => "Only a committee member can rule on a stretch."
  :manage_people => "Only an admin can do that."
}
