// Who may see and do what. Queries and mutations ask these functions, and don't test the user
// themselves.

import calls
import server/backend { User }
import server/private_rows { Private }
import ./roles
import ./roles { Power }
import ./rows { Challenge, ChallengeKey, Pupil }
import ./state { State, inside }

pub fn has_power(user: User, power: Power) -> Bool { roles.with_rank(user.role).may(power) }

pub fn permit(user: User, power: Power) {
  claim succeeds == roles.with_rank(user.role).may(power)

  if not has_power(user, power) { fail calls.forbidden(refusal(power)) }
}

table refusal(power: Power) -> Str {
  :review        => "Only the committee and the transportation office can see that."
  :keep_records  => "Only the transportation office can do that."
  :rule          => "Only a committee member can rule on a stretch."
  :manage_people => "Only an admin can do that."
}

// ## What the claims mean

// The record that's saved under this id, whoever may see it.
pub spec fn registered(db: State, id: Str) -> Pupil? { inside(try db.pupils.row(id)) }

pub spec fn is_parent_of(db: State, user: User, child: Pupil) -> Bool {
  db.addresses.row(user.id) is some(address) and child.parents.has(address)
}

// These name the role and don't ask the table of powers, so a slip there would be noticed.
pub spec fn is_staff(user: User) -> Bool { roles.with_rank(user.role) is not :parent }

pub spec fn may_see(db: State, user: User, id: Str) -> Bool {
  registered(db, id) is some(child) and (is_staff(user) or is_parent_of(db, user, child))
}

pub spec fn has_address(db: State, id: Str, address: Str) -> Bool {
  registered(db, id) is some(child) and child.parents.has(address)
}

pub spec fn is_own_child(db: State, user: User, id: Str) -> Bool {
  registered(db, id) is some(child) and is_parent_of(db, user, child)
}

// ## Pupils

// This is the only way to look inside a pupil's record, as main.stet claims.
pub fn read_pupil(db: State, user: User, stored: Private<Pupil>) -> Pupil? {
  claim if result is some(found) and roles.with_rank(user.role) is :parent {
    db.addresses.row(user.id) is some(own_address) and found.parents.has(own_address)
  }

  claim if roles.with_rank(user.role) is not :parent { result is not none }
  claim if inside(stored) is some(child) and is_parent_of(db, user, child) { result is not none }
  claim if result is some(found) { inside(stored) == found }

  saved = try stored.read(private_rows.read_as(stored.owner))
  is_own = db.addresses.get(user.id) is some(address) and saved.parents.has(address)
  if is_own or has_power(user, :review) { saved } else { none }
}

// Someone else's child gets the same answer as one who doesn't exist.
pub fn pupil(db: State, user: User, id: Str) -> Pupil {
  claim succeeds == may_see(db, user, id)
  claim if succeeds { registered(db, id) == result }

  if db.pupils.get(id) is some(stored) and read_pupil(db, user, stored) is some(found) {
    return found
  }

  fail calls.not_found("That pupil isn't on the register, or isn't your child.")
}

pub fn all_pupils(db: State, user: User) -> List<(Text, Pupil)> {
  claim succeeds == is_staff(user)
  claim if succeeds {
    result.map(it => it.0) == db.pupils.entries().map(it => it.0)
  }

  claim if succeeds {
    every (id, child) in result { registered(db, id) == child }
  }

  permit(user, :review)
  db.pupils.all().keys().map(id => (id, pupil(db, user, id)))
}

pub fn own_children(db: State, user: User) -> List<(Text, Pupil)> {
  claim succeeds
  claim if succeeds {
    every (id, child) in result { is_own_child(db, user, id) and registered(db, id) == child }
  }

  claim if succeeds {
    every id: Text {
      if is_own_child(db, user, id) { result.any(it => it.0 == id) }
    }
  }

  address = db.addresses.get(user.id) else return []
  db.pupils.all_with_key(it => it.parent, address).keys().map(id => (id, pupil(db, user, id)))
}

// ## Challenges

pub fn may_challenge(db: State, user: User) -> Bool {
  claim succeeds and result == (any id: Text { is_own_child(db, user, id) })

  not own_children(db, user).is_empty()
}

// This is the only way to look inside a challenge.
pub fn challenge(db: State, user: User, key: ChallengeKey) -> Challenge {
  claim succeeds
    == (db.challenges.row(key) is some(saved) and (is_staff(user) or saved.owner == user.id))
  claim if succeeds {
    db.challenges.row(key) is some(saved) and inside(saved) == result
  }

  stored = db.challenges.get(key) else fail calls.not_found()
  reader = private_rows.read_as(if has_power(user, :review) { stored.owner } else { user.id })
  stored.read(reader) else fail calls.not_found()
}

// ## Rulings

// Returns why this user may not rule on the stretch, or none if they may.
pub fn ruling_refusal(db: State, user: User, stretch_id: Int) -> Str? {
  if not has_power(user, :rule) { return refusal(:rule) }
  round = try db.stretches.get(stretch_id)?.rulings_made
  if db.challenges.has((stretch_id, round, user.id)) {
    return "You challenged this stretch, so another member has to rule on it."
  }

  none
}
