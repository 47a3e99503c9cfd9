// Proves that what a parent is sent doesn't depend on another family's child, notice or challenge.
// Nothing calls this code. Each `pub` function makes one call twice, with a secret changed in
// between.
import calls { CallError, Seen }
import error
import server/backend { Tx, User }
import server/private_rows { Private }
import ../share/hazards { Hazard }
import ../share/limits { Limits }
import ../share/measures { Reason }
import ./access { may_see }
import ./account
import ./account { Me }
import ./challenges
import ./directions
import ./results
import ./road_map
import ./road_map { MapStretch, RoadMap }
import ./rows { Challenge, ChallengeKey, Notice, Pupil }
import ./rulings
import ./rulings { PublicRuling }
import ./schools
import ./schools { ListedSchool }
import ./state { State }

// A refusal could give a secret away too, so it's compared like any reply.
type Answer<T> = replied(T) | refused(CallError) | failed(error.Error)

fn answer<T>(query: fn() -> T fails CallError | error.Error) -> Answer<T> {
  :replied(query() catch failure {
    return match failure {
      CallError(refusal) => :refused(refusal)
      error.Error(problem) => :failed(problem)
    }
  })
}

// A row is added, replaced or, if it's none, removed.
pub type Secret =
  | pupil(Text, Private<Pupil>?)
  | notice(Text, Notice?)
  | challenge(ChallengeKey, Private<Challenge>?)

fn changed(db: State, secret: Secret) -> State {
  var other = copy db
  match secret {
    :pupil(id, some(stored)) => other.pupils.put(id, stored)
    :pupil(id, none) => other.pupils.remove(id)
    :notice(id, some(notice)) => other.notices.put(id, notice)
    :notice(id, none) => other.notices.remove(id)
    :challenge(key, some(stored)) => other.challenges.put(key, stored)
    :challenge(key, none) => other.challenges.remove(key)
  }

  other
}

// Whether the row is someone else's, both before the change and after it.
spec fn is_kept_from(user: User, db: State, other: State, secret: Secret) -> Bool {
  match secret {
    :pupil(id, _) | :notice(id, _) => not may_see(db, user, id) and not may_see(other, user, id)
    :challenge(key, stored) =>
      key.2 != user.id and db.challenges.row(key)?.owner != user.id and stored?.owner != user.id
  }
}

// What anyone who is signed in may read.
data Public {
  me: Me,
  map: RoadMap,
  history: List<PublicRuling>,
  in_force: List<PublicRuling>,
  schools: List<ListedSchool>,
  limits: Limits,
}

fn read_public(user: User, db: State, stretch_id: Int) -> (Answer<Public>, Answer<MapStretch>) {
  public = answer(() => Public {
    me: account.me(user, db),
    map: road_map.whole(user, db),
    history: rulings.on_stretch(user, db, stretch_id),
    in_force: rulings.in_force(user, db),
    schools: schools.list(user, db),
    limits: schools.walking_limits(user, db),
  })

  (public, answer(() => road_map.one_stretch(user, db, stretch_id)))
}

pub fn public_record_hides(
  secret: Secret,
  user: User,
  db: State,
  stretch_id: Int,
) -> ProofOnly<Bool> fails nothing {
  claim result

  (before, after) =
    (read_public(user, db, stretch_id), read_public(user, changed(db, secret), stretch_id))
  proof_only(identical(before, after))
}

pub fn directions_hide(secret: Secret, user: User, db: State, id: Text) -> ProofOnly<Bool>
    fails nothing {
  claim result

  other = changed(db, secret)
  before = answer(() => directions.for_pupil(user, db, id))
  after = answer(() => directions.for_pupil(user, other, id))
  proof_only(if is_kept_from(user, db, other, secret) { identical(before, after) })
}

// A proof can't compare two walks of a table that has changed. So this leaves out another family's
// child, and `challenges.mine` has no proof here. Those two queries claim just which rows they
// send, and access.tests looks for any other difference.
pub fn own_children_hide(secret: Secret, user: User, db: State) -> ProofOnly<Bool> fails nothing {
  claim result

  if secret is :pupil(_, _) { return proof_only(true) }
  other = changed(db, secret)
  prove if is_kept_from(user, db, other, secret) and access.own_children(db, user) returns own {
    identical(results.notices_of(db, own), results.notices_of(other, own))
  }

  before = answer(() => results.my_children(user, db))
  after = answer(() => results.my_children(user, other))
  proof_only(if is_kept_from(user, db, other, secret) { identical(before, after) })
}

fn try_to_withdraw(user: User, take db: State, stretch_id: Int, round: Int) -> Answer<()> {
  // allow(lost-edit): Only the answer is compared.
  answer(() => challenges.withdraw(user, edit db, stretch_id, round))
}

pub fn withdrawing_hides(
  secret: Secret,
  user: User,
  db: State,
  stretch_id: Int,
  round: Int,
) -> ProofOnly<Bool> fails nothing {
  claim result

  other = changed(db, secret)
  before = try_to_withdraw(user, copy db, stretch_id, round)
  after = try_to_withdraw(user, copy other, stretch_id, round)
  proof_only(if is_kept_from(user, db, other, secret) { identical(before, after) })
}

pub fn challenging_hides(
  secret: Secret,
  user: User,
  edit db: State,
  edit tx: Tx,
  stretch_id: Int,
  seen: Seen<Int>,
  hazard: Hazard,
  reason: Reason,
) -> ProofOnly<Bool> fails nothing {
  claim result

  var other = changed(db, secret)
  spec is_hidden = is_kept_from(user, db, other, secret)
  before = answer(() => challenges.make(user, edit db, edit tx, stretch_id, seen, hazard, reason))

  // allow(lost-edit): Only the answer is compared.
  after = answer(() => challenges.make(user, edit other, edit tx, stretch_id, seen, hazard, reason))
  proof_only(if is_hidden { identical(before, after) })
}
