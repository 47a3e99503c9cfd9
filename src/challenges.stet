// A parent's challenges.
import calls { Seen }
import server/backend { Tx, User }
import server/private_rows { Private }
import ../share/hazards { Hazard }
import ../share/measures { Reason }
import ./access
import ./road_map
import ./road_map { MapStretch }
import ./rows { Challenge, ChallengeKey }
import ./rulings
import ./rulings { PublicRuling }
import ./state { State, inside }
import ./stretches

// `round` is how many rulings the stretch had when it was challenged.
pub data OwnChallenge {
  stretch: MapStretch,
  parts: List<MapStretch>,  // those that stand in its place, if it has since been split
  round: Int,
  hazard: Hazard,
  reason: Text,
  made_at: Moment,
  answer: PublicRuling?,
}

pub data OwnChallenges { may_challenge: Bool, made: List<OwnChallenge> }

// Gives the newest first.
export query mine(user: User, db: State) -> OwnChallenges {
  // This holds for staff too, whom `access.challenge` would give anyone's.
  claim if succeeds {
    every it in result.made { is_own(db, user, it) }
  }

  // None is left out, so long as its stretch is on the map or was split, as the store's rules see
  // to.
  claim succeeds or any key: ChallengeKey {
    db.challenges.row(key) is not none
      and db.stretches.row(key.0) is none
      and db.splits.row(key.0) is none
  }

  claim if succeeds {
    result.made.size == db.challenges.rows_with(it => it.author, user.id).size()
  }

  var made = List<OwnChallenge>()
  for key in db.challenges.all_with_key(it => it.author, user.id).keys() {
    Challenge { hazard, reason, made_at } = access.challenge(db, user, key)
    saved = db.splits.get(key.0)?.whole else stretches.find(db, key.0)
    (stretch, parts) = (road_map.stretch(db, saved), parts_of(db, key.0))
    answer = rulings.find(db, saved, key.1 + 1)
    made.push(OwnChallenge { stretch, parts, round: key.1, hazard, reason, made_at, answer })
  }

  OwnChallenges {
    may_challenge: access.may_challenge(db, user),
    made: made.sorted_by(it => it.made_at).reversed(),
  }
}

// A stretch isn't split while a challenge waits, so every part has inherited the answer.
fn parts_of(db: State, challenged: Int) -> List<MapStretch> {
  parts = db.stretches.all_with_key(it => it.split_from, challenged).values()
  parts.map(part => road_map.stretch(db, part))
}

spec fn is_own(db: State, user: User, shown: OwnChallenge) -> Bool {
  any key: ChallengeKey {
    db.challenges.row(key) is some(saved)
      and saved.owner == user.id
      and inside(saved) is some(challenge)
      and (key.1, challenge.hazard, challenge.reason, challenge.made_at)
        == (shown.round, shown.hazard, shown.reason, shown.made_at)
  }
}

// A parent who hasn't seen the latest ruling is shown it first, since it may be all that they want.
export mutation make(
  user: User,
  edit db: State,
  edit tx: Tx,
  stretch_id: Int,
  seen_rulings: Seen<Int>,
  hazard: Hazard,
  reason: Reason,
) {
  spec slot = (stretch_id, seen_rulings.value, user.id)
  claim succeeds
    == ((any id: Text { access.is_own_child(old db, user, id) })
      and (old db).stretches.row(stretch_id) is some(road)
      and road.rulings_made == seen_rulings.value
      and road.walkers is not :nobody
      and (old db).challenges.row(slot) is none)

  claim if succeeds {
    db.challenges.row(slot) is some(saved)
      and inside(saved) == Challenge { hazard, reason, made_at: tx.now }
  }

  if not access.may_challenge(db, user) {
    fail calls.forbidden("Only the parent of a pupil on the register can challenge a stretch.")
  }

  stretch = stretches.find(db, stretch_id)
  seen_rulings.check_unchanged(
    stretch.rulings_made,
    message: "The committee has just ruled on this stretch. Read the ruling first.",
  )
  if stretch.walkers is :nobody {
    fail calls.invalid("That stretch is already ruled unsafe at every age.")
  }

  key = (stretch_id, stretch.rulings_made, user.id)
  if db.challenges.has(key) {
    fail calls.invalid("You've already challenged that stretch.")
  }

  db.challenges.insert(key, Private(user.id, Challenge { hazard, reason, made_at: tx.now }))
}

export mutation withdraw(user: User, edit db: State, stretch_id: Int, round: Int) {
  claim succeeds
    == ((old db).challenges.row((stretch_id, round, user.id)) is not none
      and db.stretches.row(stretch_id)?.rulings_made == round)

  claim if succeeds { db.challenges.row((stretch_id, round, user.id)) is none }

  key = (stretch_id, round, user.id)
  if not db.challenges.has(key) { fail calls.not_found("You have no such challenge.") }
  if db.stretches.get(stretch_id)?.rulings_made != round {
    fail calls.invalid("The committee has already ruled on that challenge.")
  }

  db.challenges.remove(key)
}
