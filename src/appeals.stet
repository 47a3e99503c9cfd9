// What the committee reads before it rules.
import codec
import json { Json }
import sha256
import server/backend { User }
import ../share/hazards { Hazard }
import ../share/measures { Walkers }
import ../share/outcomes { Outcome }
import ../share/stakes { Stake }
import ./access
import ./access { registered }
import ./account
import ./notices
import ./previews
import ./previews { after_ruling, foretells }
import ./results
import ./results { PupilResult }
import ./rides
import ./rides { is_due }
import ./road_map
import ./road_map { MapStretch }
import ./rows { Challenge, Stretch }
import ./state { State }
import ./stretches

// ## The queue

// Any parent can challenge every stretch, so the queue leaves what they wrote to the case.
pub data Appeal {
  stretch: MapStretch,
  challenges: Int,
  oldest: Excerpt,
  walked_by: Int,  // the pupils who have no ride, and whose route uses the stretch
}

pub data Excerpt { hazard: Hazard, opening: Text, made_at: Moment }

fn excerpt(whole: Submission) -> Excerpt {
  var opening = Text(whole.reason.first_chars(200))
  if opening != whole.reason { opening.add("…") }
  Excerpt { hazard: whole.hazard, opening, made_at: whole.made_at }
}

// The stretches that have a challenge waiting, starting with the one that has waited longest.
export query waiting(user: User, db: State) -> List<Appeal> {
  on_foot = walkers_by_stretch(db, user)
  var queue = List<Appeal>()
  for saved in db.stretches.all().values() {
    challenges = submissions(db, user, saved).filter(it => it.is_waiting)
    oldest = challenges.first() else continue
    queue.push(Appeal {
      stretch: road_map.stretch(db, saved),
      challenges: challenges.size,
      oldest: excerpt(oldest),
      walked_by: on_foot.get(saved.id) else 0,
    })
  }

  queue.sorted_by(appeal => appeal.oldest.made_at)
}

fn walkers_by_stretch(db: State, user: User) -> Map<Int, Int> {
  trips = results.trips_of(db, access.all_pupils(db, user).filter(it => not db.notices.has(it.0)))
  var counts = Map<Int, Int>()
  for plan in rides.plan_all(db.stretches.all().values(), db.limits, trips) {
    for id in plan.walked { counts.get_or_insert(id, 0) += 1 }
  }

  counts
}

// ## One stretch's case

// A challenge, as the committee reads it.
pub data Submission {
  parent: Text,
  hazard: Hazard,
  reason: Text,
  made_at: Moment,
  is_waiting: Bool,
}

// A pupil whose result depends on whether they may walk the stretch.
pub data Dependent { pupil: PupilResult, stake: Stake }

// A ruling has to bring back `fingerprint`, which changes if the evidence does.
pub data Case {
  stretch: MapStretch,
  challenges: List<Submission>,
  dependents: List<Dependent>,
  fingerprint: Text,
  refusal: Text?,  // why this reader may not rule
}

// Whether the list has everyone whose result any ruling on the stretch could change, each with
// their result today and the one that each ruling would give them.
pub spec fn is_whole_story(db: State, stretch_id: Int, listed: [Dependent]) -> Bool {
  (every it in listed { is_foretold(db, stretch_id, it) }) and every id: Text {
    listed.any(it => it.pupil.id == id) or is_unaffected(db, stretch_id, id)
  }
}

pub spec fn is_foretold(db: State, stretch_id: Int, listed: Dependent) -> Bool {
  results.is_right(db, listed.pupil)
    and results.trip_by_id(db, listed.pupil.id) is some(trip)
    and foretells(listed.stake, db.roads(), db.limits, stretch_id, trip)
}

pub spec fn is_unaffected(db: State, stretch_id: Int, id: Str) -> Bool {
  trip = results.trip_by_id(db, id) else return true
  any today: Outcome {
    is_due(db.roads(), db.limits, trip, today) and every walkers: Walkers {
      is_due(after_ruling(db.roads(), stretch_id, walkers), db.limits, trip, today)
    }
  }
}

export query case_for(user: User, db: State, stretch_id: Int) -> Case {
  claim succeeds == (access.is_staff(user) and db.stretches.row(stretch_id) is not none)
  claim if succeeds and db.is_valid() { is_whole_story(db, stretch_id, result.dependents) }

  // The fingerprint is a hash of what's sent with it, and leaves out no pupil's stake.
  claim if succeeds {
    result.fingerprint == digest(Evidence {
      stretch: result.stretch.id,
      rulings_made: result.stretch.rulings_made,
      challenges: result.challenges,
      stakes: result.dependents.map(it => (it.pupil.id, it.stake)),
    })
  }

  access.permit(user, :review)
  saved = stretches.find(db, stretch_id)
  (challenges, dependents) = (submissions(db, user, saved), dependents_on(db, user, saved))
  fingerprint = fingerprint_of(saved, challenges, dependents)
  refusal = access.ruling_refusal(db, user, stretch_id).map(it => Text(it))
  Case { stretch: road_map.stretch(db, saved), challenges, dependents, fingerprint, refusal }
}

// Gives the oldest first, including those that its inherited rulings answered.
fn submissions(db: State, user: User, stretch: Stretch) -> List<Submission> {
  var found = List<Submission>()
  for round in 0..=stretch.rulings_made {
    (challenged, _) = stretch.ruling_key(round + 1)
    for key in db.challenges.all().under((challenged, round)).keys() {
      Challenge { hazard, reason, made_at } = access.challenge(db, user, key)
      parent = account.name_of(db, key.2)
      found.push(Submission {
        parent,
        hazard,
        reason,
        made_at,
        is_waiting: round == stretch.rulings_made,
      })
    }
  }

  found.sorted_by(it => it.made_at)
}

fn dependents_on(db: State, user: User, stretch: Stretch) -> List<Dependent> {
  claim succeeds == access.is_staff(user)
  claim if succeeds and db.is_valid() and db.stretches.row(stretch.id) == stretch {
    is_whole_story(db, stretch.id, result)
  }

  pupils = access.all_pupils(db, user)
  trips = results.trips_of(db, pupils)
  spec is_saved = db.is_valid() and db.stretches.row(stretch.id) == stretch
  prove if is_saved {
    after_ruling(db.roads(), stretch.id, stretch.walkers) == db.roads()
  }

  var found = List<Dependent>()
  for at, stake in previews.stakes_in(db.stretches.all().values(), db.limits, stretch.id, trips) {
    invariant if is_saved {
      every it in found { is_foretold(db, stretch.id, it) }
    }

    invariant if is_saved {
      every (id, _) in pupils[..at] {
        found.any(it => it.pupil.id == id) or is_unaffected(db, stretch.id, id)
      }
    }

    (id, pupil) = pupils[at]
    today = stake.under(stretch.walkers)
    prove results.trip_by_id(db, id) == trips[at]
    prove if is_saved { is_due(db.roads(), db.limits, trips[at], today) }
    if stake.if_allowed == stake.if_barred { continue }
    found.push(Dependent {
      pupil: results.describe(db, id, pupil, today, notices.shown_for(db, id)),
      stake,
    })
  }

  found
}

// What a ruling rests on. Whatever can change harmlessly is left out, such as a corner's name.
data Evidence {
  stretch: Int,
  rulings_made: Int,
  challenges: List<Submission>,
  stakes: List<(Text, Stake)>,
}

Evidence is Json

fn fingerprint_of(stretch: Stretch, challenges: [Submission], dependents: [Dependent]) -> Text {
  digest(Evidence {
    stretch: stretch.id,
    rulings_made: stretch.rulings_made,
    challenges,
    stakes: dependents.map(it => (it.pupil.id, it.stake)),
  })
}

fn digest(evidence: Evidence) -> Text { codec.hex(sha256.sha256(json.encode(evidence))) }
