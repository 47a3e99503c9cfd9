// Making a ruling, and the public record of them.
import calls { Seen }
import server/backend { ServerZone, Tx, User }
import ../share/measures { Age, Reason, Walkers }
import ../share/outcomes { Outcome }
import ./access
import ./account
import ./appeals
import ./appeals { Dependent }
import ./letters
import ./notices { day_of }
import ./previews { after_ruling }
import ./results
import ./results { is_due_to }
import ./rides
import ./rides { Trip, is_due }
import ./road_map
import ./road_map { MapStretch }
import ./roles
import ./rows { Ruling, Stretch }
import ./shifts
import ./state { State }
import ./stretches
import ./walks { are_alike }

// `seen` is the fingerprint of the case that the member read, so nobody rules without having been
// shown who would gain or lose a ride.
export mutation make(
  user: User,
  edit db: State,
  edit tx: Tx,
  zone: ServerZone,
  stretch_id: Int,
  seen: Seen<Text>,
  walkers: Walkers,
  reason: Reason,
) {
  claim if appeals.case_for(user, old db, stretch_id) returns shown {
    succeeds == (seen.value == shown.fingerprint and may_rule(old db, user, stretch_id, walkers))
  }

  claim if succeeds { appeals.case_for(user, old db, stretch_id) returns _ }

  // The harm: a ruling changes a child's result in a way that the case didn't show.
  claim if succeeds
      and (old db).is_valid()
      and appeals.case_for(user, old db, stretch_id) returns shown {
    went_as_shown(old db, db, shown.dependents, walkers)
  }

  claim if succeeds {
    db.stretches.row(stretch_id) is some(stretch)
      and stretch.walkers == walkers
      and db.rulings.row((stretch_id, stretch.rulings_made))?.reason == reason
  }

  claim if succeeds {
    every id: Text {
      notices.follows_qualifying(old db, db, id, tx.now, day_of(tx.now, zone))
    }
  }

  if access.ruling_refusal(db, user, stretch_id) is some(refusal) { fail calls.forbidden(refusal) }
  saved = stretches.find(db, stretch_id)
  if saved.is_closed and walkers.is_looser_than(saved.walkers) {
    fail calls.invalid(
      "This stretch is closed. The office has to reopen it before more ages are allowed to walk it."
    )
  }

  case = appeals.case_for(user, db, stretch_id)
  seen.check_unchanged(
    case.fingerprint,
    message: "This case has changed since you read it. Check who it affects, and rule again.",
  )

  before = copy db
  ruled = Stretch { ..saved, walkers, rulings_made: saved.rulings_made + 1 }
  ruling = Ruling { walkers, reason, member: user.id, made_at: tx.now }
  db.add_ruling((stretch_id, ruled.rulings_made), ruling)
  db.stretches.put(stretch_id, ruled)
  prove if (old db).is_valid() { went_as_shown(old db, db, case.dependents, walkers) } by {
    prove every age: Age {
      are_alike(after_ruling(before.roads(), stretch_id, walkers), db.roads(), age)
    }

    the_case_comes_true(old db, db, stretch_id, case.dependents, walkers)
  }

  changed = shifts.between(before, db, user)
  notices.follow(edit db, edit tx, changed, day_of(tx.now, zone))
  letters.announce_ruling(db, edit tx, changed, ruled)
}

spec fn may_rule(db: State, user: User, stretch_id: Int, walkers: Walkers) -> Bool {
  roles.with_rank(user.role) is :committee
    and db.stretches.row(stretch_id) is some(stretch)
    and db.challenges.row((stretch_id, stretch.rulings_made, user.id)) is none
    and not (stretch.is_closed and walkers.is_looser_than(stretch.walkers))
}

// Each pupil who was listed gets the result that was shown for this ruling, and the rest keep
// theirs.
spec fn went_as_shown(before: State, after: State, listed: [Dependent], walkers: Walkers) -> Bool {
  (every it in listed { is_due_to(after, it.pupil.id, it.stake.under(walkers)) })
    and every id: Text {
      listed.any(it => it.pupil.id == id) or every outcome: Outcome {
        is_due_to(after, id, outcome) == is_due_to(before, id, outcome)
      }
    }
}

proof fn the_case_comes_true(
  before: State,
  after: State,
  stretch_id: Int,
  listed: [Dependent],
  walkers: Walkers,
) {
  spec foreseen = after_ruling(before.roads(), stretch_id, walkers)

  require appeals.is_whole_story(before, stretch_id, listed)
  require identical(after.pupils, before.pupils) and identical(after.schools, before.schools)
  require after.limits == before.limits
  require every age: Age { are_alike(foreseen, after.roads(), age) }

  claim went_as_shown(before, after, listed, walkers)

  prove every trip: Trip {
    every outcome: Outcome {
      is_due(after.roads(), after.limits, trip, outcome)
        == is_due(foreseen, before.limits, trip, outcome)
    }
  } by {
    rides.same_outcome(foreseen, after.roads(), before.limits, trip)
  }

  prove every id: Text {
    if appeals.is_unaffected(before, stretch_id, id) {
      every outcome: Outcome {
        is_due_to(after, id, outcome) == is_due_to(before, id, outcome)
      }
    }
  }
}

// A ruling as everyone may read it. It doesn't say who challenged the stretch, or who was affected.
pub data PublicRuling {
  stretch: MapStretch,
  number: Int,
  walkers: Walkers,
  reason: Text,
  member: Text,
  made_at: Moment,
}

// Gives the newest first.
export query on_stretch(_user: User, db: State, stretch_id: Int) -> List<PublicRuling> {
  saved = db.stretches.get(stretch_id) else return []
  saved.ruling_keys().reversed().filter_map(((_, number)) => find(db, saved, number))
}

// Gives each stretch's latest ruling, with the newest first.
export query in_force(_user: User, db: State) -> List<PublicRuling> {
  latest = db.stretches.all().values().filter_map(it => find(db, it, it.rulings_made))
  latest.sorted_by(ruling => ruling.made_at).reversed()
}

pub fn find(db: State, saved: Stretch, number: Int) -> PublicRuling? {
  Ruling { walkers, reason, member, made_at } = try db.rulings.get(saved.ruling_key(number))
  stretch = road_map.stretch(db, saved)
  PublicRuling { stretch, number, walkers, reason, member: account.name_of(db, member), made_at }
}
