// One pupil's walk, step by step, and the reason that it isn't shorter.
import server/backend { User }
import ./access
import ./notices
import ./results
import ./results { PupilResult }
import ./rides
import ./rides { Trip, can_walk }
import ./road_map
import ./road_map { MapStretch, shows }
import ./rows { Stretch }
import ./state { State }
import ./walks
import ./walks { Search, is_safe_walk, length }

// Each stretch has its corners in the order that they're walked. `avoided` has the stretches on the
// most direct way that this pupil may not walk.
pub data Directions { result: PupilResult, steps: List<MapStretch>, avoided: List<MapStretch> }

export query for_pupil(user: User, db: State, id: Text) -> Directions {
  claim succeeds == access.may_see(db, user, id)
  claim if succeeds {
    result.result.id == id and results.is_right(db, result.result)
  }

  // The steps lead from home to school, and add up to the length that the result gives.
  claim if succeeds {
    if result.result.outcome.meters() is some(meters) {
      leads(result.steps, result.result.home.id, result.result.school.corner.id)
        and result.steps.sum(step => step.meters) == meters
    } else {
      result.steps.is_empty()
    }
  }

  // The harm: a parent is told to send their child down a road that's closed, or unsafe for them.
  claim if succeeds {
    every step in result.steps {
      any saved in db.roads() {
        shows(step, saved) and not saved.is_closed and saved.walkers.include(result.result.age)
      }
    }
  }

  claim if succeeds {
    every step in result.avoided {
      step.is_closed or not step.walkers.include(result.result.age)
    }
  }

  pupil = access.pupil(db, user, id)
  (map, trip) = (db.stretches.all().values(), results.trip_of(db, pupil))
  plan = rides.plan(Search(map, trip.age, trip.school), db.limits, trip.home)
  Directions {
    result: results.describe(db, id, pupil, plan.outcome, notices.shown_for(db, id)),
    steps: in_walking_order(db, trip, plan.steps),
    avoided: avoided(db, map, trip, plan.outcome.meters()),
  }
}

// Whether each step starts where the one before it ended.
spec fn leads(steps: [MapStretch], start: Int, end: Int) -> Bool {
  if steps.is_empty() { return start == end }
  steps[0].from.id == start
    and steps[steps.size - 1].to.id == end
    and every i in 1..steps.size { steps[i].from.id == steps[i - 1].to.id }
}

fn in_walking_order(db: State, trip: Trip, steps: [Stretch]) -> List<MapStretch> {
  spec is_walk = can_walk(db.roads(), trip, steps)
  claim result.size == steps.size and result.sum(step => step.meters) == length(steps)
  claim if is_walk { leads(result, trip.home, trip.school) }
  claim if is_walk {
    every i in 0..steps.size { shows(result[i], steps[i]) }
  }

  var corner = trip.home, ordered = List<MapStretch>()
  for at, step in steps {
    invariant if is_walk {
      is_safe_walk(db.roads(), trip.age, corner, trip.school, steps[at..])
    }

    invariant leads(ordered, trip.home, corner)
    invariant if is_walk {
      every i in 0..at { shows(ordered[i], steps[i]) }
    }

    next = step.other_end(corner)
    ordered.push(road_map.stretch(db, Stretch { ..copy step, from: corner, to: next }))
    corner = next
  }

  ordered
}

fn avoided(db: State, map: [Stretch], trip: Trip, safe_meters: Int?) -> List<MapStretch> {
  all_open = map.map(stretch => Stretch { ..stretch, is_closed: false, walkers: :any_age })
  direct = Search(all_open, trip.age, trip.school).walk_from(trip.home) else return []
  if safe_meters == direct.sum(step => Int(step.meters)) { return [] }
  as_saved = direct.filter_map(step => db.stretches.get(step.id))
  unsafe = as_saved.filter(step => not walks.is_safe(step, trip.age))
  unsafe.map(step => road_map.stretch(db, step))
}
