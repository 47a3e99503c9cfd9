// One pupil's walk, step by step, and the reason that it isn't shorter.
import server/backend { User }
import ./access
import ./results
import ./results { PupilResult }
import ./rides { Planner, Trip }
import ./road_map
import ./road_map { MapStretch }
import ./rows { Stretch }
import ./state { State }
import ./walks
import ./walks { Search }

// Each stretch has its corners in the order that they're walked. `avoided` has the stretches on the
// most direct way that this pupil may not walk.
pub data Directions { result: PupilResult, steps: List<MapStretch>, avoided: List<MapStretch> }

export query for_pupil(user: User, db: State, id: Text) -> Directions {
  pupil = access.pupil(db, user, id)
  (map, trip) = (db.stretches.all().values(), results.trip_of(db, pupil))
  var planner = Planner(map, db.limits)
  plan = planner.plan(trip)
  Directions {
    result: results.describe(db, id, pupil, plan.outcome),
    steps: in_walking_order(db, trip.home, plan.steps),
    avoided: avoided(db, map, trip, plan.outcome.meters()),
  }
}

fn in_walking_order(db: State, start: Int, steps: [Stretch]) -> List<MapStretch> {
  var corner = start, ordered = List<MapStretch>()
  for step in steps {
    next = step.other_end(corner)
    ordered.push(road_map.stretch(db, Stretch { ..step, from: corner, to: next }))
    corner = next
  }

  ordered
}

fn avoided(db: State, map: [Stretch], trip: Trip, safe_meters: Int?) -> List<MapStretch> {
  all_open = map.map(stretch => Stretch { ..stretch, is_closed: false, walkers: :any_age })
  direct = Search(all_open, trip.age, trip.school).walk_from(trip.home) else return []
  if safe_meters == direct.sum(step => Int(step.meters)) { return [] }
  as_saved = direct.filter_map(step => db.stretches.get(step.id))
  unsafe = as_saved.filter(step => not walks.is_safe(step, trip.age))
  unsafe.map(step => road_map.stretch(db, step))
}
