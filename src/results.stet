// Each pupil's result, for those who may see it.
import server/backend { User }
import ../share/outcomes { OnNotice, Outcome }
import ./access
import ./access { is_own_child, is_staff, registered }
import ./notices
import ./rides
import ./rides { Trip, is_due, trip_qualifies }
import ./road_map
import ./road_map { MapCorner, MapSchool }
import ./rows { Pupil }
import ./state { State }

pub data PupilResult {
  key id: Text,
  name: Text,
  age: Int,
  home: MapCorner,
  school: MapSchool,
  limit: Int,
  outcome: Outcome,
  notice: OnNotice?,
}

// Whether `shown` is true of the pupil who has its id, on the map as it's saved.
pub spec fn is_right(db: State, shown: PupilResult) -> Bool {
  registered(db, shown.id) is some(pupil)
    and describes(db, pupil, shown)
    and is_due_to(db, shown.id, shown.outcome)
    and shown.notice == notices.shown_for(db, shown.id)
}

spec fn describes(db: State, pupil: Pupil, shown: PupilResult) -> Bool {
  (shown.name, shown.age, shown.limit) == (pupil.name, pupil.age, db.limits.at(pupil.age))
    and (shown.home.id, shown.school.id) == (pupil.home, pupil.school)
    and db.schools.row(pupil.school)?.corner == shown.school.corner.id
}

pub spec fn trip_for(db: State, pupil: Pupil) -> Trip? {
  Trip { age: pupil.age, home: pupil.home, school: (try db.schools.row(pupil.school)).corner }
}

pub spec fn trip_by_id(db: State, id: Str) -> Trip? { trip_for(db, try registered(db, id)) }

// Whether the district's rules give this outcome to the pupil who has this id.
pub spec fn is_due_to(db: State, id: Str, outcome: Outcome) -> Bool {
  trip_by_id(db, id) is some(trip) and is_due(db.roads(), db.limits, trip, outcome)
}

// This is none if no pupil has the id.
pub spec fn qualifies(db: State, id: Str) -> Bool? {
  trip_qualifies(db.roads(), db.limits, try trip_by_id(db, id))
}

// `State.invariants` checks this on every change.
pub spec fn has_every_corner(db: State) -> Bool {
  (every it in db.roads() {
    db.corners.row(it.from) is not none and db.corners.row(it.to) is not none
  })
    and every pupil: Text {
      if trip_by_id(db, pupil) is some(trip) {
        db.corners.row(trip.home) is not none and db.corners.row(trip.school) is not none
      }
    }
}

export query everyone(user: User, db: State) -> List<PupilResult> {
  claim succeeds == is_staff(user)
  claim if succeeds {
    result.map(it => it.id) == db.pupils.entries().map(it => it.0)
  }

  claim if succeeds {
    every shown in result { is_right(db, shown) }
  }

  of_each(db, access.all_pupils(db, user))
}

export query my_children(user: User, db: State) -> List<PupilResult> {
  claim succeeds
    and every shown in result { is_own_child(db, user, shown.id) and is_right(db, shown) }
  claim succeeds and every id: Text {
    if is_own_child(db, user, id) { result.any(it => it.id == id) }
  }

  of_each(db, access.own_children(db, user))
}

pub fn of_each(db: State, pupils: [(Text, Pupil)]) -> List<PupilResult> {
  proved require every (id, pupil) in pupils { registered(db, id) == pupil }
  claim result.map(it => it.id) == pupils.map(it => it.0)
  claim every shown in result { is_right(db, shown) }

  describe_each(db, pupils, notices_of(db, pupils))
}

fn describe_each(db: State, pupils: [(Text, Pupil)], on_notice: [OnNotice?]) -> List<PupilResult> {
  plans = rides.plan_all(db.stretches.all().values(), db.limits, trips_of(db, pupils))
  var found = List<PupilResult>()
  for at, (id, pupil) in pupils {
    found.push(describe(db, id, pupil, plans[at].outcome, on_notice[at]))
  }

  found
}

// These are read apart from the rest, so that privacy.stet can tell whose they are.
pub fn notices_of(db: State, pupils: [(Text, Pupil)]) -> List<OnNotice?> {
  pupils.map(it => notices.shown_for(db, it.0))
}

pub fn trips_of(db: State, pupils: [(Text, Pupil)]) -> List<Trip> {
  claim result.size == pupils.size
  claim every i in 0..pupils.size { trip_for(db, pupils[i].1) == result[i] }

  pupils.map(((_, pupil)) => trip_of(db, pupil))
}

pub fn trip_of(db: State, pupil: Pupil) -> Trip {
  claim trip_for(db, pupil) == result

  school = db.schools.get(pupil.school) else panic("a school that has pupils is on the map")
  Trip { age: pupil.age, home: pupil.home, school: school.corner }
}

pub fn describe(
  db: State,
  id: Str,
  pupil: Pupil,
  outcome: Outcome,
  notice: OnNotice?,
) -> PupilResult {
  claim result.id == id and result.outcome == outcome and describes(db, pupil, result)
  claim result.notice == notice

  PupilResult {
    id,
    name: pupil.name,
    age: pupil.age,
    home: road_map.corner(db, pupil.home),
    school: road_map.school(db, pupil.school),
    limit: db.limits.at(pupil.age),
    outcome,
    notice,
  }
}
