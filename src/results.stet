// Each pupil's result, for those who may see it.
import server/backend { User }
import ../share/outcomes { Outcome }
import ./access
import ./rides { Planner, Trip }
import ./road_map
import ./road_map { MapCorner, MapSchool }
import ./rows { Pupil }
import ./state { State }

pub data PupilResult {
  key id: Text,
  name: Text,
  age: Int,
  home: MapCorner,
  school: MapSchool,
  limit: Int,
  outcome: Outcome,
}

export query everyone(user: User, db: State) -> List<PupilResult> {
  of_each(db, access.all_pupils(db, user))
}

export query my_children(user: User, db: State) -> List<PupilResult> {
  of_each(db, access.own_children(db, user))
}

pub fn of_each(db: State, pupils: [(Text, Pupil)]) -> List<PupilResult> {
  map = db.stretches.all().values()
  var planner = Planner(map, db.limits), found = List<PupilResult>()
  for (id, pupil) in pupils {
    found.push(describe(db, id, pupil, planner.plan(trip_of(db, pupil)).outcome))
  }

  found
}

pub fn trip_of(db: State, pupil: Pupil) -> Trip {
  school = db.schools.get(pupil.school) else panic("a school that has pupils is on the map")
  Trip { age: pupil.age, home: pupil.home, school: school.corner }
}

pub fn describe(db: State, id: Str, pupil: Pupil, outcome: Outcome) -> PupilResult {
  PupilResult {
    id,
    name: pupil.name,
    age: pupil.age,
    home: road_map.corner(db, pupil.home),
    school: road_map.school(db, pupil.school),
    limit: db.limits.at(pupil.age),
    outcome,
  }
}
