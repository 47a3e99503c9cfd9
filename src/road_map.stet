// The map of the district, which everyone who is signed in may see. It says nothing about pupils.
import server/backend { User }
import ../share/measures { Walkers }
import ./rows { Stretch }
import ./state { State }
import ./stretches

pub data MapCorner { key id: Int, name: Text, x: Int, y: Int }

pub data MapStretch {
  key id: Int,
  road: Text,
  from: MapCorner,
  to: MapCorner,
  meters: Int,
  is_closed: Bool,
  walkers: Walkers,
  rulings_made: Int,
}

pub data MapSchool { key id: Int, name: Text, corner: MapCorner }
pub data RoadMap { corners: List<MapCorner>, stretches: List<MapStretch>, schools: List<MapSchool> }

export query whole(_user: User, db: State) -> RoadMap {
  RoadMap {
    corners: db.corners.all().keys().map(id => corner(db, id)),
    stretches: db.stretches.all().values().map(saved => stretch(db, saved)),
    schools: db.schools.all().keys().map(id => school(db, id)),
  }
}

export query one_stretch(_user: User, db: State, id: Int) -> MapStretch {
  stretch(db, stretches.find(db, id))
}

pub fn corner(db: State, id: Int) -> MapCorner {
  saved = db.corners.get(id) else panic("a corner that's in use is on the map")
  MapCorner { id, name: saved.name, x: saved.x, y: saved.y }
}

pub fn school(db: State, id: Int) -> MapSchool {
  saved = db.schools.get(id) else panic("a school that has pupils is on the map")
  MapSchool { id, name: saved.name, corner: corner(db, saved.corner) }
}

// Whether `shown` is this stretch, with its corners in either order.
pub spec fn shows(shown: MapStretch, saved: Stretch) -> Bool {
  (shown.id, shown.road, shown.meters) == (saved.id, saved.road, saved.meters)
    and (shown.is_closed, shown.walkers) == (saved.is_closed, saved.walkers)
    and saved.touches(shown.from.id)
    and saved.other_end(shown.from.id) == shown.to.id
}

pub fn stretch(db: State, saved: Stretch) -> MapStretch {
  claim shows(result, saved) and result.from.id == saved.from
  claim result.rulings_made == saved.rulings_made

  Stretch { id, road, from, to, meters, is_closed, walkers, rulings_made, inherited: _ } = saved
  MapStretch {
    id,
    road,
    from: corner(db, from),
    to: corner(db, to),
    meters,
    is_closed,
    walkers,
    rulings_made,
  }
}

// A road may have many stretches, so this gives the corners too.
pub fn name_of(db: State, saved: Stretch) -> Text {
  "{saved.road}, from {corner(db, saved.from).name} to {corner(db, saved.to).name}"
}
