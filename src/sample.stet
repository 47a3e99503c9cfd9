// A made-up district, for trying the desk out.
import calls
import server/backend { Tx, User }
import server/private_rows { Private }
import ../share/measures { Across, Down, Meters, Name }
import ./access
import ./rows { Corner, Pupil, School, Stretch }
import ./state { State }

table Place | title: Name      | x: Across | y: Down {
  farm      | "Heron Farm"     | 70        | 110
  ridge     | "Ridge Top"      | 270       | 80
  quarry    | "Quarry Gate"    | 500       | 70
  mill      | "North Mill"     | 740       | 90
  orchard   | "Orchard End"    | 920       | 170
  chapel    | "Chapel Cross"   | 210       | 270
  market    | "Market Square"  | 450       | 260
  station   | "Station"        | 690       | 290
  ferry     | "Ferry Steps"    | 910       | 380
  willow    | "Willow Green"   | 80        | 430
  library   | "Library"        | 320       | 450
  bridge    | "Old Bridge"     | 560       | 440
  tannery   | "Tannery"        | 750       | 490
  meadow    | "Meadow Close"   | 160       | 620
  park      | "Elm Park"       | 420       | 620
  lock      | "Lock House"     | 660       | 640
  marsh     | "Marsh Cottages" | 900       | 610
}

const roads: List<(Name, Place, Place, Meters)> = [
  ("Heron Lane", :farm, :chapel, 680),
  ("Ridge Road", :ridge, :quarry, 700),
  ("Chapel Hill", :ridge, :chapel, 610),
  ("Quarry Road", :quarry, :market, 590),
  ("Ridge Road", :quarry, :mill, 730),
  ("Mill Lane", :mill, :station, 620),
  ("Orchard Way", :mill, :orchard, 600),
  ("Ferry Road", :orchard, :ferry, 640),
  ("High Street", :chapel, :market, 720),
  ("High Street", :market, :station, 730),
  ("Ferry Road", :station, :ferry, 710),
  ("Willow Walk", :chapel, :willow, 620),
  ("School Lane", :market, :library, 690),
  ("Green Street", :willow, :library, 720),
  ("County Highway", :library, :bridge, 720),
  ("County Highway", :bridge, :tannery, 590),
  ("Station Road", :station, :bridge, 600),
  ("Tanners Row", :tannery, :ferry, 580),
  ("Meadow Way", :willow, :meadow, 620),
  ("Park Avenue", :meadow, :park, 780),
  ("Elm Street", :library, :park, 590),
  ("Towpath", :park, :lock, 730),
  ("Lock Lane", :lock, :tannery, 520),
  ("Marsh Causeway", :tannery, :marsh, 570),
]

const families: List<(Str, Place)> = [
  ("Okafor", :tannery), ("Lindqvist", :bridge), ("Haddad", :farm), ("Moreau", :tannery),
  ("Tanaka", :quarry), ("Novak", :marsh), ("Silva", :lock), ("Brennan", :meadow),
  ("Kapoor", :bridge), ("Weiss", :orchard), ("Adeyemi", :ridge), ("Costa", :station),
]

const first_names: List<Str> = ["Maya", "Theo", "Amara", "Jonas", "Priya", "Luca", "Noor"]

export mutation load(user: User, edit db: State, edit tx: Tx) {
  access.permit(user, :keep_records)
  if db.corners.size() > 0 {
    fail calls.invalid("The sample can only be loaded onto an empty map.")
  }

  corner_ids = add_roads(edit db)
  primary = add_school(edit db, "Millbrook Primary", corner_ids[Int(Place.library)])
  middle = add_school(edit db, "Ashdown Middle", corner_ids[Int(Place.station)])
  for number, (surname, home) in families {
    // The first family is the loader's own, so that they can see what a parent does.
    var parents = List<Text>()
    if number == 0 and db.addresses.get(user.id) is some(address) { parents.push(address) }
    for child in 0..3 {
      age = 5 + child * 3 + number % 4
      name = "{first_names[(number * 3 + child) % first_names.size]} {surname}"
      school = if age < 11 { primary } else { middle }
      id = tx.new_id()
      db.pupils.insert(id, Private(id, Pupil {
        name,
        age,
        home: corner_ids[Int(home)],
        school,
        parents,
      }))
    }
  }
}

// Returns the id of each Place's corner.
fn add_roads(edit db: State) -> List<Int> {
  var corner_ids = List<Int>()
  for place in Place.all {
    id = db.new_number()
    db.corners.insert(id, Corner { name: place.title, x: place.x, y: place.y })
    corner_ids.push(id)
  }

  for (road, from, to, meters) in roads {
    // The sample only adds stretches, and none has a ruling. The store's rules rest on that.
    invariant every it: Int {
      db.stretches.row(it) == (old db).stretches.row(it)
        or ((old db).stretches.row(it) is none
          and db.stretches.row(it) is some(added)
          and added.walkers is :any_age
          and added.rulings_made == 0
          and added.inherited.is_empty())
    }

    id = db.new_number()
    db.stretches.insert(id, Stretch {
      id,
      road,
      from: corner_ids[Int(from)],
      to: corner_ids[Int(to)],
      meters,
    })
  }

  corner_ids
}

fn add_school(edit db: State, name: Name, corner: Int) -> Int {
  id = db.new_number()
  db.schools.insert(id, School { name, corner })
  id
}
