// How the office keeps the register of pupils.
import calls { Edit, Seen }
import email { Email }
import server/backend { ServerZone, Tx, User }
import server/private_rows { Private }
import ../share/measures { Age, Name }
import ./access
import ./corners
import ./notices { day_of }
import ./office_changes { has_new_address, was_shown }
import ./spelling
import ./road_map
import ./rows { Pupil }
import ./schools
import ./state { State }

// `home` and `school` are names. Whoever signs in with one of the addresses sees this pupil.
pub data PupilDetails {
  name: Name,
  age: Age,
  home: Text?,
  school: Text,
  parent: Email?,
  other_parent: Email?,
}

export query details(user: User, db: State, id: Text) -> PupilDetails {
  access.permit(user, :keep_records)
  details_of(db, access.pupil(db, user, id))
}

export mutation add(user: User, edit db: State, edit tx: Tx, pupil: PupilDetails) -> Text {
  access.permit(user, :keep_records)
  id = tx.new_id()
  db.pupils.insert(id, Private(id, Places(db).pupil_from(pupil)))
  id
}

export mutation update(
  user: User,
  edit db: State,
  edit tx: Tx,
  zone: ServerZone,
  id: Text,
  change: Edit<PupilDetails>,
  shown: Text? = none,
) -> PupilDetails {
  claim if succeeds { was_shown(old db, db, day_of(tx.now, zone), shown) }
  claim if succeeds {
    office_changes.keeps_roads_and_buses(old db, db, user, tx.now, day_of(tx.now, zone))
  }

  // The harm: the bus stops for a family whose only letter went to an address that was wrong.
  claim if succeeds
      and (old db).notices.has(id)
      and db.notices.has(id)
      and has_new_address(old db, db, id) {
    notices.is_fresh(old db, db, id, tx.now, day_of(tx.now, zone))
  }

  access.permit(user, :keep_records)
  edited = change.over(details_of(db, access.pupil(db, user, id)))
  office_changes.make(edit db, edit tx, user, zone, :edit_pupil(id, edited), shown)
  details_of(db, access.pupil(db, user, id))
}

pub fn put(edit db: State, id: Str, details: PupilDetails) {
  pupil = Places(db).pupil_from(details)
  db.pupils.put(id, Private(id, pupil))
}

export mutation remove(user: User, edit db: State, id: Text, seen: Seen<PupilDetails>) {
  access.permit(user, :keep_records)
  seen.check_unchanged(details_of(db, access.pupil(db, user, id)))
  db.pupils.remove(id)
  db.notices.remove(id)
}

fn details_of(db: State, pupil: Pupil) -> PupilDetails {
  parents = pupil.parents.filter_map(address => Email.read(address))
  PupilDetails {
    name: pupil.name,
    age: pupil.age,
    home: road_map.corner(db, pupil.home).name,
    school: road_map.school(db, pupil.school).name,
    parent: parents.get(0),
    other_parent: parents.get(1),
  }
}

// The ids of the corners and the schools, by name.
pub type Places { corners: Map<Text, Int>, schools: Map<Text, Int> }

pub fn Places.new(db: State) -> Places {
  Places { corners: corners.ids_by_name(db), schools: schools.ids_by_name(db) }
}

pub fn Places.pupil_from(self, details: PupilDetails) -> Pupil {
  PupilDetails { name, age, home, school, parent, other_parent } = details
  var parents = List<Text>()
  for given in [parent, other_parent] {
    address = spelling.address("{given else continue}")
    if not parents.has(address) { parents.push(address) }
  }

  Pupil {
    name,
    age,
    home: @corners.get(spelling.key(home else ""))
      else fail calls.invalid("That home corner isn't on the map.", field: "home"),
    school: @schools.get(spelling.key(school))
      else fail calls.invalid("That isn't one of the district's schools.", field: "school"),
    parents,
  }
}
