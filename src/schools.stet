// The district's schools, and its limits on walking.
import calls { Edit, Seen }
import server/backend { ServerZone, Tx, User }
import ../share/limits { Limits }
import ../share/measures { Name }
import ./access
import ./corners
import ./notices { day_of }
import ./office_changes { was_shown }
import ./spelling
import ./road_map
import ./rows { School }
import ./state { State }

export query walking_limits(_user: User, db: State) -> Limits { db.limits }

// allow(mass-assignment): The office may set every part of the limits.
export mutation set_limits(
  user: User,
  edit db: State,
  edit tx: Tx,
  zone: ServerZone,
  change: Edit<Limits>,
  shown: Text? = none,
) -> Limits {
  claim if succeeds { was_shown(old db, db, day_of(tx.now, zone), shown) }

  access.permit(user, :keep_records)
  limits = change.over(db.limits)
  office_changes.make(edit db, edit tx, user, zone, :set_limits(limits), shown)
  db.limits
}

// `corner` is a corner's name, or none if its field was left blank.
pub data SchoolDetails { name: Name, corner: Text? }
pub data ListedSchool { key id: Int, details: SchoolDetails }

export query list(_user: User, db: State) -> List<ListedSchool> {
  db.schools.all().keys().map(id => ListedSchool { id, details: details_of(db, id) })
}

export mutation add(user: User, edit db: State, school: SchoolDetails) -> Int {
  access.permit(user, :keep_records)
  id = db.new_number()
  if db.schools.has(id) { panic("a new number isn't in use") }
  put(edit db, id, school)
  id
}

export mutation update(
  user: User,
  edit db: State,
  edit tx: Tx,
  zone: ServerZone,
  id: Int,
  change: Edit<SchoolDetails>,
  shown: Text? = none,
) -> SchoolDetails {
  claim if succeeds { was_shown(old db, db, day_of(tx.now, zone), shown) }
  claim if succeeds {
    office_changes.keeps_roads_and_buses(old db, db, user, tx.now, day_of(tx.now, zone))
  }

  access.permit(user, :keep_records)
  school = change.over(details_of(db, id))
  office_changes.make(edit db, edit tx, user, zone, :edit_school(id, school), shown)
  details_of(db, id)
}

export mutation remove(user: User, edit db: State, seen: Seen<ListedSchool>) {
  access.permit(user, :keep_records)
  id = seen.value.id
  seen.check_unchanged(ListedSchool { id, details: details_of(db, id) })
  if db.has_pupils_at(id) {
    fail calls.invalid("A school can't be removed while it has pupils.")
  }

  db.schools.remove(id)
}

fn details_of(db: State, id: Int) -> SchoolDetails {
  school = db.schools.get(id) else fail calls.not_found("That school has been removed.")
  SchoolDetails { name: school.name, corner: road_map.corner(db, school.corner).name }
}

pub fn put(edit db: State, id: Int, school: SchoolDetails) {
  if ids_by_name(db).get(spelling.key(school.name)) is some(other) and other != id {
    fail calls.invalid("Another school has that name.", field: "name")
  }

  corner = corners.ids_by_name(db).get(spelling.key(school.corner else ""))
    else fail calls.invalid("Choose one of the corners on the map.", field: "corner")
  db.schools.put(id, School { name: school.name, corner })
}

// Each school's id, under its name's `spelling.key`.
pub fn ids_by_name(db: State) -> Map<Text, Int> {
  Map.of(db.schools.all().to_list(), ((id, school)) => (spelling.key(school.name), id))
}
