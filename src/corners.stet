// How the office lists the named corners that stretches of road run between.
import calls { Edit, Seen }
import server/backend { User }
import ../share/measures { Across, Down, Name }
import ./access
import ./spelling
import ./rows { Corner }
import ./state { State }

pub data CornerDetails { name: Name, x: Across, y: Down }

pub data ListedCorner { key id: Int, details: CornerDetails }

export query list(user: User, db: State) -> List<ListedCorner> {
  access.permit(user, :keep_records)
  db.corners.all().keys().map(id => ListedCorner { id, details: details_of(db, id) })
}

export mutation add(user: User, edit db: State, corner: CornerDetails) -> Int {
  claim if succeeds {
    (old db).corners.row(result) is none and db.corners.row(result)?.name == corner.name
  }

  access.permit(user, :keep_records)
  id = db.new_number()
  db.corners.insert(id, checked(db, id, corner))
  id
}

export mutation update(
  user: User,
  edit db: State,
  id: Int,
  change: Edit<CornerDetails>,
) -> CornerDetails {
  access.permit(user, :keep_records)
  corner = change.over(details_of(db, id))
  db.corners.put(id, checked(db, id, corner))
  corner
}

export mutation remove(user: User, edit db: State, id: Int, seen: Seen<CornerDetails>) {
  access.permit(user, :keep_records)
  seen.check_unchanged(details_of(db, id))
  if db.uses_corner(id) {
    fail calls.invalid(
      "A corner can't be removed while it has a stretch, a school or a pupil's home."
    )
  }

  db.corners.remove(id)
}

fn details_of(db: State, id: Int) -> CornerDetails {
  Corner { name, x, y } =
    db.corners.get(id) else fail calls.not_found("That corner isn't on the map.")
  CornerDetails { name, x, y }
}

fn checked(db: State, id: Int, corner: CornerDetails) -> Corner {
  if ids_by_name(db).get(spelling.key(corner.name)) is some(other) and other != id {
    fail calls.invalid("Another corner has that name.", field: "name")
  }

  Corner { name: corner.name, x: corner.x, y: corner.y }
}

// Each corner's id, under its name's `spelling.key`.
pub fn ids_by_name(db: State) -> Map<Text, Int> {
  Map.of(db.corners.all().to_list(), ((id, corner)) => (spelling.key(corner.name), id))
}

// Refuses a corner that was removed while a form was open.
pub fn check_exists(db: State, id: Int, field: Str) {
  if not db.corners.has(id) {
    fail calls.invalid("That corner isn't on the map.", field: field)
  }
}
