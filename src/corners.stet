// The named corners that stretches of road run between.
import calls
import server/backend { User }
import ../share/measures { Across, Down, Name }
import ./access
import ./names
import ./rows { Corner }
import ./state { State }

pub data CornerDetails { name: Name, x: Across, y: Down }
pub data MapCorner { key id: Int, name: Text, x: Int, y: Int }

export query list(_user: User, db: State) -> List<MapCorner> {
  db.corners.all().to_list().map(((id, it)) => MapCorner { id, name: it.name, x: it.x, y: it.y })
}

export mutation add(user: User, edit db: State, corner: CornerDetails) -> Int {
  access.permit(user, :keep_records)
  if named(db, corner.name) is not none {
    fail calls.invalid("Another corner has that name.", field: "name")
  }

  id = db.new_number()
  db.corners.insert(id, Corner { name: corner.name, x: corner.x, y: corner.y })
  id
}

// Finds a corner by its name, whatever its case or spacing.
pub fn named(db: State, name: Str) -> Int? {
  wanted = names.key(name)
  db.corners.all().to_list().first_where(((_, it)) => names.key(it.name) == wanted)?.0
}
