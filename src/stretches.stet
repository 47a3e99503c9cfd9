// How the office lists the stretches of road.
import calls { Edit, Seen }
import server/backend { User }
import ../share/measures { Meters, Name }
import ./access
import ./corners
import ./rows
import ./rows { Stretch }
import ./state { State }

// What can be corrected later. A stretch's corners can't, or a ruling could be moved to another
// road.
pub data StretchDetails { road: Name, meters: Meters, is_closed: Bool }

export mutation add(
  user: User,
  edit db: State,
  road: Name,
  from: Int,
  to: Int,
  meters: Meters,
) -> Int {
  access.permit(user, :keep_records)
  corners.check_exists(db, from, "from")
  corners.check_exists(db, to, "to")
  if from == to {
    fail calls.invalid("Choose two different corners.", field: "to")
  }

  if db.stretches.find(it => it.ends, rows.ends(from, to)) is some((_, other)) {
    fail calls.invalid(
      "{other.road} already joins those corners. For a second way, add a corner along it.",
      field: "to",
    )
  }

  id = db.new_number()
  db.stretches.insert(id, Stretch { id, road, from, to, meters })
  id
}

export mutation update(
  user: User,
  edit db: State,
  id: Int,
  change: Edit<StretchDetails>,
) -> StretchDetails {
  access.permit(user, :keep_records)
  saved = find(db, id)
  StretchDetails { road, meters, is_closed } = change.over(details_of(saved))
  db.stretches.put(id, Stretch { ..saved, road, meters, is_closed })
  StretchDetails { road, meters, is_closed }
}

export query details(user: User, db: State, id: Int) -> StretchDetails {
  access.permit(user, :keep_records)
  details_of(find(db, id))
}

export mutation remove(user: User, edit db: State, id: Int, seen: Seen<StretchDetails>) {
  access.permit(user, :keep_records)
  saved = find(db, id)
  seen.check_unchanged(details_of(saved))
  if saved.rulings_made != 0 or db.challenges.count_under(id) > 0 {
    fail calls.invalid(
      "A stretch that has been challenged or ruled on stays on record. Close it instead."
    )
  }

  db.stretches.remove(id)
}

pub fn find(db: State, id: Int) -> Stretch {
  db.stretches.get(id) else fail calls.not_found("That stretch isn't on the map.")
}

fn details_of(saved: Stretch) -> StretchDetails {
  StretchDetails { road: saved.road, meters: saved.meters, is_closed: saved.is_closed }
}
