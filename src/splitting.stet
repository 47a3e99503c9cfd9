// How the office puts a new corner partway along a stretch, without undoing its rulings.
import calls { Seen }
import server/backend { User }
import ../share/distances
import ../share/measures { Meters, Name }
import ./access
import ./corners { CornerDetails }
import ./road_map
import ./rows { Split, Stretch }
import ./state { State }
import ./stretches { StretchDetails }

// The new corner is `distance` meters from the corner `end`. Returns the halves' ids. Both are new,
// so that no challenge or ruling that was meant for the whole can land on a half.
export mutation split(
  user: User,
  edit db: State,
  id: Int,
  seen: Seen<StretchDetails>,
  name: Name,
  end: Int,
  distance: Int,
) -> (Int, Int) {
  access.permit(user, :keep_records)
  whole = stretches.find(db, id)
  seen.check_unchanged(stretches.details_of(whole))
  if db.challenges.count_under((id, whole.rulings_made)) > 0 {
    fail calls.invalid(
      "A challenge is waiting on this stretch, so the committee has to rule first."
    )
  }

  if not whole.touches(end) {
    fail calls.invalid("Choose one of this stretch's ends.", field: "end")
  }

  if not (0 < distance < whole.meters) {
    fail calls.invalid(
      "This stretch is {distances.meters(whole.meters)} long, and each part has to be at least 1 m.",
      field: "distance",
    )
  }

  along = if end == whole.from { distance } else { whole.meters - distance }
  middle = corners.add(user, edit db, corner_along(db, whole, along, name))
  first = part_of(whole, db.new_number(), whole.from, middle, along)
  second = part_of(whole, db.new_number(), middle, whole.to, whole.meters - along)
  db.stretches.insert(first.id, first)
  db.stretches.insert(second.id, second)
  db.stretches.remove(id)
  db.splits.insert(id, Split { whole, halves: (first.id, second.id) })
  (first.id, second.id)
}

fn corner_along(db: State, whole: Stretch, along: Meters, name: Name) -> CornerDetails {
  (from, to) = (road_map.corner(db, whole.from), road_map.corner(db, whole.to))
  CornerDetails {
    name,
    x: from.x + (to.x - from.x) * along / whole.meters,
    y: from.y + (to.y - from.y) * along / whole.meters,
  }
}

fn part_of(whole: Stretch, id: Int, from: Int, to: Int, meters: Meters) -> Stretch {
  Stretch { ..whole, id, from, to, meters, inherited: whole.ruling_keys() }
}
