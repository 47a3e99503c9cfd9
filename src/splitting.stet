// How the office puts a new corner partway along a stretch, without undoing its rulings.
import calls { Seen }
import server/backend { User }
import ../share/distances
import ../share/measures { Age, Meters, Name }
import ../share/outcomes { Outcome }
import ./access
import ./corners { CornerDetails }
import ./results { has_every_corner, is_due_to, qualifies, trip_by_id }
import ./road_map
import ./rows { Split, Stretch }
import ./split_walks { Cut }
import ./state { State }
import ./stretches { StretchDetails }
import ./walks { is_safe }

// The new corner is `distance` meters from the corner `end`. Returns the halves' ids. Both are new,
// so that no challenge or ruling that was meant for the whole can land on a half.
export mutation split(
  user: User,
  edit db: State,
  id: Int,
  seen: Seen<StretchDetails>,
  name: Name,
  end: Int,
  distance: Int,
) -> (Int, Int) {
  claim if succeeds {
    (old db).stretches.row(id) is some(was)
      and db.stretches.row(result.0) is some(one)
      and db.stretches.row(result.1) is some(other)
      and was.is_split_into(one, other)
      and (if end == was.from { one.meters } else { other.meters }) == distance
      and db.corners.row(one.to)?.name == name
      and db.stretches.row(id) is none
  }

  // The harms: a child may walk a part of it that they couldn't, a ruling is lost, or a result
  // changes.
  claim if succeeds and (old db).stretches.row(id) is some(was) {
    every half in [result.0, result.1] {
      db.stretches.row(half) is some(part)
        and (every age: Age { is_safe(part, age) == is_safe(was, age) })
        and every n in 1..=was.rulings_made { part.ruling_key(n) == was.ruling_key(n) }
    }
  }

  claim if succeeds and has_every_corner(old db) {
    every pupil: Text {
      qualifies(db, pupil) == qualifies(old db, pupil) and every outcome: Outcome {
        is_due_to(db, pupil, outcome) == is_due_to(old db, pupil, outcome)
      }
    }
  }

  access.permit(user, :keep_records)
  whole = stretches.find(db, id)
  seen.check_unchanged(stretches.details_of(whole))
  if db.challenges.count_under((id, whole.rulings_made)) > 0 {
    fail calls.invalid(
      "A challenge is waiting on this stretch, so the committee has to rule first."
    )
  }

  if not whole.touches(end) {
    fail calls.invalid("Choose one of this stretch's ends.", field: "end")
  }

  if not (0 < distance < whole.meters) {
    fail calls.invalid(
      "This stretch is {distances.meters(whole.meters)} long, and each part has to be at least 1 m.",
      field: "distance",
    )
  }

  along = if end == whole.from { distance } else { whole.meters - distance }
  middle = corners.add(user, edit db, corner_along(db, whole, along, name))
  first = part_of(whole, db.new_number(), whole.from, middle, along)
  second = part_of(whole, db.new_number(), middle, whole.to, whole.meters - along)
  db.stretches.insert(first.id, first)
  db.stretches.insert(second.id, second)
  db.stretches.remove(id)
  spec cut = Cut { before: (old db).roads(), after: db.roads(), whole, first, second }
  db.splits.insert(id, Split { whole, halves: (first.id, second.id) })
  prove if has_every_corner(old db) {
    every pupil: Text {
      qualifies(db, pupil) == qualifies(old db, pupil) and every outcome: Outcome {
        is_due_to(db, pupil, outcome) == is_due_to(old db, pupil, outcome)
      }
    }
  } by {
    roads_are_rows(old db)
    roads_are_rows(db)
    prove every it in cut.before { it == cut.whole or cut.after.has(it) }
    prove every it in cut.after { it == cut.first or it == cut.second or cut.before.has(it) }
    prove split_walks.is_clean(cut)
    no_result_changes(old db, db, cut)
  }

  (first.id, second.id)
}

fn corner_along(db: State, whole: Stretch, along: Meters, name: Name) -> CornerDetails {
  (from, to) = (road_map.corner(db, whole.from), road_map.corner(db, whole.to))
  CornerDetails {
    name,
    x: from.x + (to.x - from.x) * along / whole.meters,
    y: from.y + (to.y - from.y) * along / whole.meters,
  }
}

fn part_of(whole: Stretch, id: Int, from: Int, to: Int, meters: Meters) -> Stretch {
  Stretch { ..whole, id, from, to, meters, inherited: whole.ruling_keys() }
}

proof fn no_result_changes(before: State, after: State, cut: Cut) {
  require split_walks.is_clean(cut) and cut.before == before.roads() and cut.after == after.roads()
  require has_every_corner(before) and before.corners.row(cut.first.to) is none
  require identical(after.pupils, before.pupils) and identical(after.schools, before.schools)
  require after.limits == before.limits
  claim every pupil: Text {
    qualifies(after, pupil) == qualifies(before, pupil) and every outcome: Outcome {
      is_due_to(after, pupil, outcome) == is_due_to(before, pupil, outcome)
    }
  } by {
    if trip_by_id(before, pupil) is some(trip) {
      split_walks.same_outcome(cut, before.limits, trip)
    }
  }
}

proof fn roads_are_rows(db: State) {
  claim every id: Int {
    if db.stretches.row(id) is some(it) { db.roads().has(it) }
  }

  claim every it in db.roads() {
    any id: Int { db.stretches.row(id) == it }
  }
}
