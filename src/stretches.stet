// How the office lists the stretches of road.
import calls { Edit, Seen }
import server/backend { ServerZone, Tx, User }
import ../share/measures { Meters, Name, youngest_age }
import ./access
import ./corners
import ./notices { day_of }
import ./office_changes { was_shown }
import ./road_map
import ./rows
import ./rows { Stretch }
import ./spelling
import ./state { State }

// What can be corrected later. A stretch's corners can't, or a ruling could be moved to another
// road.
pub data StretchDetails { road: Name, meters: Meters, is_closed: Bool }

pub data NewStretch { road: Name, from: Int, to: Int, meters: Meters }

export mutation add(
  user: User,
  edit db: State,
  edit tx: Tx,
  zone: ServerZone,
  road: Name,
  from: Int,
  to: Int,
  meters: Meters,
  shown: Text? = none,
) -> Int {
  claim if succeeds { was_shown(old db, db, day_of(tx.now, zone), shown) }

  access.permit(user, :keep_records)
  added = NewStretch { road, from, to, meters }
  office_changes.make(edit db, edit tx, user, zone, :add_stretch(added), shown)
  find_added(db, added).id
}

pub fn insert(edit db: State, added: NewStretch) {
  NewStretch { road, from, to, meters } = added
  corners.check_exists(db, from, "from")
  corners.check_exists(db, to, "to")
  if from == to {
    fail calls.invalid("Choose two different corners.", field: "to")
  }

  if db.stretches.find(it => it.ends, rows.ends(from, to)) is some((_, other)) {
    fail calls.invalid(
      "{other.road} already joins those corners. For a second way, add a corner along it.",
      field: "to",
    )
  }

  if (doubled(db, road, from, to) else doubled(db, road, to, from)) is some(unsafe) {
    shown = road_map.stretch(db, unsafe)
    verdict = unsafe.walkers.as_ruling().lower_ascii()
    fail calls.invalid(
      "{shown.road}, from {shown.from.name} to {shown.to.name}, is ruled {verdict}. To put a corner along it, split that stretch."
    )
  }

  if is_ruled_and_split(db, road, from, to) {
    fail calls.invalid(
      "{road} between those corners has been ruled on, and is still on the map in parts."
    )
  }

  id = db.new_number()
  db.stretches.insert(id, Stretch { id, road, from, to, meters })
}

pub fn find_added(db: State, added: NewStretch) -> Stretch {
  (_, stretch) = db.stretches.find(it => it.ends, rows.ends(added.from, added.to))
    else panic("it has just been added")
  stretch
}

// Finds an unsafe stretch of this road whose ends would also be joined by a new one from `start` to
// `middle`, and a listed one from there. That would be the same road again, without its ruling.
fn doubled(db: State, road: Str, start: Int, middle: Int) -> Stretch? {
  name = spelling.loose_key(road)
  for listed in db.stretches.all_with_key(it => it.corner, middle).values() {
    ends = rows.ends(start, listed.other_end(middle))
    (_, direct) = db.stretches.find(it => it.ends, ends) else continue
    is_one_road =
      spelling.loose_key(listed.road) == name and spelling.loose_key(direct.road) == name
    if is_one_road and not direct.walkers.include(youngest_age) { return direct }
  }

  none
}

// A split frees the pair of corners, but a stretch that has been ruled on is never listed twice.
fn is_ruled_and_split(db: State, road: Str, from: Int, to: Int) -> Bool {
  db.splits.all().values().any(split => {
    rows.ends(split.whole.from, split.whole.to) == rows.ends(from, to)
      and split.whole.rulings_made > 0
      and spelling.loose_key(split.whole.road) == spelling.loose_key(road)
  })
}

export mutation update(
  user: User,
  edit db: State,
  edit tx: Tx,
  zone: ServerZone,
  id: Int,
  change: Edit<StretchDetails>,
  shown: Text? = none,
) -> StretchDetails {
  claim if succeeds { was_shown(old db, db, day_of(tx.now, zone), shown) }

  access.permit(user, :keep_records)
  now = change.over(details_of(find(db, id)))
  office_changes.make(edit db, edit tx, user, zone, :edit_stretch(id, now), shown)
  now
}

pub fn put(edit db: State, id: Int, details: StretchDetails) {
  StretchDetails { road, meters, is_closed } = details
  db.stretches.put(id, Stretch { ..find(db, id), road, meters, is_closed })
}

export query details(user: User, db: State, id: Int) -> StretchDetails {
  access.permit(user, :keep_records)
  details_of(find(db, id))
}

export mutation remove(
  user: User,
  edit db: State,
  edit tx: Tx,
  zone: ServerZone,
  id: Int,
  seen: Seen<StretchDetails>,
  shown: Text? = none,
) {
  claim if succeeds { was_shown(old db, db, day_of(tx.now, zone), shown) }

  access.permit(user, :keep_records)
  seen.check_unchanged(details_of(find(db, id)))
  office_changes.make(edit db, edit tx, user, zone, :remove_stretch(id), shown)
}

pub fn delete(edit db: State, id: Int) {
  if find(db, id).rulings_made != 0 or db.challenges.count_under(id) > 0 {
    fail calls.invalid(
      "A stretch that has been challenged or ruled on stays on record. Close it instead."
    )
  }

  db.stretches.remove(id)
}

pub fn find(db: State, id: Int) -> Stretch {
  if db.stretches.get(id) is some(found) { return found }
  if db.splits.has(id) {
    fail calls.not_found("That stretch has been split in two. Its parts are listed under Roads.")
  }

  fail calls.not_found("That stretch isn't on the map.")
}

pub fn details_of(saved: Stretch) -> StretchDetails {
  StretchDetails { road: saved.road, meters: saved.meters, is_closed: saved.is_closed }
}
