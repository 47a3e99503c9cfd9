// Making a ruling, and the public record of them.
import calls { Seen }
import server/backend { Tx, User }
import ../share/measures { Reason, Walkers }
import ./access
import ./account
import ./appeals
import ./letters
import ./road_map
import ./road_map { MapStretch }
import ./rows { Ruling, Stretch }
import ./state { State }
import ./stretches

// `seen` is the fingerprint of the case that the member read, so nobody rules without having been
// shown who would gain or lose a ride.
export mutation make(
  user: User,
  edit db: State,
  edit tx: Tx,
  stretch_id: Int,
  seen: Seen<Text>,
  walkers: Walkers,
  reason: Reason,
) {
  if access.ruling_refusal(db, user, stretch_id) is some(refusal) { fail calls.forbidden(refusal) }
  saved = stretches.find(db, stretch_id)
  case = appeals.build_case(db, user, stretch_id)
  seen.check_unchanged(
    case.fingerprint,
    message: "This case has changed since you read it. Check who it affects, and rule again.",
  )

  old_map = db.stretches.all().values()
  ruled = Stretch { ..saved, walkers, rulings_made: saved.rulings_made + 1 }
  ruling = Ruling { walkers, reason, member: user.id, made_at: tx.now }
  db.rulings.insert((stretch_id, ruled.rulings_made), ruling)
  db.stretches.put(stretch_id, ruled)
  letters.announce(db, edit tx, user, old_map, ruled)
}

// A ruling as everyone may read it. It doesn't say who challenged the stretch, or who was affected.
pub data PublicRuling {
  stretch: MapStretch,
  number: Int,
  walkers: Walkers,
  reason: Text,
  member: Text,
  made_at: Moment,
}

// Gives the newest first.
export query on_stretch(_user: User, db: State, stretch_id: Int) -> List<PublicRuling> {
  db.rulings.all()
    .under(stretch_id)
    .reversed()
    .keys()
    .filter_map(((_, number)) => find(db, stretch_id, number))
}

// Gives each stretch's latest ruling, with the newest first.
export query in_force(_user: User, db: State) -> List<PublicRuling> {
  latest = db.stretches.all().values().filter_map(it => find(db, it.id, it.rulings_made))
  latest.sorted_by(ruling => ruling.made_at).reversed()
}

pub fn find(db: State, stretch_id: Int, number: Int) -> PublicRuling? {
  Ruling { walkers, reason, member, made_at } = try db.rulings.get((stretch_id, number))
  stretch = road_map.stretch(db, try db.stretches.get(stretch_id))
  PublicRuling { stretch, number, walkers, reason, member: account.name_of(db, member), made_at }
}
