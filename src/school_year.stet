// Making every pupil a year older, which the office does once a year.
import calls { Seen }
import server/backend { Tx, User }
import server/private_rows { Private }
import ../share/measures { Age, oldest_age }
import ../share/stakes
import ./access
import ./results
import ./rides { Planner, Trip }
import ./rows { Pupil }
import ./state { State }

// `last_started` changes each time, so two officers who press at once add just one year.
pub data NextYear { last_started: Moment?, gain_rides: Int = 0, lose_rides: Int = 0 }

export query preview(user: User, db: State) -> NextYear {
  access.permit(user, :keep_records)
  next_year(db, user)
}

export mutation start(user: User, edit db: State, edit tx: Tx, seen: Seen<NextYear>) {
  access.permit(user, :keep_records)
  seen.check_unchanged(next_year(db, user))
  for (id, pupil) in access.all_pupils(db, user) {
    age = Age.of(pupil.age + 1)
      else fail calls.invalid("{pupil.name} is {oldest_age}, so take them off the register first.")
    db.pupils.put(id, Private(id, Pupil { ..pupil, age }))
  }

  db.year_started = tx.now
}

fn next_year(db: State, user: User) -> NextYear {
  map = db.stretches.all().values()
  var planner = Planner(map, db.limits), next = NextYear { last_started: db.year_started }
  for (_, pupil) in access.all_pupils(db, user) {
    trip = results.trip_of(db, pupil)
    older = Trip { ..trip, age: Age.of(pupil.age + 1) else continue }
    (now, then) = (planner.plan(trip).outcome, planner.plan(older).outcome)
    match stakes.effect(now, then) {
      :gains_ride => next.gain_rides += 1
      :loses_ride => next.lose_rides += 1
      else => {}
    }
  }

  next
}
