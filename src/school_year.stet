// Making every pupil a year older, which the office does once a year.
import calls { Seen }
import server/backend { ServerZone, Tx, User }
import server/private_rows { Private }
import ../share/measures { Age, oldest_age }
import ../share/stakes
import ./access
import ./notices { day_of }
import ./office_changes { was_shown }
import ./results
import ./rides
import ./rides { Trip }
import ./rows { Pupil }
import ./state { State }

pub data NextYear { last_started: Moment?, gain_rides: Int = 0, lose_rides: Int = 0 }

// Unlike the look that comes before `start`, this only counts, and leaves out anyone who's too old.
export query forecast(user: User, db: State) -> NextYear {
  access.permit(user, :keep_records)
  next_year(db, user)
}

// `seen` is `last_started`, so two officers who press at once add just one year.
export mutation start(
  user: User,
  edit db: State,
  edit tx: Tx,
  zone: ServerZone,
  seen: Seen<Moment?>,
  shown: Text? = none,
) {
  claim if succeeds { was_shown(old db, db, day_of(tx.now, zone), shown) }

  access.permit(user, :keep_records)
  seen.check_unchanged(db.year_started)
  office_changes.make(edit db, edit tx, user, zone, :start_year, shown)
  db.year_started = tx.now
}

pub fn age_everyone(edit db: State, user: User) {
  for (id, pupil) in access.all_pupils(db, user) {
    age = Age.of(pupil.age + 1)
      else fail calls.invalid("{pupil.name} is {oldest_age}, so take them off the register first.")
    db.pupils.put(id, Private(id, Pupil { ..pupil, age }))
  }
}

fn next_year(db: State, user: User) -> NextYear {
  staying = results.trips_of(db, access.all_pupils(db, user)).filter(it => it.age < oldest_age)
  older = staying.map(it => Trip { ..it, age: it.age + 1 })

  // They're planned together, since most searches serve both years.
  plans = rides.plan_all(db.stretches.all().values(), db.limits, staying + older)
  var next = NextYear { last_started: db.year_started }
  for at in 0..staying.size {
    match stakes.effect(plans[at].outcome, plans[staying.size + at].outcome) {
      :gains_ride => next.gain_rides += 1
      :loses_ride => next.lose_rides += 1
      else => {}
    }
  }

  next
}
