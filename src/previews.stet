// Working out a ruling's effects before it's made.
import ../share/limits { Limits }
import ../share/measures { Walkers }
import ../share/stakes { Stake }
import ./rides
import ./rides { Trip, is_due }
import ./rows { Stretch }

// The map as a ruling leaves it.
pub spec fn after_ruling(map: [Stretch], stretch_id: Int, walkers: Walkers) -> [Stretch] {
  map.map(it => Stretch { ..it, walkers: if it.id == stretch_id { walkers } else { it.walkers } })
}

// Whether the stake gives the outcome that will be due, whichever ruling is made.
pub spec fn foretells(
  stake: Stake,
  map: [Stretch],
  limits: Limits,
  stretch_id: Int,
  trip: Trip,
) -> Bool {
  every walkers: Walkers {
    is_due(after_ruling(map, stretch_id, walkers), limits, trip, stake.under(walkers))
  }
}

// Returns what each trip has at stake in a ruling on this stretch.
pub fn stakes_in(map: [Stretch], limits: Limits, stretch_id: Int, trips: [Trip]) -> List<Stake> {
  claim result.size == trips.size
  claim every i in 0..trips.size { foretells(result[i], map, limits, stretch_id, trips[i]) }

  // The harm: ruling a stretch unsafe takes a child's ride away.
  claim every it in result { it.if_barred.qualifies() or not it.if_allowed.qualifies() }

  (open_map, barred_map) =
    (as_if_ruled(map, stretch_id, :any_age), as_if_ruled(map, stretch_id, :nobody))
  allowed = rides.plan_all(open_map, limits, trips)
  barred = rides.plan_all(barred_map, limits, trips)
  var found = List<Stake>()
  for at, trip in trips {
    stake = Stake { age: trip.age, if_allowed: allowed[at].outcome, if_barred: barred[at].outcome }

    proof two_maps_cover_every_ruling(stake, map, limits, stretch_id, trip)
    proof rides.same_lengths(barred_map, open_map, trip)
    found.push(stake)
  }

  found
}

fn as_if_ruled(map: [Stretch], stretch_id: Int, walkers: Walkers) -> List<Stretch> {
  claim result == after_ruling(map, stretch_id, walkers)

  map.map(stretch => if stretch.id == stretch_id {
    Stretch { ..stretch, walkers }
  } else {
    stretch
  })
}

// ## Why two searches are enough

proof fn two_maps_cover_every_ruling(
  stake: Stake,
  map: [Stretch],
  limits: Limits,
  id: Int,
  trip: Trip,
) {
  require stake.age == trip.age
  require is_due(after_ruling(map, id, :any_age), limits, trip, stake.if_allowed)
  require is_due(after_ruling(map, id, :nobody), limits, trip, stake.if_barred)
  claim foretells(stake, map, limits, id, trip)

  prove every walkers: Walkers {
    is_due(after_ruling(map, id, walkers), limits, trip, stake.under(walkers))
  } by {
    if walkers.include(trip.age) {
      rides.same_outcome(
        after_ruling(map, id, :any_age),
        after_ruling(map, id, walkers),
        limits,
        trip,
      )
    } else {
      rides.same_outcome(
        after_ruling(map, id, :nobody),
        after_ruling(map, id, walkers),
        limits,
        trip,
      )
    }
  }
}
