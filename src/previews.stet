// Working out a ruling's effects before it's made.
import ../share/limits { Limits }
import ../share/measures { Walkers }
import ../share/stakes { Stake }
import ./rides { Planner, Trip }
import ./rows { Stretch }

// Returns what each trip has at stake in a ruling on this stretch.
pub fn stakes_in(map: [Stretch], limits: Limits, stretch_id: Int, trips: [Trip]) -> List<Stake> {
  (open_map, barred_map) =
    (as_if_ruled(map, stretch_id, :any_age), as_if_ruled(map, stretch_id, :nobody))
  var allowed = Planner(open_map, limits), barred = Planner(barred_map, limits)
  var found = List<Stake>()
  for trip in trips {
    found.push(Stake {
      age: trip.age,
      if_allowed: allowed.plan(trip).outcome,
      if_barred: barred.plan(trip).outcome,
    })
  }

  found
}

fn as_if_ruled(map: [Stretch], stretch_id: Int, walkers: Walkers) -> List<Stretch> {
  map.map(stretch => if stretch.id == stretch_id {
    Stretch { ..stretch, walkers }
  } else {
    stretch
  })
}
