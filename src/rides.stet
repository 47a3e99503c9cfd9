// Deciding who qualifies for a ride. Notice plays no part here. No result is saved, so none can be
// out of date: each is worked out from the map as it is when someone asks.
import ../share/limits { Limits }
import ../share/measures { Age }
import ../share/outcomes { Outcome }
import ./rows { Stretch }
import ./walks { Search, Walk, allows_as_much, are_alike, is_safe_walk, length }

// All that qualifying depends on, about one child. `home` and `school` are corners.
pub data Trip { age: Age, home: Int, school: Int }

// `steps` is empty if there's no safe walk.
pub data Plan { steps: List<Stretch>, outcome: Outcome }

// Plans the trip from one home, at the search's age and to its school.
pub fn plan(search: Search, limits: Limits, home: Int) -> Plan {
  spec map = search.map
  spec trip = Trip { age: search.age, home, school: search.school }

  // The walk that's given is safe, its length is the one that's reported, and none is shorter.
  claim if result.outcome.meters() is some(meters) {
    can_walk(map, trip, result.steps) and meters == length(result.steps)
  }

  claim every other: Walk {
    if can_walk(map, trip, other.steps) {
      result.outcome.meters() is some(meters) and meters <= length(other.steps)
    }
  }

  // A child qualifies just when there's no safe walk that's within their limit.
  claim result.outcome.qualifies() == trip_qualifies(map, limits, trip)

  // All of that in one line, for the code that passes the outcome on.
  claim is_due(map, limits, trip, result.outcome)
  claim if result.outcome is :no_safe_walk { result.steps.is_empty() }

  // The harms: a child is sent down an unsafe road, or has no walk and doesn't qualify.
  claim every step in result.steps {
    map.has(step) and step.walkers.include(trip.age) and not step.is_closed
  }

  claim if result.steps.is_empty() and trip.home != trip.school { result.outcome.qualifies() }

  steps = search.walk_from(home) else return Plan { steps: [], outcome: :no_safe_walk }
  meters: Int = steps.sum(step => step.meters)
  Plan {
    steps,
    outcome: if meters > limits.at(search.age) { :too_far(meters) } else { :walks(meters) },
  }
}

// As much of a plan as is kept for each of many pupils. `walked` has the ids of the stretches in
// order, and is empty for a child who qualifies.
pub data Summary { outcome: Outcome, walked: List<Int> }

// Children of one age at one school share a search. Each is as large as the map, so only one is
// held at a time.
pub fn plan_all(map: [Stretch], limits: Limits, trips: [Trip]) -> List<Summary> {
  claim result.size == trips.size
  claim every i in 0..trips.size { is_right(map, limits, trips[i], result[i].outcome) }

  var homes = Map<(Age, Int), Set<Int>>(), found = Map<Trip, Summary>()
  for trip in trips {
    _ = homes.get_or_insert((trip.age, trip.school), Set()).add(trip.home)
  }

  for (age, school), corners in homes {
    invariant every trip, it in found { is_right(map, limits, trip, it.outcome) }

    search = Search(map, age, school)
    for home in corners {
      Plan { steps, outcome } = plan(search, limits, home)
      walked: List<Int> = if outcome.qualifies() { [] } else { steps.map(step => step.id) }
      found[Trip { age, home, school }] = Summary { outcome, walked }
    }
  }

  trips.map(trip => found[trip])
}

spec fn is_right(map: [Stretch], limits: Limits, trip: Trip, outcome: Outcome) -> Bool {
  is_due(map, limits, trip, outcome) and outcome.qualifies() == trip_qualifies(map, limits, trip)
}

pub spec fn can_walk(map: [Stretch], trip: Trip, steps: [Stretch]) -> Bool {
  is_safe_walk(map, trip.age, trip.home, trip.school, steps)
}

pub spec fn trip_qualifies(map: [Stretch], limits: Limits, trip: Trip) -> Bool {
  opaque

  every walk: Walk {
    if can_walk(map, trip, walk.steps) { length(walk.steps) > limits.at(trip.age) }
  }
}

// Whether this is the outcome that the district's rules give the trip.
pub spec fn is_due(map: [Stretch], limits: Limits, trip: Trip, outcome: Outcome) -> Bool {
  opaque
  match outcome {
    :walks(meters) => is_shortest(map, trip, meters) and meters <= limits.at(trip.age)
    :too_far(meters) => is_shortest(map, trip, meters) and meters > limits.at(trip.age)
    :no_safe_walk => every walk: Walk { not can_walk(map, trip, walk.steps) }
  }
}

pub spec fn is_shortest(map: [Stretch], trip: Trip, meters: Int) -> Bool {
  (any walk: Walk {
    can_walk(map, trip, walk.steps) and length(walk.steps) == meters
  })
    and (every walk: Walk {
      if can_walk(map, trip, walk.steps) { length(walk.steps) >= meters }
    })
}

// So a claim that an outcome is due leaves no choice of outcome.
pub proof fn only_one_is_due(map: [Stretch], limits: Limits, trip: Trip) {
  claim every one: Outcome {
    every other: Outcome {
      if is_due(map, limits, trip, one) and is_due(map, limits, trip, other) { one == other }
    }
  }
}

// A child's outcome depends only on where they may walk.
pub proof fn same_outcome(one: [Stretch], other: [Stretch], limits: Limits, trip: Trip) {
  require are_alike(one, other, trip.age)
  claim every outcome: Outcome {
    is_due(one, limits, trip, outcome) == is_due(other, limits, trip, outcome)
  }

  same_lengths(one, other, trip)
  same_lengths(other, one, trip)
}

pub proof fn same_ride(one: [Stretch], other: [Stretch], limits: Limits, trip: Trip) {
  require are_alike(one, other, trip.age)
  claim trip_qualifies(one, limits, trip) == trip_qualifies(other, limits, trip)

  same_lengths(one, other, trip)
  same_lengths(other, one, trip)
}

pub proof fn same_lengths(one: [Stretch], other: [Stretch], trip: Trip) {
  require allows_as_much(one, other, trip.age)
  claim every walk: Walk {
    if can_walk(one, trip, walk.steps) {
      any same: Walk {
        can_walk(other, trip, same.steps) and length(same.steps) == length(walk.steps)
      }
    }
  } by {
    walks.same_walk(one, other, trip.age, trip.home, trip.school, walk.steps)
  }
}
