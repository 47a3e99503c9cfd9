// Why splitting a stretch changes no child's result. This is all proof, so none of it runs.
import ../share/limits { Limits }
import ../share/measures { Age }
import ../share/outcomes { Outcome }
import ./rides { Trip, can_walk, is_due, trip_qualifies }
import ./rows { Stretch }
import ./walks { Walk, is_safe, is_safe_walk, length }

// Two maps, from before `whole` was split and after.
pub spec data Cut {
  before: [Stretch],
  after: [Stretch],
  whole: Stretch,
  first: Stretch,
  second: Stretch,
}

// The halves have taken the whole's place, and nothing else meets the corner between them.
pub spec fn is_clean(cut: Cut) -> Bool {
  cut.whole.is_split_into(cut.first, cut.second)
    and cut.before.has(cut.whole)
    and cut.after.has(cut.first)
    and cut.after.has(cut.second)
    and (every it in cut.before {
      (it == cut.whole or cut.after.has(it)) and not it.touches(cut.first.to)
    })
    and (every it in cut.after { it == cut.first or it == cut.second or cut.before.has(it) })
}

pub proof fn same_outcome(cut: Cut, limits: Limits, trip: Trip) {
  require is_clean(cut) and trip.home != cut.first.to and trip.school != cut.first.to
  claim every outcome: Outcome {
    is_due(cut.before, limits, trip, outcome) == is_due(cut.after, limits, trip, outcome)
  }

  claim trip_qualifies(cut.before, limits, trip) == trip_qualifies(cut.after, limits, trip)

  prove every walk: Walk {
    if can_walk(cut.before, trip, walk.steps) {
      is_within(cut.after, trip.age, trip.home, trip.school, length(walk.steps))
    }
  } by {
    no_walk_is_lost(cut, trip.age, trip.home, trip.school, walk.steps)
  }

  prove every walk: Walk {
    if can_walk(cut.after, trip, walk.steps) {
      is_within(cut.before, trip.age, trip.home, trip.school, length(walk.steps))
    }
  } by {
    no_walk_is_gained(cut, trip.age, trip.home, trip.school, walk.steps)
  }
}

spec fn is_within(map: [Stretch], age: Age, from: Int, to: Int, meters: Int) -> Bool {
  any walk: Walk {
    is_safe_walk(map, age, from, to, walk.steps) and length(walk.steps) <= meters
  }
}

proof fn no_walk_is_lost(cut: Cut, age: Age, from: Int, to: Int, steps: [Stretch]) {
  require is_clean(cut) and is_safe_walk(cut.before, age, from, to, steps)
  claim is_within(cut.after, age, from, to, length(steps))

  if steps.size == 0 { return }

  (step, rest) = (steps[0], steps[1..])
  no_walk_is_lost(cut, age, step.other_end(from), to, rest)
  if step == cut.whole {
    (near, far) = if from == step.from { (cut.first, cut.second) } else { (cut.second, cut.first) }
    step_first(cut.after, age, cut.first.to, to, far, length(rest))
    step_first(cut.after, age, from, to, near, length(rest) + far.meters)
  } else {
    step_first(cut.after, age, from, to, step, length(rest))
  }
}

// A walk from the new corner has to leave by one of the whole's ends, even if it came in by that
// one.
proof fn no_walk_is_gained(cut: Cut, age: Age, from: Int, to: Int, steps: [Stretch]) {
  require is_clean(cut) and is_safe_walk(cut.after, age, from, to, steps) and to != cut.first.to
  claim if from == cut.first.to {
    is_within(cut.before, age, cut.whole.from, to, length(steps) - cut.first.meters)
      or is_within(cut.before, age, cut.whole.to, to, length(steps) - cut.second.meters)
  } else {
    is_within(cut.before, age, from, to, length(steps))
  }

  if steps.size == 0 { return }

  (step, rest) = (steps[0], steps[1..])
  no_walk_is_gained(cut, age, step.other_end(from), to, rest)
  if from == cut.first.to { return }
  if step == cut.first or step == cut.second {
    step_first(cut.before, age, from, to, cut.whole, length(steps) - cut.whole.meters)
  } else {
    step_first(cut.before, age, from, to, step, length(rest))
  }
}

proof fn step_first(map: [Stretch], age: Age, from: Int, to: Int, step: Stretch, meters: Int) {
  require map.has(step) and is_safe(step, age) and step.touches(from)
  claim if is_within(map, age, step.other_end(from), to, meters) {
    is_within(map, age, from, to, meters + step.meters)
  }

  prove every walk: Walk {
    if is_safe_walk(map, age, step.other_end(from), to, walk.steps)
        and length(walk.steps) <= meters {
      is_within(map, age, from, to, meters + step.meters)
    }
  } by {
    prove is_safe_walk(map, age, from, to, [step] + walk.steps)
  }
}
