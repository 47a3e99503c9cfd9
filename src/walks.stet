// Finding the shortest safe walk to school, with the proof that it's both.
import ../share/measures { Age }
import ./rows { Stretch }

// ## What a safe walk is

pub fn is_safe(stretch: Stretch, age: Age) -> Bool {
  claim result == (not stretch.is_closed and stretch.walkers.include(age))

  if stretch.is_closed { false } else { stretch.walkers.include(age) }
}

// Whether `steps` lead from one corner to the other, each starting where the last one ended, by
// stretches that are on the map and safe at this age.
pub spec fn is_safe_walk(map: [Stretch], age: Age, from: Int, to: Int, steps: [Stretch]) -> Bool {
  first = steps.first() else return from == to
  map.has(first)
    and is_safe(first, age)
    and first.touches(from)
    and is_safe_walk(map, age, first.other_end(from), to, steps[1..])
}

// A claim about every list stops at the longest that a program could hold, and splitting a stretch
// adds steps to a walk. A claim about every Walk has no such limit.
pub spec data Walk { steps: [Stretch] }

pub spec fn length(steps: [Stretch]) -> Int { steps.sum(step => step.meters) }

// ## The search

// How far a corner is from the school, and the position in the map of the stretch to leave it by.
data Way { meters: Size, first: Size }

// The ways to one school for children of one age. One search serves every home.
pub type Search {
  pub readonly map: [Stretch],
  pub readonly age: Age,
  pub readonly school: Int,
  ways: Map<Int, Way>,
}
  claim @ways.get(@school)?.meters == 0
  claim every corner, _ in @ways { leads_closer(@map, @age, @school, @ways, corner) }
  claim every corner, _ in @ways { has_no_shortcut(@map, @age, @ways, corner) }

// The corner's way begins with a safe stretch, to a corner that's nearer by at least that much.
spec fn leads_closer(
  map: [Stretch],
  age: Age,
  school: Int,
  ways: Map<Int, Way>,
  corner: Int,
) -> Bool {
  corner == school
    or (ways.get(corner) is some(way)
      and map.get(way.first) is some(stretch)
      and is_safe(stretch, age)
      and stretch.touches(corner)
      and ways.get(stretch.other_end(corner)) is some(rest)
      and rest.meters + stretch.meters <= way.meters)
}

// No neighbor of the corner would do better by going through it.
spec fn has_no_shortcut(map: [Stretch], age: Age, ways: Map<Int, Way>, corner: Int) -> Bool {
  every at in 0..map.size { is_no_shortcut(map[at], age, ways, corner) }
}

spec fn is_no_shortcut(stretch: Stretch, age: Age, ways: Map<Int, Way>, corner: Int) -> Bool {
  if is_safe(stretch, age) and stretch.touches(corner) and ways.get(corner) is some(way) {
    ways.get(stretch.other_end(corner)) is some(neighbor)
      and neighbor.meters <= way.meters + stretch.meters
  }
}

// This is Dijkstra's algorithm, outward from the school. Corners that are equally far are taken by
// their numbers, so that the choice between two equal walks never depends on some other stretch.
pub fn Search.new(map: [Stretch], age: Age, school: Int) -> Search {
  from map
  claim result.map == map and result.age == age and result.school == school
  claim terminates

  exits = exits_by_corner(map)
  var ways = Map<Int, Way>(), waiting = Heap<(Size, Int)>()
  ways[school] = Way { meters: 0, first: 0 }
  waiting.push((0, school), (a, b) => a < b)
  loop {
    // A turn reaches a new corner, or shortens a way, or else leaves fewer corners waiting.
    decreases (unreached(map, ways), total(ways), waiting.size)
    invariant ways.get(school)?.meters == 0
    invariant every it in waiting.items() { ways.has(it.1) }
    invariant every it, _ in ways { leads_closer(map, age, school, ways, it) }
    invariant every it, _ in ways {
      is_waiting(waiting.items(), it) or has_no_shortcut(map, age, ways, it)
    }

    spec (unreached_before, total_before, waiting_before) =
      (unreached(map, ways), total(ways), waiting.size)
    (_, corner) = waiting.pop((a, b) => a < b) else break
    so_far = ways[corner].meters
    positions = exits.get(corner) else continue
    for done, at in positions {
      invariant ways.get(school)?.meters == 0 and ways.get(corner)?.meters == so_far
      invariant every it in waiting.items() { ways.has(it.1) }
      invariant every it, _ in ways { leads_closer(map, age, school, ways, it) }
      invariant every it, _ in ways {
        it == corner or is_waiting(waiting.items(), it) or has_no_shortcut(map, age, ways, it)
      }

      invariant every i in 0..done { is_no_shortcut(map[positions[i]], age, ways, corner) }
      invariant unreached(map, ways) < unreached_before
        or (unreached(map, ways) == unreached_before
          and (total(ways) < total_before
            or (total(ways) == total_before and waiting.size < waiting_before)))

      stretch = map[at]
      if not is_safe(stretch, age) { continue }
      (neighbor, meters) = (stretch.other_end(corner), so_far + stretch.meters)
      if ways.get(neighbor) is some(known) and known.meters <= meters { continue }
      ways[neighbor] = Way { meters, first: at }
      waiting.push((meters, neighbor), (a, b) => a < b)
    }
  }

  Search { map, age, school, ways }
}

// A corner whose way was shortened waits twice, and its second turn changes nothing.
spec fn is_waiting(waiting: [(Size, Int)], corner: Int) -> Bool {
  waiting.any(it => it.1 == corner)
}

spec fn unreached(map: [Stretch], ways: Map<Int, Way>) -> Int {
  map.count(it => not ways.has(it.from)) + map.count(it => not ways.has(it.to))
}

spec fn total(ways: Map<Int, Way>) -> Int { ways.values().sum(way => way.meters) }

// The positions of the stretches that meet at each corner.
fn exits_by_corner(map: [Stretch]) -> Map<Int, List<Size>> {
  claim every corner, positions in result {
    every at in positions { at < map.size and map[at].touches(corner) }
  }

  claim every at in 0..map.size {
    lists(result, map[at].from, at) and lists(result, map[at].to, at)
  }

  var exits = Map<Int, List<Size>>()
  for at, stretch in map {
    exits.get_or_insert(stretch.from, []).push(at)
    exits.get_or_insert(stretch.to, []).push(at)
  }

  exits
}

spec fn lists(exits: Map<Int, List<Size>>, corner: Int, at: Int) -> Bool {
  exits.get(corner) is some(positions) and positions.any(it => it == at)
}

// ## Reading off a walk

// Returns the stretches from `home` to the school, or none if there's no safe way.
pub fn Search.walk_from(self, home: Int) -> List<Stretch>? {
  claim if result is some(steps) { is_safe_walk(@map, @age, home, @school, steps) }
  claim every other: Walk {
    if is_safe_walk(@map, @age, home, @school, other.steps) {
      result is some(steps) and length(steps) <= length(other.steps)
    }
  }

  claim terminates

  // The harm that must never happen, said without `is_safe_walk`.
  claim if result is some(steps) {
    every step in steps {
      @map.has(step) and step.walkers.include(@age) and not step.is_closed
    }
  }

  prove every other: Walk {
    if is_safe_walk(@map, @age, home, @school, other.steps) {
      @ways.get(home) is some(way) and way.meters <= length(other.steps)
    }
  } by {
    no_walk_is_shorter(self, home, other.steps)
  }

  if not @ways.has(home) { return none }
  var steps = List<Stretch>(), corner = home
  while corner != @school {
    decreases @ways[corner].meters
    invariant @ways.has(corner) and length(steps) + @ways[corner].meters <= @ways[home].meters
    invariant is_safe_walk(@map, @age, home, corner, steps)
    invariant every step in steps { @map.has(step) and is_safe(step, @age) }

    step = @map[@ways[corner].first]
    proof one_more_step(@map, @age, home, corner, steps, step)
    steps.push(step)
    corner = step.other_end(corner)
  }

  steps
}

proof fn no_walk_is_shorter(search: Search, from: Int, steps: [Stretch]) {
  claim if is_safe_walk(search.map, search.age, from, search.school, steps) {
    search.ways.get(from) is some(way) and way.meters <= length(steps)
  }

  if steps.size > 0 {
    no_walk_is_shorter(search, steps[0].other_end(from), steps[1..])
  }
}

proof fn one_more_step(
  map: [Stretch],
  age: Age,
  from: Int,
  to: Int,
  steps: [Stretch],
  step: Stretch,
) {
  require is_safe_walk(map, age, from, to, steps)
  require map.has(step) and is_safe(step, age) and step.touches(to)
  claim is_safe_walk(map, age, from, step.other_end(to), steps + [step])

  if steps.size > 0 {
    one_more_step(map, age, steps[0].other_end(from), to, steps[1..], step)
  }
}

// ## Comparing two maps

// Whether the maps have the same roads, and `other` lets this age walk all that `one` does.
pub spec fn allows_as_much(one: [Stretch], other: [Stretch], age: Age) -> Bool {
  one.size == other.size and every i in 0..one.size {
    (one[i].from, one[i].to, one[i].meters) == (other[i].from, other[i].to, other[i].meters)
      and (is_safe(other[i], age) or not is_safe(one[i], age))
  }
}

pub spec fn are_alike(one: [Stretch], other: [Stretch], age: Age) -> Bool {
  allows_as_much(one, other, age) and allows_as_much(other, one, age)
}

// Whether the maps differ only in what no walk depends on, such as a road's name.
pub fn have_same_ways(one: [Stretch], other: [Stretch]) -> Bool {
  claim if result {
    every age: Age { are_alike(one, other, age) }
  }

  one.size == other.size and every i in 0..one.size {
    (one[i].from, one[i].to, one[i].meters) == (other[i].from, other[i].to, other[i].meters)
      and (one[i].is_closed, one[i].walkers) == (other[i].is_closed, other[i].walkers)
  }
}

// The stretches that stand on the other map where these stand on the first.
pub spec fn carried(steps: [Stretch], one: [Stretch], other: [Stretch]) -> [Stretch] {
  steps.map(step => other.get(one.find(step) else 0) else step)
}

pub proof fn same_walk(
  one: [Stretch],
  other: [Stretch],
  age: Age,
  from: Int,
  to: Int,
  steps: [Stretch],
) {
  require allows_as_much(one, other, age) and is_safe_walk(one, age, from, to, steps)
  claim is_safe_walk(other, age, from, to, carried(steps, one, other))
  claim length(carried(steps, one, other)) == length(steps)

  if steps.size > 0 {
    same_walk(one, other, age, steps[0].other_end(from), to, steps[1..])
    prove carried(steps, one, other)[1..] == carried(steps[1..], one, other)
  }
}
