import random
import ../share/measures { Meters, Walkers }

fn road(id: Int, from: Int, to: Int, meters: Meters, walkers: Walkers = :any_age) -> Stretch {
  Stretch { id, road: "Road", from, to, meters, walkers }
}

fn ids_walked(map: [Stretch], age: Age, home: Int) -> List<Int>? {
  (try Search(map, age, 0).walk_from(home)).map(step => step.id)
}

test "a child goes around a stretch until they reach the age that it's ruled safe for" {
  map = [road(1, 2, 0, 500, :from_age(9)), road(2, 2, 1, 400), road(3, 0, 1, 300)]
  expect ids_walked(map, 8, 2) == some([2, 3])
  expect ids_walked(map, 9, 2) == some([1])
}

test "there's no walk over a stretch that's closed, or unsafe for every age" {
  expect ids_walked([road(1, 1, 0, 500, :nobody)], 21, 1) is none
  expect ids_walked([Stretch { ..road(1, 1, 0, 500), is_closed: true }], 21, 1) is none
}

test "a child who lives at the school's corner has a walk with no steps, even with no roads" {
  expect ids_walked([], 5, 0) == some([])
  expect ids_walked([], 5, 1) is none
}

type CornerNumber = Int where 0 <= it <= 5
data Drawn { from: CornerNumber, to: CornerNumber, meters: Meters, walkers: Walkers }

// Tries every walk that doesn't come back to a corner.
fn shortest_by_trying_all(map: [Stretch], age: Age, at: Int, visited: List<Int>) -> Int? {
  if at == 0 { return 0 }
  var lengths = List<Int>()
  for stretch in map {
    is_allowed = stretch.walkers is :any_age or (stretch.walkers is :from_age(it) and it <= age)
    next = if stretch.from == at {
      stretch.to
    } else if stretch.to == at {
      stretch.from
    } else {
      at
    }

    if not is_allowed or next == at or visited.has(next) { continue }
    if shortest_by_trying_all(map, age, next, visited + [at]) is some(rest) {
      lengths.push(rest + stretch.meters)
    }
  }

  lengths.min()
}

test "the search agrees with trying every walk" (drawn: [Drawn; 9], age: Age, home: CornerNumber) {
  map = drawn
    .filter(it => it.from != it.to)
    .map(it => road(0, it.from, it.to, it.meters, it.walkers))
  found = Search(map, age, 0).walk_from(home).map(steps => steps.sum(step => Int(step.meters)))
  expect found == shortest_by_trying_all(map, age, home, [])
}

// About half of the pairs of corners are joined. There are few lengths, so that walks often tie.
fn tangle(corners: Int, seed: u64) -> List<Stretch> {
  var rng = random.new(seed), map = List<Stretch>()
  for from in 0..corners {
    for to in 0..from {
      if rng.below(2) == 0 { map.push(road(map.size, from, to, 1 + rng.below(4))) }
    }
  }

  rng.shuffle(edit map)
  map
}

fn walks_from_each(corners: Int, map: [Stretch]) -> List<List<Int>> {
  search = Search(map, 7, 0)
  List.filled_by(corners, home => (search.walk_from(home) else []).map(step => step.id))
}

// Read backward, this also says that opening a stretch only moves the walks that then use it.
test "a walk stays just as it is when a stretch that it doesn't use is barred" (seed: u64) {
  map = tangle(20, seed)
  before = walks_from_each(20, map)
  for at, stretch in map {
    var ruled = copy map
    ruled[at].walkers = :nobody
    for home, walk in walks_from_each(20, ruled) {
      if not before[home].has(stretch.id) { expect walk == before[home] }
    }
  }
}
