import ./walks { Search }

type CornerNumber = Int where 0 <= it <= 4
type Length = Int where 1 <= it <= 9

data Drawn {
  from: CornerNumber,
  to: CornerNumber,
  meters: Length,
  walkers: Walkers,
  is_closed: Bool,
}

data DrawnTrip { age: measures.Age, home: CornerNumber, school: CornerNumber }

test "a preview gives each pupil the result that the ruling then does" (
  drawn: [Drawn; 6],
  has_closures: Bool,
  ruling: Walkers,
  drawn_trips: [DrawnTrip; 4],
) {
  var map = List<Stretch>()
  for id, it in drawn {
    to = if it.to == it.from { (it.to + 1) % 5 } else { it.to }
    map.push(Stretch {
      id,
      road: "Road",
      from: it.from,
      to,
      meters: it.meters,
      is_closed: has_closures and it.is_closed,
      walkers: it.walkers,
    })
  }

  small_limits = Limits { younger: 6, older_from: 10, older: 12 }
  trips = drawn_trips.map(it => Trip { age: it.age, home: it.home, school: it.school })
  ruled_on = each(0..6)
  stakes = stakes_in(map, small_limits, ruled_on, trips)
  if map[ruled_on].is_closed { expect stakes.all(it => it.if_allowed == it.if_barred) }

  map[ruled_on].walkers = ruling
  for at, trip in trips {
    plan = rides.plan(Search(map, trip.age, trip.school), small_limits, trip.home)
    expect stakes[at].under(ruling) == plan.outcome
  }
}
