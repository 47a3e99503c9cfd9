type CornerNumber = Int where 0 <= it <= 4
type Length = Int where 1 <= it <= 9
data Drawn { from: CornerNumber, to: CornerNumber, meters: Length, walkers: Walkers }

test "a preview gives the result that the ruling then does" (
  drawn: [Drawn; 6],
  ruling: Walkers,
  age: measures.Age,
  home: CornerNumber,
) {
  var map = List<Stretch>()
  for id, it in drawn {
    to = if it.to == it.from { (it.to + 1) % 5 } else { it.to }
    map.push(Stretch {
      id,
      road: "Road",
      from: it.from,
      to,
      meters: it.meters,
      walkers: it.walkers,
    })
  }

  (small_limits, trip) =
    (Limits { younger: 6, older_from: 10, older: 12 }, Trip { age, home, school: 0 })
  ruled_on = each(0..6)
  stake = copy stakes_in(map, small_limits, ruled_on, [trip])[0]
  map[ruled_on].walkers = ruling
  var planner = Planner(map, small_limits)
  expect stake.under(ruling) == planner.plan(trip).outcome
}
