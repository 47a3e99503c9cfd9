import ../share/measures { Meters, Walkers }

const some_limits = Limits { younger: 1000, older_from: 9, older: 2000 }

fn outcome_on_one_road(meters: Meters, age: Age, walkers: Walkers = :any_age) -> Outcome {
  map = [Stretch { id: 1, road: "Road", from: 1, to: 0, meters, walkers }]
  plan(Search(map, age, 0), some_limits, 1).outcome
}

test "a walk of exactly the limit gets no ride, and a meter more does" {
  expect outcome_on_one_road(1000, 8) == :walks(1000)
  expect outcome_on_one_road(1001, 8) == :too_far(1001)
  expect outcome_on_one_road(2000, 9) == :walks(2000)
  expect outcome_on_one_road(2001, 9) == :too_far(2001)
}

test "a child with no safe walk rides, however near the school is" {
  outcome = outcome_on_one_road(1, 8, walkers: :from_age(9))
  expect outcome == :no_safe_walk and outcome.qualifies()
}

test "a district of 2,500 corners is planned for 5,000 pupils at five schools" {
  set_time_limit(120s)
  var map = List<Stretch>()
  for corner in 0..2500 {
    if corner % 50 < 49 {
      map.push(Stretch { id: map.size, road: "Street", from: corner, to: corner + 1, meters: 100 })
    }

    if corner < 2450 {
      map.push(Stretch { id: map.size, road: "Avenue", from: corner, to: corner + 50, meters: 70 })
    }
  }

  trips = List.filled_by(5000, n => Trip { age: 5 + n % 7, home: n / 2, school: n % 5 * 510 })
  plans = plan_all(map, some_limits, trips)
  for at, trip in trips {
    by_the_grid = (trip.home % 50 - trip.school % 50).abs() * 100
      + (trip.home / 50 - trip.school / 50).abs() * 70
    expect plans[at].outcome.meters() == by_the_grid
  }
}
