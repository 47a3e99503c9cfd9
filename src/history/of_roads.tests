// Histories of splitting roads, and of listing them again.
import server/scenarios
import ../main { play }
import ./checks { check_all }
import ./desk { open_desk }
import ./drawn { DrawnChild, DrawnRoad, DrawnSplit, Pick, Spelling, Verdict }
import ./plain_district { Person }

// A history seldom splits a road that has been challenged and ruled on, and then splits a half.
test "however often roads are split, their rulings and challenges stay with every part" (
  children: [DrawnChild; 3],
  rounds: [(Person, Pick, Verdict?, DrawnSplit); 5],
  name_again: Spelling,
) with scenarios {
  set_time_limit(5m)
  play(() => {
    var desk = open_desk()
    ends = [(2, 0), (1, 2), (0, 1)]
    for (from, to) in ends {
      desk.add_road(DrawnRoad { from, to, blocks: 3, name: :usual })
    }

    for child in children { desk.add_child(child) }
    for (parent, pick, verdict, split) in rounds {
      desk.take_step(:challenge(parent, pick))
      if verdict is some(it) { desk.take_step(:rule(:nell, pick, it)) }
      desk.take_step(:read_case(split.road))
      desk.take_step(:split_road(split))
      check_all(desk)
      desk.take_step(:rule_on_case_read(:mo, :from_nine))
    }

    for (from, to) in ends {
      desk.add_road(DrawnRoad { from, to, blocks: 3, name: name_again })
    }
  })
}

// Three roads of one name seldom meet in a history, so this tries every road that could be added to
// a ring that has one road across it.
test "a new road is refused just where it would double an unsafe one" (
  roads: [(Spelling, Verdict, Bool); 6],
  name: Spelling,
) with scenarios {
  set_time_limit(5m)
  play(() => {
    var desk = open_desk()
    for at, (from, to) in [(0, 1), (2, 1), (2, 3), (3, 4), (0, 4), (2, 0)] {
      desk.add_road(DrawnRoad { from, to, blocks: 1, name: roads[at].0 })
    }

    for at, (_, verdict, is_closed) in roads {
      desk.rule(:mo, desk.read_case(at), verdict.walkers)
      desk.edit_road(at, 1, is_closed)
    }

    for from in 0..5 {
      for to in 0..5 {
        desk.add_road(DrawnRoad { from, to, blocks: 1, name })
        if desk.plain.roads.size > roads.size { desk.remove_road(roads.size) }
      }
    }
  })
}
