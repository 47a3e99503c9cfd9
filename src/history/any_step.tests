// A history that's drawn from every kind of step. The others in this folder each draw from a few,
// to reach what this one seldom does.
import server/scenarios
import ../main { play }
import ./checks { check_all, check_results }
import ./desk { open_desk }
import ./drawn { DrawnChild, DrawnRoad, Step }

test "after any history, everyone is sent what a plain district would send them" (
  roads: [DrawnRoad; 7],
  children: [DrawnChild; 4],
  steps: [Step; 16],
) with scenarios {
  set_time_limit(5m)
  play(() => {
    var desk = open_desk()
    for road in roads { desk.add_road(road) }
    for child in children { desk.add_child(child) }
    check_results(desk)
    desk.take_step(:read_case(0))
    for step in steps {
      desk.take_step(step)
      check_all(desk)
    }
  })
}
