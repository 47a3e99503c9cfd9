// Histories of pastes, and of notices.
import server/scenarios
import ../main { play }
import ../results
import ./checks { check_notices, check_results, date_of, gets_bus }
import ./desk { open_desk }
import ./drawn { Blocks, DrawnChild, DrawnRoad, DrawnRows, Pause, Period, Pick, Verdict }

// A history seldom pastes twice. Here a pupil's age or school often decides whether they ride.
test "whatever is pasted, just the pupils who have a row are updated" (
  children: [DrawnChild; 4],
  pastes: [DrawnRows; 6],
) with scenarios {
  set_time_limit(5m)
  play(() => {
    var desk = open_desk()
    for (from, to, blocks) in [(0, 1, 2), (0, 2, 2), (2, 1, 3), (3, 1, 1), (4, 0, 1)] {
      desk.add_road(DrawnRoad { from, to, blocks, name: :usual })
    }

    desk.set_limits(1, 9, 2)
    for child in children { desk.add_child(child) }
    for rows in pastes {
      desk.paste(rows)
      check_results(desk)
      check_notices(desk)
    }
  })
}

type NoticeStep =
  | set_limits(Blocks)
  | edit_child(Pick, DrawnChild)
  | rule(Verdict)
  | set_period(Period)
  | pause(Pause, is_stopped: Bool)
  | set_relay(refuses: Bool)
  | record_told(Pick)

// A history seldom sees a notice through to its end. Here everyone with a walk starts on notice.
test "whatever happens during a notice, the bus only stops once a told family's last day has passed" (
  children: [DrawnChild; 5],
  relay_refuses: Bool,
  steps: [NoticeStep; 12],
) with scenarios {
  set_time_limit(5m)
  play(() => {
    var desk = open_desk()
    for (from, to, blocks) in [(0, 1, 1), (0, 2, 2), (2, 1, 2), (3, 1, 2), (4, 0, 2)] {
      desk.add_road(DrawnRoad { from, to, blocks, name: :usual })
    }

    desk.set_limits(1, 9, 1)
    for child in children { desk.add_child(child) }
    desk.take_step(:set_relay(relay_refuses))
    desk.set_limits(4, 9, 4)
    for step in steps {
      register = desk.office.send(Server.results.everyone())
      desk.take_step(match step {
        :set_limits(blocks) => :set_limits(blocks, 9, 4)
        :edit_child(pick, drawn) => :edit_child(pick, drawn)
        :rule(verdict) => :rule(:mo, 0, verdict)
        :set_period(period) => :set_period(period)
        :pause(pause, is_stopped) => :pause(pause, is_stopped)
        :set_relay(refuses) => :set_relay(refuses)
        :record_told(pick) => :record_told(pick)
      })

      check_results(desk)
      check_notices(desk)

      // The harm, judged only by what the office is sent.
      for at, now in desk.office.send(Server.results.everyone()) {
        if gets_bus(register[at]) and not gets_bus(now) {
          expect register[at].notice?.last_day is some(day) and day < date_of(desk.plain.today)
        }
      }
    }
  })
}
