// Histories of who is mailed what.
import server/scenarios { checkpoint, set_peer, wait }
import ../main { play }
import ../pupils { PupilDetails }
import ./checks { check_letters, check_notices }
import ./desk { Desk, open_desk }
import ./drawn { Blocks, Corner, DrawnChild, DrawnRoad, Pick, Verdict }
import ./plain_district { Child, Person }

// A history seldom has several kinds of news for one family. Here most walks are by road 0, and the
// way round it is too far for some.
test "whoever lives where, each family's letter has just its news" (
  children: [DrawnChild; 8],
  rounds: [(Person, Verdict); 4],
) with scenarios {
  set_time_limit(5m)
  play(() => {
    var desk = open_desk()
    for (from, to, blocks) in [(0, 1, 1), (0, 2, 2), (2, 1, 2), (3, 1, 1), (4, 0, 1)] {
      desk.add_road(DrawnRoad { from, to, blocks, name: :usual })
    }

    for child in children { desk.add_child(child) }
    for (parent, verdict) in rounds {
      desk.take_step(:challenge(parent, 0))
      desk.take_step(:rule(if parent is :mo { :nell } else { :mo }, 0, verdict))
    }
  })
}

type RoadStep = change(Pick, Blocks, is_closed: Bool) | remove(Pick) | add(DrawnRoad)

// A history seldom shuts a road that's walked and has a way round. Here every corner has several
// ways to school, which often tie.
test "whatever the office does to the roads, just those who walked a shut one hear of a new route" (
  children: [DrawnChild; 6],
  steps: [RoadStep; 8],
) with scenarios {
  set_time_limit(5m)
  play(() => {
    var desk = open_desk()
    for (from, to, blocks) in [
      (0, 1, 2),
      (0, 2, 1),
      (2, 1, 1),
      (0, 3, 1),
      (3, 1, 1),
      (4, 2, 1),
      (4, 3, 1),
      (4, 0, 2),
    ] {
      desk.add_road(DrawnRoad { from, to, blocks, name: :usual })
    }

    desk.set_limits(2, 9, 4)
    for child in children { desk.add_child(child) }
    for step in steps {
      desk.take_step(match step {
        :change(pick, blocks, is_closed) => :edit_road(pick, blocks, is_closed)
        :remove(pick) => :remove_road(pick)
        :add(drawn) => :add_road(drawn)
      })
    }
  })
}

type LetterStep =
  | set_limits(younger: Blocks, older: Blocks)
  | rule(challenger: Person, Verdict)
  | move_child(Pick, Corner)
  | readdress(Pick, parent: Person?, other_parent: Person?)
  | replace_child(Pick, DrawnChild)

// Elsewhere each letter goes at once. Here the district changes several times while they wait.
test "whatever happens while a letter waits, it's true to the register as it goes" (
  children: [DrawnChild; 6],
  outages: [[LetterStep; 4]; 3],
) with scenarios {
  set_time_limit(5m)
  play(() => {
    var desk = open_desk()
    for (from, to, blocks) in [(0, 1, 1), (0, 2, 2), (2, 1, 2), (3, 1, 2), (4, 0, 2)] {
      desk.add_road(DrawnRoad { from, to, blocks, name: :usual })
    }

    desk.set_limits(1, 9, 4)
    for child in children { desk.add_child(child) }
    for steps in outages {
      since = checkpoint()
      set_peer("smtp", :down, optional: true)
      desk.is_relay_down = true
      for step in steps { desk.take_letter_step(step) }
      set_peer("smtp", :ok, optional: true)
      desk.is_relay_down = false
      wait(15m)
      check_letters(edit desk, since)
      check_notices(desk)
    }
  })
}

fn Desk.take_letter_step(edit self, step: LetterStep) {
  match step {
    :set_limits(younger, older) => @set_limits(younger, 9, older)
    :rule(challenger, verdict) => {
      @take_step(:challenge(challenger, 0))
      @take_step(:rule(if challenger is :mo { :nell } else { :mo }, 0, verdict))
    }
    :move_child(pick, home) => {
      at = pick % @plain.children.size
      child = Child { ..@plain.children[at], home }
      was = @office.send(Server.pupils.details(child.id))
      @replace_child(at, PupilDetails { ..was, home: "{home}" }, child)
    }
    :readdress(pick, parent, other_parent) => {
      at = pick % @plain.children.size
      was = copy @plain.children[at]
      @edit_child(at, DrawnChild {
        age: was.age,
        home: was.home,
        school: was.school,
        parent,
        other_parent,
      })
    }
    :replace_child(pick, drawn) => {
      @remove_child(pick % @plain.children.size)
      @add_child(drawn)
    }
  }
}
