// Plays a drawn history through the real server, and through plain_district.tests. After each step,
// what each person is sent has to agree with the plain district.
import calls { CallError, Edit, Seen }
import email { Email }
import server/scenarios { TestClient, kill, start }
import ../share/limits { Limits }
import ./account { joined, signed_in }
import ./directions { Directions }
import ./main { play }
import ./people { invited }
import ./plain_district { Child, District, Person, Road }
import ./pupils { PupilDetails }
import ./results { PupilResult }
import ./school_year
import ./schools { SchoolDetails }
import ./stretches { StretchDetails }
import ./village

// There are few of each, so that walks often tie, and are often exactly as long as a limit.
type Corner = Int where 0 <= it <= 4
type Blocks = Int where 1 <= it <= 4
type School = Int where 0 <= it <= 1
type NearNine = Int where 7 <= it <= 10
type Pick = Int where 0 <= it <= 9  // one of the roads or the children, counting round

const meters_per_block = 400

data DrawnRoad { from: Corner, to: Corner, blocks: Blocks }

data DrawnChild {
  age: NearNine,
  home: Corner,
  school: School,
  parent: Person,
  other_parent: Person?,
}

type Step =
  | add_road(DrawnRoad)
  | edit_road(Pick, Blocks, is_closed: Bool)
  | remove_road(Pick)
  | add_child(DrawnChild)
  | edit_child(Pick, DrawnChild)
  | remove_child(Pick)
  | move_school(School, Corner)
  | set_limits(younger: Blocks, older_from: NearNine, older: Blocks)
  | new_year
  | restart

data Desk {
  office: TestClient,
  people: List<TestClient>,  // in the order of `Person.all`
  corner_ids: List<Int>,
  school_ids: List<Int>,
  plain: District,
}

test "after any history, everyone is sent what a plain district would send them" (
  roads: [DrawnRoad; 7],
  children: [DrawnChild; 4],
  steps: [Step; 11],
) with scenarios {
  set_time_limit(5m)
  play(() => {
    var desk = open_desk()
    for road in roads { desk.add_road(road) }
    for child in children { desk.add_child(child) }
    desk.check_results()
    for step in steps {
      desk.take_step(step)
      desk.check_results()
    }
  })
}

fn open_desk() -> Desk {
  office = signed_in("admin")
  corner_ids = List.filled_by(5, corner => village.add_corner(office, "{corner}"))
  school_ids = List.filled_by(2, school => village.add_school(office, "{school}", "{school}"))
  people = [joined("ann"), joined("bo"), invited("mo", :committee).0, invited("nell", :committee).0]
  Desk { office, people, corner_ids, school_ids, plain: District { schools: [0, 1] } }
}

// ## The steps

fn Desk.take_step(edit self, step: Step) {
  (roads, children) = (@plain.roads.size, @plain.children.size)
  match step {
    :add_road(drawn) => @add_road(drawn)
    :edit_road(pick, blocks, is_closed) => if roads > 0 {
      @edit_road(pick % roads, blocks, is_closed)
    }
    :remove_road(pick) => if roads > 0 { @remove_road(pick % roads) }
    :add_child(drawn) => @add_child(drawn)
    :edit_child(pick, drawn) => if children > 0 { @edit_child(pick % children, drawn) }
    :remove_child(pick) => if children > 0 { @remove_child(pick % children) }
    :move_school(school, corner) => @move_school(school, corner)
    :set_limits(younger, older_from, older) => @set_limits(younger, older_from, older)
    :new_year => @start_year()
    :restart => {
      kill()
      start([])
    }
  }
}

fn Desk.add_road(edit self, drawn: DrawnRoad) {
  (from, to, meters) = (drawn.from, drawn.to, drawn.blocks * meters_per_block)
  adding = Server.stretches.add("Road", @corner_ids[from], @corner_ids[to], meters)
  if from == to or @plain.roads.any(road => road.joins(from, to)) {
    expect @office.send(adding) fails e and e.kind is :invalid
  } else {
    @plain.roads.push(Road { id: @office.send(adding), ends: (from, to), meters })
  }
}

fn Desk.edit_road(edit self, at: Int, blocks: Blocks, is_closed: Bool) {
  edit road = @plain.roads[at]
  was = @office.send(Server.stretches.details(road.id))
  now = StretchDetails { ..was, meters: blocks * meters_per_block, is_closed }
  _ = @office.send(Server.stretches.update(road.id, Edit.of(was, now)))
  road.meters = now.meters
  road.is_closed = is_closed
}

fn Desk.remove_road(edit self, at: Int) {
  id = @plain.roads[at].id
  @office.send(Server.stretches.remove(id, Seen.of(@office.send(Server.stretches.details(id)))))
  _ = @plain.roads.remove(at)
}

fn DrawnChild.details(self) -> PupilDetails {
  PupilDetails {
    name: "Pupil",
    age: @age,
    home: "{@home}",
    school: "{@school}",
    parent: Email.read("{@parent.name}@example.com"),
    other_parent: if @other_parent is some(other) {
      Email.read("{other.name}@example.com")
    } else {
      none
    },
  }
}

fn DrawnChild.with_id(self, id: Str) -> Child {
  parents = Person.all.filter(it => it == @parent or it == @other_parent)
  Child { id, age: @age, home: @home, school: @school, parents }
}

fn Desk.add_child(edit self, drawn: DrawnChild) {
  @plain.children.push(drawn.with_id(@office.send(Server.pupils.add(drawn.details()))))
}

fn Desk.edit_child(edit self, at: Int, drawn: DrawnChild) {
  id = copy @plain.children[at].id
  was = @office.send(Server.pupils.details(id))
  _ = @office.send(Server.pupils.update(id, Edit.of(was, drawn.details())))
  @plain.children[at] = drawn.with_id(id)
}

fn Desk.remove_child(edit self, at: Int) {
  id = @plain.children.remove(at).id
  @office.send(Server.pupils.remove(id, Seen.of(@office.send(Server.pupils.details(id)))))
}

fn Desk.move_school(edit self, school: School, corner: Corner) {
  was = SchoolDetails { name: "{school}", corner: "{@plain.schools[school]}" }
  moving = Edit.of(was, SchoolDetails { ..was, corner: "{corner}" })
  _ = @office.send(Server.schools.update(@school_ids[school], moving))
  @plain.schools[school] = corner
}

fn Desk.set_limits(edit self, younger: Blocks, older_from: NearNine, older: Blocks) {
  now = Limits { younger: younger * meters_per_block, older_from, older: older * meters_per_block }
  was = @office.send(Server.schools.walking_limits())
  _ = @office.send(Server.schools.set_limits(Edit.of(was, now)))
  @plain = District { ..@plain, younger_limit: now.younger, older_from, older_limit: now.older }
}

fn Desk.start_year(edit self) {
  shown = @office.send(Server.school_year.preview())
  @office.send(Server.school_year.start(Seen.of(shown)))
  had_rides = rides_in(@plain)
  for edit child in @plain.children { child.age += 1 }
  changes = List.filled_by(had_rides.size, i => (had_rides[i], rides_in(@plain)[i]))
  expect shown.gain_rides == changes.count(it => it == (false, true))
  expect shown.lose_rides == changes.count(it => it == (true, false))
}

fn rides_in(plain: District) -> List<Bool> {
  plain.children.map(child => plain.outcome_for(child) is not :walks(_))
}

// ## What each person is sent

fn Desk.check_results(self) {
  register = @office.send(Server.results.everyone())
  @check_list(register, @plain.children)
  for person in Person.all {
    own = @plain.children.filter(child => child.parents.has(person))
    @check_list(@people[Int(person)].send(Server.results.my_children()), own)
  }

  for at, child in @plain.children {
    asking = Server.directions.for_pupil(child.id)
    walk = @office.send(asking)
    expect walk.result == register[at]
    @check_route(child, walk)
    for parent in [Person.ann, :bo] {
      if child.parents.has(parent) {
        expect @people[Int(parent)].send(asking) == walk
      } else {
        expect @people[Int(parent)].send(asking) fails e and e.kind is :not_found
      }
    }
  }
}

fn Desk.check_list(self, shown: [PupilResult], children: [Child]) {
  expect shown.map(it => it.id) == children.map(it => it.id)
  for at, child in children {
    PupilResult { age, home, school, limit, outcome, .. } = shown[at]
    expect (age, home.name, school.name) == (child.age, "{child.home}", "{child.school}")
    expect (limit, outcome) == (@plain.limit_for(child), @plain.outcome_for(child))
  }
}

// Walks may tie, so this follows the one that was sent.
fn Desk.check_route(self, child: Child, walk: Directions) {
  var corner = child.home, meters = 0
  for step in walk.steps {
    road = @road_with(step.id)
    next = @corner_ids.find(step.to.id) else panic("it's on the map")
    expect step.from.id == @corner_ids[corner] and road.joins(corner, next)
    expect road.is_open_to(child.age) and step.meters == road.meters
    (corner, meters) = (next, meters + road.meters)
  }

  match @plain.outcome_for(child) {
    :walks(shortest) | :too_far(shortest) =>
      expect (corner, meters) == (@plain.schools[child.school], shortest)
    :no_safe_walk => expect walk.steps.is_empty()
  }

  // A reason is given just when the walk would be shorter if every road were open to everyone.
  all_open = District {
    ..@plain,
    roads: @plain.roads.map(it => Road { ..it, is_closed: false, rulings: [] }),
  }

  expect walk.avoided.is_empty() == (all_open.outcome_for(child) == @plain.outcome_for(child))
  expect walk.avoided.all(step => not @road_with(step.id).is_open_to(child.age))
}

fn Desk.road_with(self, id: Int) -> Road {
  @plain.roads.first_where(road => road.id == id) else panic("a road that was never added")
}
