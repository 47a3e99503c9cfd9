// Plays a drawn history through the real server, and through plain_district.tests. After each step,
// what each person is sent has to agree with the plain district.
import calls { Edit, Seen }
import email { Email }
import server/scenarios { Checkpoint, TestClient, checkpoint, kill, start, wait }
import ../share/limits { Limits }
import ../share/measures { Name, Walkers }
import ./account { joined, signed_in }
import ./appeals { Case }
import ./challenges
import ./directions { Directions }
import ./letters { letter_to }
import ./main { play }
import ./people { invited }
import ./plain_district { Challenge, Child, District, Person, Road }
import ./pupils { PupilDetails }
import ./results { PupilResult }
import ./rulings
import ./school_year
import ./schools { SchoolDetails }
import ./stretches { StretchDetails }
import ./village { look }
import ./corners
import ./road_map

// There are few of each, so that walks often tie, and are often exactly as long as a limit.
type Corner = Int where 0 <= it <= 4
type Blocks = Int where 1 <= it <= 4
type School = Int where 0 <= it <= 1
type NearNine = Int where 7 <= it <= 10
type Pick = Int where 0 <= it <= 9  // one of the roads or the children, counting round

const meters_per_block = 400

table Spelling | typed: Name      | meant: Str {
  usual        | "High Road"      | "High Road"
  careless     | " high  ROAD"    | "High Road"
  unbroken     | "High\u{a0}Road" | "High Road"
  other_road   | "Low Road"       | "Low Road"
}

table Distance   | meters: Int {
  a_block        | 400
  a_step         | 1
  nearly_a_block | 399
  two_blocks     | 800
  zero           | 0
}

data DrawnSplit { road: Pick, is_from_far_end: Bool, distance: Distance, moves_in: Pick }

data DrawnRoad { from: Corner, to: Corner, blocks: Blocks, name: Spelling }

data DrawnChild {
  age: NearNine,
  home: Corner,
  school: School,
  parent: Person,
  other_parent: Person?,
}

type Step =
  | add_road(DrawnRoad)
  | edit_road(Pick, Blocks, is_closed: Bool)
  | remove_road(Pick)
  | split_road(DrawnSplit)
  | add_child(DrawnChild)
  | edit_child(Pick, DrawnChild)
  | remove_child(Pick)
  | move_school(School, Corner)
  | set_limits(younger: Blocks, older_from: NearNine, older: Blocks)
  | new_year
  | restart
  | challenge(Person, Pick)
  | withdraw(Person, Pick)
  | read_case(Pick)
  | rule(Ruler, Pick, Verdict)
  | rule_on_case_read(Ruler, Verdict)

type Ruler = mo | nell | ann

table Verdict    | walkers: Walkers {
  unsafe_for_all | :nobody
  from_three     | :from_age(3)
  from_eight     | :from_age(8)
  from_nine      | :from_age(9)
  from_ten       | :from_age(10)
  safe           | :any_age
}

// A case that someone has open, and the district as it was when they opened it.
data Reading { road_id: Int, case: Case, plain: District }

data Desk {
  office: TestClient,
  people: List<TestClient>,  // in the order of `Person.all`
  corner_ids: List<Int>,
  school_ids: List<Int>,
  plain: District,
  reading: Reading? = none,
}

test "after any history, everyone is sent what a plain district would send them" (
  roads: [DrawnRoad; 7],
  children: [DrawnChild; 4],
  steps: [Step; 16],
) with scenarios {
  set_time_limit(5m)
  play(() => {
    var desk = open_desk()
    for road in roads { desk.add_road(road) }
    for child in children { desk.add_child(child) }
    desk.check_results()
    desk.take_step(:read_case(0))
    for step in steps {
      desk.take_step(step)
      wait(1m)  // Its letters go.
      desk.check_all()
    }
  })
}

// A history seldom splits a road that has been challenged and ruled on, and then splits a half.
test "however often roads are split, their rulings and challenges stay with every part" (
  children: [DrawnChild; 3],
  rounds: [(Person, Pick, Verdict?, DrawnSplit); 5],
  name_again: Spelling,
) with scenarios {
  set_time_limit(5m)
  play(() => {
    var desk = open_desk()
    ends = [(2, 0), (1, 2), (0, 1)]
    for (from, to) in ends {
      desk.add_road(DrawnRoad { from, to, blocks: 3, name: :usual })
    }

    for child in children { desk.add_child(child) }
    for (parent, pick, verdict, split) in rounds {
      desk.take_step(:challenge(parent, pick))
      if verdict is some(it) { desk.take_step(:rule(:nell, pick, it)) }
      desk.take_step(:read_case(split.road))
      desk.take_step(:split_road(split))
      desk.check_all()
      desk.take_step(:rule_on_case_read(:mo, :from_nine))
    }

    for (from, to) in ends {
      desk.add_road(DrawnRoad { from, to, blocks: 3, name: name_again })
    }
  })
}

// A history seldom has several kinds of news for one family. Here most walks are by road 0, and the
// way round it is too far for some.
test "whoever lives where, each family's letter has just its news" (
  children: [DrawnChild; 8],
  rounds: [(Person, Verdict); 4],
) with scenarios {
  set_time_limit(5m)
  play(() => {
    var desk = open_desk()
    for (from, to, blocks) in [(0, 1, 1), (0, 2, 2), (2, 1, 2), (3, 1, 1), (4, 0, 1)] {
      desk.add_road(DrawnRoad { from, to, blocks, name: :usual })
    }

    for child in children { desk.add_child(child) }
    for (parent, verdict) in rounds {
      desk.take_step(:challenge(parent, 0))
      desk.take_step(:rule(if parent is :mo { :nell } else { :mo }, 0, verdict))
    }
  })
}

// Three roads of one name seldom meet in a history, so this tries every road that could be added to
// a ring that has one road across it.
test "a new road is refused just where it would double an unsafe one" (
  roads: [(Spelling, Verdict, Bool); 6],
  name: Spelling,
) with scenarios {
  set_time_limit(5m)
  play(() => {
    var desk = open_desk()
    for at, (from, to) in [(0, 1), (2, 1), (2, 3), (3, 4), (0, 4), (2, 0)] {
      desk.add_road(DrawnRoad { from, to, blocks: 1, name: roads[at].0 })
    }

    for at, (_, verdict, is_closed) in roads {
      desk.rule(:mo, desk.read_case(at), verdict.walkers)
      desk.edit_road(at, 1, is_closed)
    }

    for from in 0..5 {
      for to in 0..5 {
        desk.add_road(DrawnRoad { from, to, blocks: 1, name })
        if desk.plain.roads.size > roads.size { desk.remove_road(roads.size) }
      }
    }
  })
}

fn open_desk() -> Desk {
  office = signed_in("admin")
  corner_ids = List.filled_by(5, corner => village.add_corner(office, "{corner}"))
  school_ids = List.filled_by(2, school => village.add_school(office, "{school}", "{school}"))
  people = [joined("ann"), joined("bo"), invited("mo", :committee).0, invited("nell", :committee).0]
  Desk { office, people, corner_ids, school_ids, plain: District { schools: [0, 1] } }
}

// ## The steps

fn Desk.take_step(edit self, step: Step) {
  (roads, children) = (@plain.roads.size, @plain.children.size)
  match step {
    :add_road(drawn) => @add_road(drawn)
    :edit_road(pick, blocks, is_closed) => if roads > 0 {
      @edit_road(pick % roads, blocks, is_closed)
    }
    :remove_road(pick) => if roads > 0 { @remove_road(pick % roads) }
    :split_road(drawn) => if roads > 0 { @split_road(drawn.road % roads, drawn) }
    :add_child(drawn) => @add_child(drawn)
    :edit_child(pick, drawn) => if children > 0 { @edit_child(pick % children, drawn) }
    :remove_child(pick) => if children > 0 { @remove_child(pick % children) }
    :move_school(school, corner) => @move_school(school, corner)
    :set_limits(younger, older_from, older) => @set_limits(younger, older_from, older)
    :new_year => @start_year()
    :restart => {
      kill()
      start([])
    }
    :challenge(person, pick) => if roads > 0 { @challenge(person, pick % roads) }
    :withdraw(person, pick) => if roads > 0 { @withdraw(person, pick % roads) }
    :read_case(pick) => if roads > 0 { @reading = @read_case(pick % roads) }
    :rule(ruler, pick, verdict) => if roads > 0 {
      @rule(ruler, @read_case(pick % roads), verdict.walkers)
    }
    :rule_on_case_read(ruler, verdict) => if copy @reading is some(reading) {
      @rule(ruler, reading, verdict.walkers)
    }
  }
}

fn Desk.add_road(edit self, drawn: DrawnRoad) {
  (from, to, meters) = (drawn.from, drawn.to, drawn.blocks * meters_per_block)
  adding = Server.stretches.add(drawn.name.typed, @corner_ids[from], @corner_ids[to], meters)
  added = Road { id: 0, name: drawn.name.meant, ends: (from, to), meters }
  if from == to or @plain.roads.any(road => road.joins(from, to)) {
    expect @office.send(adding) fails e and e.kind is :invalid
  } else if @plain.would_double(added) {
    expect @office.send(adding) fails e and e.message.contains("split that stretch")
  } else if @plain.would_relist(added) {
    expect @office.send(adding) fails e and e.message.contains("on the map in parts")
  } else {
    @plain.roads.push(Road {
      ..added,
      id: village.add_stretch(
        @office,
        drawn.name.typed,
        @corner_ids[from],
        @corner_ids[to],
        meters,
      ),
    })
  }
}

fn Desk.edit_road(edit self, at: Int, blocks: Blocks, is_closed: Bool) {
  edit road = @plain.roads[at]
  was = @office.send(Server.stretches.details(road.id))
  now = StretchDetails { ..was, meters: blocks * meters_per_block, is_closed }
  _ = @office.send(
    Server.stretches.update(road.id, Edit.of(was, now), look(@office, :edit_stretch(road.id, now)))
  )
  road.meters = now.meters
  road.is_closed = is_closed
}

fn Desk.remove_road(edit self, at: Int) {
  road = copy @plain.roads[at]
  seen = Seen.of(@office.send(Server.stretches.details(road.id)))
  if road.rulings.is_empty() and road.challenges.is_empty() {
    village.remove_stretch(@office, road.id)
    _ = @plain.roads.remove(at)
  } else {
    expect @office.send(Server.stretches.remove(road.id, seen)) fails e and e.kind is :invalid
  }
}

// If it's split, one of the children then moves to the new corner.
fn Desk.split_road(edit self, at: Int, drawn: DrawnSplit) {
  (road, corner, distance) = (copy @plain.roads[at], @corner_ids.size, drawn.distance.meters)
  (end, meters) = if drawn.is_from_far_end {
    (road.ends.1, road.meters - distance)
  } else {
    (road.ends.0, distance)
  }

  call = village.split_call(@office, road.id, "{corner}", @corner_ids[end], distance)
  if meters < 1 or meters >= road.meters or not road.waiting().is_empty() {
    expect @office.send(call) fails e and e.kind is :invalid
    expect @office.send(Server.corners.list()).size == corner
    return
  }

  (register, since) = (@office.send(Server.results.everyone()), checkpoint())
  halves = @office.send(call)
  wait(1m)
  expect @office.send(Server.results.everyone()) == register
  expect since.outgoing_calls("MAIL").is_empty()
  @corner_ids.push(@office.send(Server.road_map.one_stretch(halves.0)).to.id)
  @plain.split(at, corner, meters, halves)

  if @plain.children.is_empty() { return }
  edit child = @plain.children[drawn.moves_in % register.size]
  village.edit_pupil(@office, child.id, it => { it.home = "{corner}" })
  child.home = corner
  wait(1m)
}

fn DrawnChild.details(self) -> PupilDetails {
  PupilDetails {
    name: "Pupil",
    age: @age,
    home: "{@home}",
    school: "{@school}",
    parent: Email.read("{@parent.name}@example.com"),
    other_parent: if @other_parent is some(other) {
      Email.read("{other.name}@example.com")
    } else {
      none
    },
  }
}

fn DrawnChild.with_id(self, id: Str) -> Child {
  parents = Person.all.filter(it => it == @parent or it == @other_parent)
  Child { id, age: @age, home: @home, school: @school, parents }
}

fn Desk.add_child(edit self, drawn: DrawnChild) {
  @plain.children.push(drawn.with_id(@office.send(Server.pupils.add(drawn.details()))))
}

fn Desk.edit_child(edit self, at: Int, drawn: DrawnChild) {
  id = copy @plain.children[at].id
  village.edit_pupil(@office, id, it => { it = drawn.details() })
  @plain.children[at] = drawn.with_id(id)
}

fn Desk.remove_child(edit self, at: Int) {
  id = @plain.children.remove(at).id
  @office.send(Server.pupils.remove(id, Seen.of(@office.send(Server.pupils.details(id)))))
}

fn Desk.move_school(edit self, school: School, corner: Corner) {
  was = SchoolDetails { name: "{school}", corner: "{@plain.schools[school]}" }
  moving = Edit.of(was, SchoolDetails { ..was, corner: "{corner}" })
  _ = @office.send(
    Server.schools.update(
      @school_ids[school],
      moving,
      look(@office, :edit_school(@school_ids[school], SchoolDetails { ..was, corner: "{corner}" })),
    )
  )
  @plain.schools[school] = corner
}

fn Desk.set_limits(edit self, younger: Blocks, older_from: NearNine, older: Blocks) {
  now = Limits { younger: younger * meters_per_block, older_from, older: older * meters_per_block }
  was = @office.send(Server.schools.walking_limits())
  _ = @office.send(Server.schools.set_limits(Edit.of(was, now), look(@office, :set_limits(now))))
  @plain = District { ..@plain, younger_limit: now.younger, older_from, older_limit: now.older }
}

fn Desk.start_year(edit self) {
  shown = @office.send(Server.school_year.preview())
  starting = Server.school_year.start(Seen.of(shown.last_started))
  if @plain.children.any(child => child.age == 21) {
    expect @office.send(starting) fails e and e.kind is :invalid
    return
  }

  village.start_year(@office)
  had_rides = rides_in(@plain)
  for edit child in @plain.children { child.age += 1 }
  changes = List.filled_by(had_rides.size, i => (had_rides[i], rides_in(@plain)[i]))
  expect shown.gain_rides == changes.count(it => it == (false, true))
  expect shown.lose_rides == changes.count(it => it == (true, false))
}

fn rides_in(plain: District) -> List<Bool> {
  plain.children.map(child => plain.outcome_for(child) is not :walks(_))
}

fn Desk.challenge(edit self, author: Person, at: Int) {
  edit road = @plain.roads[at]
  round = road.rulings.size
  call = Server.challenges.make(road.id, Seen.of(round), :traffic, "{author.name}")
  if not @plain.children.any(child => child.parents.has(author)) {
    expect @people[Int(author)].send(call) fails e and e.kind is :forbidden
  } else if road.rulings.last() is some(:nobody) or road.waiting().has(author) {
    expect @people[Int(author)].send(call) fails e and e.kind is :invalid
  } else {
    @people[Int(author)].send(call)
    road.challenges.push(Challenge { author, road_id: road.id, round })
    wait(1s)  // The lists go by time, so no two challenges share one.
  }
}

// Withdraws one of their own, even if it has been answered, or else one that they never made.
fn Desk.withdraw(edit self, author: Person, pick: Int) {
  at = @plain.roads.find_where(it => it.challenges.any(made => made.author == author)) else pick
  edit road = @plain.roads[at]
  own = copy road.challenges.last_where(it => it.author == author)
  call = Server.challenges.withdraw(own?.road_id else road.id, own?.round else 0)
  if road.waiting().has(author) {
    @people[Int(author)].send(call)
    road.challenges.retain(it => it != own)
  } else {
    expect @people[Int(author)].send(call) fails e
      and e.kind == if own is none { :not_found } else { :invalid }
  }
}

fn Desk.read_case(self, at: Int) -> Reading {
  road_id = @plain.roads[at].id
  Reading { road_id, case: @office.send(Server.appeals.case_for(road_id)), plain: @plain }
}

fn Desk.rule(edit self, ruler: Ruler, reading: Reading, walkers: Walkers) {
  person = Person.from_name(ruler.name) else panic("a ruler is one of the people")
  client = copy @people[Int(person)]
  call = Server.rulings.make(reading.road_id, Seen.of(reading.case.fingerprint), walkers, "Why.")
  found = @plain.roads.find_where(it => it.id == reading.road_id)
  if not person.is_member() or (found is some(it) and @plain.roads[it].waiting().has(person)) {
    expect client.send(call) fails e and e.kind is :forbidden
    return
  }

  at = found else {
    expect client.send(call) fails e and e.kind is :not_found
    return
  }

  if @plain.roads[at].is_closed and @plain.roads[at].is_eased_by(walkers) {
    expect client.send(call) fails e and e.message.contains("has to reopen it")
    return
  }

  if @has_changed(reading, at) {
    expect client.send(call) fails e and e.message.starts_with("This case has changed")
    return
  }

  (before, challengers, since) = (@walks(), @plain.roads[at].waiting(), checkpoint())
  client.send(call)
  wait(1m)
  @plain = @plain.after_ruling(at, walkers)
  after = @walks()
  for i, walk in after {
    listed = reading.case.dependents.first_where(it => it.pupil.id == walk.result.id)
    expect walk.result.outcome == (listed?.stake.under(walkers) else before[i].result.outcome)
  }

  @check_mail(since, before, after, challengers)
}

// A challenge that was withdrawn and made again is a new one, so those are compared as they're
// sent.
fn Desk.has_changed(self, reading: Reading, at: Int) -> Bool {
  was = reading.plain.roads.find_where(it => it.id == reading.road_id) else panic("it was read")
  reading.plain.at_stake(was) != @plain.at_stake(at)
    or reading.plain.roads[was].rulings != @plain.roads[at].rulings
    or reading.case.challenges != @read_case(at).case.challenges
}

fn Desk.walks(self) -> List<Directions> {
  @plain.children.map(child => @office.send(Server.directions.for_pupil(child.id)))
}

// ## What each person is sent

fn Desk.check_all(self) {
  @check_results()
  @check_challenges()
  @check_cases()
}

fn Desk.check_results(self) {
  register = @office.send(Server.results.everyone())
  @check_list(register, @plain.children)
  for person in Person.all {
    own = @plain.children.filter(child => child.parents.has(person))
    @check_list(@people[Int(person)].send(Server.results.my_children()), own)
  }

  for at, child in @plain.children {
    asking = Server.directions.for_pupil(child.id)
    walk = @office.send(asking)
    expect walk.result == register[at]
    @check_route(child, walk)
    for parent in [Person.ann, :bo] {
      if child.parents.has(parent) {
        expect @people[Int(parent)].send(asking) == walk
      } else {
        expect @people[Int(parent)].send(asking) fails e and e.kind is :not_found
      }
    }
  }
}

fn Desk.check_list(self, shown: [PupilResult], children: [Child]) {
  expect shown.map(it => it.id) == children.map(it => it.id)
  for at, child in children {
    PupilResult { age, home, school, limit, outcome, .. } = shown[at]
    expect (age, home.name, school.name) == (child.age, "{child.home}", "{child.school}")
    expect (limit, outcome) == (@plain.limit_for(child), @plain.outcome_for(child))
  }
}

// Walks may tie, so this follows the one that was sent.
fn Desk.check_route(self, child: Child, walk: Directions) {
  var corner = child.home, meters = 0
  for step in walk.steps {
    road = @road_with(step.id)
    next = @corner_ids.find(step.to.id) else panic("it's on the map")
    expect step.from.id == @corner_ids[corner] and road.joins(corner, next)
    expect road.is_open_to(child.age) and step.meters == road.meters
    (corner, meters) = (next, meters + road.meters)
  }

  match @plain.outcome_for(child) {
    :walks(shortest) | :too_far(shortest) =>
      expect (corner, meters) == (@plain.schools[child.school], shortest)
    :no_safe_walk => expect walk.steps.is_empty()
  }

  // A reason is given just when the walk would be shorter if every road were open to everyone.
  all_open = District {
    ..@plain,
    roads: @plain.roads.map(it => Road { ..it, is_closed: false, rulings: [] }),
  }

  expect walk.avoided.is_empty() == (all_open.outcome_for(child) == @plain.outcome_for(child))
  expect walk.avoided.all(step => not @road_with(step.id).is_open_to(child.age))
}

fn Desk.road_with(self, id: Int) -> Road {
  @plain.roads.first_where(road => road.id == id) else panic("a road that was never added")
}

fn Desk.check_challenges(self) {
  for person in Person.all {
    // Each challenge, once for each road on the map that it's about.
    var own = List<(Int, Int, Int, Walkers?)>()
    for road in @plain.roads {
      for it in road.challenges.filter(made => made.author == person) {
        own.push((road.id, it.round, it.road_id, road.rulings.get(it.round)))
      }
    }

    sent = @people[Int(person)].send(Server.challenges.mine())
    expect sent.may_challenge == @plain.children.any(child => child.parents.has(person))
    expect sent.made.all(it => it.reason == person.name)
    shown = sent.made.flat_map(it => {
      on_map: List<Int> = if it.parts.is_empty() {
        [it.stretch.id]
      } else {
        it.parts.map(part => part.id)
      }

      on_map.map(id => (id, it.round, it.stretch.id, it.answer?.walkers))
    })

    expect shown.sorted_by(it => (it.0, it.1)) == own
  }

  on_foot = @walks().filter(it => it.result.outcome is :walks(_) and it.result.notice is none)
  queue = @office.send(Server.appeals.waiting()).sorted_by(it => it.stretch.id)
  expect queue.map(it => it.stretch.id)
    == @plain.roads.filter(it => not it.waiting().is_empty()).map(it => it.id)
  for appeal in queue {
    id = appeal.stretch.id
    waiting = @road_with(id).waiting()
    expect appeal.challenges == waiting.size and appeal.oldest.opening == waiting[0].name
    expect appeal.walked_by == on_foot.count(walk => walk.steps.any(step => step.id == id))
  }
}

fn Desk.check_cases(self) {
  for at, road in @plain.roads {
    case = @people[Int(Person.mo)].send(Server.appeals.case_for(road.id))
    stakes = case.dependents.map(
      it => (copy it.pupil.id, Int(it.stake.age), it.stake.if_allowed, it.stake.if_barred)
    )
    expect stakes == @plain.at_stake(at)
    listed = @plain.children.filter(child => stakes.any(it => it.0 == child.id))
    @check_list(case.dependents.map(it => it.pupil), listed)
    expect case.challenges.map(it => (it.parent, it.is_waiting))
      == road.challenges.map(it => (Text(it.author.name), it.round == road.rulings.size))
    expect (case.refusal is none) == not road.waiting().has(:mo)

    on_record = @people[Int(Person.ann)].send(Server.rulings.on_stretch(road.id))
    expect on_record.map(it => it.walkers) == road.rulings.reversed()
  }

  in_force = @people[Int(Person.ann)].send(Server.rulings.in_force())
  expect in_force.map(it => (it.stretch.id, it.walkers)).sorted_by(it => it.0)
    == @plain.roads.filter_map(it => (it.id, try it.rulings.last()))
}

// The mail has to tell each family what they'd find by looking before the ruling and after it.
fn Desk.check_mail(
  self,
  since: Checkpoint,
  before: [Directions],
  after: [Directions],
  challengers: [Person],
) {
  for person in Person.all {
    var news = List<Text>()
    for i, child in @plain.children {
      if child.parents.has(person) { news.push(news_of(before[i], after[i])) }
    }

    if challengers.has(person) { news.push("answers your challenge") }
    in_order = [
      "no longer qualifies",
      "now gets the bus",
      "a different route",
      "answers your challenge",
    ]

    letter = letter_to(person.name, since)
    due = in_order.filter(it => news.has(it))
    expect letter.lines().flat_map(line => in_order.filter(it => line.contains(it))) == due
    expect letter.is_empty() == due.is_empty() and not letter.contains("Pupil")
  }
}

fn news_of(before: Directions, after: Directions) -> Text {
  (did_walk, walks) = (before.result.outcome is :walks(_), after.result.outcome is :walks(_))
  if did_walk != walks {
    return if walks { "no longer qualifies" } else { "now gets the bus" }
  }

  has_moved = before.steps.map(it => it.to.id) != after.steps.map(it => it.to.id)
  if walks and has_moved { "a different route" } else { "" }
}
