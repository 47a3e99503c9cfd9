// Plays a drawn history through the real server, and through plain_district.tests. After each step,
// what each person is sent has to agree with the plain district.
import calls { CallError, Edit, Seen }
import email { Email }
import time { Date }
import zone
import server/scenarios { Checkpoint, TestClient, checkpoint, kill, set_peer, start, wait }
import ../share/limits { Limits }
import ../share/measures { Name, NoticeDays, Walkers }
import ../share/outcomes { Outcome }
import ./account { joined, signed_in }
import ./actions
import ./appeals { Case }
import ./challenges
import ./directions { Directions }
import ./mailbox { letter_to }
import ./main { play }
import ./notice_list { IfTold }
import ./pasting { Tally }
import ./people { invited }
import ./plain_district { Challenge, Child, District, News, Notice, Person, Road, Sentence }
import ./proposals { Proposal }
import ./pupils { PupilDetails }
import ./results { PupilResult }
import ./rulings
import ./school_year
import ./schools { SchoolDetails }
import ./stretches { NewStretch, StretchDetails }
import ./corners
import ./road_map

// There are few of each, so that walks often tie, and are often exactly as long as a limit.
type Corner = Int where 0 <= it <= 4
type Blocks = Int where 1 <= it <= 4
type School = Int where 0 <= it <= 1
type NearNine = Int where 7 <= it <= 10
type Pick = Int where 0 <= it <= 9  // one of the roads or the children, counting round

const meters_per_block = 400

table Spelling | typed: Name      | meant: Str {
  usual        | "High Road"      | "High Road"
  careless     | " high  ROAD"    | "High Road"
  unbroken     | "High\u{a0}Road" | "High Road"
  other_road   | "Low Road"       | "Low Road"
}

table Distance   | meters: Int {
  a_block        | 400
  a_step         | 1
  nearly_a_block | 399
  two_blocks     | 800
  zero           | 0
}

// A notice often ends just before or just after a pause.
table Period | days: NoticeDays {
  a_week     | 7
  eight_days | 8
  two_weeks  | 14
}

table Pause  | days: Int {
  a_week     | 7
  a_day      | 1
  eight_days | 8
}

data DrawnSplit { road: Pick, is_from_far_end: Bool, distance: Distance, moves_in: Pick }

data DrawnRoad { from: Corner, to: Corner, blocks: Blocks, name: Spelling }

data DrawnChild {
  age: NearNine,
  home: Corner,
  school: School,
  parent: Person?,
  other_parent: Person?,
}

data DrawnRow { drawn: DrawnChild, has_other_name: Bool, gives_addresses: Bool }
type DrawnRows = List<DrawnRow> where 1 <= it.size <= 3

type Step =
  | add_road(DrawnRoad)
  | edit_road(Pick, Blocks, is_closed: Bool)
  | remove_road(Pick)
  | split_road(DrawnSplit)
  | add_child(DrawnChild)
  | edit_child(Pick, DrawnChild)
  | remove_child(Pick)
  | paste(DrawnRows)
  | move_school(School, Corner)
  | set_limits(younger: Blocks, older_from: NearNine, older: Blocks)
  | new_year
  | restart
  | set_period(Period)
  | pause(Pause, is_stopped: Bool)
  | set_relay(refuses: Bool)
  | record_told(Pick)
  | challenge(Person, Pick)
  | withdraw(Person, Pick)
  | read_case(Pick)
  | rule(Ruler, Pick, Verdict)
  | rule_on_case_read(Ruler, Verdict)

type Ruler = mo | nell | ann

table Verdict    | walkers: Walkers {
  unsafe_for_all | :nobody
  from_three     | :from_age(3)
  from_eight     | :from_age(8)
  from_nine      | :from_age(9)
  from_ten       | :from_age(10)
  safe           | :any_age
}

// A case that someone has open, and the district as it was when they opened it.
data Reading { road_id: Int, case: Case, plain: District }

data Desk {
  office: TestClient,
  people: List<TestClient>,  // in the order of `Person.all`
  corner_ids: List<Int>,
  school_ids: List<Int>,
  plain: District,
  reading: Reading? = none,
  is_relay_down: Bool = false,
}

test "after any history, everyone is sent what a plain district would send them" (
  roads: [DrawnRoad; 7],
  children: [DrawnChild; 4],
  steps: [Step; 16],
) with scenarios {
  set_time_limit(5m)
  play(() => {
    var desk = open_desk()
    for road in roads { desk.add_road(road) }
    for child in children { desk.add_child(child) }
    desk.check_results()
    desk.take_step(:read_case(0))
    for step in steps {
      desk.take_step(step)
      desk.check_all()
    }
  })
}

// A history seldom splits a road that has been challenged and ruled on, and then splits a half.
test "however often roads are split, their rulings and challenges stay with every part" (
  children: [DrawnChild; 3],
  rounds: [(Person, Pick, Verdict?, DrawnSplit); 5],
  name_again: Spelling,
) with scenarios {
  set_time_limit(5m)
  play(() => {
    var desk = open_desk()
    ends = [(2, 0), (1, 2), (0, 1)]
    for (from, to) in ends {
      desk.add_road(DrawnRoad { from, to, blocks: 3, name: :usual })
    }

    for child in children { desk.add_child(child) }
    for (parent, pick, verdict, split) in rounds {
      desk.take_step(:challenge(parent, pick))
      if verdict is some(it) { desk.take_step(:rule(:nell, pick, it)) }
      desk.take_step(:read_case(split.road))
      desk.take_step(:split_road(split))
      desk.check_all()
      desk.take_step(:rule_on_case_read(:mo, :from_nine))
    }

    for (from, to) in ends {
      desk.add_road(DrawnRoad { from, to, blocks: 3, name: name_again })
    }
  })
}

// A history seldom has several kinds of news for one family. Here most walks are by road 0, and the
// way round it is too far for some.
test "whoever lives where, each family's letter has just its news" (
  children: [DrawnChild; 8],
  rounds: [(Person, Verdict); 4],
) with scenarios {
  set_time_limit(5m)
  play(() => {
    var desk = open_desk()
    for (from, to, blocks) in [(0, 1, 1), (0, 2, 2), (2, 1, 2), (3, 1, 1), (4, 0, 1)] {
      desk.add_road(DrawnRoad { from, to, blocks, name: :usual })
    }

    for child in children { desk.add_child(child) }
    for (parent, verdict) in rounds {
      desk.take_step(:challenge(parent, 0))
      desk.take_step(:rule(if parent is :mo { :nell } else { :mo }, 0, verdict))
    }
  })
}

type RoadStep = change(Pick, Blocks, is_closed: Bool) | remove(Pick) | add(DrawnRoad)

// A history seldom shuts a road that's walked and has a way round. Here every corner has several
// ways to school, which often tie.
test "whatever the office does to the roads, just those who walked a shut one hear of a new route" (
  children: [DrawnChild; 6],
  steps: [RoadStep; 8],
) with scenarios {
  set_time_limit(5m)
  play(() => {
    var desk = open_desk()
    for (from, to, blocks) in [
      (0, 1, 2),
      (0, 2, 1),
      (2, 1, 1),
      (0, 3, 1),
      (3, 1, 1),
      (4, 2, 1),
      (4, 3, 1),
      (4, 0, 2),
    ] {
      desk.add_road(DrawnRoad { from, to, blocks, name: :usual })
    }

    desk.set_limits(2, 9, 4)
    for child in children { desk.add_child(child) }
    for step in steps {
      desk.take_step(match step {
        :change(pick, blocks, is_closed) => :edit_road(pick, blocks, is_closed)
        :remove(pick) => :remove_road(pick)
        :add(drawn) => :add_road(drawn)
      })
    }
  })
}

type LetterStep =
  | set_limits(younger: Blocks, older: Blocks)
  | rule(challenger: Person, Verdict)
  | move_child(Pick, Corner)
  | readdress(Pick, parent: Person?, other_parent: Person?)
  | replace_child(Pick, DrawnChild)

// Elsewhere each letter goes at once. Here the district changes several times while they wait.
test "whatever happens while a letter waits, it's true to the register as it goes" (
  children: [DrawnChild; 6],
  outages: [[LetterStep; 4]; 3],
) with scenarios {
  set_time_limit(5m)
  play(() => {
    var desk = open_desk()
    for (from, to, blocks) in [(0, 1, 1), (0, 2, 2), (2, 1, 2), (3, 1, 2), (4, 0, 2)] {
      desk.add_road(DrawnRoad { from, to, blocks, name: :usual })
    }

    desk.set_limits(1, 9, 4)
    for child in children { desk.add_child(child) }
    for steps in outages {
      since = checkpoint()
      set_peer("smtp", :down, optional: true)
      desk.is_relay_down = true
      for step in steps { desk.take_letter_step(step) }
      set_peer("smtp", :ok, optional: true)
      desk.is_relay_down = false
      wait(15m)
      desk.check_letters(since)
      desk.check_notices()
    }
  })
}

fn Desk.take_letter_step(edit self, step: LetterStep) {
  match step {
    :set_limits(younger, older) => @set_limits(younger, 9, older)
    :rule(challenger, verdict) => {
      @take_step(:challenge(challenger, 0))
      @take_step(:rule(if challenger is :mo { :nell } else { :mo }, 0, verdict))
    }
    :move_child(pick, home) => {
      at = pick % @plain.children.size
      child = Child { ..@plain.children[at], home }
      was = @office.send(Server.pupils.details(child.id))
      @replace_child(at, PupilDetails { ..was, home: "{home}" }, child)
    }
    :readdress(pick, parent, other_parent) => {
      at = pick % @plain.children.size
      was = copy @plain.children[at]
      @edit_child(at, DrawnChild {
        age: was.age,
        home: was.home,
        school: was.school,
        parent,
        other_parent,
      })
    }
    :replace_child(pick, drawn) => {
      @remove_child(pick % @plain.children.size)
      @add_child(drawn)
    }
  }
}

// A history seldom pastes twice. Here a pupil's age or school often decides whether they ride.
test "whatever is pasted, just the pupils who have a row are updated" (
  children: [DrawnChild; 4],
  pastes: [DrawnRows; 6],
) with scenarios {
  set_time_limit(5m)
  play(() => {
    var desk = open_desk()
    for (from, to, blocks) in [(0, 1, 2), (0, 2, 2), (2, 1, 3), (3, 1, 1), (4, 0, 1)] {
      desk.add_road(DrawnRoad { from, to, blocks, name: :usual })
    }

    desk.set_limits(1, 9, 2)
    for child in children { desk.add_child(child) }
    for rows in pastes {
      desk.paste(rows)
      desk.check_results()
      desk.check_notices()
    }
  })
}

type NoticeStep =
  | set_limits(Blocks)
  | edit_child(Pick, DrawnChild)
  | rule(Verdict)
  | set_period(Period)
  | pause(Pause, is_stopped: Bool)
  | set_relay(refuses: Bool)
  | record_told(Pick)

// A history seldom sees a notice through to its end. Here everyone with a walk starts on notice.
test "whatever happens during a notice, the bus only stops once a told family's last day has passed" (
  children: [DrawnChild; 5],
  relay_refuses: Bool,
  steps: [NoticeStep; 12],
) with scenarios {
  set_time_limit(5m)
  play(() => {
    var desk = open_desk()
    for (from, to, blocks) in [(0, 1, 1), (0, 2, 2), (2, 1, 2), (3, 1, 2), (4, 0, 2)] {
      desk.add_road(DrawnRoad { from, to, blocks, name: :usual })
    }

    desk.set_limits(1, 9, 1)
    for child in children { desk.add_child(child) }
    desk.take_step(:set_relay(relay_refuses))
    desk.set_limits(4, 9, 4)
    for step in steps {
      register = desk.office.send(Server.results.everyone())
      desk.take_step(match step {
        :set_limits(blocks) => :set_limits(blocks, 9, 4)
        :edit_child(pick, drawn) => :edit_child(pick, drawn)
        :rule(verdict) => :rule(:mo, 0, verdict)
        :set_period(period) => :set_period(period)
        :pause(pause, is_stopped) => :pause(pause, is_stopped)
        :set_relay(refuses) => :set_relay(refuses)
        :record_told(pick) => :record_told(pick)
      })

      desk.check_results()
      desk.check_notices()

      // The harm, judged only by what the office is sent.
      for at, now in desk.office.send(Server.results.everyone()) {
        if gets_bus(register[at]) and not gets_bus(now) {
          expect register[at].notice?.last_day is some(day) and day < date_of(desk.plain.today)
        }
      }
    }
  })
}

fn gets_bus(pupil: PupilResult) -> Bool {
  pupil.outcome is not :walks(_) or pupil.notice is not none
}

fn date_of(day: Int) -> Date {
  Date { year: 2027, month: 3, day: 1 }.plus_days(day) else panic("a history is short")
}

// Three roads of one name seldom meet in a history, so this tries every road that could be added to
// a ring that has one road across it.
test "a new road is refused just where it would double an unsafe one" (
  roads: [(Spelling, Verdict, Bool); 6],
  name: Spelling,
) with scenarios {
  set_time_limit(5m)
  play(() => {
    var desk = open_desk()
    for at, (from, to) in [(0, 1), (2, 1), (2, 3), (3, 4), (0, 4), (2, 0)] {
      desk.add_road(DrawnRoad { from, to, blocks: 1, name: roads[at].0 })
    }

    for at, (_, verdict, is_closed) in roads {
      desk.rule(:mo, desk.read_case(at), verdict.walkers)
      desk.edit_road(at, 1, is_closed)
    }

    for from in 0..5 {
      for to in 0..5 {
        desk.add_road(DrawnRoad { from, to, blocks: 1, name })
        if desk.plain.roads.size > roads.size { desk.remove_road(roads.size) }
      }
    }
  })
}

fn open_desk() -> Desk {
  office = signed_in("admin")
  corner_ids = List.filled_by(5, corner => actions.add_corner(office, "{corner}"))
  school_ids = List.filled_by(2, school => actions.add_school(office, "{school}", "{school}"))
  people = [joined("ann"), joined("bo"), invited("mo", :committee).0, invited("nell", :committee).0]
  Desk { office, people, corner_ids, school_ids, plain: District { schools: [0, 1] } }
}

// ## The steps

fn Desk.take_step(edit self, step: Step) {
  (roads, children) = (@plain.roads.size, @plain.children.size)
  match step {
    :add_road(drawn) => @add_road(drawn)
    :edit_road(pick, blocks, is_closed) => if roads > 0 {
      @edit_road(pick % roads, blocks, is_closed)
    }
    :remove_road(pick) => if roads > 0 { @remove_road(pick % roads) }
    :split_road(drawn) => if roads > 0 { @split_road(drawn.road % roads, drawn) }
    :add_child(drawn) => @add_child(drawn)
    :edit_child(pick, drawn) => if children > 0 { @edit_child(pick % children, drawn) }
    :remove_child(pick) => if children > 0 { @remove_child(pick % children) }
    :paste(rows) => @paste(rows)
    :move_school(school, corner) => @move_school(school, corner)
    :set_limits(younger, older_from, older) => @set_limits(younger, older_from, older)
    :new_year => @start_year()
    :restart => {
      kill()
      start([])
    }
    :set_period(period) => {
      actions.set_period(@office, period.days)
      @plain.period = period.days
    }
    :pause(pause, is_stopped) => @pause(pause.days, is_stopped)
    :set_relay(refuses) => {
      set_peer("smtp", if refuses { :status(550) } else { :ok }, optional: true)
      @plain.relay_refuses = refuses
    }
    :record_told(pick) => if children > 0 { @record_told(pick % children) }
    :challenge(person, pick) => if roads > 0 { @challenge(person, pick % roads) }
    :withdraw(person, pick) => if roads > 0 { @withdraw(person, pick % roads) }
    :read_case(pick) => if roads > 0 { @reading = @read_case(pick % roads) }
    :rule(ruler, pick, verdict) => if roads > 0 {
      @rule(ruler, @read_case(pick % roads), verdict.walkers)
    }
    :rule_on_case_read(ruler, verdict) => if copy @reading is some(reading) {
      @rule(ruler, reading, verdict.walkers)
    }
  }
}

// Makes a change as the page would, once the plain district has been edited from `before`.
fn Desk.settle(edit self, before: District, proposal: Proposal, send: fn(Text?) fails CallError) {
  shut =
    before.roads.filter(road => not @plain.roads.any(it => it.id == road.id and not it.is_closed))
  old_walks = if shut.is_empty() { [] } else { @walks() }
  var affected = List<(Text, Outcome, Outcome, Bool)>()
  for at, child in @plain.children {
    was = before.children[at]
    if before.qualifies(was) != @plain.qualifies(child) {
      affected.push(
        (child.id, before.outcome_for(was), @plain.outcome_for(child), was.notice is not none)
      )
    }
  }

  (preview, since) = (@office.send(Server.proposals.preview(proposal)), checkpoint())
  expect preview.effects.pupils.map(it => (it.id, it.before, it.after, it.is_on_notice)) == affected
  is_loss = affected.any(it => it.2 is :walks(_))
  expect preview.effects.last_day
    == if is_loss { some(date_of(@plain.today + @plain.period)) } else { none }
  if affected.is_empty() {
    send(none)
  } else {
    expect send(none) fails e and e.code == "look_first"
    send(preview.fingerprint)
  }

  wait(1m)
  var news = @plain.follow(before)
  for at, walk in old_walks {
    is_cut_off = walk.steps.any(step => shut.any(it => it.id == step.id))
    rides = before.qualifies(before.children[at]) or @plain.qualifies(@plain.children[at])
    if is_cut_off and not rides { news[at] = :new_route }
  }

  @check_mail(since, news, [])
}

fn Desk.pause(edit self, days: Int, is_stopped: Bool) {
  since = checkpoint()
  if is_stopped { kill() }
  wait(24h * days)
  if is_stopped { start([]) }
  @plain.pass_days(days)
  expect since.outgoing_calls("MAIL").is_empty()

  // A session only lasts 30 days.
  (@office, @people) = (signed_in("admin"), Person.all.map(it => signed_in(it.name)))
}

fn Desk.record_told(edit self, at: Int) {
  edit child = @plain.children[at]
  listed = @office.send(Server.notice_list.running()).first_where(it => it.id == child.id)
  if child.notice is some(Notice { last_day, is_told: false }) {
    some(:untold(_, if_told)) = listed?.standing else panic("they should be listed as untold")
    @office.send(Server.notice_list.record_told(child.id, Seen.of(if_told)))
    child.notice = Notice { last_day: max(last_day, @plain.today + @plain.period), is_told: true }
  } else {
    guess = Seen.of(IfTold { notice: "", last_day: date_of(@plain.today + @plain.period) })
    expect @office.send(Server.notice_list.record_told(child.id, guess)) fails e
      and e.kind == if child.notice is none { :not_found } else { :invalid }
  }
}

fn Desk.add_road(edit self, drawn: DrawnRoad) {
  (from, to, meters) = (drawn.from, drawn.to, drawn.blocks * meters_per_block)
  adding = Server.stretches.add(drawn.name.typed, @corner_ids[from], @corner_ids[to], meters)
  added = Road { id: 0, name: drawn.name.meant, ends: (from, to), meters }
  if from == to or @plain.roads.any(road => road.joins(from, to)) {
    expect @office.send(adding) fails e and e.kind is :invalid
  } else if @plain.would_double(added) {
    expect @office.send(adding) fails e and e.message.contains("split that stretch")
  } else if @plain.would_relist(added) {
    expect @office.send(adding) fails e and e.message.contains("on the map in parts")
  } else {
    (before, office) = (copy @plain, copy @office)
    (road, start_id, end_id) = (drawn.name.typed, @corner_ids[from], @corner_ids[to])
    @plain.roads.push(added)
    var id = 0
    @settle(
      before,
      :add_stretch(NewStretch { road, from: start_id, to: end_id, meters }),
      shown => {
        id = office.send(Server.stretches.add(road, start_id, end_id, meters, shown))
      },
    )
    @plain.roads[before.roads.size].id = id
  }
}

fn Desk.edit_road(edit self, at: Int, blocks: Blocks, is_closed: Bool) {
  (before, office, id) = (copy @plain, copy @office, @plain.roads[at].id)
  was = office.send(Server.stretches.details(id))
  now = StretchDetails { ..was, meters: blocks * meters_per_block, is_closed }
  @plain.roads[at] = Road { ..before.roads[at], meters: now.meters, is_closed }
  @settle(before, :edit_stretch(id, now), shown => {
    _ = office.send(Server.stretches.update(id, Edit.of(was, now), shown))
  })
}

fn Desk.remove_road(edit self, at: Int) {
  road = copy @plain.roads[at]
  seen = Seen.of(@office.send(Server.stretches.details(road.id)))
  if road.rulings.is_empty() and road.challenges.is_empty() {
    (before, office) = (copy @plain, copy @office)
    _ = @plain.roads.remove(at)
    @settle(before, :remove_stretch(road.id), shown => {
      office.send(Server.stretches.remove(road.id, seen, shown))
    })
  } else {
    expect @office.send(Server.stretches.remove(road.id, seen)) fails e and e.kind is :invalid
  }
}

// If it's split, one of the children then moves to the new corner.
fn Desk.split_road(edit self, at: Int, drawn: DrawnSplit) {
  (road, corner, distance) = (copy @plain.roads[at], @corner_ids.size, drawn.distance.meters)
  (end, meters) = if drawn.is_from_far_end {
    (road.ends.1, road.meters - distance)
  } else {
    (road.ends.0, distance)
  }

  call = actions.split_call(@office, road.id, "{corner}", @corner_ids[end], distance)
  if meters < 1 or meters >= road.meters or not road.waiting().is_empty() {
    expect @office.send(call) fails e and e.kind is :invalid
    expect @office.send(Server.corners.list()).size == corner
    return
  }

  (register, since) = (@office.send(Server.results.everyone()), checkpoint())
  halves = @office.send(call)
  wait(1m)
  expect @office.send(Server.results.everyone()) == register
  expect since.outgoing_calls("MAIL").is_empty()
  @corner_ids.push(@office.send(Server.road_map.one_stretch(halves.0)).to.id)
  @plain.split(at, corner, meters, halves)

  if @plain.children.is_empty() { return }
  mover = drawn.moves_in % register.size
  details = PupilDetails {
    ..@office.send(Server.pupils.details(register[mover].id)),
    home: "{corner}",
  }

  @replace_child(mover, details, Child { ..@plain.children[mover], home: corner })
}

fn address_of(parent: Person?) -> Email? { Email.read("{(try parent).name}@example.com") }

fn DrawnChild.details(self) -> PupilDetails {
  PupilDetails {
    name: "Pupil",
    age: @age,
    home: "{@home}",
    school: "{@school}",
    parent: address_of(@parent),
    other_parent: address_of(@other_parent),
  }
}

fn DrawnChild.with_id(self, id: Str) -> Child {
  parents = Person.all.filter(it => it == @parent or it == @other_parent)
  Child { id, age: @age, home: @home, school: @school, parents }
}

fn Desk.add_child(edit self, drawn: DrawnChild) {
  @plain.children.push(drawn.with_id(@office.send(Server.pupils.add(drawn.details()))))
}

fn Desk.edit_child(edit self, at: Int, drawn: DrawnChild) {
  was = copy @plain.children[at]
  @replace_child(at, drawn.details(), Child { ..drawn.with_id(was.id), notice: was.notice })
}

fn Desk.replace_child(edit self, at: Int, details: PupilDetails, take child: Child) {
  (before, office, id) = (copy @plain, copy @office, copy child.id)
  change = Edit.of(office.send(Server.pupils.details(id)), details)
  @plain.children[at] = child
  @settle(before, :edit_pupil(id, details), shown => {
    _ = office.send(Server.pupils.update(id, change, shown))
  })
}

fn Desk.remove_child(edit self, at: Int) {
  id = @plain.children.remove(at).id
  @office.send(Server.pupils.remove(id, Seen.of(@office.send(Server.pupils.details(id)))))
}

fn DrawnRow.child(self) -> Child {
  listed = @drawn.with_id("")
  Child {
    ..listed,
    name: if @has_other_name { "Pupil Two" } else { "Pupil" },
    parents: if @gives_addresses { listed.parents } else { [] },
  }
}

fn as_row(child: Child) -> Text {
  addresses = child.parents.reversed().map(it => ", {it.name}@EXAMPLE.com")
  "{child.name}, {child.age}, {child.home}, {child.school}{addresses.join("")}"
}

// If the rows are accepted, they're pasted a second time.
fn Desk.paste(edit self, drawn: [DrawnRow]) {
  (before, office, rows) = (copy @plain, copy @office, drawn.map(it => it.child()))
  pasted = rows.map(as_row).join("\n")
  if before.bad_row(rows) is some(number) {
    expect office.send(Server.pasting.save(pasted)) fails e
      and e.message.starts_with("Nothing was saved. Row {number}: ")
    return
  }

  added = @plain.update_from(rows)
  updated = @plain.children.count(it => not before.children.has(it))
  due = Tally { added: added.size, updated, unchanged: rows.size - added.size - updated }
  @settle(before, :paste(pasted), shown => {
    tally = office.send(Server.pasting.save(pasted, shown))
    expect tally == due
  })

  ids = office.send(Server.results.everyone()).map(it => it.id)
  for child in added {
    @plain.children.push(Child { ..child, id: ids[@plain.children.size] })
  }

  expect office.send(Server.pasting.save(pasted))
    == Tally { added: 0, updated: 0, unchanged: rows.size }
}

fn Desk.move_school(edit self, school: School, corner: Corner) {
  was = SchoolDetails { name: "{school}", corner: "{@plain.schools[school]}" }
  now = SchoolDetails { ..was, corner: "{corner}" }
  (before, office, id) = (copy @plain, copy @office, @school_ids[school])
  @plain.schools[school] = corner
  @settle(before, :edit_school(id, now), shown => {
    _ = office.send(Server.schools.update(id, Edit.of(was, now), shown))
  })
}

fn Desk.set_limits(edit self, younger: Blocks, older_from: NearNine, older: Blocks) {
  now = Limits { younger: younger * meters_per_block, older_from, older: older * meters_per_block }
  (before, office) = (copy @plain, copy @office)
  change = Edit.of(office.send(Server.schools.walking_limits()), now)
  @plain = District { ..@plain, younger_limit: now.younger, older_from, older_limit: now.older }
  @settle(
    before,
    :set_limits(now),
    shown => _ = office.send(Server.schools.set_limits(change, shown)),
  )
}

fn Desk.start_year(edit self) {
  (before, office) = (copy @plain, copy @office)
  forecast = office.send(Server.school_year.forecast())
  seen = Seen.of(forecast.last_started)
  if @plain.children.any(child => child.age == 21) {
    expect office.send(Server.school_year.start(seen)) fails e and e.message.contains("is 21")
    return
  }

  for edit child in @plain.children { child.age += 1 }
  @settle(before, :start_year, shown => office.send(Server.school_year.start(seen, shown)))
  changes = List.filled_by(before.children.size, i => {
    (before.qualifies(before.children[i]), @plain.qualifies(@plain.children[i]))
  })

  expect forecast.gain_rides == changes.count(it => it == (false, true))
  expect forecast.lose_rides == changes.count(it => it == (true, false))
}

fn Desk.challenge(edit self, author: Person, at: Int) {
  edit road = @plain.roads[at]
  round = road.rulings.size
  call = Server.challenges.make(road.id, Seen.of(round), :traffic, "{author.name}")
  if not @plain.children.any(child => child.parents.has(author)) {
    expect @people[Int(author)].send(call) fails e and e.kind is :forbidden
  } else if road.rulings.last() is some(:nobody) or road.waiting().has(author) {
    expect @people[Int(author)].send(call) fails e and e.kind is :invalid
  } else {
    @people[Int(author)].send(call)
    road.challenges.push(Challenge { author, road_id: road.id, round })
    wait(1s)  // The lists go by time, so no two challenges share one.
  }
}

// Withdraws one of their own, even if it has been answered, or else one that they never made.
fn Desk.withdraw(edit self, author: Person, pick: Int) {
  at = @plain.roads.find_where(it => it.challenges.any(made => made.author == author)) else pick
  edit road = @plain.roads[at]
  own = copy road.challenges.last_where(it => it.author == author)
  call = Server.challenges.withdraw(own?.road_id else road.id, own?.round else 0)
  if road.waiting().has(author) {
    @people[Int(author)].send(call)
    road.challenges.retain(it => it != own)
  } else {
    expect @people[Int(author)].send(call) fails e
      and e.kind == if own is none { :not_found } else { :invalid }
  }
}

fn Desk.read_case(self, at: Int) -> Reading {
  road_id = @plain.roads[at].id
  Reading { road_id, case: @office.send(Server.appeals.case_for(road_id)), plain: @plain }
}

fn Desk.rule(edit self, ruler: Ruler, reading: Reading, walkers: Walkers) {
  person = Person.from_name(ruler.name) else panic("a ruler is one of the people")
  client = copy @people[Int(person)]
  call = Server.rulings.make(reading.road_id, Seen.of(reading.case.fingerprint), walkers, "Why.")
  found = @plain.roads.find_where(it => it.id == reading.road_id)
  if not person.is_member() or (found is some(it) and @plain.roads[it].waiting().has(person)) {
    expect client.send(call) fails e and e.kind is :forbidden
    return
  }

  at = found else {
    expect client.send(call) fails e and e.kind is :not_found
    return
  }

  if @plain.roads[at].is_closed and @plain.roads[at].is_eased_by(walkers) {
    expect client.send(call) fails e and e.message.contains("has to reopen it")
    return
  }

  if @has_changed(reading, at) {
    expect client.send(call) fails e and e.message.starts_with("This case has changed")
    return
  }

  (before, challengers, since) = (@walks(), @plain.roads[at].waiting(), checkpoint())
  client.send(call)
  wait(1m)
  unruled = copy @plain
  @plain = @plain.after_ruling(at, walkers)
  var news = @plain.follow(unruled)
  after = @walks()
  for i, walk in after {
    listed = reading.case.dependents.first_where(it => it.pupil.id == walk.result.id)
    expect walk.result.outcome == (listed?.stake.under(walkers) else before[i].result.outcome)
    if has_new_route(before[i], walk) { news[i] = :new_route }
  }

  @check_mail(since, news, challengers)
}

// A challenge that was withdrawn and made again is a new one, so those are compared as they're
// sent.
fn Desk.has_changed(self, reading: Reading, at: Int) -> Bool {
  was = reading.plain.roads.find_where(it => it.id == reading.road_id) else panic("it was read")
  reading.plain.at_stake(was) != @plain.at_stake(at)
    or reading.plain.roads[was].rulings != @plain.roads[at].rulings
    or reading.case.challenges != @read_case(at).case.challenges
}

fn Desk.walks(self) -> List<Directions> {
  @plain.children.map(child => @office.send(Server.directions.for_pupil(child.id)))
}

// ## What each person is sent

fn Desk.check_all(self) {
  @check_results()
  @check_notices()
  @check_challenges()
  @check_cases()
}

fn Desk.check_results(self) {
  register = @office.send(Server.results.everyone())
  @check_list(register, @plain.children)
  for person in Person.all {
    own = @plain.children.filter(child => child.parents.has(person))
    @check_list(@people[Int(person)].send(Server.results.my_children()), own)
  }

  for at, child in @plain.children {
    asking = Server.directions.for_pupil(child.id)
    walk = @office.send(asking)
    expect walk.result == register[at]
    @check_route(child, walk)
    for parent in [Person.ann, :bo] {
      if child.parents.has(parent) {
        expect @people[Int(parent)].send(asking) == walk
      } else {
        expect @people[Int(parent)].send(asking) fails e and e.kind is :not_found
      }
    }
  }
}

fn Desk.check_list(self, shown: [PupilResult], children: [Child]) {
  expect shown.map(it => it.id) == children.map(it => it.id)
  for at, child in children {
    PupilResult { name, age, home, school, limit, outcome, notice, .. } = shown[at]
    expect name == child.name
    expect (age, home.name, school.name) == (child.age, "{child.home}", "{child.school}")
    expect (limit, outcome) == (@plain.limit_for(child), @plain.outcome_for(child))
    expect notice.map(it => it.last_day)
      == child.notice.map(it => if it.is_told { some(date_of(it.last_day)) } else { none })
  }
}

// Those with the same day and the same name stay in the order that they were listed.
fn Desk.check_notices(self) {
  on_notice = @plain.children.filter(it => it.notice is not none).sorted_by(it => it.name[..])
  due = on_notice.sorted_by(it => if it.notice?.is_told == true {
    it.notice?.last_day else 0
  } else {
    0
  })

  listed = @office.send(Server.notice_list.running())
  expect listed.map(it => it.id) == due.map(it => it.id)
  for at, child in due {
    Notice { last_day, is_told } = child.notice else panic("they're on notice")
    expect listed[at].addresses.sorted() == child.parents.map(it => "{it.name}@example.com")
    match listed[at].standing {
      :told(day, _) => expect is_told and day == date_of(last_day)
      :untold(why, if_told) => {
        expect not is_told
          and why == if child.parents.is_empty() { :no_address } else { :not_delivered }
        expect if_told.last_day == date_of(max(last_day, @plain.today + @plain.period))
      }
    }
  }
}

// Walks may tie, so this follows the one that was sent.
fn Desk.check_route(self, child: Child, walk: Directions) {
  var corner = child.home, meters = 0
  for step in walk.steps {
    road = @road_with(step.id)
    next = @corner_ids.find(step.to.id) else panic("it's on the map")
    expect step.from.id == @corner_ids[corner] and road.joins(corner, next)
    expect road.is_open_to(child.age) and step.meters == road.meters
    (corner, meters) = (next, meters + road.meters)
  }

  match @plain.outcome_for(child) {
    :walks(shortest) | :too_far(shortest) =>
      expect (corner, meters) == (@plain.schools[child.school], shortest)
    :no_safe_walk => expect walk.steps.is_empty()
  }

  // A reason is given just when the walk would be shorter if every road were open to everyone.
  all_open = District {
    ..@plain,
    roads: @plain.roads.map(it => Road { ..it, is_closed: false, rulings: [] }),
  }

  expect walk.avoided.is_empty() == (all_open.outcome_for(child) == @plain.outcome_for(child))
  expect walk.avoided.all(step => not @road_with(step.id).is_open_to(child.age))
}

fn Desk.road_with(self, id: Int) -> Road {
  @plain.roads.first_where(road => road.id == id) else panic("a road that was never added")
}

fn Desk.check_challenges(self) {
  for person in Person.all {
    // Each challenge, once for each road on the map that it's about.
    var own = List<(Int, Int, Int, Walkers?)>()
    for road in @plain.roads {
      for it in road.challenges.filter(made => made.author == person) {
        own.push((road.id, it.round, it.road_id, road.rulings.get(it.round)))
      }
    }

    sent = @people[Int(person)].send(Server.challenges.mine())
    expect sent.may_challenge == @plain.children.any(child => child.parents.has(person))
    expect sent.made.all(it => it.reason == person.name)
    shown = sent.made.flat_map(it => {
      on_map: List<Int> = if it.parts.is_empty() {
        [it.stretch.id]
      } else {
        it.parts.map(part => part.id)
      }

      on_map.map(id => (id, it.round, it.stretch.id, it.answer?.walkers))
    })

    expect shown.sorted_by(it => (it.0, it.1)) == own
  }

  on_foot = @walks().filter(walk => not gets_bus(walk.result))
  queue = @office.send(Server.appeals.waiting()).sorted_by(it => it.stretch.id)
  expect queue.map(it => it.stretch.id)
    == @plain.roads.filter(it => not it.waiting().is_empty()).map(it => it.id)
  for appeal in queue {
    id = appeal.stretch.id
    waiting = @road_with(id).waiting()
    expect appeal.challenges == waiting.size and appeal.oldest.opening == waiting[0].name
    expect appeal.walked_by == on_foot.count(walk => walk.steps.any(step => step.id == id))
  }
}

fn Desk.check_cases(self) {
  for at, road in @plain.roads {
    case = @people[Int(Person.mo)].send(Server.appeals.case_for(road.id))
    stakes = case.dependents.map(
      it => (copy it.pupil.id, Int(it.stake.age), it.stake.if_allowed, it.stake.if_barred)
    )
    expect stakes == @plain.at_stake(at)
    listed = @plain.children.filter(child => stakes.any(it => it.0 == child.id))
    @check_list(case.dependents.map(it => it.pupil), listed)
    expect case.challenges.map(it => (it.parent, it.is_waiting))
      == road.challenges.map(it => (Text(it.author.name), it.round == road.rulings.size))
    expect (case.refusal is none) == not road.waiting().has(:mo)

    on_record = @people[Int(Person.ann)].send(Server.rulings.on_stretch(road.id))
    expect on_record.map(it => it.walkers) == road.rulings.reversed()
  }

  in_force = @people[Int(Person.ann)].send(Server.rulings.in_force())
  expect in_force.map(it => (it.stretch.id, it.walkers)).sorted_by(it => it.0)
    == @plain.roads.filter_map(it => (it.id, try it.rulings.last()))
}

// `news` has each child's.
fn Desk.check_mail(edit self, since: Checkpoint, news: [News?], challengers: [Person]) {
  @plain.post(news, challengers)
  if not @is_relay_down { @check_letters(since) }
}

// The mail has to give each family just their news, in order.
fn Desk.check_letters(edit self, since: Checkpoint) {
  for person in Person.all {
    due = if @plain.relay_refuses { [] } else { @plain.letter_for(person) }
    letter = letter_to(person.name, since)
    expect mailbox.news_in(letter) == due.map(in_words)
    expect letter.is_empty() == due.is_empty() and not letter.contains("Pupil")
  }

  @plain.unsent.clear()
}

fn in_words(sentence: Sentence) -> Text {
  last_day = sentence.last_day.map(day => zone.format("%B %-d, %Y", date_of(day).start_of_day()))
  match (sentence.news, last_day) {
    (:ride_lost, some(day)) => mailbox.ride_lost(day)
    (:fresh_notice, some(day)) => mailbox.fresh_notice(day)
    (:ride_lost | :fresh_notice, none) => panic("a notice has a last day")
    (:ride_gained, _) => mailbox.ride_gained
    (:new_route, _) => mailbox.new_route
    (:answered, _) => mailbox.answered
    (:reminder, _) => mailbox.reminder
  }
}

fn has_new_route(before: Directions, after: Directions) -> Bool {
  before.result.outcome is :walks(_)
    and after.result.outcome is :walks(_)
    and before.steps.map(it => it.to.id) != after.steps.map(it => it.to.id)
}
