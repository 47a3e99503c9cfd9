// Takes each step of a history both on the real server and in the plain district, and expects the
// server to accept or refuse it as the plain district says.
import calls { CallError, Edit, Seen }
import server/scenarios { Checkpoint, TestClient, checkpoint, kill, set_peer, start, wait }
import ../../share/limits { Limits }
import ../../share/measures { Walkers }
import ../../share/outcomes { Outcome }
import ../account { joined, signed_in }
import ../actions
import ../appeals { Case }
import ../challenges
import ../corners
import ../directions { Directions }
import ../notice_list { IfTold }
import ../pasting { Tally }
import ../people { invited }
import ../proposals { Proposal }
import ../pupils { PupilDetails }
import ../results
import ../road_map
import ../rulings
import ../school_year
import ../schools { SchoolDetails }
import ../stretches { NewStretch, StretchDetails }
import ./checks { check_letters, date_of }
import ./drawn {
  Blocks, Corner, DrawnChild, DrawnRoad, DrawnRow, DrawnSplit, NearNine, Ruler, School, Step,
  as_row, meters_per_block,
}
import ./plain_district { Challenge, Child, District, News, Notice, Person, Road }

// A case that someone has open, and the district as it was when they opened it.
pub data Reading { road_id: Int, case: Case, plain: District }

pub data Desk {
  office: TestClient,
  people: List<TestClient>,  // in the order of `Person.all`
  corner_ids: List<Int>,
  school_ids: List<Int>,
  plain: District,
  reading: Reading? = none,
  is_relay_down: Bool = false,
}

pub fn open_desk() -> Desk {
  office = signed_in("admin")
  corner_ids = List.filled_by(5, corner => actions.add_corner(office, "{corner}"))
  school_ids = List.filled_by(2, school => actions.add_school(office, "{school}", "{school}"))
  people = [joined("ann"), joined("bo"), invited("mo", :committee).0, invited("nell", :committee).0]
  Desk { office, people, corner_ids, school_ids, plain: District { schools: [0, 1] } }
}

// ## Any step

pub fn Desk.take_step(edit self, step: Step) {
  (roads, children) = (@plain.roads.size, @plain.children.size)
  match step {
    :add_road(drawn) => @add_road(drawn)
    :edit_road(pick, blocks, is_closed) => if roads > 0 {
      @edit_road(pick % roads, blocks, is_closed)
    }
    :remove_road(pick) => if roads > 0 { @remove_road(pick % roads) }
    :split_road(drawn) => if roads > 0 { @split_road(drawn.road % roads, drawn) }
    :add_child(drawn) => @add_child(drawn)
    :edit_child(pick, drawn) => if children > 0 { @edit_child(pick % children, drawn) }
    :remove_child(pick) => if children > 0 { @remove_child(pick % children) }
    :paste(rows) => @paste(rows)
    :move_school(school, corner) => @move_school(school, corner)
    :set_limits(younger, older_from, older) => @set_limits(younger, older_from, older)
    :new_year => @start_year()
    :restart => {
      kill()
      start([])
    }
    :set_period(period) => {
      actions.set_period(@office, period.days)
      @plain.period = period.days
    }
    :pause(pause, is_stopped) => @pause(pause.days, is_stopped)
    :set_relay(refuses) => {
      set_peer("smtp", if refuses { :status(550) } else { :ok }, optional: true)
      @plain.relay_refuses = refuses
    }
    :record_told(pick) => if children > 0 { @record_told(pick % children) }
    :challenge(person, pick) => if roads > 0 { @challenge(person, pick % roads) }
    :withdraw(person, pick) => if roads > 0 { @withdraw(person, pick % roads) }
    :read_case(pick) => if roads > 0 { @reading = @read_case(pick % roads) }
    :rule(ruler, pick, verdict) => if roads > 0 {
      @rule(ruler, @read_case(pick % roads), verdict.walkers)
    }
    :rule_on_case_read(ruler, verdict) => if copy @reading is some(reading) {
      @rule(ruler, reading, verdict.walkers)
    }
  }
}

// Makes a change as the page would, once the plain district has been edited from `before`.
fn Desk.settle(edit self, before: District, proposal: Proposal, send: fn(Text?) fails CallError) {
  shut =
    before.roads.filter(road => not @plain.roads.any(it => it.id == road.id and not it.is_closed))
  old_walks = if shut.is_empty() { [] } else { @walks() }
  var affected = List<(Text, Outcome, Outcome, Bool)>()
  for at, child in @plain.children {
    was = before.children[at]
    if before.qualifies(was) != @plain.qualifies(child) {
      affected.push(
        (child.id, before.outcome_for(was), @plain.outcome_for(child), was.notice is not none)
      )
    }
  }

  (preview, since) = (@office.send(Server.proposals.preview(proposal)), checkpoint())
  expect preview.effects.pupils.map(it => (it.id, it.before, it.after, it.is_on_notice)) == affected
  is_loss = affected.any(it => it.2 is :walks(_))
  expect preview.effects.last_day
    == if is_loss { some(date_of(@plain.today + @plain.period)) } else { none }
  if affected.is_empty() {
    send(none)
  } else {
    expect send(none) fails e and e.code == "look_first"
    send(preview.fingerprint)
  }

  wait(1m)
  var news = @plain.follow(before)
  for at, walk in old_walks {
    is_cut_off = walk.steps.any(step => shut.any(it => it.id == step.id))
    rides = before.qualifies(before.children[at]) or @plain.qualifies(@plain.children[at])
    if is_cut_off and not rides { news[at] = :new_route }
  }

  @post(since, news, [])
}

// Posts one change's letters in the plain district, and checks them unless they have to wait.
// `news` has each child's.
fn Desk.post(edit self, since: Checkpoint, news: [News?], challengers: [Person]) {
  @plain.post(news, challengers)
  if not @is_relay_down { check_letters(edit self, since) }
}

// ## Notices

fn Desk.pause(edit self, days: Int, is_stopped: Bool) {
  since = checkpoint()
  if is_stopped { kill() }
  wait(24h * days)
  if is_stopped { start([]) }
  @plain.pass_days(days)
  expect since.outgoing_calls("MAIL").is_empty()

  // A session only lasts 30 days.
  (@office, @people) = (signed_in("admin"), Person.all.map(it => signed_in(it.name)))
}

fn Desk.record_told(edit self, at: Int) {
  edit child = @plain.children[at]
  listed = @office.send(Server.notice_list.running()).first_where(it => it.id == child.id)
  if child.notice is some(Notice { last_day, is_told: false }) {
    some(:untold(_, if_told)) = listed?.standing else panic("they should be listed as untold")
    @office.send(Server.notice_list.record_told(child.id, Seen.of(if_told)))
    child.notice = Notice { last_day: max(last_day, @plain.today + @plain.period), is_told: true }
  } else {
    guess = Seen.of(IfTold { notice: "", last_day: date_of(@plain.today + @plain.period) })
    expect @office.send(Server.notice_list.record_told(child.id, guess)) fails e
      and e.kind == if child.notice is none { :not_found } else { :invalid }
  }
}

// ## Roads

pub fn Desk.add_road(edit self, drawn: DrawnRoad) {
  (from, to, meters) = (drawn.from, drawn.to, drawn.blocks * meters_per_block)
  adding = Server.stretches.add(drawn.name.typed, @corner_ids[from], @corner_ids[to], meters)
  added = Road { id: 0, name: drawn.name.meant, ends: (from, to), meters }
  if from == to or @plain.roads.any(road => road.joins(from, to)) {
    expect @office.send(adding) fails e and e.kind is :invalid
  } else if @plain.would_double(added) {
    expect @office.send(adding) fails e and e.message.contains("split that stretch")
  } else if @plain.would_relist(added) {
    expect @office.send(adding) fails e and e.message.contains("on the map in parts")
  } else {
    (before, office) = (copy @plain, copy @office)
    (road, start_id, end_id) = (drawn.name.typed, @corner_ids[from], @corner_ids[to])
    @plain.roads.push(added)
    var id = 0
    @settle(
      before,
      :add_stretch(NewStretch { road, from: start_id, to: end_id, meters }),
      shown => {
        id = office.send(Server.stretches.add(road, start_id, end_id, meters, shown))
      },
    )
    @plain.roads[before.roads.size].id = id
  }
}

pub fn Desk.edit_road(edit self, at: Int, blocks: Blocks, is_closed: Bool) {
  (before, office, id) = (copy @plain, copy @office, @plain.roads[at].id)
  was = office.send(Server.stretches.details(id))
  now = StretchDetails { ..was, meters: blocks * meters_per_block, is_closed }
  @plain.roads[at] = Road { ..before.roads[at], meters: now.meters, is_closed }
  @settle(before, :edit_stretch(id, now), shown => {
    _ = office.send(Server.stretches.update(id, Edit.of(was, now), shown))
  })
}

pub fn Desk.remove_road(edit self, at: Int) {
  road = copy @plain.roads[at]
  seen = Seen.of(@office.send(Server.stretches.details(road.id)))
  if road.rulings.is_empty() and road.challenges.is_empty() {
    (before, office) = (copy @plain, copy @office)
    _ = @plain.roads.remove(at)
    @settle(before, :remove_stretch(road.id), shown => {
      office.send(Server.stretches.remove(road.id, seen, shown))
    })
  } else {
    expect @office.send(Server.stretches.remove(road.id, seen)) fails e and e.kind is :invalid
  }
}

// If it's split, one of the children then moves to the new corner.
fn Desk.split_road(edit self, at: Int, drawn: DrawnSplit) {
  (road, corner, distance) = (copy @plain.roads[at], @corner_ids.size, drawn.distance.meters)
  (end, meters) = if drawn.is_from_far_end {
    (road.ends.1, road.meters - distance)
  } else {
    (road.ends.0, distance)
  }

  call = actions.split_call(@office, road.id, "{corner}", @corner_ids[end], distance)
  if meters < 1 or meters >= road.meters or not road.waiting().is_empty() {
    expect @office.send(call) fails e and e.kind is :invalid
    expect @office.send(Server.corners.list()).size == corner
    return
  }

  (register, since) = (@office.send(Server.results.everyone()), checkpoint())
  halves = @office.send(call)
  wait(1m)
  expect @office.send(Server.results.everyone()) == register
  expect since.outgoing_calls("MAIL").is_empty()
  @corner_ids.push(@office.send(Server.road_map.one_stretch(halves.0)).to.id)
  @plain.split(at, corner, meters, halves)

  if @plain.children.is_empty() { return }
  mover = drawn.moves_in % register.size
  details = PupilDetails {
    ..@office.send(Server.pupils.details(register[mover].id)),
    home: "{corner}",
  }

  @replace_child(mover, details, Child { ..@plain.children[mover], home: corner })
}

// ## Pupils

pub fn Desk.add_child(edit self, drawn: DrawnChild) {
  @plain.children.push(drawn.with_id(@office.send(Server.pupils.add(drawn.details()))))
}

pub fn Desk.edit_child(edit self, at: Int, drawn: DrawnChild) {
  was = copy @plain.children[at]
  @replace_child(at, drawn.details(), Child { ..drawn.with_id(was.id), notice: was.notice })
}

pub fn Desk.replace_child(edit self, at: Int, details: PupilDetails, take child: Child) {
  (before, office, id) = (copy @plain, copy @office, copy child.id)
  change = Edit.of(office.send(Server.pupils.details(id)), details)
  @plain.children[at] = child
  @settle(before, :edit_pupil(id, details), shown => {
    _ = office.send(Server.pupils.update(id, change, shown))
  })
}

pub fn Desk.remove_child(edit self, at: Int) {
  id = @plain.children.remove(at).id
  @office.send(Server.pupils.remove(id, Seen.of(@office.send(Server.pupils.details(id)))))
}

// If the rows are accepted, they're pasted a second time.
pub fn Desk.paste(edit self, drawn: [DrawnRow]) {
  (before, office, rows) = (copy @plain, copy @office, drawn.map(it => it.child()))
  pasted = rows.map(as_row).join("\n")
  if before.bad_row(rows) is some(number) {
    expect office.send(Server.pasting.save(pasted)) fails e
      and e.message.starts_with("Nothing was saved. Row {number}: ")
    return
  }

  added = @plain.update_from(rows)
  updated = @plain.children.count(it => not before.children.has(it))
  due = Tally { added: added.size, updated, unchanged: rows.size - added.size - updated }
  @settle(before, :paste(pasted), shown => {
    tally = office.send(Server.pasting.save(pasted, shown))
    expect tally == due
  })

  ids = office.send(Server.results.everyone()).map(it => it.id)
  for child in added {
    @plain.children.push(Child { ..child, id: ids[@plain.children.size] })
  }

  expect office.send(Server.pasting.save(pasted))
    == Tally { added: 0, updated: 0, unchanged: rows.size }
}

// ## The district

fn Desk.move_school(edit self, school: School, corner: Corner) {
  was = SchoolDetails { name: "{school}", corner: "{@plain.schools[school]}" }
  now = SchoolDetails { ..was, corner: "{corner}" }
  (before, office, id) = (copy @plain, copy @office, @school_ids[school])
  @plain.schools[school] = corner
  @settle(before, :edit_school(id, now), shown => {
    _ = office.send(Server.schools.update(id, Edit.of(was, now), shown))
  })
}

pub fn Desk.set_limits(edit self, younger: Blocks, older_from: NearNine, older: Blocks) {
  now = Limits { younger: younger * meters_per_block, older_from, older: older * meters_per_block }
  (before, office) = (copy @plain, copy @office)
  change = Edit.of(office.send(Server.schools.walking_limits()), now)
  @plain = District { ..@plain, younger_limit: now.younger, older_from, older_limit: now.older }
  @settle(
    before,
    :set_limits(now),
    shown => _ = office.send(Server.schools.set_limits(change, shown)),
  )
}

fn Desk.start_year(edit self) {
  (before, office) = (copy @plain, copy @office)
  forecast = office.send(Server.school_year.forecast())
  seen = Seen.of(forecast.last_started)
  if @plain.children.any(child => child.age == 21) {
    expect office.send(Server.school_year.start(seen)) fails e and e.message.contains("is 21")
    return
  }

  for edit child in @plain.children { child.age += 1 }
  @settle(before, :start_year, shown => office.send(Server.school_year.start(seen, shown)))
  changes = List.filled_by(before.children.size, i => {
    (before.qualifies(before.children[i]), @plain.qualifies(@plain.children[i]))
  })

  expect forecast.gain_rides == changes.count(it => it == (false, true))
  expect forecast.lose_rides == changes.count(it => it == (true, false))
}

// ## Appeals

fn Desk.challenge(edit self, author: Person, at: Int) {
  edit road = @plain.roads[at]
  round = road.rulings.size
  call = Server.challenges.make(road.id, Seen.of(round), :traffic, "{author.name}")
  if not @plain.children.any(child => child.parents.has(author)) {
    expect @people[Int(author)].send(call) fails e and e.kind is :forbidden
  } else if road.rulings.last() is some(:nobody) or road.waiting().has(author) {
    expect @people[Int(author)].send(call) fails e and e.kind is :invalid
  } else {
    @people[Int(author)].send(call)
    road.challenges.push(Challenge { author, road_id: road.id, round })
    wait(1s)  // The lists go by time, so no two challenges share one.
  }
}

// Withdraws one of their own, even if it has been answered, or else one that they never made.
fn Desk.withdraw(edit self, author: Person, pick: Int) {
  at = @plain.roads.find_where(it => it.challenges.any(made => made.author == author)) else pick
  edit road = @plain.roads[at]
  own = copy road.challenges.last_where(it => it.author == author)
  call = Server.challenges.withdraw(own?.road_id else road.id, own?.round else 0)
  if road.waiting().has(author) {
    @people[Int(author)].send(call)
    road.challenges.retain(it => it != own)
  } else {
    expect @people[Int(author)].send(call) fails e
      and e.kind == if own is none { :not_found } else { :invalid }
  }
}

pub fn Desk.read_case(self, at: Int) -> Reading {
  road_id = @plain.roads[at].id
  Reading { road_id, case: @office.send(Server.appeals.case_for(road_id)), plain: @plain }
}

pub fn Desk.rule(edit self, ruler: Ruler, reading: Reading, walkers: Walkers) {
  person = Person.from_name(ruler.name) else panic("a ruler is one of the people")
  client = copy @people[Int(person)]
  call = Server.rulings.make(reading.road_id, Seen.of(reading.case.fingerprint), walkers, "Why.")
  found = @plain.roads.find_where(it => it.id == reading.road_id)
  if not person.is_member() or (found is some(it) and @plain.roads[it].waiting().has(person)) {
    expect client.send(call) fails e and e.kind is :forbidden
    return
  }

  at = found else {
    expect client.send(call) fails e and e.kind is :not_found
    return
  }

  if @plain.roads[at].is_closed and @plain.roads[at].is_eased_by(walkers) {
    expect client.send(call) fails e and e.message.contains("has to reopen it")
    return
  }

  if @has_changed(reading, at) {
    expect client.send(call) fails e and e.message.starts_with("This case has changed")
    return
  }

  (before, challengers, since) = (@walks(), @plain.roads[at].waiting(), checkpoint())
  client.send(call)
  wait(1m)
  unruled = copy @plain
  @plain = @plain.after_ruling(at, walkers)
  var news = @plain.follow(unruled)
  after = @walks()
  for i, walk in after {
    listed = reading.case.dependents.first_where(it => it.pupil.id == walk.result.id)
    expect walk.result.outcome == (listed?.stake.under(walkers) else before[i].result.outcome)
    if has_new_route(before[i], walk) { news[i] = :new_route }
  }

  @post(since, news, challengers)
}

fn has_new_route(before: Directions, after: Directions) -> Bool {
  before.result.outcome is :walks(_)
    and after.result.outcome is :walks(_)
    and before.steps.map(it => it.to.id) != after.steps.map(it => it.to.id)
}

// A challenge that was withdrawn and made again is a new one, so those are compared as they're
// sent.
fn Desk.has_changed(self, reading: Reading, at: Int) -> Bool {
  was = reading.plain.roads.find_where(it => it.id == reading.road_id) else panic("it was read")
  reading.plain.at_stake(was) != @plain.at_stake(at)
    or reading.plain.roads[was].rulings != @plain.roads[at].rulings
    or reading.case.challenges != @read_case(at).case.challenges
}

// ## Reading the desk

pub fn Desk.walks(self) -> List<Directions> {
  @plain.children.map(child => @office.send(Server.directions.for_pupil(child.id)))
}

pub fn Desk.road_with(self, id: Int) -> Road {
  @plain.roads.first_where(road => road.id == id) else panic("a road that was never added")
}
