// What each person is sent has to agree with the plain district.
import time { Date }
import zone
import server/scenarios { Checkpoint }
import ../../share/measures { Walkers }
import ../appeals
import ../challenges
import ../directions { Directions }
import ../mailbox { letter_to }
import ../notice_list
import ../results { PupilResult }
import ../rulings
import ./desk { Desk }
import ./plain_district { Child, District, Notice, Person, Road, Sentence }

pub fn check_all(desk: Desk) {
  check_results(desk)
  check_notices(desk)
  check_challenges(desk)
  check_cases(desk)
}

pub fn check_results(desk: Desk) {
  register = desk.office.send(Server.results.everyone())
  check_list(desk, register, desk.plain.children)
  for person in Person.all {
    own = desk.plain.children.filter(child => child.parents.has(person))
    check_list(desk, desk.people[Int(person)].send(Server.results.my_children()), own)
  }

  for at, child in desk.plain.children {
    asking = Server.directions.for_pupil(child.id)
    walk = desk.office.send(asking)
    expect walk.result == register[at]
    check_route(desk, child, walk)
    for parent in [Person.ann, :bo] {
      if child.parents.has(parent) {
        expect desk.people[Int(parent)].send(asking) == walk
      } else {
        expect desk.people[Int(parent)].send(asking) fails e and e.kind is :not_found
      }
    }
  }
}

fn check_list(desk: Desk, shown: [PupilResult], children: [Child]) {
  expect shown.map(it => it.id) == children.map(it => it.id)
  for at, child in children {
    PupilResult { name, age, home, school, limit, outcome, notice, .. } = shown[at]
    expect name == child.name
    expect (age, home.name, school.name) == (child.age, "{child.home}", "{child.school}")
    expect (limit, outcome) == (desk.plain.limit_for(child), desk.plain.outcome_for(child))
    expect notice.map(it => it.last_day)
      == child.notice.map(it => if it.is_told { some(date_of(it.last_day)) } else { none })
  }
}

// Those with the same day and the same name stay in the order that they were listed.
pub fn check_notices(desk: Desk) {
  on_notice = desk.plain.children.filter(it => it.notice is not none).sorted_by(it => it.name[..])
  due = on_notice.sorted_by(it => if it.notice?.is_told == true {
    it.notice?.last_day else 0
  } else {
    0
  })

  listed = desk.office.send(Server.notice_list.running())
  expect listed.map(it => it.id) == due.map(it => it.id)
  for at, child in due {
    Notice { last_day, is_told } = child.notice else panic("they're on notice")
    expect listed[at].addresses.sorted() == child.parents.map(it => "{it.name}@example.com")
    match listed[at].standing {
      :told(day, _) => expect is_told and day == date_of(last_day)
      :untold(why, if_told) => {
        expect not is_told
          and why == if child.parents.is_empty() { :no_address } else { :not_delivered }
        expect if_told.last_day == date_of(max(last_day, desk.plain.today + desk.plain.period))
      }
    }
  }
}

// Walks may tie, so this follows the one that was sent.
fn check_route(desk: Desk, child: Child, walk: Directions) {
  var corner = child.home, meters = 0
  for step in walk.steps {
    road = desk.road_with(step.id)
    next = desk.corner_ids.find(step.to.id) else panic("it's on the map")
    expect step.from.id == desk.corner_ids[corner] and road.joins(corner, next)
    expect road.is_open_to(child.age) and step.meters == road.meters
    (corner, meters) = (next, meters + road.meters)
  }

  match desk.plain.outcome_for(child) {
    :walks(shortest) | :too_far(shortest) =>
      expect (corner, meters) == (desk.plain.schools[child.school], shortest)
    :no_safe_walk => expect walk.steps.is_empty()
  }

  // A reason is given just when the walk would be shorter if every road were open to everyone.
  all_open = District {
    ..desk.plain,
    roads: desk.plain.roads.map(it => Road { ..it, is_closed: false, rulings: [] }),
  }

  expect walk.avoided.is_empty() == (all_open.outcome_for(child) == desk.plain.outcome_for(child))
  expect walk.avoided.all(step => not desk.road_with(step.id).is_open_to(child.age))
}

fn check_challenges(desk: Desk) {
  for person in Person.all {
    // Each challenge, once for each road on the map that it's about.
    var own = List<(Int, Int, Int, Walkers?)>()
    for road in desk.plain.roads {
      for it in road.challenges.filter(made => made.author == person) {
        own.push((road.id, it.round, it.road_id, road.rulings.get(it.round)))
      }
    }

    sent = desk.people[Int(person)].send(Server.challenges.mine())
    expect sent.may_challenge == desk.plain.children.any(child => child.parents.has(person))
    expect sent.made.all(it => it.reason == person.name)
    shown = sent.made.flat_map(it => {
      on_map: List<Int> = if it.parts.is_empty() {
        [it.stretch.id]
      } else {
        it.parts.map(part => part.id)
      }

      on_map.map(id => (id, it.round, it.stretch.id, it.answer?.walkers))
    })

    expect shown.sorted_by(it => (it.0, it.1)) == own
  }

  on_foot = desk.walks().filter(walk => not gets_bus(walk.result))
  queue = desk.office.send(Server.appeals.waiting()).sorted_by(it => it.stretch.id)
  expect queue.map(it => it.stretch.id)
    == desk.plain.roads.filter(it => not it.waiting().is_empty()).map(it => it.id)
  for appeal in queue {
    id = appeal.stretch.id
    waiting = desk.road_with(id).waiting()
    expect appeal.challenges == waiting.size and appeal.oldest.opening == waiting[0].name
    expect appeal.walked_by == on_foot.count(walk => walk.steps.any(step => step.id == id))
  }
}

fn check_cases(desk: Desk) {
  for at, road in desk.plain.roads {
    case = desk.people[Int(Person.mo)].send(Server.appeals.case_for(road.id))
    stakes = case.dependents.map(
      it => (copy it.pupil.id, Int(it.stake.age), it.stake.if_allowed, it.stake.if_barred)
    )
    expect stakes == desk.plain.at_stake(at)
    listed = desk.plain.children.filter(child => stakes.any(it => it.0 == child.id))
    check_list(desk, case.dependents.map(it => it.pupil), listed)
    expect case.challenges.map(it => (it.parent, it.is_waiting))
      == road.challenges.map(it => (Text(it.author.name), it.round == road.rulings.size))
    expect (case.refusal is none) == not road.waiting().has(:mo)

    on_record = desk.people[Int(Person.ann)].send(Server.rulings.on_stretch(road.id))
    expect on_record.map(it => it.walkers) == road.rulings.reversed()
  }

  in_force = desk.people[Int(Person.ann)].send(Server.rulings.in_force())
  expect in_force.map(it => (it.stretch.id, it.walkers)).sorted_by(it => it.0)
    == desk.plain.roads.filter_map(it => (it.id, try it.rulings.last()))
}

// The mail has to give each family just their news, in order.
pub fn check_letters(edit desk: Desk, since: Checkpoint) {
  for person in Person.all {
    due = if desk.plain.relay_refuses { [] } else { desk.plain.letter_for(person) }
    letter = letter_to(person.name, since)
    expect mailbox.news_in(letter) == due.map(in_words)
    expect letter.is_empty() == due.is_empty() and not letter.contains("Pupil")
  }

  desk.plain.unsent.clear()
}

fn in_words(sentence: Sentence) -> Text {
  last_day = sentence.last_day.map(day => zone.format("%B %-d, %Y", date_of(day).start_of_day()))
  match (sentence.news, last_day) {
    (:ride_lost, some(day)) => mailbox.ride_lost(day)
    (:fresh_notice, some(day)) => mailbox.fresh_notice(day)
    (:ride_lost | :fresh_notice, none) => panic("a notice has a last day")
    (:ride_gained, _) => mailbox.ride_gained
    (:new_route, _) => mailbox.new_route
    (:answered, _) => mailbox.answered
    (:reminder, _) => mailbox.reminder
  }
}

pub fn gets_bus(pupil: PupilResult) -> Bool {
  pupil.outcome is not :walks(_) or pupil.notice is not none
}

pub fn date_of(day: Int) -> Date {
  Date { year: 2027, month: 3, day: 1 }.plus_days(day) else panic("a history is short")
}
