// Finding whose ride or route a change has altered, by planning the register before and after it.
import server/backend { User }
import ../share/measures { Age }
import ../share/outcomes { Outcome }
import ./access
import ./access { registered }
import ./results
import ./results { is_due_to, qualifies, trip_by_id }
import ./rides
import ./rides { Summary, Trip }
import ./rows { Pupil }
import ./state { State }
import ./walks { are_alike }

// A pupil who starts or stops qualifying, or has a new route to walk. `pupil` is their new record.
// They're cut off if the way that they walked has a stretch that's now closed or off the map.
pub data Shift { id: Text, pupil: Pupil, before: Outcome, after: Outcome, is_cut_off: Bool }

pub fn Shift.stops(self) -> Bool { @before.qualifies() and not @after.qualifies() }

pub fn Shift.starts(self) -> Bool { @after.qualifies() and not @before.qualifies() }

pub fn Shift.changes_ride(self) -> Bool { @stops() or @starts() }

// Whether the list has just the pupils that it should, each with what's true of them. A pupil whom
// the change added or removed has no place in it.
pub spec fn is_whole_list(before: State, after: State, listed: [Shift]) -> Bool {
  (every it in listed { is_true(before, after, it) }) and every id: Text {
    if must_be_listed(before, after, id) { listed.any(it => it.id == id) }
  }
}

pub spec fn is_true(before: State, after: State, shift: Shift) -> Bool {
  registered(after, shift.id) == shift.pupil
    and is_due_to(before, shift.id, shift.before)
    and is_due_to(after, shift.id, shift.after)
    and qualifies(before, shift.id) == shift.before.qualifies()
    and qualifies(after, shift.id) == shift.after.qualifies()
    and not (shift.before.qualifies() and shift.after.qualifies())
}

pub spec fn must_be_listed(before: State, after: State, id: Str) -> Bool {
  match (qualifies(before, id), qualifies(after, id)) {
    (some(false), some(false)) => any outcome: Outcome {
      is_due_to(before, id, outcome) and not is_due_to(after, id, outcome)
    }
    (some(did), some(does)) => did != does
    else => false
  }
}

pub fn between(before: State, after: State, user: User) -> List<Shift> {
  claim succeeds == access.is_staff(user)
  claim if succeeds { is_whole_list(before, after, result) }

  register = access.all_pupils(after, user)
  if register.is_empty() { return [] }  // A district lists thousands of roads before any pupil.

  (old_map, new_map) = (before.stretches.all().values(), after.stretches.all().values())
  has_same_rules = before.limits == after.limits and walks.have_same_ways(old_map, new_map)
  to_plan = in_question(before, after, user, register, has_same_rules)
  was = rides.plan_all(old_map, before.limits, to_plan.map(it => it.old_trip))
  now = rides.plan_all(new_map, after.limits, to_plan.map(it => it.new_trip))
  prove every id: Text {
    if must_be_listed(before, after, id) { to_plan.any(it => it.id == id) }
  } by {
    if has_same_rules and trip_by_id(before, id) == trip_by_id(after, id) {
      same_result(before, after, id)
    }
  }

  open_stretches = Set.of(new_map.filter(it => not it.is_closed).map(it => it.id))
  var found = List<Shift>()
  for at, Trips { id, pupil, .. } in to_plan {
    invariant every it in found { is_true(before, after, it) }
    invariant every it in to_plan[..at] {
      if must_be_listed(before, after, it.id) { found.any(one => one.id == it.id) }
    }

    proof rides.only_one_is_due(old_map, before.limits, to_plan[at].old_trip)
    if is_news(was[at], now[at]) {
      is_cut_off = was[at].walked.any(stretch => not open_stretches.has(stretch))
      found.push(Shift { id, pupil, before: was[at].outcome, after: now[at].outcome, is_cut_off })
    }
  }

  found
}

data Trips { id: Text, pupil: Pupil, old_trip: Trip, new_trip: Trip }

// The pupils who have to be planned, which for a change to one record is that pupil at most.
fn in_question(
  before: State,
  after: State,
  user: User,
  register: [(Text, Pupil)],
  has_same_rules: Bool,
) -> List<Trips> {
  proved require access.is_staff(user)
    and every (id, pupil) in register { registered(after, id) == pupil }
  claim succeeds and every it in result {
    registered(after, it.id) == it.pupil
      and trip_by_id(before, it.id) == it.old_trip
      and trip_by_id(after, it.id) == it.new_trip
  }

  claim succeeds and every (id, _) in register {
    result.any(it => it.id == id)
      or trip_by_id(before, id) is none
      or (has_same_rules and trip_by_id(before, id) == trip_by_id(after, id))
  }

  var found = List<Trips>()
  for (id, pupil) in register {
    if not before.pupils.has(id) { continue }
    old_trip = results.trip_of(before, access.pupil(before, user, id))
    new_trip = results.trip_of(after, pupil)
    if has_same_rules and old_trip == new_trip { continue }
    found.push(Trips { id, pupil, old_trip, new_trip })
  }

  found
}

// Nobody's result changes if their trip, the limits and the ways that they may walk are the same.
proof fn same_result(before: State, after: State, id: Text) {
  require before.limits == after.limits and trip_by_id(before, id) == trip_by_id(after, id)
  require every age: Age { are_alike(before.roads(), after.roads(), age) }
  claim not must_be_listed(before, after, id)

  if trip_by_id(before, id) is some(trip) {
    rides.same_outcome(before.roads(), after.roads(), before.limits, trip)
    rides.same_ride(before.roads(), after.roads(), before.limits, trip)
  }
}

fn is_news(was: Summary, now: Summary) -> Bool {
  was != now and not (was.outcome.qualifies() and now.outcome.qualifies())
}
