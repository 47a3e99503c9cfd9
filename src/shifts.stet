// Finding whose ride or route a change has altered, by planning the register before and after it.
import server/backend { User }
import ../share/outcomes { Outcome }
import ./access
import ./access { registered }
import ./results
import ./results { is_due_to, qualifies }
import ./rides
import ./rides { Summary }
import ./rows { Pupil }
import ./state { State }
import ./walks

// A pupil who starts or stops qualifying, or has a new route to walk. `pupil` is their new record.
pub data Shift { id: Text, pupil: Pupil, before: Outcome, after: Outcome }

pub fn Shift.stops(self) -> Bool { @before.has_ride() and not @after.has_ride() }

pub fn Shift.starts(self) -> Bool { @after.has_ride() and not @before.has_ride() }

// Whether the list has just the pupils that it should, each with what's true of them. A pupil whom
// the change added or removed has no place in it.
pub spec fn is_whole_list(before: State, after: State, listed: [Shift]) -> Bool {
  (every it in listed { is_true(before, after, it) }) and every id: Text {
    if must_be_listed(before, after, id) { listed.any(it => it.id == id) }
  }
}

pub spec fn is_true(before: State, after: State, shift: Shift) -> Bool {
  registered(after, shift.id) == shift.pupil
    and is_due_to(before, shift.id, shift.before)
    and is_due_to(after, shift.id, shift.after)
    and qualifies(before, shift.id) == shift.before.has_ride()
    and qualifies(after, shift.id) == shift.after.has_ride()
    and not (shift.before.has_ride() and shift.after.has_ride())
}

pub spec fn must_be_listed(before: State, after: State, id: Str) -> Bool {
  match (qualifies(before, id), qualifies(after, id)) {
    (some(false), some(false)) => every outcome: Outcome {
      not (is_due_to(before, id, outcome) and is_due_to(after, id, outcome))
    }
    (some(did), some(does)) => did != does
    else => false
  }
}

pub fn between(before: State, after: State, user: User) -> List<Shift> {
  claim succeeds == access.is_staff(user)
  claim if succeeds { is_whole_list(before, after, result) }

  register = access.all_pupils(after, user)
  if register.is_empty() { return [] }  // A district lists thousands of roads before any pupil.

  (old_map, new_map) = (before.stretches.all().values(), after.stretches.all().values())
  has_same_rules = before.limits == after.limits and walks.have_same_ways(old_map, new_map)
  var pupils = List<(Text, Pupil)>(), old_trips = List<rides.Trip>()
  for (id, pupil) in register {
    if not before.pupils.has(id) { continue }
    old_trip = results.trip_of(before, access.pupil(before, user, id))
    if has_same_rules and old_trip == results.trip_of(after, pupil) { continue }
    old_trips.push(old_trip)
    pupils.push((id, pupil))
  }

  was = rides.plan_all(old_map, before.limits, old_trips)
  now = rides.plan_all(new_map, after.limits, results.trips_of(after, pupils))
  var found = List<Shift>()
  for at, (id, pupil) in pupils {
    if is_news(was[at], now[at]) {
      found.push(Shift { id, pupil, before: was[at].outcome, after: now[at].outcome })
    }
  }

  found
}

fn is_news(was: Summary, now: Summary) -> Bool {
  was != now and not (was.outcome.has_ride() and now.outcome.has_ride())
}
