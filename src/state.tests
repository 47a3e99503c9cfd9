// These tests break each rule in `State.rules` on purpose. The mutations never do, so nothing else
// would notice if a rule were weakened or removed.
import time
import ../share/measures { Age, Walkers }

fn sample_state() -> State {
  var sample = State {}
  for id in 1..=6 {
    sample.corners.insert(id, Corner { name: "Corner {id}", x: 0, y: 0 })
  }

  sample.stretches.insert(10, main_street())
  sample.schools.insert(20, School { name: "School", corner: 4 })
  sample.pupils.insert("ada", pupil_at(5, 20))
  sample.pupils.insert("ben", pupil_at(5, 20))
  sample.notices.insert("ben", notice_until(15))
  sample.addresses.insert("ann", "ann@example.com")
  sample.addresses.insert("di", "di@example.com")
  sample.challenges.insert((10, 0, "bo"), challenge_by("bo"))
  sample.stretches.insert(12, Stretch { id: 12, road: "High Road", from: 1, to: 6, meters: 80 })
  add_ruling(edit sample, 12, "mo")
  sample
}

// Rules on a stretch, without any of the mutation's checks.
fn add_ruling(
  edit db: State,
  id: Int,
  member: Str,
  made_at: Moment = Moment.epoch(),
  walkers: Walkers = :nobody,
) {
  var stretch = db.stretches.get(id) else panic("it's in the sample")
  stretch.rulings_made += 1
  stretch.walkers = walkers
  db.rulings.put((id, stretch.rulings_made), Ruling { walkers, reason: "Unsafe.", member, made_at })

  db.stretches.put(id, stretch)
}

fn challenge_by(author: Str) -> Private<Challenge> {
  Private(author, Challenge { hazard: :traffic, reason: "Speeding.", made_at: Moment.epoch() })
}

fn pupil_at(home: Int, school: Int) -> Private<Pupil> {
  Private("ada", Pupil { name: "Ada", age: 7, home, school, parents: ["ann@example.com"] })
}

fn notice_until(day: time.Day) -> Notice {
  Notice {
    id: "first",
    given_at: Moment.epoch(),
    last_day: time.Date { year: 1970, month: 1, day },
    telling: :untold([]),
  }
}

fn main_street() -> Stretch {
  Stretch { id: 10, road: "Main Street", from: 1, to: 2, meters: 500 }
}

// Returns whether the rules let someone who has this role make this edit to the sample.
fn is_allowed(role: Role, user_id: Str = "ann", make_edit: fn(edit State)) -> Bool {
  broken_by(role, user_id: user_id, make_edit) is none
}

// Returns the name of the first rule that the edit breaks.
fn broken_by(role: Role, user_id: Str = "ann", make_edit: fn(edit State)) -> Text? {
  before = sample_state()
  var after = copy before, tx = saved_state.fake_tx(user_id, Moment.epoch(), role.rank())
  make_edit(edit after)
  saved_state.run_rules(before, after, edit tx)
  tx.broken_rule.map(it => "{it}")
}

test "only an admin can set someone else's name or address" {
  expect broken_by(:officer, db => db.addresses.put("bo", "bo@example.com"))
    == "only an admin can set someone else's name or address"
  expect is_allowed(:parent, db => db.names.put("ann", "Ann"))
  expect is_allowed(:admin, db => db.names.put("bo", "Bo"))
  expect not is_allowed(each(:parent, :committee, :officer), db => db.names.put("bo", "Bo"))
}

test "only the office changes the records" (role: Role) {
  is_office = role is :officer | :admin
  expect is_allowed(role, db => db.corners.remove(3)) == is_office
  expect is_allowed(role, db => db.pupils.put("ada", pupil_at(1, 20))) == is_office
  expect is_allowed(role, db => db.schools.put(21, School { name: "New", corner: 1 })) == is_office
  expect is_allowed(role, db => { db.year_started = Moment.epoch() }) == is_office
  expect is_allowed(role, db => { db.limits.older = 5000 }) == is_office
  expect is_allowed(role, db => { db.notice_days = 7 }) == is_office
  expect is_allowed(role, db => db.stretches.put(10, Stretch { ..main_street(), meters: 9 }))
    == is_office
}

test "a stretch is never moved to other corners" {
  expect not is_allowed(:officer, db => db.stretches.put(10, Stretch { ..main_street(), to: 3 }))
}

// Splits a stretch at corner 7, into 30 and 31, without any of the mutation's checks.
fn split(edit db: State, id: Int) {
  whole = db.stretches.get(id) else panic("it's in the sample")
  half = Stretch { ..whole, meters: whole.meters / 2, inherited: whole.ruling_keys() }
  db.corners.insert(7, Corner { name: "Halfway", x: 0, y: 0 })
  db.stretches.remove(id)
  db.stretches.insert(30, Stretch { ..half, id: 30, to: 7 })
  db.stretches.insert(31, Stretch { ..half, id: 31, from: 7 })
  db.splits.insert(id, Split { whole, halves: (30, 31) })
}

const split_rule = "a split puts two halves in a stretch's place, and stays on record"

test "only the office splits a stretch, and not while a challenge waits on it" (role: Role) {
  expect is_allowed(role, db => split(edit db, 12)) == (role is :officer | :admin)
  expect broken_by(:officer, db => split(edit db, 10)) == split_rule
}

test "each half keeps its road, its rulings and its share of the length" {
  id = each(30, 31)
  expect broken_by(:officer, db => {
    split(edit db, 12)
    half = db.stretches.get(id) else panic("it was just added")
    db.stretches.put(
      id,
      each(
        Stretch { ..half, road: "Low Road" },
        Stretch { ..half, meters: 41 },
        Stretch { ..half, is_closed: true },
        Stretch { ..half, walkers: :any_age },
        Stretch { ..half, rulings_made: 0 },
        Stretch { ..half, inherited: [] },
        Stretch { ..half, from: 3 },
        Stretch { ..half, to: 3 },
      ),
    )
  }) == split_rule
}

test "a split is made at a new corner, and takes the whole off the map as it was" {
  slip = each(0..4)
  expect broken_by(:officer, db => {
    whole = db.stretches.get(12) else panic("it's in the sample")
    if slip == 0 {
      _ = db.stretches.update(12, it => { it.walkers = :any_age })
    }

    split(edit db, 12)
    if slip == 1 { db.stretches.put(12, whole) }
    if slip == 2 { db.stretches.remove(31) }
    if slip == 3 {
      _ = db.stretches.update(30, it => { it.to = 3 })
      _ = db.stretches.update(31, it => { it.from = 3 })
    }
  }) == split_rule
}

test "a split stays on record" {
  var before = sample_state(), tx = saved_state.fake_tx("ann", Moment.epoch(), Role.admin.rank())
  split(edit before, 12)
  var after = copy before
  after.splits.remove(12)
  saved_state.run_rules(before, after, edit tx)
  expect tx.broken_rule.map(it => "{it}") == split_rule
}

test "only the halves of a split inherit a ruling" {
  expect not is_allowed(:officer, db => _ =
    db.stretches.update(10, it => { it.inherited = [(12, 1)] }))
  expect not is_allowed(:officer, db => {
    split(edit db, 12)
    db.stretches.put(11, Stretch { ..main_street(), id: 11, to: 3, inherited: [(12, 1)] })
  })
}

test "a stretch is saved under its own id" {
  expect not is_allowed(:officer, db => db.stretches.put(10, Stretch { ..main_street(), id: 11 }))
}

test "every corner that's in use is on the map" {
  expect not is_allowed(:officer, db => db.corners.remove(each(1, 2, 4, 5)))
  expect not is_allowed(:officer, db => db.schools.put(20, School { name: "School", corner: 99 }))
  expect not is_allowed(:officer, db => db.stretches.put(11, Stretch {
    ..main_street(),
    id: 11,
    to: 99,
  }))
}

test "an account's address never changes" {
  expect broken_by(each(:parent, :admin), db => db.addresses.put("ann", "bo@example.com"))
    == "an account's address never changes"
}

// Like `is_allowed`, for an admin's change to the account of Cy@example.com, who has been invited.
fn may_set_address(was: Text?, now: Text?) -> Bool {
  var tx = saved_state.fake_tx("admin", Moment.epoch(), Role.admin.rank())
  cy = members.add_account(edit tx, "Cy@example.com", members.no_password(), database).id
  var before = sample_state()
  if was is some(address) { before.addresses.put(cy, address) }
  var after = copy before
  if now is some(address) { after.addresses.put(cy, address) } else { after.addresses.remove(cy) }
  saved_state.run_rules(before, after, edit tx)
  tx.broken_rule is none
}

test "an account has just the address that it has shown is its own" {
  expect may_set_address(none, "cy@example.com")

  // These two changes together would show Cy another family's child, and each is refused.
  expect not may_set_address("cy@example.com", none)
  expect not may_set_address(none, "ann@example.com")

  // Nobody in the sample has an account, as after an invitation is withdrawn.
  expect is_allowed(:admin, db => db.addresses.remove("ann"))
  expect not is_allowed(:admin, db => db.addresses.put("bo", "bo@example.com"))

  only_typed = members.Member { id: "cy", name: "ann@example.com", role: 0, unconfirmed: true }
  expect not is_own("ann@example.com", only_typed)
}

test "a pupil's home and school are on the map" {
  expect not is_allowed(:officer, db => db.pupils.put("ada", pupil_at(99, 20)))
  expect not is_allowed(:officer, db => db.pupils.put("ada", pupil_at(5, 99)))
  expect not is_allowed(:officer, db => db.schools.remove(20))
}

test "only its author makes or withdraws a challenge" (role: Role) {
  expect is_allowed(role, db => db.challenges.put((10, 0, "ann"), challenge_by("ann")))
  expect broken_by(role, db => db.challenges.put((10, 0, "cy"), challenge_by("cy")))
    == "only its author makes or withdraws a challenge"
  expect not is_allowed(role, db => db.challenges.put((10, 0, "ann"), challenge_by("cy")))
  expect not is_allowed(role, db => db.challenges.remove((10, 0, "bo")))
}

test "only the parent of a pupil makes a challenge" (role: Role) {
  // Di has no child on the register, and Cy has no address.
  author = each("di", "cy")
  expect broken_by(
    role,
    user_id: author,
    db => db.challenges.put((10, 0, author), challenge_by(author)),
  ) == "only the parent of a pupil makes a challenge"
  expect is_allowed(role, user_id: "bo", db => db.challenges.remove((10, 0, "bo")))
}

test "a challenge that has been answered never changes" {
  expect is_allowed(:parent, db => db.challenges.put((12, 1, "ann"), challenge_by("ann")))
  expect not is_allowed(
    :parent,
    db => db.challenges.put((12, each(0, 2), "ann"), challenge_by("ann")),
  )
}

test "a stretch that's been challenged or ruled on isn't removed" {
  expect not is_allowed(:officer, db => db.stretches.remove(each(10, 12)))
}

test "rulings are only added, by a committee member in their own name" (role: Role) {
  expect is_allowed(role, db => add_ruling(edit db, 10, "ann")) == (role is :committee)
  expect not is_allowed(role, db => add_ruling(edit db, 10, "mo"))
  expect not is_allowed(role, db => add_ruling(edit db, 10, "ann", made_at: Moment.epoch() + 1h))
  expect not is_allowed(role, user_id: "mo", db => db.rulings.remove((12, 1)))
  expect not is_allowed(role, user_id: "mo", db => _ =
    db.rulings.update((12, 1), it => { it.reason = "Oops." }))
}

test "who may walk a stretch changes just as a new ruling says" (role: Role) {
  expect not is_allowed(role, db => _ = db.stretches.update(12, it => { it.walkers = :any_age }))
  expect not is_allowed(role, db => _ =
    db.stretches.update(12, it => { it.rulings_made = each(0, 2) }))
  expect not is_allowed(role, db => db.stretches.put(11, Stretch {
    ..main_street(),
    id: 11,
    to: 3,
    walkers: :nobody,
  }))

  expect not is_allowed(role, db => {
    add_ruling(edit db, 10, "ann")
    _ = db.stretches.update(10, it => { it.walkers = :from_age(9) })
  })
}

test "no more ages are let onto a stretch while it's closed" (
  was: Walkers,
  now: Walkers,
  age: Age,
) {
  var before = sample_state(), tx = saved_state.fake_tx("mo", Moment.epoch(), Role.committee.rank())
  before.stretches.put(10, Stretch { ..main_street(), is_closed: true, walkers: was })
  var after = copy before
  add_ruling(edit after, 10, "mo", walkers: now)
  saved_state.run_rules(before, after, edit tx)
  if now.include(age) and not was.include(age) {
    expect tx.broken_rule.map(it => "{it}")
      == "no more ages are let onto a stretch while it's closed"
  } else if now == was or now is :nobody {
    expect tx.broken_rule is none
  }
}

test "nobody rules on their own challenge" {
  expect not is_allowed(:committee, user_id: "bo", db => add_ruling(edit db, 10, "bo"))
}

test "a notice is given by staff, starts untold and is never shortened" (role: Role) {
  (is_staff, fresh) = (role is not :parent, Notice { ..notice_until(15), id: "second" })
  id = each("ada", "ben")
  expect is_allowed(role, db => db.notices.put(id, fresh)) == is_staff
  expect not is_allowed(role, db => db.notices.put(id, Notice { ..fresh, telling: :by_letter }))
  backdated = Notice { ..fresh, given_at: Moment.epoch() - 1h }
  expect not is_allowed(role, db => db.notices.put(id, backdated))
  expect broken_by(role, db => db.notices.put("ben", notice_until(14)))
    == "a notice is given by staff, starts untold and is never shortened"
  expect is_allowed(role, db => db.notices.remove("ben")) == is_staff
}

test "a family is told once, by a letter in time or by the office in its own name" (role: Role) {
  told_by_ann = Notice { ..notice_until(16), telling: :in_person("ann") }
  expect is_allowed(role, db => db.notices.put("ben", told_by_ann)) == (role is :officer | :admin)
  expect not is_allowed(role, user_id: "bo", db => db.notices.put("ben", told_by_ann))
  expect not is_allowed(role, db => db.notices.put("ben", Notice {
    ..told_by_ann,
    telling: :by_letter,
  }))

  (earlier, hours, is_fair) =
    each((notice_until(15), 72, true), (notice_until(15), 73, false), (told_by_ann, 1, false))
  var before = sample_state(), tx = saved_state.fake_tx("", Moment.epoch() + 1h * hours)
  before.notices.put("ben", earlier)
  var after = copy before
  after.notices.put("ben", Notice { ..earlier, telling: :by_letter })
  saved_state.run_rules(before, after, edit tx)
  expect (tx.broken_rule is none) == is_fair
}

test "a notice is for a pupil on the register" {
  expect not is_allowed(:officer, db => db.notices.put("cy", notice_until(15)))
  expect not is_allowed(:officer, db => db.pupils.remove("ben"))
}
