// These tests break each rule in `State.rules` on purpose. The mutations never do, so nothing else
// would notice if a rule were weakened or removed.

fn sample_state() -> State {
  var sample = State {}
  for id in 1..=3 {
    sample.corners.insert(id, Corner { name: "Corner {id}", x: 0, y: 0 })
  }

  sample
}

// Returns whether the rules let Ann make this edit to the sample, if she has this role.
fn is_allowed(role: Role, make_edit: fn(edit State)) -> Bool {
  before = sample_state()
  var after = copy before, tx = saved_state.fake_tx("ann", Moment.epoch(), role.rank())
  make_edit(edit after)
  saved_state.run_rules(before, after, edit tx)
  tx.broken_rule is none
}

test "only an admin can set someone else's name" {
  expect is_allowed(:parent, db => db.names.put("ann", "Ann"))
  expect is_allowed(:admin, db => db.names.put("bo", "Bo"))
  expect not is_allowed(each(:parent, :committee, :officer), db => db.names.put("bo", "Bo"))
}

test "only the office changes the records" (role: Role) {
  is_office = role is :officer | :admin
  expect is_allowed(role, db => db.corners.remove(3)) == is_office
}
