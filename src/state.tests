// These tests break each rule in `State.rules` on purpose. The routes never do, so nothing else
// would notice if a rule were weakened or removed.

const noon = Moment.from_seconds(1_800_014_400)

// Ann has a mill, and Tom is a technician.
fn factory() -> State {
  var state = State {}
  state.technicians.insert("tom", Technician { name: "Tom" })
  state.machines.insert("mill", Machine { owner: "ann", name: "Mill" })
  state
}

// Returns whether the rules let `user_id` make this edit at noon.
fn is_allowed(before: State, user_id: Str, make_edit: fn(edit State)) -> Bool {
  role = if user_id == "admin" { admin_role } else { 0 }
  var after = copy before, tx = saved_state.fake_tx(user_id, noon, role)
  make_edit(edit after)
  saved_state.run_rules(before, after, edit tx)
  tx.broken_rule is none
}

test "a machine stays with the member who registered it" {
  lathe = Machine { owner: "bo", name: "Lathe" }
  expect is_allowed(factory(), "bo", state => state.machines.put("lathe", lathe))
  expect not is_allowed(factory(), "ann", state => state.machines.put("lathe", lathe))
  expect not is_allowed(factory(), "bo", state => state.machines.put("mill", lathe))
  expect not is_allowed(factory(), "ann", state => state.machines.remove("mill"))
}

test "only an admin says who is a technician" {
  expect is_allowed(factory(), "admin", state => state.technicians.remove("tom"))
  expect not is_allowed(factory(), "ann", state => state.technicians.remove("tom"))
  expect not is_allowed(factory(), "bo", state => state.technicians.put("bo", Technician {
    name: "Bo",
  }))
}
