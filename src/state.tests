// These tests break each rule in `State.rules` on purpose. The routes never do, so nothing else
// would notice if a rule were weakened or removed.

const noon = Moment.from_seconds(1_800_014_400)

// Ann has a mill.
fn factory() -> State {
  var state = State {}
  state.machines.insert("mill", Machine { owner: "ann", name: "Mill" })
  state
}

// Returns whether the rules let `user_id` make this edit at noon.
fn is_allowed(before: State, user_id: Str, make_edit: fn(edit State)) -> Bool {
  var after = copy before, tx = saved_state.fake_tx(user_id, noon)
  make_edit(edit after)
  saved_state.run_rules(before, after, edit tx)
  tx.broken_rule is none
}

test "a machine stays with the member who registered it" {
  lathe = Machine { owner: "bo", name: "Lathe" }
  expect is_allowed(factory(), "bo", state => state.machines.put("lathe", lathe))
  expect not is_allowed(factory(), "ann", state => state.machines.put("lathe", lathe))
  expect not is_allowed(factory(), "bo", state => state.machines.put("mill", lathe))
  expect not is_allowed(factory(), "ann", state => state.machines.remove("mill"))
}
