import ../scope { Scope }

test "a prompt is never used again after a drop" {
  rule = "a prompt is never used again after a drop"
  unconfirmed = attended_with(waiting)
  var confirmed = copy unconfirmed, mill = unconfirmed.machine("mill")
  mill.interlock.confirm("olga", mill.interlock.prompt, noon)
  confirmed.machines.put("mill", mill)
  expect broken_rule(
    confirmed,
    "key",
    state => state.machines.put("mill", unconfirmed.machine("mill")),
  ) == rule
  expect broken_rule(
    confirmed,
    "key",
    state => state.machines.put("mill", factory().machine("mill")),
  ) == rule

  mill.interlock.drop_movement()
  expect is_allowed(confirmed, "key", state => state.machines.put("mill", mill))
}

// The operator may have answered the old prompt, with the answer still on its way.
test "a new window needs a new confirmation, to a new prompt" {
  rule = "a new window needs a new confirmation"
  var before = attended_with(waiting)
  before.windows.put("window", Window { terms, closing })
  if each(true, false) { confirm(edit before) }

  expect broken_rule(before, "ann", state => state.windows.put("next", Window { terms })) == rule
  expect broken_rule(before, "ann", state => {
    state.windows.put("next", Window { terms })
    drop_movement(edit state)
    confirm(edit state)
  }) == rule

  expect is_allowed(before, "ann", state => {
    state.windows.put("next", Window { terms })
    drop_movement(edit state)
  })
}

test "new axes or limits need a new confirmation, to a new prompt" {
  rule = "new axes or limits need a new confirmation"
  var before = attended_with(waiting)
  if each(true, false) { put_scope(edit before, x_up_to(5)) }
  if each(true, false) { confirm(edit before) }
  scope = each(x_up_to(4), x_up_to(6), Scope {})

  expect broken_rule(before, "ann", state => put_scope(edit state, scope)) == rule
  expect broken_rule(before, "ann", state => {
    put_scope(edit state, scope)
    drop_movement(edit state)
    confirm(edit state)
  }) == rule

  expect is_allowed(before, "ann", state => {
    put_scope(edit state, scope)
    drop_movement(edit state)
  })
}

test "no move waits through a drop" {
  rule = "no move waits through a drop"
  var before = attended_with(jog)
  confirm(edit before)
  expect broken_rule(before, "key", drop_movement) == rule
  expect broken_rule(before, "key", state => {
    drop_movement(edit state)
    confirm(edit state)
  }) == rule

  expect is_allowed(attended_with(waiting), "key", drop_movement)
  expect is_allowed(before, "key", state => {
    drop_movement(edit state)
    state.commands.put("command", Command { ..jog, status: :canceled(:not_confirmed) })
  })
}

test "a confirmation releases no move that was already waiting" {
  rule = "a confirmation releases no move that was already waiting"
  expect is_allowed(attended_with(waiting), "key", confirm)
  expect broken_rule(attended_with(jog), "key", confirm) == rule
}
