test "only an admin says who is a technician" {
  rule = "only an admin says who is a technician"
  expect is_allowed(factory(), "admin", state => state.technicians.remove("tom"))
  expect broken_rule(factory(), "ann", state => state.technicians.remove("tom")) == rule
  expect broken_rule(factory(), "bo", state => state.technicians.put("bo", Technician {
    name: "Bo",
  })) == rule
}

test "a dismissal doesn't wait for any window to close" {
  rule = "a dismissal doesn't wait for any window to close"
  expect broken_rule(factory(), "admin", state => {
    state.technicians.remove("tom")
    state.windows.put("window", Window { terms, closing })
  }) == rule
}

test "an appointment revives no window" {
  rule = "an appointment revives no window"
  var before = factory()
  before.technicians.remove("tom")
  is_closed = each(true, false)
  if is_closed { before.windows.put("window", Window { terms, closing }) }
  expect broken_rule(before, "admin", state => state.technicians.put("tom", Technician {
    name: "Tom",
  })) == unless(is_closed, rule)
}

fn admit_bo(edit state: State) { state.admissions.put("bo", Admission {}) }

test "only an admin admits an owner, and nobody withdraws that" {
  rule = "only an admin admits an owner, and nobody withdraws that"
  var admitted = factory()
  admit_bo(edit admitted)
  expect is_allowed(factory(), "admin", admit_bo)
  expect broken_rule(factory(), each("ann", "bo", "tom"), admit_bo) == rule
  expect broken_rule(admitted, "admin", state => state.admissions.remove("bo")) == rule
}

test "only an admitted owner registers a machine, and whoever has one counts as that" {
  rule = "only an admitted owner registers a machine"
  (owner, may_register) = each(("ann", true), ("bo", false), ("tom", false))
  lathe = Machine { owner, name: "Lathe" }
  expect broken_rule(factory(), owner, state => state.machines.put("lathe", lathe))
    == unless(may_register, rule)
}

test "a machine stays with the member who registered it" {
  rule = "a machine stays with the member who registered it"
  lathe = Machine { owner: "bo", name: "Lathe" }
  var before = factory()
  admit_bo(edit before)
  expect is_allowed(before, "bo", state => state.machines.put("lathe", lathe))
  expect broken_rule(before, "ann", state => state.machines.put("lathe", lathe)) == rule
  expect broken_rule(before, "bo", state => state.machines.put("mill", lathe)) == rule
  expect broken_rule(before, "ann", state => state.machines.remove("mill")) == rule
}
