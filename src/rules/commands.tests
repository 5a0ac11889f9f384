import ../command { Read }
import ../scope { Scope }
import ../window { Terms }

test "a command is what the window's technician asked for" {
  rule = "a command is what the window's technician asked for"
  expect is_allowed(factory(), "tom", state => state.commands.put("command", waiting))
  expect broken_rule(factory(), "ann", state => state.commands.put("command", waiting)) == rule

  other = Command { ..waiting, action: :read(Read { item: "programs" }) }
  expect broken_rule(factory_with(waiting), "tom", state => state.commands.put("command", other))
    == rule
  expect broken_rule(factory_with(waiting), "tom", state => state.commands.remove("command"))
    == rule
}

test "a command that has stopped waiting never waits again" {
  rule = "a command that has stopped waiting never waits again"
  canceled = Command { ..waiting, status: :canceled(:doors_open) }
  expect is_allowed(factory_with(waiting), "tom", state => state.commands.put("command", canceled))
  expect broken_rule(factory_with(canceled), "tom", state => state.commands.put("command", waiting))
    == rule
}

test "a command is only sent while it's allowed" {
  expect is_allowed(attended_with(waiting), "key", send)
  expect broken_rule(factory_with(waiting), "key", send)
    == "a command is only sent while it's allowed"
  expect broken_rule(attended_with(jog), "key", send) == "a command is only sent while it's allowed"
}

test "no change is sent that its scope refuses" {
  rule = "no command is sent that its scope refuses"
  var before = attended_with(set_feed)
  change_feed(edit before, "10")
  (scope, is_in_scope) = each((feed_only("20"), true), (feed_only("21"), false), (Scope {}, false))
  put_scope(edit before, scope)
  expect broken_rule(before, "key", send_change) == unless(is_in_scope, rule)
  expect broken_rule(before, "ann", state => {
    put_scope(edit state, feed_only("22"))
    send_change(edit state)
  }) == rule
}

test "no move is sent that its scope refuses" {
  rule = "no command is sent that its scope refuses"
  var before = attended_with(jog)
  before.windows.put("window", Window { terms: Terms { ..terms, level: :move } })
  confirm(edit before)
  (scope, is_in_scope) = each((x_up_to(1), true), (x_up_to(0), false), (Scope {}, false))
  put_scope(edit before, scope)
  expect broken_rule(before, "key", send) == unless(is_in_scope, rule)
}

test "no command is sent for a dismissed technician" {
  var before = attended_with(waiting)
  before.technicians.remove("tom")
  expect broken_rule(before, "key", send) == "no command is sent for a dismissed technician"
}

test "a command is only sent as its machine's new report is saved" {
  rule = "a command is only sent as its machine's new report is saved"
  var before = attended_with(waiting)
  before.machines.insert("lathe", before.machine("mill"))
  expect is_allowed(before, "key", send)
  expect broken_rule(before, "key", mark_sent) == rule
  expect broken_rule(before, "key", state => {
    report_again(edit state, "lathe")
    mark_sent(edit state)
  }) == rule
}
