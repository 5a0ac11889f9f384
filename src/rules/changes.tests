import ../window { Terms }

test "no setting is changed without its original on record" {
  rule = "no setting is changed without its original on record"
  before = attended_with(set_feed)
  expect broken_rule(before, "key", send_change) == rule
  expect is_allowed(before, "key", state => {
    change_feed(edit state, "10")
    send_change(edit state)
  })
}

test "a setting is only changed on a report from its own window" {
  rule = "a setting is only changed on a report from its own window"
  var before = attended_with(set_feed)
  change_feed(edit before, "10")

  // The report that `send` saves is from 1ms after noon.
  (opened_at, is_in_window) = each((noon + 1ms, true), (noon + 2ms, false))
  before.windows.put("window", Window {
    ..before.window("window"),
    terms: Terms { ..terms, opened_at },
  })

  expect broken_rule(before, "key", send_change) == unless(is_in_window, rule)
}

test "a change that's sent is under way until its start_by" {
  rule = "a change that's sent is under way until its start_by"
  var before = attended_with(set_feed)
  change_feed(edit before, "10")
  wrong: SentChange? = each(
    none,
    some(SentChange { ..sent_change, window: "another" }),
    some(SentChange { ..sent_change, start_by: noon + 10s }),
  )

  expect is_allowed(before, "key", send_change)
  expect broken_rule(before, "key", state => {
    send(edit state)
    note_change(edit state, wrong)
  }) == rule
}

test "only an accepted report ends a change under way early" {
  rule = "only an accepted report ends a change under way early"
  var before = attended_with(waiting), forgetful = before.machine("mill")
  note_change(edit before, sent_change)
  forgetful.interlock.forget()
  expect broken_rule(before, "key", state => note_change(edit state, none)) == rule
  expect broken_rule(before, "ann", state => state.machines.put("mill", forgetful)) == rule
  unreported = Machine { ..before.machine("mill"), has_reported_since_first_release: false }
  expect broken_rule(before, "key", state => state.machines.put("mill", unreported)) == rule
  expect is_allowed(before, "key", state => {
    report_again(edit state, "mill")
    note_change(edit state, none)
  })
}

test "an original is kept until the owner approves the change" {
  rule = "an original is kept until the owner approves the change"
  var before = attended_with(waiting)
  change_feed(edit before, "10")
  expect is_allowed(before, "ann", approve_feed)
  expect broken_rule(before, "tom", approve_feed) == rule
  expect broken_rule(before, "ann", state => change_feed(edit state, "15")) == rule
  expect broken_rule(before, "ann", state => state.windows.put("window", Window { terms })) == rule
}

test "a change is only approved while a fresh report shows its value" {
  var before = attended_with(waiting)
  change_feed(edit before, "10")
  var approved = copy before, mill = before.machine("mill"), window = before.window("window")
  approve_feed(edit approved)
  match each("missing", "disputed", "first release", "another value") {
    "missing" => mill.interlock.forget()
    "disputed" => mill.interlock.dispute()
    "first release" => mill.has_reported_since_first_release = false
    else => window.ledger.observe(Map.of_pairs([("feed", "15")]))
  }

  before.machines.put("mill", mill)
  before.windows.put("window", window)
  expect broken_rule(before, "ann", state => state.windows.put("window", approved.window("window")))
    == "a change is only approved while a fresh report shows its value"
}

test "nothing is approved on a list from before late approvals" {
  var before = with_list()
  before.windows.put("window", Window {
    ..before.window("window"),
    is_upgraded_for_late_approvals: false,
  })

  expect broken_rule(before, "ann", approve_feed)
    == "a change is only approved while a fresh report shows its value"
}

test "only an accepted report brings an old list up to date" {
  rule = "only an accepted report brings an old list up to date"
  var before = with_list()
  upgraded = before.window("window")
  before.windows.put("window", Window { ..upgraded, is_upgraded_for_late_approvals: false })
  expect broken_rule(before, "key", state => state.windows.put("window", upgraded)) == rule
  expect is_allowed(before, "key", state => {
    report_again(edit state, "mill")
    state.windows.put("window", upgraded)
  })
}
