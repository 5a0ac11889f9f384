test "no window opens while a restoration list is outstanding" {
  var before = factory()
  change_feed(edit before, "10")
  restored_at = each(none, some(noon))
  before.windows.put("window", Window { ..before.window("window"), closing, restored_at })
  broken = broken_rule(before, "ann", state => {
    state.windows.put("next", Window { terms })
    drop_movement(edit state)
  })

  rule = "no window opens while a restoration list is outstanding"
  expect broken == unless(restored_at is not none, rule)
}

fn change_ledger(edit state: State, change: fn(edit Ledger)) {
  var window = state.window("window")
  change(edit window.ledger)
  state.windows.put("window", window)
}

fn see_feed_put_back(edit state: State) {
  change_ledger(edit state, ledger => ledger.observe(Map.of_pairs([("feed", "10")])))
}

test "a closed window's changes may be compared with a report, but not edited" {
  expect is_allowed(with_list(), "key", see_feed_put_back)

  // The last two start from an empty ledger, to lose the change or give it another original.
  (is_emptied, setting, held, value) = each(
    (false, "feed", "20", "30"),
    (false, "speed", "1", "2"),
    (true, "speed", "1", "2"),
    (true, "feed", "15", "20"),
  )

  broken = broken_rule(with_list(), "ann", state => change_ledger(edit state, ledger => {
    if is_emptied { ledger = Ledger.new() }
    ledger.record(setting, held, value)
  }))

  expect broken == only_shrinks
}

test "only the owner takes a setting off a closed window's list, and nobody puts it back" {
  var approved = with_list()
  approve_feed(edit approved)
  expect is_allowed(with_list(), "ann", approve_feed)
  expect broken_rule(with_list(), each("tom", "key", "admin"), approve_feed) == only_shrinks
  expect broken_rule(
    approved,
    "ann",
    state => state.windows.put("window", with_list().window("window")),
  ) == only_shrinks
}

test "a list that has been marked as dealt with never changes" {
  rule = "a list that has been marked as dealt with never changes"
  marked = with_list(noon - 1s)
  expect broken_rule(marked, "ann", approve_feed) == rule
  expect broken_rule(marked, "key", see_feed_put_back) == rule

  window = with_list(each(none, some(noon))).window("window")
  expect broken_rule(marked, "key", state => state.windows.put("window", window)) == rule
}

test "a list is only dealt with after it's issued" {
  rule = "a list is only dealt with after it's issued"
  restored = Window { terms, closing, restored_at: noon }
  var closed = factory()
  closed.windows.put("window", Window { terms, closing })
  expect is_allowed(closed, "ann", state => state.windows.put("window", restored))
  expect broken_rule(factory(), "ann", state => state.windows.put("window", restored)) == rule
}

test "an owner marks no list while one of its changes is under way" {
  rule = "an owner marks no list while one of its changes is under way"
  var before = factory()
  before.windows.put("window", Window { terms, closing })
  (user_id, window, start_by, may_mark) = each(
    ("ann", "window", noon + 1us, false),
    ("ann", "window", noon, true),
    ("ann", "another", noon + 1us, true),
    ("key", "window", noon + 1us, true),
  )

  note_change(edit before, SentChange { window, start_by })
  restored = Window { terms, closing, restored_at: noon }
  expect broken_rule(before, user_id, state => state.windows.put("window", restored))
    == unless(may_mark, rule)
}
