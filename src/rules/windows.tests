import ../scope { Scope }
import ../window { Terms }

test "a window has the terms that the machine's owner gave it" {
  rule = "a window has the terms that the machine's owner gave it"
  another = Window { terms, closing }
  expect is_allowed(factory(), "ann", state => state.windows.put("another", another))
  expect broken_rule(factory(), "tom", state => state.windows.put("another", another)) == rule

  wider = Window { terms: Terms { ..terms, level: :move } }
  expect broken_rule(factory(), "ann", state => state.windows.put("window", wider)) == rule
  expect broken_rule(factory(), "ann", state => state.windows.remove("window")) == rule
}

test "only the owner replaces an open window's scope" {
  rule = "only the owner replaces an open window's scope"
  var before = factory()
  put_scope(edit before, Scope {})
  expect is_allowed(before, "ann", state => put_scope(edit state, feed_only("20")))
  expect broken_rule(before, each("tom", "key"), state => put_scope(edit state, feed_only("20")))
    == rule
  expect broken_rule(before, "ann", state => {
    state.windows.put("window", Window { terms })
    drop_movement(edit state)
  }) == rule

  before.windows.put("window", Window { ..before.window("window"), closing })
  expect broken_rule(before, "ann", state => put_scope(edit state, feed_only("20"))) == rule
}

test "a closed window stays closed, and its list gains nothing" {
  rule = "a closed window stays closed"
  var closed = factory()
  closed.windows.put("window", Window { terms, closing })
  expect is_allowed(factory(), "ann", state => state = copy closed)
  expect broken_rule(closed, "ann", state => state.windows.put("window", Window { terms })) == rule

  var longer = Window { terms, closing }
  longer.ledger.record("feed", "10", "20")
  expect broken_rule(closed, "ann", state => state.windows.put("window", longer)) == only_shrinks
}
