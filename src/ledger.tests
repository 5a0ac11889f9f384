// Tells the machine to change its feed rate, which it does, and then reports.
fn Ledger.set_feed(edit self, held: Value, value: Value) {
  @record("feed", held, value)
  @observe(Map.of_pairs([("feed", value)]))
}

test "the original outlasts any number of edits, even one back to it" {
  var ledger = Ledger.new()
  for n in 10..60 { ledger.set_feed("{n}", "{n + 1}") }
  expect ledger.originals() == Map.of_pairs([("feed", "10")])
  ledger.set_feed("60", "10")
  expect ledger.originals() == Map.of_pairs([("feed", "10")])
}

test "an approved change isn't restored, and a later edit goes back to it" {
  var ledger = Ledger.new()
  ledger.set_feed("10", "20")
  ledger.approve("feed", "20", is_fresh: true)
  expect ledger.originals().is_empty()

  ledger.set_feed("20", "30")
  ledger.set_feed("30", "40")
  expect ledger.originals() == Map.of_pairs([("feed", "20")])
}

test "only the latest edit can be approved, once the machine holds it" {
  var ledger = Ledger.new()
  expect ledger.approve("feed", "20", is_fresh: true) fails :not_changed
  ledger.set_feed("10", "20")
  ledger.record("feed", "20", "30")
  ledger.observe(Map.of_pairs([("feed", "20")]))
  expect ledger.approve("feed", "20", is_fresh: true) fails :another_value
  expect ledger.approve("feed", "30", is_fresh: true) fails :not_applied
  expect ledger.originals() == Map.of_pairs([("feed", "10")])
}
