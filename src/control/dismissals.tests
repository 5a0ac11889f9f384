import json
import ../scope { Choice }

// Windows that are alike, with this many of the longest values in their scopes and their ledgers.
data Alike { count: u8, listed: u8, changed: u8 } where count <= 20

fn add_windows(edit state: State, alike: Alike) {
  longest = Value("9".repeat(200))
  var window = state.window("window")
  if alike.listed > 0 {
    choice = Choice { values: List.filled(alike.listed, longest) }
    window.scope = SharedScope(Frozen.of(Scope { settings: Map.of_pairs([("feed", choice)]) }))
  }

  for n in 0..Int(alike.changed) * 500 / 255 {
    window.ledger.record(n.zero_pad(80), longest, longest)
  }

  for _ in 0..alike.count {
    id = "{state.windows.size()}"
    state.machines.insert(id, Machine { owner: "bob", name: "Mill" })
    state.windows.insert(id, Window { ..window, terms: Terms { ..window.terms, machine: id } })
  }
}

fn text_in(window: Window) -> Int {
  changes = window.ledger.changes.map((name, it) => name.size + it.original.size + it.value.size)
  changes.sum() + json.encode(window.scope?.value).size
}

// A full server has no memory for a large change, which would fail at every try.
test "a dismissal closes every window in small changes, whatever the windows hold" (
  first: Alike,
  second: Alike,
) {
  var state = factory()
  add_windows(edit state, first)
  add_windows(edit state, second)
  state.technicians.remove("tom")
  loop {
    open = state.windows.all_with_key(it => it.open_for, "tom").keys()
    is_done = close_after_dismissal(edit state, "tom", noon)
    closed = open.map(id => state.window(id)).filter(window => window.closing is not none)
    expect not closed.is_empty() and closed.sum(text_in) < 600_000
    expect is_done == (closed.size == open.size)
    if is_done { return }
  }
}
