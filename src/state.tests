// These tests break each rule in `State.rules` on purpose. The routes never do, so nothing else
// would notice if a rule were weakened or removed.

import ./command { Move, Read, SetSetting, Value }
import ./interlock { Conditions, Report }
import ./scope { Choice, Reach, Scope, SharedScope, Travel }
import ./window { Closing, Terms }

const noon = Moment.from_seconds(1_800_014_400)

const terms = Terms {
  machine: "mill",
  technician: "tom",
  technician_name: "Tom",
  level: :settings,
  opened_at: noon,
  ends_at: noon + 1h,
}

const closing = Closing { at: noon, reason: :closed_by_owner }

// Ann has a mill, and has opened a window on it for Tom.
fn factory() -> State {
  var state = State {}
  state.technicians.insert("tom", Technician { name: "Tom" })
  state.machines.insert("mill", Machine { owner: "ann", name: "Mill", is_tracked: true })
  state.windows.insert("window", Window { terms })
  state
}

// Returns the first rule that `user_id` would break by making this edit at noon.
fn broken_rule(before: State, user_id: Str, make_edit: fn(edit State)) -> Text? {
  role = if user_id == "admin" { admin_role } else { 0 }
  var after = copy before, tx = saved_state.fake_tx(user_id, noon, role)
  make_edit(edit after)
  saved_state.run_rules(before, after, edit tx)
  tx.broken_rule.map(rule => "{rule.text()}")
}

fn is_allowed(before: State, user_id: Str, make_edit: fn(edit State)) -> Bool {
  broken_rule(before, user_id, make_edit) is none
}

// What `broken_rule` should return for an edit that only keeps `rule` if `is_kept`.
fn unless(is_kept: Bool, rule: Str) -> Text? {
  if is_kept { none } else { rule }
}

test "a machine stays with the member who registered it" {
  rule = "a machine stays with the member who registered it"
  lathe = Machine { owner: "bo", name: "Lathe" }
  var before = factory()
  admit_bo(edit before)
  expect is_allowed(before, "bo", state => state.machines.put("lathe", lathe))
  expect broken_rule(before, "ann", state => state.machines.put("lathe", lathe)) == rule
  expect broken_rule(before, "bo", state => state.machines.put("mill", lathe)) == rule
  expect broken_rule(before, "ann", state => state.machines.remove("mill")) == rule
}

fn admit_bo(edit state: State) { state.admissions.put("bo", Admission {}) }

test "only an admin admits an owner, and nobody withdraws that" {
  rule = "only an admin admits an owner, and nobody withdraws that"
  var admitted = factory()
  admit_bo(edit admitted)
  expect is_allowed(factory(), "admin", admit_bo)
  expect broken_rule(factory(), each("ann", "bo", "tom"), admit_bo) == rule
  expect broken_rule(admitted, "admin", state => state.admissions.remove("bo")) == rule
}

test "only an admitted owner registers a machine, and whoever has one counts as that" {
  rule = "only an admitted owner registers a machine"
  (owner, may_register) = each(("ann", true), ("bo", false), ("tom", false))
  lathe = Machine { owner, name: "Lathe" }
  expect broken_rule(factory(), owner, state => state.machines.put("lathe", lathe))
    == unless(may_register, rule)
}

test "only an admin says who is a technician" {
  rule = "only an admin says who is a technician"
  expect is_allowed(factory(), "admin", state => state.technicians.remove("tom"))
  expect broken_rule(factory(), "ann", state => state.technicians.remove("tom")) == rule
  expect broken_rule(factory(), "bo", state => state.technicians.put("bo", Technician {
    name: "Bo",
  })) == rule
}

test "a dismissal doesn't wait for any window to close" {
  rule = "a dismissal doesn't wait for any window to close"
  expect broken_rule(factory(), "admin", state => {
    state.technicians.remove("tom")
    state.windows.put("window", Window { terms, closing })
  }) == rule
}

test "an appointment revives no window" {
  rule = "an appointment revives no window"
  var before = factory()
  before.technicians.remove("tom")
  is_closed = each(true, false)
  if is_closed { before.windows.put("window", Window { terms, closing }) }
  expect broken_rule(before, "admin", state => state.technicians.put("tom", Technician {
    name: "Tom",
  })) == unless(is_closed, rule)
}

test "a window has the terms that the machine's owner gave it" {
  rule = "a window has the terms that the machine's owner gave it"
  another = Window { terms, closing }
  expect is_allowed(factory(), "ann", state => state.windows.put("another", another))
  expect broken_rule(factory(), "tom", state => state.windows.put("another", another)) == rule

  wider = Window { terms: Terms { ..terms, level: :move } }
  expect broken_rule(factory(), "ann", state => state.windows.put("window", wider)) == rule
  expect broken_rule(factory(), "ann", state => state.windows.remove("window")) == rule
}

test "a closed window stays closed, and its list gains nothing" {
  rule = "a closed window stays closed"
  var closed = factory()
  closed.windows.put("window", Window { terms, closing })
  expect is_allowed(factory(), "ann", state => state = copy closed)
  expect broken_rule(closed, "ann", state => state.windows.put("window", Window { terms })) == rule

  var longer = Window { terms, closing }
  longer.ledger.record("feed", "10", "20")
  expect broken_rule(closed, "ann", state => state.windows.put("window", longer)) == only_shrinks
}

test "a list is only dealt with after it's issued" {
  rule = "a list is only dealt with after it's issued"
  restored = Window { terms, closing, restored_at: noon }
  var closed = factory()
  closed.windows.put("window", Window { terms, closing })
  expect is_allowed(closed, "ann", state => state.windows.put("window", restored))
  expect broken_rule(factory(), "ann", state => state.windows.put("window", restored)) == rule
}

const waiting = Command {
  window: "window",
  action: :read(Read { item: "alarms" }),
  requested_at: noon,
  status: :waiting,
}

const jog = Command { ..waiting, action: :move(Move { axis: "X", micrometers: 1 }) }

fn factory_with(command: Command) -> State {
  var state = factory()
  state.commands.insert("command", command)
  state
}

test "a command is what the window's technician asked for" {
  rule = "a command is what the window's technician asked for"
  expect is_allowed(factory(), "tom", state => state.commands.put("command", waiting))
  expect broken_rule(factory(), "ann", state => state.commands.put("command", waiting)) == rule

  other = Command { ..waiting, action: :read(Read { item: "programs" }) }
  expect broken_rule(factory_with(waiting), "tom", state => state.commands.put("command", other))
    == rule
  expect broken_rule(factory_with(waiting), "tom", state => state.commands.remove("command"))
    == rule
}

test "a command that has stopped waiting never waits again" {
  rule = "a command that has stopped waiting never waits again"
  canceled = Command { ..waiting, status: :canceled(:doors_open) }
  expect is_allowed(factory_with(waiting), "tom", state => state.commands.put("command", canceled))
  expect broken_rule(factory_with(canceled), "tom", state => state.commands.put("command", waiting))
    == rule
}

// The mill reported at noon that it's in setup mode, with an operator.
fn attended_with(command: Command) -> State {
  var state = factory_with(command), mill = state.machine("mill")
  conditions = Conditions { mode: :setup, doors: :closed, operator: "olga" }
  _ = mill.interlock.receive(Report { sequence: 1, observed_at: noon, conditions }, noon)
  state.machines.put("mill", mill)
  state
}

fn mark_sent(edit state: State) {
  state.commands.put("command", Command { ..state.command("command"), status: :sent(noon) })
}

// The machine's next report, if it has had one, says the same as its last.
fn report_again(edit state: State, machine_id: Str) {
  var machine = state.machine(machine_id)
  last = copy machine.interlock.report else return
  _ = machine.interlock.receive(
    Report { ..last, sequence: last.sequence + 1, observed_at: noon + 1ms },
    noon,
  )
  state.machines.put(machine_id, machine)
}

fn send(edit state: State) {
  report_again(edit state, "mill")
  mark_sent(edit state)
}

test "a command is only sent as its machine's new report is saved" {
  rule = "a command is only sent as its machine's new report is saved"
  var before = attended_with(waiting)
  before.machines.insert("lathe", before.machine("mill"))
  expect is_allowed(before, "key", send)
  expect broken_rule(before, "key", mark_sent) == rule
  expect broken_rule(before, "key", state => {
    report_again(edit state, "lathe")
    mark_sent(edit state)
  }) == rule
}

test "a command is only sent while it's allowed" {
  expect is_allowed(attended_with(waiting), "key", send)
  expect broken_rule(factory_with(waiting), "key", send)
    == "a command is only sent while it's allowed"
  expect broken_rule(attended_with(jog), "key", send) == "a command is only sent while it's allowed"
}

test "no command is sent for a dismissed technician" {
  var before = attended_with(waiting)
  before.technicians.remove("tom")
  expect broken_rule(before, "key", send) == "no command is sent for a dismissed technician"
}

// The mill's feed rate has been changed from `original`, and it holds the new one.
fn change_feed(edit state: State, original: Str) {
  var window = Window { terms }
  window.ledger.record("feed", original, "20")
  window.ledger.observe(Map.of_pairs([("feed", "20")]))
  state.windows.put("window", window)
}

fn approve_feed(edit state: State) {
  var window = state.window("window")
  window.ledger.approve("feed", "20", is_fresh: true) catch _ { panic("the change is in place") }
  state.windows.put("window", window)
}

const set_feed = Command { ..waiting, action: :set(SetSetting { setting: "feed", value: "20" }) }

// This goes with the report that `send` saves.
const sent_change = SentChange { window: "window", start_by: noon + 10s + 1ms }

fn note_change(edit state: State, take sent: SentChange?) {
  state.machines.put("mill", Machine { ..state.machine("mill"), sent_change: sent })
}

fn send_change(edit state: State) {
  send(edit state)
  note_change(edit state, sent_change)
}

test "no setting is changed without its original on record" {
  rule = "no setting is changed without its original on record"
  before = attended_with(set_feed)
  expect broken_rule(before, "key", send_change) == rule
  expect is_allowed(before, "key", state => {
    change_feed(edit state, "10")
    send_change(edit state)
  })
}

test "a change that's sent is under way until its start_by" {
  rule = "a change that's sent is under way until its start_by"
  var before = attended_with(set_feed)
  change_feed(edit before, "10")
  wrong: SentChange? = each(
    none,
    some(SentChange { ..sent_change, window: "another" }),
    some(SentChange { ..sent_change, start_by: noon + 10s }),
  )

  expect is_allowed(before, "key", send_change)
  expect broken_rule(before, "key", state => {
    send(edit state)
    note_change(edit state, wrong)
  }) == rule
}

test "only an accepted report ends a change under way early" {
  rule = "only an accepted report ends a change under way early"
  var before = attended_with(waiting), forgetful = before.machine("mill")
  note_change(edit before, sent_change)
  forgetful.interlock.forget()
  expect broken_rule(before, "key", state => note_change(edit state, none)) == rule
  expect broken_rule(before, "ann", state => state.machines.put("mill", forgetful)) == rule
  untracked = Machine { ..before.machine("mill"), is_tracked: false }
  expect broken_rule(before, "key", state => state.machines.put("mill", untracked)) == rule
  expect is_allowed(before, "key", state => {
    report_again(edit state, "mill")
    note_change(edit state, none)
  })
}

test "an owner marks no list while one of its changes is under way" {
  rule = "an owner marks no list while one of its changes is under way"
  var before = factory()
  before.windows.put("window", Window { terms, closing })
  (user_id, window, start_by, may_mark) = each(
    ("ann", "window", noon + 1us, false),
    ("ann", "window", noon, true),
    ("ann", "another", noon + 1us, true),
    ("key", "window", noon + 1us, true),
  )

  note_change(edit before, SentChange { window, start_by })
  restored = Window { terms, closing, restored_at: noon }
  expect broken_rule(before, user_id, state => state.windows.put("window", restored))
    == unless(may_mark, rule)
}

test "a setting is only changed on a report from its own window" {
  rule = "a setting is only changed on a report from its own window"
  var before = attended_with(set_feed)
  change_feed(edit before, "10")

  // The report that `send` saves is from 1ms after noon.
  (opened_at, is_in_window) = each((noon + 1ms, true), (noon + 2ms, false))
  before.windows.put("window", Window {
    ..before.window("window"),
    terms: Terms { ..terms, opened_at },
  })

  expect broken_rule(before, "key", send_change) == unless(is_in_window, rule)
}

test "an original is kept until the owner approves the change" {
  rule = "an original is kept until the owner approves the change"
  var before = attended_with(waiting)
  change_feed(edit before, "10")
  expect is_allowed(before, "ann", approve_feed)
  expect broken_rule(before, "tom", approve_feed) == rule
  expect broken_rule(before, "ann", state => change_feed(edit state, "15")) == rule
  expect broken_rule(before, "ann", state => state.windows.put("window", Window { terms })) == rule
}

// The window has closed with the feed rate on its list, and the mill's report is fresh.
fn with_list(restored_at: Moment? = none) -> State {
  var state = attended_with(waiting)
  change_feed(edit state, "10")
  state.windows.put("window", Window {
    ..state.window("window"),
    closing,
    restored_at,
    is_tracked: true,
  })

  state
}

fn change_ledger(edit state: State, change: fn(edit Ledger)) {
  var window = state.window("window")
  change(edit window.ledger)
  state.windows.put("window", window)
}

fn see_feed_put_back(edit state: State) {
  change_ledger(edit state, ledger => ledger.observe(Map.of_pairs([("feed", "10")])))
}

test "a closed window's changes may be compared with a report, but not edited" {
  expect is_allowed(with_list(), "key", see_feed_put_back)

  // The last two start from an empty ledger, to lose the change or give it another original.
  (is_emptied, setting, held, value) = each(
    (false, "feed", "20", "30"),
    (false, "speed", "1", "2"),
    (true, "speed", "1", "2"),
    (true, "feed", "15", "20"),
  )

  broken = broken_rule(with_list(), "ann", state => change_ledger(edit state, ledger => {
    if is_emptied { ledger = Ledger.new() }
    ledger.record(setting, held, value)
  }))

  expect broken == only_shrinks
}

const only_shrinks = "a closed window's list only loses what the owner approves"

test "only the owner takes a setting off a closed window's list, and nobody puts it back" {
  var approved = with_list()
  approve_feed(edit approved)
  expect is_allowed(with_list(), "ann", approve_feed)
  expect broken_rule(with_list(), each("tom", "key", "admin"), approve_feed) == only_shrinks
  expect broken_rule(
    approved,
    "ann",
    state => state.windows.put("window", with_list().window("window")),
  ) == only_shrinks
}

test "a list that has been marked as dealt with never changes" {
  rule = "a list that has been marked as dealt with never changes"
  marked = with_list(noon - 1s)
  expect broken_rule(marked, "ann", approve_feed) == rule
  expect broken_rule(marked, "key", see_feed_put_back) == rule

  window = with_list(each(none, some(noon))).window("window")
  expect broken_rule(marked, "key", state => state.windows.put("window", window)) == rule
}

test "a change is only approved while a fresh report shows its value" {
  var before = attended_with(waiting)
  change_feed(edit before, "10")
  var approved = copy before, mill = before.machine("mill"), window = before.window("window")
  approve_feed(edit approved)
  match each("missing", "disputed", "untracked", "another value") {
    "missing" => mill.interlock.forget()
    "disputed" => mill.interlock.dispute()
    "untracked" => mill.is_tracked = false
    else => window.ledger.observe(Map.of_pairs([("feed", "15")]))
  }

  before.machines.put("mill", mill)
  before.windows.put("window", window)
  expect broken_rule(before, "ann", state => state.windows.put("window", approved.window("window")))
    == "a change is only approved while a fresh report shows its value"
}

test "nothing is approved on a list that an earlier release's reports passed by" {
  var before = with_list()
  before.windows.put("window", Window { ..before.window("window"), is_tracked: false })
  expect broken_rule(before, "ann", approve_feed)
    == "a change is only approved while a fresh report shows its value"
}

test "only an accepted report brings an old list up to date" {
  rule = "only an accepted report brings an old list up to date"
  var before = with_list()
  tracked = before.window("window")
  before.windows.put("window", Window { ..tracked, is_tracked: false })
  expect broken_rule(before, "key", state => state.windows.put("window", tracked)) == rule
  expect is_allowed(before, "key", state => {
    report_again(edit state, "mill")
    state.windows.put("window", tracked)
  })
}

test "a prompt is never used again after a drop" {
  rule = "a prompt is never used again after a drop"
  unconfirmed = attended_with(waiting)
  var confirmed = copy unconfirmed, mill = unconfirmed.machine("mill")
  mill.interlock.confirm("olga", mill.interlock.prompt, noon)
  confirmed.machines.put("mill", mill)
  expect broken_rule(
    confirmed,
    "key",
    state => state.machines.put("mill", unconfirmed.machine("mill")),
  ) == rule
  expect broken_rule(
    confirmed,
    "key",
    state => state.machines.put("mill", factory().machine("mill")),
  ) == rule

  mill.interlock.drop_movement()
  expect is_allowed(confirmed, "key", state => state.machines.put("mill", mill))
}

fn confirm(edit state: State) {
  var mill = state.machine("mill")
  mill.interlock.confirm("olga", mill.interlock.prompt, noon) catch _ { panic("olga is attending") }
  state.machines.put("mill", mill)
}

fn drop_movement(edit state: State) {
  var mill = state.machine("mill")
  mill.interlock.drop_movement()
  state.machines.put("mill", mill)
}

// The operator may have answered the old prompt, with the answer still on its way.
test "a new window needs a new confirmation, to a new prompt" {
  rule = "a new window needs a new confirmation"
  var before = attended_with(waiting)
  before.windows.put("window", Window { terms, closing })
  if each(true, false) { confirm(edit before) }

  expect broken_rule(before, "ann", state => state.windows.put("next", Window { terms })) == rule
  expect broken_rule(before, "ann", state => {
    state.windows.put("next", Window { terms })
    drop_movement(edit state)
    confirm(edit state)
  }) == rule

  expect is_allowed(before, "ann", state => {
    state.windows.put("next", Window { terms })
    drop_movement(edit state)
  })
}

test "no move waits through a drop" {
  rule = "no move waits through a drop"
  var before = attended_with(jog)
  confirm(edit before)
  expect broken_rule(before, "key", drop_movement) == rule
  expect broken_rule(before, "key", state => {
    drop_movement(edit state)
    confirm(edit state)
  }) == rule

  expect is_allowed(attended_with(waiting), "key", drop_movement)
  expect is_allowed(before, "key", state => {
    drop_movement(edit state)
    state.commands.put("command", Command { ..jog, status: :canceled(:not_confirmed) })
  })
}

test "a confirmation releases no move that was already waiting" {
  rule = "a confirmation releases no move that was already waiting"
  expect is_allowed(attended_with(waiting), "key", confirm)
  expect broken_rule(attended_with(jog), "key", confirm) == rule
}

test "no window opens while a restoration list is outstanding" {
  var before = factory()
  change_feed(edit before, "10")
  restored_at = each(none, some(noon))
  before.windows.put("window", Window { ..before.window("window"), closing, restored_at })
  broken = broken_rule(before, "ann", state => {
    state.windows.put("next", Window { terms })
    drop_movement(edit state)
  })

  rule = "no window opens while a restoration list is outstanding"
  expect broken == unless(restored_at is not none, rule)
}

fn put_scope(edit state: State, take scope: Scope) {
  travel = Map.of(scope.axes.keys(), axis => (axis, Travel {}))
  state.windows.put("window", Window {
    ..state.window("window"),
    scope: SharedScope(Frozen.of(scope)),
    travel,
  })
}

fn feed_only(value: Value) -> Scope {
  Scope { settings: Map.of_pairs([("feed", Choice { values: [value] })]) }
}

fn x_up_to(max: u8) -> Scope { Scope { axes: Map.of_pairs([("X", Reach { min: 0, max })]) } }

test "only the owner replaces an open window's scope" {
  rule = "only the owner replaces an open window's scope"
  var before = factory()
  put_scope(edit before, Scope {})
  expect is_allowed(before, "ann", state => put_scope(edit state, feed_only("20")))
  expect broken_rule(before, each("tom", "key"), state => put_scope(edit state, feed_only("20")))
    == rule
  expect broken_rule(before, "ann", state => {
    state.windows.put("window", Window { terms })
    drop_movement(edit state)
  }) == rule

  before.windows.put("window", Window { ..before.window("window"), closing })
  expect broken_rule(before, "ann", state => put_scope(edit state, feed_only("20"))) == rule
}

test "new axes or limits need a new confirmation, to a new prompt" {
  rule = "new axes or limits need a new confirmation"
  var before = attended_with(waiting)
  if each(true, false) { put_scope(edit before, x_up_to(5)) }
  if each(true, false) { confirm(edit before) }
  scope = each(x_up_to(4), x_up_to(6), Scope {})

  expect broken_rule(before, "ann", state => put_scope(edit state, scope)) == rule
  expect broken_rule(before, "ann", state => {
    put_scope(edit state, scope)
    drop_movement(edit state)
    confirm(edit state)
  }) == rule

  expect is_allowed(before, "ann", state => {
    put_scope(edit state, scope)
    drop_movement(edit state)
  })
}

test "no change is sent that its scope refuses" {
  rule = "no command is sent that its scope refuses"
  var before = attended_with(set_feed)
  change_feed(edit before, "10")
  (scope, is_in_scope) = each((feed_only("20"), true), (feed_only("21"), false), (Scope {}, false))
  put_scope(edit before, scope)
  expect broken_rule(before, "key", send_change) == unless(is_in_scope, rule)
  expect broken_rule(before, "ann", state => {
    put_scope(edit state, feed_only("22"))
    send_change(edit state)
  }) == rule
}

test "no move is sent that its scope refuses" {
  rule = "no command is sent that its scope refuses"
  var before = attended_with(jog)
  before.windows.put("window", Window { terms: Terms { ..terms, level: :move } })
  confirm(edit before)
  (scope, is_in_scope) = each((x_up_to(1), true), (x_up_to(0), false), (Scope {}, false))
  put_scope(edit before, scope)
  expect broken_rule(before, "key", send) == unless(is_in_scope, rule)
}

// A server's clock that reads `time`.
data StoppedClock { time: Moment }

StoppedClock is Clock {
  fn now(self) -> Moment { @time }
  fn monotonic(self) -> MonotonicTime { Clock.monotonic() }
  fn monotonic_micros(self) -> Int { Clock.monotonic_micros() }
}

test "nothing rests on a report that's ahead of the server's clock" {
  var before = attended_with(waiting)
  change_feed(edit before, "10")
  saving = "no report that's ahead of the clock is saved or confirmed"
  asking = "no command waits or leaves on a report that's ahead of the clock"
  approving = "nothing is approved on a report that's ahead of the clock"
  (time, is_in_time) = each((noon - 1_001ms, false), (noon - 999ms, true))
  with Clock = StoppedClock { time } {
    expect broken_rule(before, "key", state => report_again(edit state, "mill"))
      == unless(is_in_time, saving)
    expect broken_rule(before, "key", send) == unless(is_in_time, saving)
    expect broken_rule(before, "key", confirm) == unless(is_in_time, saving)
    expect broken_rule(before, "ann", approve_feed) == unless(is_in_time, approving)
    expect broken_rule(before, "tom", state => state.commands.put("next", waiting))
      == unless(is_in_time, asking)
    expect is_allowed(before, "key", drop_movement)
  }
}
