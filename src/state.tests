// Helpers for the tests in rules/, which break each of the store's rules on purpose. The routes
// never do, so nothing else would notice if a rule were weakened or removed.

import ./command { Move, Read, SetSetting, Value }
import ./interlock { Conditions, Report }
import ./scope { Choice, Reach, Scope, SharedScope, Travel }
import ./window { Closing, Terms }

const noon = Moment.from_seconds(1_800_014_400)

const terms = Terms {
  machine: "mill",
  technician: "tom",
  technician_name: "Tom",
  level: :settings,
  opened_at: noon,
  ends_at: noon + 1h,
}

const closing = Closing { at: noon, reason: :closed_by_owner }

// Ann has a mill, and has opened a window on it for Tom.
fn factory() -> State {
  var state = State {}
  state.technicians.insert("tom", Technician { name: "Tom" })
  state.machines.insert("mill", Machine {
    owner: "ann",
    name: "Mill",
    has_reported_since_first_release: true,
  })

  state.windows.insert("window", Window { terms })
  state
}

// Returns the first rule that `user_id` would break by making this edit at noon.
fn broken_rule(before: State, user_id: Str, make_edit: fn(edit State)) -> Text? {
  role = if user_id == "admin" { admin_role } else { 0 }
  var after = copy before, tx = saved_state.fake_tx(user_id, noon, role)
  make_edit(edit after)
  saved_state.run_rules(before, after, edit tx)
  tx.broken_rule.map(rule => "{rule.text()}")
}

fn is_allowed(before: State, user_id: Str, make_edit: fn(edit State)) -> Bool {
  broken_rule(before, user_id, make_edit) is none
}

// What `broken_rule` should return for an edit that only keeps `rule` if `is_kept`.
fn unless(is_kept: Bool, rule: Str) -> Text? {
  if is_kept { none } else { rule }
}

const waiting = Command {
  window: "window",
  action: :read(Read { item: "alarms" }),
  requested_at: noon,
  status: :waiting,
}

const jog = Command { ..waiting, action: :move(Move { axis: "X", micrometers: 1 }) }

fn factory_with(command: Command) -> State {
  var state = factory()
  state.commands.insert("command", command)
  state
}

// The mill reported at noon that it's in setup mode, with an operator.
fn attended_with(command: Command) -> State {
  var state = factory_with(command), mill = state.machine("mill")
  conditions = Conditions { mode: :setup, doors: :closed, operator: "olga" }
  _ = mill.interlock.receive(Report { sequence: 1, observed_at: noon, conditions }, noon)
  state.machines.put("mill", mill)
  state
}

fn mark_sent(edit state: State) {
  state.commands.put("command", Command { ..state.command("command"), status: :sent(noon) })
}

// The machine's next report, if it has had one, says the same as its last.
fn report_again(edit state: State, machine_id: Str) {
  var machine = state.machine(machine_id)
  last = copy machine.interlock.report else return
  _ = machine.interlock.receive(
    Report { ..last, sequence: last.sequence + 1, observed_at: noon + 1ms },
    noon,
  )
  state.machines.put(machine_id, machine)
}

fn send(edit state: State) {
  report_again(edit state, "mill")
  mark_sent(edit state)
}

// The mill's feed rate has been changed from `original`, and it holds the new one.
fn change_feed(edit state: State, original: Str) {
  var window = Window { terms }
  window.ledger.record("feed", original, "20")
  window.ledger.observe(Map.of_pairs([("feed", "20")]))
  state.windows.put("window", window)
}

fn approve_feed(edit state: State) {
  var window = state.window("window")
  window.ledger.approve("feed", "20", is_fresh: true) catch _ { panic("the change is in place") }
  state.windows.put("window", window)
}

const set_feed = Command { ..waiting, action: :set(SetSetting { setting: "feed", value: "20" }) }

// This goes with the report that `send` saves.
const sent_change = SentChange { window: "window", start_by: noon + 10s + 1ms }

fn note_change(edit state: State, take sent: SentChange?) {
  state.machines.put("mill", Machine { ..state.machine("mill"), sent_change: sent })
}

fn send_change(edit state: State) {
  send(edit state)
  note_change(edit state, sent_change)
}

// The window has closed with the feed rate on its list, and the mill's report is fresh.
fn with_list(restored_at: Moment? = none) -> State {
  var state = attended_with(waiting)
  change_feed(edit state, "10")
  state.windows.put("window", Window {
    ..state.window("window"),
    closing,
    restored_at,
    is_upgraded_for_late_approvals: true,
  })

  state
}

const only_shrinks = "a closed window's list only loses what the owner approves"

fn confirm(edit state: State) {
  var mill = state.machine("mill")
  mill.interlock.confirm("olga", mill.interlock.prompt, noon) catch _ { panic("olga is attending") }
  state.machines.put("mill", mill)
}

fn drop_movement(edit state: State) {
  var mill = state.machine("mill")
  mill.interlock.drop_movement()
  state.machines.put("mill", mill)
}

fn put_scope(edit state: State, take scope: Scope) {
  travel = Map.of(scope.axes.keys(), axis => (axis, Travel {}))
  state.windows.put("window", Window {
    ..state.window("window"),
    scope: SharedScope(Frozen.of(scope)),
    travel,
  })
}

fn feed_only(value: Value) -> Scope {
  Scope { settings: Map.of_pairs([("feed", Choice { values: [value] })]) }
}

fn x_up_to(max: u8) -> Scope { Scope { axes: Map.of_pairs([("X", Reach { min: 0, max })]) } }
