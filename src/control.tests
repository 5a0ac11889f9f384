import ./command { SetSetting }
import ./interlock { Conditions }
import ./state { Machine, Technician }

const noon = Moment.from_seconds(1_800_014_400)
const safe = Conditions { mode: :setup, doors: :closed, operator: "olga" }

// Ann has opened a window on her mill for Tom, and it reported at noon.
fn factory() -> State {
  var state = State {}
  state.technicians.insert("tom", Technician { name: "Tom" })
  state.machines.insert("mill", Machine { owner: "ann", name: "Mill" })
  terms = Terms {
    machine: "mill",
    technician: "tom",
    technician_name: "Tom",
    level: :settings,
    opened_at: noon,
    ends_at: noon + 1h,
  }

  open_window(edit state, "window", terms, noon)
  _ = receive_report_at(
    edit state,
    "mill",
    Report { sequence: 0, observed_at: noon, conditions: safe },
    Map(),
    noon,
  )

  state
}

test "a window may change 500 settings, and then only those" {
  var state = factory()
  for n in 1..=502 {
    (now, setting) = (noon + 1s * n, if n == 502 { "p1" } else { "p{n}" })
    asked = request_command_at(
      edit state,
      "window",
      "c{n}",
      :set(SetSetting { setting, value: "1" }),
      now,
    )
    expect asked.status == if n == 501 { :refused(:too_many_settings) } else { :waiting }

    report = Report { sequence: n, observed_at: now, conditions: safe }
    _ = receive_report_at(edit state, "mill", report, Map.of_pairs([(setting, "0")]), now)
  }

  expect state.window("window").ledger.originals().size == 500
}

// The mill's next report, which is from `n` seconds after noon.
fn report_feed(edit state: State, n: Int, feed: Value) {
  report = Report { sequence: n, observed_at: noon + 1s * n, conditions: safe }
  _ = receive_report_at(
    edit state,
    "mill",
    report,
    Map.of_pairs([("feed", feed)]),
    report.observed_at,
  )
}

// A change of the feed rate to 80 leaves a second after noon.
fn send_change(edit state: State) {
  _ = request_command_at(
    edit state,
    "window",
    "c",
    :set(SetSetting { setting: "feed", value: "80" }),
    noon,
  )
  report_feed(edit state, 1, "100")
}

fn as_saved_by_first_release(edit state: State) {
  Machine { owner, name, interlock, .. } = state.machine("mill")
  state.machines.put("mill", Machine { owner, name, interlock })
}

test "a change that the first release sent is under way for as long as it could be" {
  var state = factory()
  send_change(edit state)
  close_window(edit state, "window", :closed_by_owner, noon + 1s)
  as_saved_by_first_release(edit state)
  if each(false, true) { forget_report(edit state, "mill", noon + 1s) }

  expect mark_restored_as_owner(edit state, "window", noon + 11_999ms) fails error.Error {
    status: 409,
    ..,
  }

  expect not state.has_change_under_way("window", noon + 12s)
  report_feed(edit state, 2, "100")
  mark_restored_as_owner(edit state, "window", noon + 2s)
}

test "what the first release saw in place holds up no mark, but needs a new report to be approved" {
  var state = factory()
  send_change(edit state)
  report_feed(edit state, 2, "80")
  as_saved_by_first_release(edit state)
  expect not state.has_change_under_way("window", noon + 2s)

  expect approve_change_at(edit state, "window", "feed", "80", noon + 2s) fails error.Error {
    status: 409,
    ..,
  }

  report_feed(edit state, 3, "80")
  approve_change_at(edit state, "window", "feed", "80", noon + 3s)
}

test "a window whose time has run out takes approvals for its list, before it's saved as closed" {
  var state = factory()
  send_change(edit state)
  report_feed(edit state, 3_599, "80")
  approve_change_at(edit state, "window", "feed", "80", noon + 1h)
  expect state.window("window").ledger.originals().is_empty()

  expect approve_change_at(edit state, "window", "feed", "80", noon + 1h) fails error.Error {
    status: 409,
    ..,
  }
}

fn as_saved_before_late_approvals(edit state: State) {
  state.windows.put("window", Window {
    ..state.window("window"),
    is_upgraded_for_late_approvals: false,
  })
}

// That release may have accepted a report since the closing, with the original value put back.
test "a list from before late approvals needs a new report, however fresh the last one is" {
  var state = factory()
  send_change(edit state)
  report_feed(edit state, 2, "80")
  close_window(edit state, "window", :closed_by_technician, noon + 2s)
  as_saved_before_late_approvals(edit state)

  expect approve_change_at(edit state, "window", "feed", "80", noon + 2s) fails error.Error {
    status: 409,
    ..,
  }

  report_feed(edit state, 3, "80")
  approve_change_at(edit state, "window", "feed", "80", noon + 3s)
}

test "a window that was open before late approvals needs no new report for an approval" {
  var state = factory()
  send_change(edit state)
  report_feed(edit state, 2, "80")
  as_saved_before_late_approvals(edit state)
  if each(false, true) {
    close_window(edit state, "window", :closed_by_technician, noon + 2s)
  }

  approve_change_at(edit state, "window", "feed", "80", noon + 2s)
  expect state.window("window").ledger.originals().is_empty()
}
