import ./command { SetSetting }
import ./interlock { Conditions }
import ./state { Machine, Technician }

const noon = Moment.from_seconds(1_800_014_400)
const safe = Conditions { mode: :setup, doors: :closed, operator: "olga" }

test "a window may change 500 settings, and then only those" {
  var state = State {}
  state.technicians.insert("tom", Technician { name: "Tom" })
  state.machines.insert("mill", Machine { owner: "ann", name: "Mill" })
  terms = Terms {
    machine: "mill",
    technician: "tom",
    technician_name: "Tom",
    level: :settings,
    opened_at: noon,
    ends_at: noon + 1h,
  }

  open_window(edit state, "window", terms, noon)
  _ = receive_report(
    edit state,
    "mill",
    Report { sequence: 0, observed_at: noon, conditions: safe },
    Map(),
    noon,
  )

  for n in 1..=502 {
    (now, setting) = (noon + 1s * n, if n == 502 { "p1" } else { "p{n}" })
    asked =
      request_command(edit state, "window", "c{n}", :set(SetSetting { setting, value: "1" }), now)
    expect asked.status == if n == 501 { :refused(:too_many_settings) } else { :waiting }

    report = Report { sequence: n, observed_at: now, conditions: safe }
    _ = receive_report(edit state, "mill", report, Map.of_pairs([(setting, "0")]), now)
  }

  expect state.window("window").ledger.originals().size == 500
}
