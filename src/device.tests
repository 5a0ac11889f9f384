import server/scenarios { anonymous, kill, move_clock, start, wait }
import ./scene { doors_open, register, safe, sign_up, with_server }

with scenarios

test "an owner sees the machine's conditions until they're stale" {
  with_server(() => {
    var mill = register(sign_up("ann"))
    expect mill.shown().json_at("conditions") == "null"
    expect mill.report(doors_open).text_at("receipt") == "accepted"

    kill()
    start([])
    expect mill.shown().text_at("conditions.doors") == "open"
    wait(10s)
    expect mill.shown().json_at("conditions") == "null"
  })
}

test "a report that went stale stays so when the clock is set back" {
  with_server(() => {
    var mill = register(sign_up("ann"))
    _ = mill.report(safe)
    wait(2m)
    move_clock(-118s)
    expect mill.shown().json_at("conditions") == "null"
  })
}

test "a report with the wrong date is answered with the reason, and disputes the last one" {
  with_server(() => {
    var mill = register(sign_up("ann"))
    _ = mill.report(safe)
    (age, receipt) = each((1m, "stale"), (5s, "out_of_order"), (-1m, "ahead_of_clock"))
    expect mill.report(doors_open, age: age).text_at("receipt") == receipt
    expect mill.shown().json_at("conditions") == "null"
  })
}

test "only a machine's key reports, and it can't act as the owner" {
  with_server(() => {
    mill = register(sign_up("ann"))
    expect mill.owner.post("/device/reports", mill.report_body(safe)).status() == 401
    expect anonymous().post("/device/reports", mill.report_body(safe)).status() == 401
    expect mill.device.get("/machines/{mill.id}").status() == 401
  })
}

test "a new key ends the old one, and what it reported" {
  with_server(() => {
    var mill = register(sign_up("ann"))
    _ = mill.report(safe)
    replaced = mill.owner.post("/machines/{mill.id}/key", "")
    expect mill.report(safe).status() == 401
    expect mill.shown().json_at("conditions") == "null"

    mill.device = scene.device_with(replaced)
    expect mill.report(safe).text_at("receipt") == "accepted"
  })
}

test "after movement drops, the old confirmation is void and a new one restores it" {
  with_server(() => {
    var visit = scene.visit("move")
    answered = visit.mill.confirm()
    expect visit.mill.report(safe).json_at("window.rights") == `["read","settings","move"]`

    match each("door", "silence", "lost report", "withdrawn", "new window") {
      "door" => {
        expect visit.mill.report(doors_open).json_at("prompt") == "null"
      }
      "silence" => wait(10s)
      "lost report" => visit.mill.sequence += 1
      "withdrawn" => {
        expect visit.mill.device.delete("/device/confirmation").status() == 204
      }
      else => {
        _ = visit.close()
        visit.window = visit.mill.open("tom", "move").text_at("id")
      }
    }

    prompt = visit.mill.report(safe).int_at("prompt")
    expect visit.mill.answer(answered).text_at("error") == "old_prompt"
    expect visit.mill.answer(prompt, "otto").text_at("error") == "another_operator"
    expect visit.limited_by() == "not_confirmed"
    expect visit.mill.answer(prompt).status() == 204
    expect visit.shown().json_at("limited_by") == "null"
  })
}

test "a confirmation has to come from the machine, for a window that allows movement" {
  with_server(() => {
    var visit = scene.visit("settings")
    expect visit.mill.report(safe).json_at("prompt") == "null"
    expect visit.mill.answer(0).text_at("error") == "beyond_window"
    for person in [visit.mill.owner, visit.technician] {
      expect person.post("/device/confirmation", `{"operator":"olga","prompt":0}`).status() == 401
    }

    _ = visit.close()
    expect visit.mill.answer(0).text_at("error") == "window_closed"
  })
}

test "a report whose time has microseconds goes stale without an error in the log" {
  with_server(() => {
    var mill = register(sign_up("ann"))
    since = scenarios.checkpoint()
    _ = mill.report(safe, age: 1us)
    wait(30s)
    expect mill.shown().json_at("conditions") == "null"
    expect since.log_lines().all(line => line.contains("audit:"))
  })
}
