import server/scenarios { anonymous, kill, move_clock, power_loss, set_disk_fault, start, wait }
import ./scene { admit, doors_open, jog, register, safe, with_server }

with scenarios

test "an owner sees the machine's conditions until they're stale" {
  with_server(() => {
    var mill = register(admit("ann"))
    expect mill.shown().json_at("conditions") == "null"
    expect mill.report(doors_open).text_at("receipt") == "accepted"

    kill()
    start([])
    expect mill.shown().text_at("conditions.doors") == "open"
    wait(10s)
    expect mill.shown().json_at("conditions") == "null"
  })
}

test "a report that went stale stays so when the clock is set back" {
  with_server(() => {
    var mill = register(admit("ann"))
    _ = mill.report(safe)
    wait(2m)
    move_clock(-118s)
    expect mill.shown().json_at("conditions") == "null"
  })
}

test "a report with the wrong date is answered with the reason, and disputes the last one" {
  with_server(() => {
    var mill = register(admit("ann"))
    _ = mill.report(safe)
    (age, receipt) = each((1m, "stale"), (5s, "out_of_order"), (-1m, "ahead_of_clock"))
    expect mill.report(doors_open, age: age).text_at("receipt") == receipt
    expect mill.shown().json_at("conditions") == "null"
  })
}

const unreadable: List<Text> = [
  `"mode":"setup","doors":"ajar","operator":"olga"`,
  `"mode":"setup","operator":"olga"`,
  `"mode":"setup","doors":"closed","operator":" "`,
  `"mode":"setup","doors":"closed","operator":"olga","emergency_stop":true`,
  `"mode":"setup","doors":"op`,
]

// A machine may well use a refused report's number again, so the next one needn't show a gap.
test "a report that can't be read takes every right away, and a waiting move with them" {
  with_server(() => {
    var visit = scene.visit("move")
    answered = visit.mill.confirm()
    asked = visit.ask(jog)
    expect visit.mill.report(each(unreadable)).status() == 400
    expect visit.shown().json_at("rights") == "[]"
      and visit.mill.shown().json_at("conditions") == "null"

    power_loss()
    start([])
    visit.mill.sequence -= each(0, 1)
    answer = visit.mill.report(safe)
    expect answer.json_at("command") == "null"
    expect answer.json_at("window.rights") == `["read","settings"]`
    expect visit.fate(asked).text_at("reason") == "no_fresh_report"
    expect visit.mill.answer(answered).text_at("error") == "old_prompt"
    expect visit.mill.answer(answer.int_at("prompt")).status() == 204
  })
}

test "nobody else's unreadable report takes a machine's rights away" {
  with_server(() => {
    var visit = scene.confirmed_visit()
    body = visit.mill.report_body(unreadable[0])
    expect register(visit.mill.owner).device.post("/device/reports", body).status() == 400
    expect visit.technician.post("/device/reports", body).status() == 401
    expect anonymous().post("/device/reports", body).status() == 401
    expect visit.shown().json_at("limited_by") == "null"
  })
}

test "a report that's too large or can't be saved counts as lost, so no move follows it" {
  with_server(() => {
    var visit = scene.confirmed_visit()
    asked = visit.ask(jog)
    if each(true, false) {
      expect visit.mill.report("{doors_open}{" ".repeat(1 << 20)}").status() == 413
    } else {
      set_disk_fault(:full)
      expect visit.mill.report(doors_open).status() == 507
      set_disk_fault(:ok)
    }

    expect visit.mill.report(safe).json_at("command") == "null"
    expect visit.fate(asked).text_at("reason") == "not_confirmed"
  })
}

test "only a machine's key reports, and it can't act as the owner" {
  with_server(() => {
    mill = register(admit("ann"))
    expect mill.owner.post("/device/reports", mill.report_body(safe)).status() == 401
    expect anonymous().post("/device/reports", mill.report_body(safe)).status() == 401
    expect mill.device.get("/machines/{mill.id}").status() == 401
  })
}

test "a new key ends the old one, and what it reported" {
  with_server(() => {
    var mill = register(admit("ann"))
    _ = mill.report(safe)
    replaced = mill.owner.post("/machines/{mill.id}/key", "")
    expect mill.report(safe).status() == 401
    expect mill.shown().json_at("conditions") == "null"

    mill.device = scene.device_with(replaced)
    expect mill.report(safe).text_at("receipt") == "accepted"
  })
}

test "after movement drops, the old confirmation is void and a new one restores it" {
  with_server(() => {
    var visit = scene.visit("move")
    answered = visit.mill.confirm()
    expect visit.mill.report(safe).json_at("window.rights") == `["read","settings","move"]`

    match each("door", "silence", "lost report", "withdrawn", "new window") {
      "door" => {
        expect visit.mill.report(doors_open).json_at("prompt") == "null"
      }
      "silence" => wait(10s)
      "lost report" => visit.mill.sequence += 1
      "withdrawn" => {
        expect visit.mill.device.delete("/device/confirmation").status() == 204
      }
      else => {
        _ = visit.close()
        visit.window = visit.mill.open("tom", "move").text_at("id")
      }
    }

    prompt = visit.mill.report(safe).int_at("prompt")
    expect visit.mill.answer(answered).text_at("error") == "old_prompt"
    expect visit.mill.answer(prompt, "otto").text_at("error") == "another_operator"
    expect visit.limited_by() == "not_confirmed"
    expect visit.mill.answer(prompt).status() == 204
    expect visit.shown().json_at("limited_by") == "null"
  })
}

test "a confirmation has to come from the machine, for a window that allows movement" {
  with_server(() => {
    var visit = scene.visit("settings")
    expect visit.mill.report(safe).json_at("prompt") == "null"
    expect visit.mill.answer(0).text_at("error") == "beyond_window"
    for person in [visit.mill.owner, visit.technician] {
      expect person.post("/device/confirmation", `{"operator":"olga","prompt":0}`).status() == 401
    }

    _ = visit.close()
    expect visit.mill.answer(0).text_at("error") == "window_closed"
  })
}

test "a confirmation only counts for the machine whose key sent it" {
  with_server(() => {
    var visit = scene.visit("move")
    var other = register(if each(true, false) { visit.mill.owner } else { admit("bo") })
    _ = other.open("tom", "move")

    // Both machines have the same operator, and are at the same prompt.
    expect other.confirm() == visit.mill.report(safe).int_at("prompt")
    expect visit.limited_by() == "not_confirmed"

    _ = visit.mill.confirm()
    expect other.device.delete("/device/confirmation").status() == 204
    expect visit.shown().json_at("limited_by") == "null"
  })
}

test "a report whose time has microseconds goes stale without an error in the log" {
  with_server(() => {
    var mill = register(admit("ann"))
    since = scenarios.checkpoint()
    _ = mill.report(safe, age: 1us)
    wait(30s)
    expect mill.shown().json_at("conditions") == "null"
    expect since.log_lines().all(line => line.contains("audit:"))
  })
}

test "a withdrawal counts each time, even under an idempotency key that was used before" {
  with_server(() => {
    var visit = scene.visit("move")
    device = visit.mill.device.with_header("idempotency-key", "withdraw")
    for _ in 0..2 {
      _ = visit.mill.confirm()
      _ = visit.ask(jog)
      expect device.delete("/device/confirmation").status() == 204
      expect visit.mill.report(safe).json_at("command") == "null"
    }
  })
}

test "a report that's repeated under its idempotency key is told the rights that hold now" {
  with_server(() => {
    var visit = scene.confirmed_visit()
    visit.mill.device = visit.mill.device.with_header("idempotency-key", "k")
    body = visit.mill.prepare_report(safe)
    expect visit.mill.deliver(body).json_at("window.limited_by") == "null"
    _ = visit.close()
    expect visit.mill.deliver(body).json_at("window") == "null"
  })
}

test "movement drops as soon as a report with the wrong date shows that another was lost" {
  with_server(() => {
    var visit = scene.confirmed_visit()
    asked = visit.ask(jog)
    visit.mill.sequence += 1  // This one said that a door was open.
    answer = visit.mill.report(safe, age: each(1m, 5s, -1m))
    expect answer.json_at("window.rights") == `["read","settings"]`
    expect visit.fate(asked).text_at("reason") == "not_confirmed"
  })
}

test "no move leaves after a stale report, even if the machine uses its number again" {
  with_server(() => {
    var visit = scene.confirmed_visit()
    _ = visit.ask(jog)
    expect visit.mill.report(safe, age: 1m).text_at("receipt") == "stale"
    visit.mill.sequence -= 1
    expect visit.mill.report(safe).json_at("command") == "null"
  })
}

// As JSON. A controller may well send the first for an empty slot.
const empty_badges: List<Text> = [`"\u0000\u0000\u0000\u0000"`, `" \u0000\t"`, `"\u007f"`]

test "a report with an empty badge takes every right away, and a waiting move with them" {
  with_server(() => {
    var visit = scene.confirmed_visit()
    asked = visit.ask(jog)
    expect visit.mill.report(safe.replace(`"olga"`, each(empty_badges))).status() == 400
    expect visit.shown().json_at("rights") == "[]"
    expect visit.fate(asked).text_at("status") == "canceled"
    expect visit.fate(asked).text_at("reason") == "no_fresh_report"
  })
}

test "a confirmation under an empty badge is refused" {
  with_server(() => {
    var visit = scene.visit("move")
    prompt = visit.mill.report(safe).int_at("prompt")
    body = "\{\"operator\":{each(empty_badges)},\"prompt\":{prompt}}"
    expect visit.mill.device.post("/device/confirmation", body).status() == 400
    expect visit.limited_by() == "not_confirmed"
  })
}

test "any other badge counts as an operator" {
  with_server(() => {
    var visit = scene.visit("move")
    answer = visit.mill.report(safe.replace("olga", each("0000", `olga\u0000\u0000`)))
    expect answer.text_at("receipt") == "accepted"
    expect answer.json_at("window.rights") == `["read","settings"]`
  })
}
