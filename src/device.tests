import server/scenarios { anonymous, kill, move_clock, start, wait }
import ./scene { doors_open, register, safe, sign_up, with_server }

with scenarios

test "an owner sees the machine's conditions until they're stale" {
  with_server(() => {
    var mill = register(sign_up("ann"))
    expect mill.shown().json_at("conditions") == "null"
    expect mill.report(doors_open).text_at("receipt") == "accepted"

    kill()
    start([])
    expect mill.shown().text_at("conditions.doors") == "open"
    wait(10s)
    expect mill.shown().json_at("conditions") == "null"
  })
}

test "a report that went stale stays so when the clock is set back" {
  with_server(() => {
    var mill = register(sign_up("ann"))
    _ = mill.report(safe)
    wait(2m)
    move_clock(-118s)
    expect mill.shown().json_at("conditions") == "null"
  })
}

test "a report with the wrong date is answered with the reason, and disputes the last one" {
  with_server(() => {
    var mill = register(sign_up("ann"))
    _ = mill.report(safe)
    (age, receipt) = each((1m, "stale"), (5s, "out_of_order"), (-1m, "ahead_of_clock"))
    expect mill.report(doors_open, age: age).text_at("receipt") == receipt
    expect mill.shown().json_at("conditions") == "null"
  })
}

test "only a machine's key reports, and it can't act as the owner" {
  with_server(() => {
    mill = register(sign_up("ann"))
    expect mill.owner.post("/device/reports", mill.report_body(safe)).status() == 401
    expect anonymous().post("/device/reports", mill.report_body(safe)).status() == 401
    expect mill.device.get("/machines/{mill.id}").status() == 401
  })
}

test "a new key ends the old one, and what it reported" {
  with_server(() => {
    var mill = register(sign_up("ann"))
    _ = mill.report(safe)
    replaced = mill.owner.post("/machines/{mill.id}/key", "")
    expect mill.report(safe).status() == 401
    expect mill.shown().json_at("conditions") == "null"

    mill.device = scene.device_with(replaced)
    expect mill.report(safe).text_at("receipt") == "accepted"
  })
}
