import json
import tasks
import server/scenarios { wait }
import ./scene { doors_open, jog, read_alarms, safe, with_server }

with scenarios

test "each command is judged by the window and the conditions, and the owner sees them all" {
  with_server(() => {
    var visit = scene.visit("move")
    expect visit.ask(jog).text_at("reason") == "not_confirmed"
    _ = visit.mill.report(doors_open)
    expect visit.ask(jog).text_at("reason") == "doors_open"
    wait(10s)
    expect visit.ask(read_alarms).text_at("reason") == "no_fresh_report"
    _ = visit.mill.confirm()
    expect visit.ask(jog).text_at("status") == "waiting"
    _ = visit.close()
    expect visit.ask(read_alarms).text_at("reason") == "window_closed"

    listed = visit.mill.owner.get("/windows/{visit.window}/commands")
    expect listed.int_at("items.size") == 5 and listed.text_at("items.0.status") == "refused"
  })
}

test "only the window's technician sends commands, up to its level" {
  with_server(() => {
    visit = scene.visit("read")
    (path, tia) = ("/windows/{visit.window}/commands", scene.appoint("tia"))
    expect visit.mill.owner.post(path, read_alarms).status() == 403
    expect tia.post(path, read_alarms).status() == 404 and tia.get(path).status() == 404

    refused = visit.ask(jog)
    expect refused.text_at("reason") == "beyond_window"
    expect tia.get("/commands/{refused.text_at("id")}").status() == 404
  })
}

test "a waiting command is canceled for good when its right drops" {
  with_server(() => {
    var visit = scene.confirmed_visit()
    asked = visit.ask(jog)
    reason = each("doors_open", "no_fresh_report", "not_confirmed")
    match reason {
      "doors_open" => _ = visit.mill.report(doors_open)
      "no_fresh_report" => wait(10s)
      else => _ = visit.mill.device.delete("/device/confirmation")
    }

    _ = visit.mill.confirm()
    _ = visit.mill.report(safe)
    expect visit.fate(asked).text_at("status") == "canceled"
    expect visit.fate(asked).text_at("reason") == reason
  })
}

test "of two commands that are asked for together, only one waits" {
  with_server(() => {
    visit = scene.visit("read")
    statuses =
      simulate(only: [], () => tasks.map_index(2, _ => visit.ask(read_alarms).text_at("status")))
    expect statuses.has("waiting") and statuses.has("refused")
  })
}

test "a command leaves once, with the next accepted report, and the machine gives its outcome" {
  with_server(() => {
    var visit = scene.visit("read")
    asked = visit.ask(read_alarms)
    outcome = "/device/commands/{asked.text_at("id")}/outcome"
    alarms = `{"succeeded":true,"output":"700 low oil"}`
    expect visit.mill.device.put(outcome, alarms).text_at("error") == "not_sent"
    expect visit.mill.report(safe, age: 5s).json_at("command") == "null"

    answer = visit.mill.report(safe)
    expect answer.json_at("command.action") == read_alarms
    expect answer.is_time_near("command.start_by", 10s)
    expect visit.mill.report(safe).json_at("command") == "null"

    expect scene.register(visit.mill.owner).device.put(outcome, alarms).status() == 404
    for _ in 0..2 {
      expect visit.mill.device.put(outcome, alarms).status() == 204
    }

    expect visit.mill.device.put(outcome, `{"succeeded":false}`).status() == 409
    expect visit.fate(asked).text_at("status") == "sent"
    expect visit.fate(asked).json_at("outcome") == alarms
  })
}

test "a command has to start before its report is ten seconds old, by the machine's clock" {
  with_server(() => {
    var visit = scene.visit("read")
    wait(9500ms)
    _ = visit.ask(read_alarms)
    body = visit.mill.prepare_report(safe, age: each(9s, 0s, -900ms))
    observed_at = json.parse(body).at("observed_at").decode<Moment>()
    answer = visit.mill.deliver(body)
    expect answer.text_at("command.start_by") == "{observed_at + 10s}"
  })
}

test "a command has to start before its window ends, and stays behind once it has" {
  with_server(() => {
    var visit = scene.visit("read")
    scenarios.move_clock(1h - 5s)
    _ = visit.mill.report(safe)
    _ = visit.ask(read_alarms)
    expect visit.mill.report(safe).text_at("command.start_by") == visit.shown().text_at("ends_at")

    late = visit.ask(read_alarms)
    expect late.text_at("status") == "waiting"
    scenarios.move_clock(5s)
    expect visit.mill.report(safe).json_at("command") == "null"
    expect visit.fate(late).text_at("reason") == "window_closed"
  })
}

test "a move isn't sent in answer to the report that says a door is open" {
  with_server(() => {
    var visit = scene.confirmed_visit()
    _ = visit.ask(jog)
    expect visit.mill.report(safe).json_at("command.action") == jog
    _ = visit.ask(jog)
    expect visit.mill.report(doors_open).json_at("command") == "null"
  })
}

test "a report that's repeated under its idempotency key doesn't get the command again" {
  with_server(() => {
    var visit = scene.visit("read")
    _ = visit.ask(read_alarms)
    visit.mill.device = visit.mill.device.with_header("idempotency-key", "k")
    body = visit.mill.prepare_report(safe)
    expect visit.mill.deliver(body).contains("alarms")
    expect visit.mill.deliver(body).json_at("command") == "null"
  })
}

test "whatever fails, a move reaches the machine at most once, and is on record if it does" {
  with_server(() => {
    var visit = scene.confirmed_visit()
    asked = visit.ask(jog)
    answers = simulate(() => [visit.mill.report(safe), visit.mill.report(safe)])
    deliveries = answers.count(answer => answer.body.contains("micrometers"))
      + [visit.mill.report(safe)].count(answer => answer.body.contains("micrometers"))

    expect deliveries <= 1
    if deliveries == 1 { expect visit.fate(asked).text_at("status") == "sent" }
  })
}

test "a move that races with a withdrawal is either sent or canceled" {
  with_server(() => {
    var visit = scene.confirmed_visit()
    asked = visit.ask(jog)
    body = visit.mill.prepare_report(safe)
    (answer, _) = simulate(only: [], () => {
      tasks.all(
        () => visit.mill.deliver(body),
        () => visit.mill.device.delete("/device/confirmation"),
      )
    })

    expected = if answer.body.contains("micrometers") { "sent" } else { "canceled" }
    expect visit.fate(asked).text_at("status") == expected
    expect visit.limited_by() == "not_confirmed"
  })
}

test "whatever fails, no move leaves once an unreadable report has been refused" {
  with_server(() => {
    var visit = scene.confirmed_visit()
    _ = visit.ask(jog)
    body = visit.mill.report_body(`"mode":"setup","doors":"ajar","operator":"olga"`)
    refusal = simulate(() => visit.mill.deliver(body))
    if refusal.end is :status(400) { expect visit.mill.report(safe).json_at("command") == "null" }
  })
}

test "a confirmation that races with a drop doesn't outlast it, and nor does a move" {
  with_server(() => {
    var visit = scene.visit("move")
    prompt = visit.mill.report(safe).int_at("prompt")
    body = visit.mill.prepare_report(each(doors_open, `"mode":"setup","doors":"ajar"`))
    (_, asked, _) = simulate(only: [], () => {
      tasks.all(
        () => visit.mill.answer(prompt),
        () => visit.ask(jog),
        () => visit.mill.deliver(body),
      )
    })

    expect visit.mill.report(safe).text_at("window.limited_by") == "not_confirmed"
    _ = visit.mill.confirm()
    expect visit.mill.report(safe).json_at("command") == "null"
    expect visit.fate(asked).text_at("status") is "refused" | "canceled"
  })
}

test "each text may be as long as NOTES.md says, and no longer" {
  with_server(() => {
    var visit = scene.visit("settings")
    _ = visit.ask(read_alarms)
    outcome = "/device/commands/{visit.mill.report(safe).text_at("command.id")}/outcome"
    (mill, commands) = (visit.mill, "/windows/{visit.window}/commands")
    (client, method, path, body, most, accepted) = each(
      (mill.owner, "POST", "/machines", `{"name":"#"}`, 200, 201),
      (visit.technician, "POST", commands, `{"type":"read","item":"#"}`, 80, 201),
      (visit.technician, "POST", commands, `{"type":"move","axis":"#","micrometers":1}`, 80, 201),
      (visit.technician, "POST", commands, `{"type":"set","setting":"#","value":""}`, 80, 201),
      (visit.technician, "POST", commands, `{"type":"set","setting":"f","value":"#"}`, 200, 201),
      (mill.device, "PUT", outcome, `{"succeeded":true,"output":"#"}`, 4_000, 204),
      (
        mill.device,
        "POST",
        "/device/reports",
        mill.report_body(safe.replace("olga", "#")),
        80,
        200,
      ),
    )

    // The limits are in bytes, and this letter takes two.
    longest = "ä".repeat(most / 2)
    expect client.call(method, path, body.replace("#", longest + "a")).status() == 400
    expect client.call(method, path, body.replace("#", longest)).status() == accepted
  })
}

test "a move that's asked for again under its idempotency key leaves once" {
  with_server(() => {
    var visit = scene.confirmed_visit()
    visit.technician = visit.technician.with_header("idempotency-key", "k")
    id = visit.ask(jog).text_at("id")
    expect visit.mill.report(safe).text_at("command.id") == id
    expect visit.ask(jog).text_at("id") == id
    expect visit.mill.report(safe).json_at("command") == "null"
  })
}
