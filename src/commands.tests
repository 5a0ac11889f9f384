import tasks
import server/scenarios { wait }
import ./scene { doors_open, jog, read_alarms, safe, with_server }

with scenarios

test "each command is judged by the window and the conditions, and the owner sees them all" {
  with_server(() => {
    var visit = scene.visit("move")
    expect visit.ask(jog).text_at("reason") == "not_confirmed"
    _ = visit.mill.report(doors_open)
    expect visit.ask(jog).text_at("reason") == "doors_open"
    wait(10s)
    expect visit.ask(read_alarms).text_at("reason") == "no_fresh_report"
    _ = visit.mill.confirm()
    expect visit.ask(jog).text_at("status") == "waiting"
    _ = visit.close()
    expect visit.ask(read_alarms).text_at("reason") == "window_closed"

    listed = visit.mill.owner.get("/windows/{visit.window}/commands")
    expect listed.int_at("items.size") == 5 and listed.text_at("items.0.status") == "refused"
  })
}

test "only the window's technician sends commands, up to its level" {
  with_server(() => {
    visit = scene.visit("read")
    (path, tia) = ("/windows/{visit.window}/commands", scene.appoint("tia"))
    expect visit.mill.owner.post(path, read_alarms).status() == 403
    expect tia.post(path, read_alarms).status() == 404 and tia.get(path).status() == 404

    refused = visit.ask(jog)
    expect refused.text_at("reason") == "beyond_window"
    expect tia.get("/commands/{refused.text_at("id")}").status() == 404
  })
}

test "a waiting command is canceled for good when its right drops" {
  with_server(() => {
    var visit = scene.visit("move")
    _ = visit.mill.confirm()
    asked = visit.ask(jog)
    reason = each("doors_open", "no_fresh_report", "not_confirmed")
    match reason {
      "doors_open" => _ = visit.mill.report(doors_open)
      "no_fresh_report" => wait(10s)
      else => _ = visit.mill.device.delete("/device/confirmation")
    }

    _ = visit.mill.confirm()
    _ = visit.mill.report(safe)
    expect visit.fate(asked).text_at("status") == "canceled"
    expect visit.fate(asked).text_at("reason") == reason
  })
}

test "of two commands that are asked for together, only one waits" {
  with_server(() => {
    visit = scene.visit("read")
    statuses =
      simulate(only: [], () => tasks.map_index(2, _ => visit.ask(read_alarms).text_at("status")))
    expect statuses.has("waiting") and statuses.has("refused")
  })
}
