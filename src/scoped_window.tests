// Windows with a scope, on the whole server.
import json
import server/scenarios { Reply, kill, start, wait }
import ./scene { Mill, Visit, doors_open, safe, with_server }

with scenarios

const settings = `{"feed":{"min":"50","max":"120.5"},"coolant":{"values":["on","off"]},"note":{}}`
const axes = `{"X":{"min":-500,"max":2000}}`
const usual = "\{\"settings\":{settings},\"axes\":{axes}}"

const held = `"settings":{"feed":"100","coolant":"on","note":"","door_lock_bypass":"0"}`

fn open(mill: Mill, level: Str, scope: Str?) -> Reply {
  body = scene.window_body("tom", level)
  scoped = if scope is some(text) { "{body.trim_suffix("}")},\"scope\":{text}}" } else { body }
  mill.owner.post("/machines/{mill.id}/windows", scoped)
}

// Ann has opened a window for Tom, and if it's for moving, Olga has confirmed.
fn visit_with(scope: Str?, level: Str = "move") -> Visit {
  technician = scene.appoint("tom")
  var mill = scene.register(scene.admit("ann"))
  window = open(mill, level, scope).text_at("id")
  if level == "move" { _ = mill.confirm() } else { _ = mill.report(safe) }
  Visit { mill, technician, window }
}

fn set(setting: Str, value: Str) -> Text {
  json.object().put("type", "set").put("setting", setting).put("value", value).finish()
}

fn move(distance: Int, axis: Str = "X") -> Text {
  json.object().put("type", "move").put("axis", axis).put("micrometers", distance).finish()
}

fn Visit.report(edit self) -> Reply { @mill.report("{safe},{held}") }

// The command leaves as it was written, and this returns the report's answer.
fn Visit.send(edit self, action: Str) -> Reply {
  _ = @ask(action)
  answer = @report()
  expect answer.json_at("command.action") == action
  answer
}

fn Visit.tell(self, answer: Reply, succeeded: Bool) -> Reply {
  body = json.object().put("succeeded", succeeded).finish()
  @mill.device.put("/device/commands/{answer.text_at("command.id")}/outcome", body)
}

fn Visit.run(edit self, action: Str) {
  answer = @send(action)
  expect @tell(answer, succeeded: true).status() == 204
}

fn Visit.refusal(self, action: Str) -> Text {
  asked = @ask(action)
  expect asked.text_at("status") == "refused"
  asked.text_at("reason")
}

fn Visit.travel(self, axis: Str = "X") -> (Int, Int) {
  shown = @shown()
  (shown.int_at("travel.{axis}.low"), shown.int_at("travel.{axis}.high"))
}

test "only the scope's settings may be changed, and only to its values" {
  with_server(() => {
    var visit = visit_with(usual)
    for value in ["50", "120.50", "99.999999999999999999999"] { _ = visit.send(set("feed", value)) }
    for value in [
      "49.99", "-60", "120.500000000000000000001", "1e2", "080", "+80", "80,5", "80.", " 80", "",
    ] {
      expect visit.refusal(set("feed", value)) == "outside_range"
    }

    _ = visit.send(set("coolant", "off"))
    expect visit.refusal(set("coolant", "OFF")) == "outside_range"
    _ = visit.send(set("note", "x y"))
    for action in [set("door_lock_bypass", "1"), move(1, "Y"), move(1, "x"), move(0, "Y")] {
      expect visit.refusal(action) == "outside_scope"
    }

    _ = visit.send(`{"type":"read","item":"door_lock_bypass"}`)
  })
}

test "a scope's reasons come after the window's, and before the machine's" {
  with_server(() => {
    (level, reasons) = each(
      ("move", ["outside_scope", "outside_range", "doors_open"]),
      ("settings", ["beyond_window", "beyond_window", "beyond_window"]),
    )

    var visit = visit_with(usual, level)
    _ = visit.mill.report(doors_open)
    for at, action in [move(1, "Y"), move(2001), move(2000)] {
      expect visit.refusal(action) == reasons[at]
    }

    expect visit.ask(set("note", "x")).text_at("status") == "waiting"
    expect visit.refusal(set("feed", "49")) == "outside_range"
    expect visit.refusal(set("feed", "50")) == "another_command_waiting"
    _ = visit.close()
    expect visit.refusal(move(1, "Y")) == "window_closed"
  })
}

test "an empty scope refuses every change and move, but takes no right away" {
  with_server(() => {
    visit = visit_with("\{}")
    shown = visit.shown()
    expect shown.json_at("scope") == `{"settings":{},"axes":{}}` and shown.json_at("travel") == `{}`
    expect shown.json_at("rights") == `["read","settings","move"]`
    expect shown.json_at("limited_by") == "null"
    expect visit.refusal(each(set("feed", "80"), move(1), move(0))) == "outside_scope"
  })
}

test "a window with no scope shows none, and limits no move" {
  with_server(() => {
    var visit = visit_with(each(none, some("null")))
    answer = visit.send(move(2_000_000_000))
    expect answer.json_at("window.scope") == "null" and answer.json_at("window.travel") == "null"
    expect visit.shown().json_at("scope") == "null" and visit.shown().json_at("travel") == "null"
  })
}

test "a window has its scope and travel wherever it's shown" {
  with_server(() => {
    var visit = visit_with(usual)
    answer = visit.send(move(1500))
    for (reply, at) in [
      (answer, "window."),
      (visit.shown(), ""),
      (visit.technician.get("/windows"), "items.0."),
      (visit.mill.owner.get("/machines/{visit.mill.id}/windows"), "items.0."),
      (visit.close(), ""),
    ] {
      expect reply.json_at("{at}scope") == usual
      expect reply.json_at("{at}travel") == `{"X":{"low":0,"high":1500}}`
    }

    expect visit.tell(answer, succeeded: true).status() == 204
    expect visit.travel() == (1500, 1500)
    opened = open(visit.mill, "move", usual)
    expect opened.json_at("scope") == usual
    expect opened.json_at("travel") == `{"X":{"low":0,"high":0}}`
  })
}

test "a move may have run or not until it has succeeded, which counts once" {
  with_server(() => {
    var visit = visit_with(usual)
    answer = visit.send(move(1500))
    expect visit.travel() == (0, 1500)
    for distance in [501, -501] { expect visit.refusal(move(distance)) == "outside_range" }

    for _ in 0..2 { expect visit.tell(answer, succeeded: true).status() == 204 }
    expect visit.travel() == (1500, 1500)
    expect visit.refusal(move(-2001)) == "outside_range"
    visit.run(move(-2000))
    expect visit.travel() == (-500, -500)
    _ = visit.send(move(2500))
  })
}

test "a move that failed may have run, and one that was canceled hasn't" {
  with_server(() => {
    var visit = visit_with(usual)
    answer = visit.send(move(1500))
    _ = visit.mill.report(doors_open)
    expect visit.tell(answer, succeeded: false).status() == 204
    expect visit.tell(answer, succeeded: true).status() == 409
    kill()
    start([])
    _ = visit.mill.confirm()
    expect visit.travel() == (0, 1500)

    visit.run(move(-500))
    expect visit.travel() == (-500, 1000)
    for distance in [-1, 1001] { expect visit.refusal(move(distance)) == "outside_range" }
    asked = visit.ask(move(1000))
    expect asked.text_at("status") == "waiting"
    _ = visit.mill.report(doors_open)
    expect visit.fate(asked).text_at("status") == "canceled"
    expect visit.travel() == (-500, 1000)
  })
}

test "whatever fails, a move that reached the machine is in the travel, once" {
  with_server(() => {
    var visit = visit_with(usual)
    asked = visit.ask(move(1500))
    outcome = "/device/commands/{asked.text_at("id")}/outcome"
    answer = simulate(() => {
      answer = visit.report()
      for _ in 0..2 { _ = visit.mill.device.put(outcome, `{"succeeded":true}`) }
      answer
    })

    // Let the rights lapse now, or `simulate` would blame that on a write that it has refused.
    wait(11s)
    fate = visit.fate(asked)
    is_sent = fate.text_at("status") == "sent"
    expect is_sent or not answer.body.contains("micrometers")
    expect visit.travel()
      == (if fate.json_at("outcome") == "null" { 0 } else { 1500 }, if is_sent { 1500 } else { 0 })
  })
}
