// Windows with a scope, on the whole server.
import json
import tasks
import server/scenarios { Reply, kill, start, wait }
import ./scene { Visit, confirmed_visit, doors_open, safe, with_server }

with scenarios

const settings = `{"feed":{"min":"50","max":"120.5"},"coolant":{"values":["on","off"]},"note":{}}`
const axes = `{"X":{"min":-500,"max":2000}}`
const usual = "\{\"settings\":{settings},\"axes\":{axes}}"

const held = `"settings":{"feed":"100","coolant":"on","note":"","door_lock_bypass":"0"}`

fn set(setting: Str, value: Str) -> Text {
  json.object().put("type", "set").put("setting", setting).put("value", value).finish()
}

fn move(distance: Int, axis: Str = "X") -> Text {
  json.object().put("type", "move").put("axis", axis).put("micrometers", distance).finish()
}

fn Visit.report(edit self) -> Reply { @mill.report("{safe},{held}") }

// The command leaves as it was written, and this returns the report's answer.
fn Visit.send(edit self, action: Str) -> Reply {
  _ = @ask(action)
  answer = @report()
  expect answer.json_at("command.action") == action
  answer
}

fn Visit.tell(self, answer: Reply, succeeded: Bool) -> Reply {
  body = json.object().put("succeeded", succeeded).finish()
  @mill.device.put("/device/commands/{answer.text_at("command.id")}/outcome", body)
}

fn Visit.run(edit self, action: Str) {
  answer = @send(action)
  expect @tell(answer, succeeded: true).status() == 204
}

fn Visit.refusal(self, action: Str) -> Text {
  asked = @ask(action)
  expect asked.text_at("status") == "refused"
  asked.text_at("reason")
}

fn Visit.travel(self, axis: Str = "X") -> (Int, Int) {
  shown = @shown()
  (shown.int_at("travel.{axis}.low"), shown.int_at("travel.{axis}.high"))
}

test "only the scope's settings may be changed, and only to its values" {
  with_server(() => {
    var visit = confirmed_visit(scope: usual)
    for value in ["50", "120.50", "99.999999999999999999999"] { _ = visit.send(set("feed", value)) }
    for value in [
      "49.99", "-60", "120.500000000000000000001", "1e2", "080", "+80", "80,5", "80.", " 80", "",
    ] {
      expect visit.refusal(set("feed", value)) == "outside_range"
    }

    _ = visit.send(set("coolant", "off"))
    expect visit.refusal(set("coolant", "OFF")) == "outside_range"
    _ = visit.send(set("note", "x y"))
    for action in [set("door_lock_bypass", "1"), move(1, "Y"), move(1, "x"), move(0, "Y")] {
      expect visit.refusal(action) == "outside_scope"
    }

    _ = visit.send(`{"type":"read","item":"door_lock_bypass"}`)
  })
}

test "a scope's reasons come after the window's, and before the machine's" {
  with_server(() => {
    (level, reasons) = each(
      ("move", ["outside_scope", "outside_range", "doors_open"]),
      ("settings", ["beyond_window", "beyond_window", "beyond_window"]),
    )

    var visit = scene.visit(level, scope: usual)
    if level == "move" { _ = visit.mill.confirm() }
    _ = visit.mill.report(doors_open)
    for at, action in [move(1, "Y"), move(2001), move(2000)] {
      expect visit.refusal(action) == reasons[at]
    }

    expect visit.ask(set("note", "x")).text_at("status") == "waiting"
    expect visit.refusal(set("feed", "49")) == "outside_range"
    expect visit.refusal(set("feed", "50")) == "another_command_waiting"
    _ = visit.close()
    expect visit.refusal(move(1, "Y")) == "window_closed"
  })
}

test "an empty scope refuses every change and move, but takes no right away" {
  with_server(() => {
    visit = confirmed_visit(scope: "\{}")
    shown = visit.shown()
    expect shown.json_at("scope") == `{"settings":{},"axes":{}}` and shown.json_at("travel") == `{}`
    expect shown.json_at("rights") == `["read","settings","move"]`
    expect shown.json_at("limited_by") == "null"
    expect visit.refusal(each(set("feed", "80"), move(1), move(0))) == "outside_scope"
  })
}

test "a window with no scope shows none, and limits no move" {
  with_server(() => {
    var visit = confirmed_visit(scope: each(none, some("null")))
    answer = visit.send(move(2_000_000_000))
    expect answer.json_at("window.scope") == "null" and answer.json_at("window.travel") == "null"
    expect visit.shown().json_at("scope") == "null" and visit.shown().json_at("travel") == "null"
  })
}

test "a window has its scope and travel wherever it's shown" {
  with_server(() => {
    var visit = confirmed_visit(scope: usual)
    answer = visit.send(move(1500))
    for (reply, at) in [
      (answer, "window."),
      (visit.shown(), ""),
      (visit.technician.get("/windows"), "items.0."),
      (visit.mill.owner.get("/machines/{visit.mill.id}/windows"), "items.0."),
      (visit.close(), ""),
    ] {
      expect reply.json_at("{at}scope") == usual
      expect reply.json_at("{at}travel") == `{"X":{"low":0,"high":1500}}`
    }

    expect visit.tell(answer, succeeded: true).status() == 204
    expect visit.travel() == (1500, 1500)
    opened = visit.mill.open("tom", "move", scope: usual)
    expect opened.json_at("scope") == usual
    expect opened.json_at("travel") == `{"X":{"low":0,"high":0}}`
  })
}

test "a move may have run or not until it has succeeded, which counts once" {
  with_server(() => {
    var visit = confirmed_visit(scope: usual)
    answer = visit.send(move(1500))
    expect visit.travel() == (0, 1500)
    for distance in [501, -501] { expect visit.refusal(move(distance)) == "outside_range" }

    for _ in 0..2 { expect visit.tell(answer, succeeded: true).status() == 204 }
    expect visit.travel() == (1500, 1500)
    expect visit.refusal(move(-2001)) == "outside_range"
    visit.run(move(-2000))
    expect visit.travel() == (-500, -500)
    _ = visit.send(move(2500))
  })
}

test "a move that failed may have run, and one that was canceled hasn't" {
  with_server(() => {
    var visit = confirmed_visit(scope: usual)
    answer = visit.send(move(1500))
    _ = visit.mill.report(doors_open)
    expect visit.tell(answer, succeeded: false).status() == 204
    expect visit.tell(answer, succeeded: true).status() == 409
    kill()
    start([])
    _ = visit.mill.confirm()
    expect visit.travel() == (0, 1500)

    visit.run(move(-500))
    expect visit.travel() == (-500, 1000)
    for distance in [-1, 1001] { expect visit.refusal(move(distance)) == "outside_range" }
    asked = visit.ask(move(1000))
    expect asked.text_at("status") == "waiting"
    _ = visit.mill.report(doors_open)
    expect visit.fate(asked).text_at("status") == "canceled"
    expect visit.travel() == (-500, 1000)
  })
}

test "each window's travel starts afresh, even if the last window's move is still running" {
  with_server(() => {
    var visit = confirmed_visit(scope: usual)
    running = visit.send(move(2_000))
    _ = visit.close()
    visit.window = visit.mill.open("tom", "move", scope: usual).text_at("id")
    expect visit.tell(running, succeeded: true).status() == 204
    expect visit.travel() == (0, 0)

    _ = visit.mill.confirm()
    visit.run(move(2_000))
    expect visit.travel() == (2_000, 2_000)
  })
}

test "whatever fails, a move that reached the machine is in the travel, once" {
  with_server(() => {
    var visit = confirmed_visit(scope: usual)
    asked = visit.ask(move(1500))
    outcome = "/device/commands/{asked.text_at("id")}/outcome"
    answer = simulate(() => {
      answer = visit.report()
      for _ in 0..2 { _ = visit.mill.device.put(outcome, `{"succeeded":true}`) }
      answer
    })

    // Let the rights lapse now, or `simulate` would blame that on a write that it has refused.
    wait(11s)
    fate = visit.fate(asked)
    is_sent = fate.text_at("status") == "sent"
    expect is_sent or not answer.body.contains("micrometers")
    expect visit.travel()
      == (if fate.json_at("outcome") == "null" { 0 } else { 1500 }, if is_sent { 1500 } else { 0 })
  })
}

fn scope_of(new_settings: Str, new_axes: Str) -> Text {
  "\{\"settings\":{new_settings},\"axes\":{new_axes}}"
}

fn Visit.may_move(self) -> Bool { @shown().json_at("rights").contains("move") }

fn Visit.cancellation(self, asked: Reply) -> Text {
  expect @fate(asked).text_at("status") == "canceled"
  @fate(asked).text_at("reason")
}

test "a new scope cancels the change that it refuses, and limits no approval or restoration" {
  with_server(() => {
    var visit = confirmed_visit(scope: usual)
    visit.edit_feed("100", "80")
    asked = visit.ask(set("feed", "60"))
    (narrower, reason) =
      each((`{"feed":{"min":"70","max":"90"}}`, "outside_range"), (`{}`, "outside_scope"))

    put = visit.put_scope(scope_of(narrower, axes))
    expect put.status() == 200 and put.json_at("scope") == scope_of(narrower, axes)
    expect visit.cancellation(asked) == reason
    expect visit.mill.report(scene.holding("80")).json_at("command") == "null"
    expect visit.may_move()

    is_approved = each(false, true)
    if is_approved { expect visit.approve("80").status() == 204 }
    _ = visit.close()
    expect visit.restoration().json_at("settings")
      == if is_approved { `{}` } else { `{"feed":"100"}` }
  })
}

test "a first scope counts the earlier moves, and only new axes or limits need a confirmation" {
  with_server(() => {
    var visit = confirmed_visit()
    _ = visit.mill.device.delete("/device/confirmation")
    prompt = visit.mill.confirm()
    visit.run(move(3000))
    asked = visit.ask(move(-100))
    expect visit.put_scope(usual).text_at("limited_by") == "not_confirmed"
    expect visit.cancellation(asked) == "not_confirmed"
    expect visit.travel() == (3000, 3000)
    expect visit.mill.answer(prompt).text_at("error") == "old_prompt"

    _ = visit.mill.confirm()
    expect visit.refusal(move(1)) == "outside_range"
    for distance in [0, -100] { _ = visit.send(move(distance)) }
    expect visit.put_scope(usual).status() == 200 and visit.may_move()
    expect visit.put_scope(usual.replace("2000", "5000")).status() == 200 and not visit.may_move()
    expect visit.travel() == (2900, 3000)
  })
}

test "a waiting move outlasts a new scope only if that has the same axes, in any order" {
  with_server(() => {
    var visit = confirmed_visit(scope: `{"axes":{"X":{"min":-5,"max":5},"Y":{"min":0,"max":0}}}`)
    asked = visit.ask(move(5))
    (new_axes, reason) = each(
      (`{"Y":{"min":0,"max":0},"X":{"min":-5,"max":5}}`, none),
      (`{"X":{"min":-5,"max":4},"Y":{"min":0,"max":0}}`, some("outside_range")),
      (`{"X":{"min":-4,"max":5},"Y":{"min":0,"max":0}}`, some("not_confirmed")),
      (`{"X":{"min":-5,"max":5}}`, some("not_confirmed")),
      (`{"Y":{"min":0,"max":0}}`, some("outside_scope")),
    )

    _ = visit.put_scope(scope_of(settings, new_axes))
    expect visit.may_move() == (reason is none)
    if reason is some(expected) { expect visit.cancellation(asked) == expected }
    expect visit.report().contains("micrometers") == (reason is none)
  })
}

test "an answer to the prompt that came before new limits doesn't cover them" {
  with_server(() => {
    var visit = confirmed_visit(scope: each(none, some(Str(usual))))
    _ = visit.mill.device.delete("/device/confirmation")
    prompt = visit.report().int_at("prompt")
    _ = visit.put_scope(each(`{}`, usual.replace("2000", "5000")))
    expect visit.mill.answer(prompt).text_at("error") == "old_prompt"
  })
}

test "an axis that leaves the scope and comes back has all of its travel" {
  with_server(() => {
    var visit = confirmed_visit(scope: usual)
    visit.run(move(700))
    late = visit.send(move(-200))
    expect visit.put_scope(`{"axes":{"Y":{"min":0,"max":9}}}`).json_at("travel")
      == `{"Y":{"low":0,"high":0}}`
    expect visit.tell(late, succeeded: true).status() == 204
    expect visit.put_scope(usual).json_at("travel") == `{"X":{"low":500,"high":500}}`
  })
}

test "only the owner puts a scope, and only on an open window" {
  with_server(() => {
    visit = confirmed_visit(scope: usual)
    (path, before) = ("/windows/{visit.window}/scope", visit.shown().body)
    expect visit.technician.put(path, `{}`).status() == 403
    for stranger in [scene.admit("bo"), scene.appoint("tia"), scene.log_in("admin")] {
      expect stranger.put(path, `{}`).status() == 404
    }

    expect visit.shown().body == before
    if each(true, false) { _ = visit.close() } else { scenarios.move_clock(1h) }
    refused = visit.put_scope(`{}`)
    expect refused.status() == 409 and refused.text_at("error") == "window_closed"
    expect visit.shown().json_at("scope") == usual
  })
}

test "a bad scope's 400 comes before a 403, a 404 or a 409" {
  with_server(() => {
    (visit, bob) = (scene.visit("move"), scene.sign_up("bob"))
    _ = visit.close()
    path = "/windows/{visit.window}/scope"
    for (caller, status) in [(visit.technician, 403), (bob, 404), (visit.mill.owner, 409)] {
      expect caller.put(path, `{"axes":{"X":{"min":1,"max":5}}}`).status() == 400
      expect caller.put(path, `{}`).status() == status
    }
  })
}

// A JSON object with this many members, which all have one value.
fn many(count: Size, value: Str) -> Text {
  "\{{List.filled_by(count, n => "\"n{n}\":{value}").join(",")}}"
}

const still = `{"min":0,"max":0}`

test "a bad scope gets 400, and changes nothing" {
  with_server(() => {
    visit = confirmed_visit(scope: usual)
    (before, lathe) = (visit.shown().body, scene.register(visit.mill.owner))
    for bad in [
      scope_of(`{"feed":{"min":"1e2","max":"200"}}`, axes),
      scope_of(`{"feed":{"min":"10","max":"9.5"}}`, axes),
      scope_of(`{"feed":{"min":"10"}}`, axes),
      scope_of(`{"feed":{"values":[]}}`, axes),
      scope_of(`{"feed":{"values":["1"],"min":"1","max":"2"}}`, axes),
      scope_of(settings, `{"X":{"min":1,"max":5}}`),
      scope_of(many(101, `{}`), axes),
      scope_of(settings, many(21, still)),
      scope_of(`{"feed":{"value":["1"]}}`, axes),
      scope_of(`{"feed":{"values":null}}`, axes),
      scope_of(`{"feed":{"values":["1"]},"feed":{}}`, axes),
      scope_of(`{"":{}}`, axes),
      scope_of(`null`, axes),
      Text(`{"axis":{}}`),
    ] {
      expect visit.put_scope(bad).status() == 400
      expect lathe.open("tom", "move", scope: bad).status() == 400
    }

    expect visit.shown().body == before
    expect lathe.open("tom", "move", scope: scope_of(many(100, `{}`), many(20, still))).status()
      == 201
  })
}

test "a scope's texts may be as long as a command's, and no longer" {
  with_server(() => {
    visit = confirmed_visit(scope: usual)
    (scope, most) = each(
      (`{"settings":{"#":{}}}`, 80),
      (`{"axes":{"#":{"min":0,"max":0}}}`, 80),
      (`{"settings":{"f":{"values":["#"]}}}`, 200),
      (`{"settings":{"f":{"min":"0","max":"#"}}}`, 200),
      (`{"settings":{"f":{"min":"-#","max":"0"}}}`, 199),
    )

    expect visit.put_scope(scope.replace("#", "1".repeat(most + 1))).status() == 400
    expect visit.put_scope(scope.replace("#", "1".repeat(most))).status() == 200
  })
}

test "a move that races with a new scope is either sent and counted, or canceled" {
  with_server(() => {
    var visit = confirmed_visit()
    early = visit.send(move(100))
    asked = visit.ask(move(3000))
    body = visit.mill.prepare_report(safe)
    (answer, _, _) = simulate(only: [], () => {
      tasks.all(
        () => visit.mill.deliver(body),
        () => visit.put_scope(usual),
        () => visit.tell(early, succeeded: true),
      )
    })

    is_sent = answer.contains("micrometers")
    expect is_sent == (answer.json_at("window.scope") == "null")
    expect visit.fate(asked).text_at("status") == if is_sent { "sent" } else { "canceled" }
    expect visit.travel() == (100, if is_sent { 3100 } else { 100 })
    expect not visit.may_move()
  })
}
