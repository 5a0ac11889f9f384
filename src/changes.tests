import json
import tasks
import server/scenarios
import ./scene { Visit, conflict, holding, jog, read_alarms, safe, set_feed, with_server }

with scenarios

test "a setting's original comes from the report that the first edit answers" {
  with_server(() => {
    var visit = scene.visit("settings")
    _ = visit.mill.report(holding("5"))
    visit.edit_feed("10", "20")
    visit.edit_feed("20", "30")
    expect visit.technician.get("/windows/{visit.window}/changes").json_at("items")
      == `[{"setting":"feed","original":"10","value":"30","applied":true,"approved":false}]`
  })
}

test "a setting isn't changed unless the report gives its value" {
  with_server(() => {
    var visit = scene.visit("settings")
    asked = visit.ask(set_feed("20"))
    expect visit.mill.report(safe).json_at("command") == "null"
    expect visit.fate(asked).text_at("reason") == "setting_not_reported"
    expect visit.technician.get("/windows/{visit.window}/changes").int_at("items.size") == 0
  })
}

test "only the owner approves a change, by its value, until its list is marked" {
  with_server(() => {
    var visit = scene.visit("settings")
    visit.edit_feed("10", "20")
    expect visit.approve_as(visit.technician, "feed", "20").status() == 403
    expect visit.approve("10").text_at("error") == "another_value"
    expect visit.approve("20").status() == 204

    visit.edit_feed("20", "30")
    _ = visit.close()
    _ = visit.mark_restored()
    expect visit.approve("30").text_at("error") == "window_closed"
  })
}

test "a report that isn't accepted doesn't show that a change is in place" {
  with_server(() => {
    var visit = scene.visit("settings")
    _ = visit.ask(set_feed("20"))
    _ = visit.mill.report(holding("10"))
    _ = visit.mill.report(holding("20"), age: 5s)
    expect visit.approve("20").text_at("error") == "not_applied"
  })
}

test "however a window ends, the owner and the machine get its restoration list" {
  with_server(() => {
    var visit = scene.visit("settings")
    visit.edit_feed("10", "20")
    visit.edit_feed("20", "30")
    expect visit.restoration().text_at("error") == "window_open"

    match each("closed", "expired", "dismissed") {
      "closed" => _ = visit.close()
      "expired" => {
        scenarios.move_clock(1h)
        scenarios.wait(3s)
      }
      else => _ = scene.log_in("admin").delete("/technicians/tom")
    }

    scenarios.power_loss()
    scenarios.start([])
    expect visit.restoration().json_at("settings") == `{"feed":"10"}`
    expect visit.mill.report(holding("30")).json_at("restoration.settings") == `{"feed":"10"}`
  })
}

test "no window opens until the machine or its owner has dealt with the list" {
  with_server(() => {
    var visit = scene.visit("settings")
    visit.edit_feed("10", "20")
    restored = "/windows/{visit.window}/restored"
    expect visit.mill.owner.post(restored, "").text_at("error") == "window_open"
    _ = visit.close()
    expect visit.technician.post(restored, "").status() == 403
    expect scene.register(visit.mill.owner).device.post("/device{restored}", "").status() == 404
    expect visit.mill.open("tom", "settings").text_at("error") == "not_restored"

    (client, path) = each((visit.mill.owner, restored), (visit.mill.device, "/device{restored}"))
    expect client.post(path, "").status() == 204
    expect visit.mill.report(holding("10")).json_at("restoration") == "null"
    expect visit.restoration().json_at("settings") == `{"feed":"10"}`
    expect visit.mill.open("tom", "settings").status() == 201
  })
}

test "the machine marks a list once the window has closed, and the first mark's time stays" {
  with_server(() => {
    var visit = scene.visit("move")
    visit.edit_feed("100", "80")
    expect conflict(visit.mark_as_machine()) == "window_open"
    _ = visit.close()
    expect visit.mark_as_machine().status() == 204
    marked = visit.restoration()
    expect marked.is_time_near("restored_at", 0s)

    scenarios.wait(2s)
    expect visit.mark_as_machine().status() == 204 and visit.mark_restored().status() == 204
    expect visit.restoration().text_at("restored_at") == marked.text_at("restored_at")
  })
}

test "a change that failed keeps its first outcome, can't be approved, and stays on the list" {
  with_server(() => {
    var visit = scene.visit("move")
    asked = visit.ask(set_feed("80"))
    expect visit.mill.report(holding("100")).text_at("command.id") == asked.text_at("id")
    path = "/device/commands/{asked.text_at("id")}/outcome"
    expect visit.mill.device.put(path, `{"succeeded":false}`).status() == 204
    shown = visit.fate(asked).json_at("outcome")
    expect shown == `{"succeeded":false,"output":""}`
    expect visit.mill.device.put(path, shown).status() == 204
    locked = `{"succeeded":false,"output":"locked"}`
    expect conflict(visit.mill.device.put(path, locked)) == "outcome_differs"

    _ = visit.mill.report(holding("100"))
    expect conflict(visit.approve("80")) == "not_applied"
    _ = visit.close()
    expect visit.mill.report(holding("100")).json_at("restoration.settings") == `{"feed":"100"}`
  })
}

fn Visit.is_applied(self) -> Bool {
  @technician.get("/windows/{@window}/changes").json_at("items.0.applied") == "true"
}

test "accepted reports show whether a change is in place, until its list is marked" {
  with_server(() => {
    var visit = scene.visit("settings")
    _ = send_change(edit visit)
    _ = visit.close()
    _ = visit.mill.report(holding("80"), age: 1m)
    expect not visit.is_applied()
    _ = visit.mill.report(holding("80"))
    expect visit.is_applied()
    expect visit.mill.report(holding("100")).json_at("restoration.settings") == `{"feed":"100"}`
    expect not visit.is_applied()

    expect visit.mark_restored().status() == 204
    _ = visit.mill.report(holding("80"))
    expect not visit.is_applied()
  })
}

test "a window whose changes were all approved leaves nothing to restore" {
  with_server(() => {
    var visit = scene.visit("settings")
    visit.edit_feed("10", "20")
    _ = visit.approve("20")
    _ = visit.close()
    expect visit.restoration().json_at("settings") == `{}`
    expect visit.mill.open("tom", "settings").status() == 201
  })
}

test "whatever fails while a window closes, a change that reached the machine is on the list" {
  with_server(() => {
    var visit = scene.visit("settings")
    _ = visit.ask(set_feed("20"))
    body = visit.mill.prepare_report(holding("10"))
    (answer, _) = simulate(() => {
      tasks.all(() => visit.mill.deliver(body), () => visit.close())
    })

    expect visit.close().status() == 200
    if answer.body.contains(set_feed("20")) {
      expect visit.restoration().json_at("settings") == `{"feed":"10"}`
    }
  })
}

test "a report from before a restoration doesn't pass a leftover value off as the original" {
  with_server(() => {
    var visit = scene.visit("settings")
    visit.edit_feed("10", "20")
    _ = visit.close()

    // This report is on its way while the machine puts the value back, and the next window opens.
    delayed = visit.mill.prepare_report(holding("20"))
    scenarios.wait(2s)
    _ = visit.mark_as_machine()
    visit.window = visit.mill.open("tom", "settings").text_at("id")
    asked = visit.ask(set_feed("30"))
    expect visit.mill.deliver(delayed).text_at("receipt") == "accepted"

    visit.edit_feed("10", "30")
    _ = visit.close()
    expect visit.restoration().json_at("settings") == `{"feed":"10"}`
    expect visit.fate(asked).text_at("reason") == "no_fresh_report"
  })
}

// The feed rate is 100, and a report's answer tells the machine to make it 80. Returns `start_by`.
fn send_change(edit visit: Visit) -> Moment {
  _ = visit.ask(set_feed("80"))
  answer = visit.mill.report(holding("100"))
  expect answer.json_at("command.action") == set_feed("80")
  json.parse(answer.body).at("command").at("start_by").decode<Moment>()
}

test "the owner can't mark a list until the machine has reported since its last change" {
  with_server(() => {
    var visit = scene.visit("move")
    _ = send_change(edit visit)
    expect visit.close().status() == 200

    match each("nothing", "stale", "unreadable", "new key", "other machine") {
      "nothing" => {}
      "stale" => _ = visit.mill.report(holding("80"), age: 1m)
      "unreadable" => _ = visit.mill.report(`"mode":"ajar"`)
      "new key" => visit.mill.replace_key()
      else => {
        var lathe = scene.register(visit.mill.owner)
        _ = lathe.report(safe)
      }
    }

    // A refusal mustn't be stored as the answer to the retry.
    visit.mill.owner = visit.mill.owner.with_header("idempotency-key", "k")
    refused = visit.mark_restored()
    expect refused.status() == 409 and refused.text_at("error") == "change_under_way"
    expect visit.restoration().json_at("restored_at") == "null"
    expect visit.mill.open("tom", "move").text_at("error") == "not_restored"

    expect visit.mill.report(holding("80")).json_at("restoration.settings") == `{"feed":"100"}`
    expect visit.mark_restored().status() == 204
  })
}

test "a silent machine's change is under way until its start_by, even across a restart" {
  with_server(() => {
    var visit = scene.visit("move")
    if each(false, true) {  // The window then ends before the report is stale.
      scenarios.move_clock(1h - 5s)
      _ = visit.mill.report(safe)
    }

    start_by = send_change(edit visit)
    _ = visit.close()
    scenarios.power_loss()
    scenarios.start([])

    scenarios.wait(start_by - Moment.from_ms(scenarios.checkpoint().at) - 50ms)
    expect visit.mark_restored().text_at("error") == "change_under_way"
    scenarios.wait(start_by - Moment.from_ms(scenarios.checkpoint().at))
    expect visit.mark_restored().status() == 204
  })
}

test "a read or a move doesn't hold up the owner's mark" {
  with_server(() => {
    var visit = scene.confirmed_visit()
    _ = send_change(edit visit)
    action = each(jog, read_alarms)
    _ = visit.ask(action)
    expect visit.mill.report(holding("80")).json_at("command.action") == action
    _ = visit.close()
    expect visit.mark_restored().status() == 204
  })
}

test "a change that's under way holds up neither the machine's mark nor another window's" {
  with_server(() => {
    var first = scene.visit("move")
    _ = send_change(edit first)
    _ = first.close()
    expect first.mark_as_machine().status() == 204

    var next = Visit { ..first, window: first.mill.open("tom", "move").text_at("id") }
    _ = send_change(edit next)
    _ = next.close()
    expect first.mark_restored().status() == 204
    expect next.mark_restored().text_at("error") == "change_under_way"
  })
}

test "whatever fails, a list isn't marked while a change that raced with the closing may start" {
  with_server(() => {
    var visit = scene.visit("settings")
    _ = visit.ask(set_feed("80"))
    body = visit.mill.prepare_report(holding("100"))
    (answer, _) = simulate(() => {
      tasks.all(
        () => visit.mill.deliver(body),
        () => {
          _ = visit.close()
          visit.mark_restored()
        },
      )
    })

    if answer.body.contains(set_feed("80")) and visit.close().status() == 200 {
      start_by = json.parse(answer.body).at("command").at("start_by").decode<Moment>()
      marked_at = json.parse(visit.restoration().body).at("restored_at").decode<Moment?>()
      expect not (marked_at is some(at) and at < start_by)
    }
  })
}

test "a change is only approved on a fresh report, and then stays approved" {
  with_server(() => {
    var visit = scene.visit("move")
    visit.edit_feed("100", "80")
    match each("silence", "dispute", "new key") {
      "silence" => scenarios.wait(10s)
      "dispute" => _ = visit.mill.report(scene.doors_open, age: 1m)
      else => visit.mill.replace_key()
    }

    refused = visit.approve("80")
    expect refused.status() == 409 and refused.text_at("error") == "no_fresh_report"
    expect visit.approve("70").text_at("error") == "another_value"

    _ = visit.mill.report(holding("80"))
    expect visit.approve("80").status() == 204
    _ = visit.mill.report(safe)
    expect visit.approve("80").text_at("error") == "not_applied"
    _ = visit.close()
    expect visit.restoration().json_at("settings") == `{}`
  })
}

test "a change isn't approved once a report can't be read, or leaves its setting out" {
  with_server(() => {
    var visit = scene.visit("move")
    visit.edit_feed("100", "80")
    expect visit.mill.report(`"mode":"ajar"`).status() == 400
    expect visit.approve("80").text_at("error") == "no_fresh_report"

    expect visit.mill.report(safe).text_at("receipt") == "accepted"
    expect visit.technician.get("/windows/{visit.window}/changes").json_at("items.0.applied")
      == "false"
    refused = visit.approve("80")
    expect refused.status() == 409 and refused.text_at("error") == "not_applied"
    _ = visit.close()
    expect visit.restoration().json_at("settings") == `{"feed":"100"}`
  })
}

test "an approval's refusals come in order" {
  with_server(() => {
    var visit = scene.visit("move")
    _ = send_change(edit visit)
    if each(false, true) { _ = visit.close() }
    expect visit.approve("80").text_at("error") == "not_applied"
    scenarios.wait(10s)
    expect visit.approve("80").text_at("error") == "no_fresh_report"
    expect visit.approve("70").text_at("error") == "another_value"

    expect visit.approve_as(visit.mill.owner, "speed", "70").text_at("error") == "not_changed"
    _ = visit.close()
    _ = visit.mark_restored()
    expect visit.approve_as(visit.mill.owner, "speed", "70").text_at("error") == "window_closed"
  })
}

test "an approval needs no more of the machine than reading does" {
  with_server(() => {
    var visit = scene.visit("move")
    visit.edit_feed("100", "80")
    _ = visit.mill.report(`"mode":"automatic","doors":"open","settings":{"feed":"80"}`)
    scenarios.wait(9900ms)
    expect visit.approve("80").status() == 204
  })
}
