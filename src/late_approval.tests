// Approvals after the window has closed, on the whole server.
import tasks
import server/scenarios { Reply, kill, move_clock, start }
import ./scene { Visit, conflict, holding, log_in, safe, set_feed, with_server }

with scenarios

const both = `{"feed":"100","coolant":"on"}`

fn Visit.report(edit self) -> Reply { @mill.report(holding("80", "off")) }

// Tom has changed the feed rate from 100 to 90 and then 80, and turned the coolant off.
fn repaired() -> Visit {
  var visit = scene.visit("settings")
  _ = visit.ask(set_feed("90"))
  _ = visit.mill.report(holding("100", "on"))
  _ = visit.ask(set_feed("80"))
  _ = visit.mill.report(holding("90", "on"))
  _ = visit.ask(`{"type":"set","setting":"coolant","value":"off"}`)
  _ = visit.mill.report(holding("80", "on"))
  _ = visit.report()
  visit
}

// He has then closed his window.
fn left() -> Visit {
  visit = repaired()
  expect visit.technician.post("/windows/{visit.window}/close", "").status() == 200
  visit
}

fn Visit.approve_coolant(self) -> Reply { @approve_as(@mill.owner, "coolant", "off") }
fn Visit.list(self) -> Text { @restoration().json_at("settings") }

test "an approved setting leaves a closed window's list, and the other stays" {
  with_server(() => {
    var visit = left()
    expect visit.report().json_at("restoration.settings") == both
    expect visit.approve("80").status() == 204
    expect visit.approve("80").status() == 204
    if each(false, true) {
      kill()
      start([])
    }

    shorter = `{"coolant":"on"}`
    expect visit.list() == shorter
    expect visit.technician.get("/windows/{visit.window}/restoration").json_at("settings")
      == shorter
    expect visit.report().json_at("restoration.settings") == shorter

    changes = visit.mill.owner.get("/windows/{visit.window}/changes")
    expect changes.json_at("items.0")
      == `{"setting":"feed","original":"100","value":"80","applied":true,"approved":true}`
    expect changes.json_at("items.1")
      == `{"setting":"coolant","original":"on","value":"off","applied":true,"approved":false}`
    expect conflict(visit.mill.open("tom", "settings")) == "not_restored"
  })
}

test "a list whose last setting is approved is no longer outstanding" {
  with_server(() => {
    var visit = left()
    expect visit.approve("80").status() == 204
    expect visit.approve_coolant().status() == 204
    expect visit.list() == `{}` and visit.restoration().json_at("restored_at") == "null"
    expect visit.report().json_at("restoration") == "null"
    expect conflict(visit.approve("80")) == "window_closed"

    opened = visit.mill.open("tom", "settings")
    expect opened.status() == 201
    var next = Visit { ..visit, window: opened.text_at("id") }
    next.edit_feed("80", "70")
    _ = next.close()
    expect next.list() == `{"feed":"80"}`

    expect visit.mark_restored().status() == 204
    expect visit.restoration().json_at("restored_at") != "null"
  })
}

test "a late approval is the owner's alone, and names the setting's latest value" {
  with_server(() => {
    (bob, tim) = (scene.admit("bob"), scene.appoint("tim"))
    visit = left()
    expect conflict(visit.approve("90")) == "another_value"
    expect conflict(visit.approve_as(visit.mill.owner, "speed", "5")) == "not_changed"
    expect visit.approve_as(visit.technician, "feed", "80").status() == 403
    for stranger in [bob, tim, log_in("admin")] {
      expect visit.approve_as(stranger, "feed", "80").status() == 404
    }

    expect visit.list() == both
  })
}

test "a change can be approved after its window's time has run out, or a dismissal" {
  with_server(() => {
    var visit = repaired()
    reason = each("expired", "technician_dismissed")
    if reason == "expired" {
      move_clock(1h)
    } else {
      _ = log_in("admin").delete("/technicians/tom")
    }

    _ = visit.report()
    closed = visit.shown().json_at("closed")
    expect visit.approve_coolant().status() == 204
    expect visit.list() == `{"feed":"100"}`

    shown = visit.shown()
    expect shown.json_at("closed") == closed and shown.text_at("closed.reason") == reason
    expect shown.json_at("rights") == "[]"
    if reason == "expired" {
      asked = visit.ask(set_feed("70"))
      expect asked.text_at("status") == "refused" and asked.text_at("reason") == "window_closed"
    }
  })
}

test "nothing is approved on a list that has been marked" {
  with_server(() => {
    var visit = left()
    marked = if each(false, true) { visit.mark_as_machine() } else { visit.mark_restored() }
    expect marked.status() == 204
    _ = visit.report()
    expect conflict(visit.approve("80")) == "window_closed"
    expect visit.list() == both
  })
}

test "a late approval needs a fresh report that still shows its value" {
  with_server(() => {
    var visit = left()
    (event, refusal) = each(
      ("put back", "not_applied"),
      ("left out", "not_applied"),
      ("silence", "no_fresh_report"),
      ("dispute", "no_fresh_report"),
    )

    match event {
      "put back" => _ = visit.mill.report(holding("100", "off"))
      "left out" => _ = visit.mill.report(safe)
      "silence" => scenarios.wait(10s)
      else => _ = visit.mill.report(scene.doors_open, age: 1m)
    }

    expect conflict(visit.approve("80")) == refusal
    expect visit.list() == both
    _ = visit.report()
    expect visit.approve("80").status() == 204
  })
}

test "a change that's under way at the closing can't be approved until a report shows it" {
  with_server(() => {
    var visit = scene.visit("settings")
    _ = visit.ask(set_feed("80"))
    _ = visit.mill.report(holding("100", "on"))
    _ = visit.close()
    expect conflict(visit.approve("80")) == "not_applied"
    _ = visit.report()
    expect visit.approve("80").status() == 204
    expect visit.list() == `{}`
  })
}

test "whatever fails, an approval that races with a mark never changes the marked list" {
  with_server(() => {
    visit = left()
    (approval, seen) = simulate(() => {
      tasks.all(
        () => visit.approve("80"),
        () => {
          _ = visit.mark_as_machine()
          visit.restoration()
        },
      )
    })

    list = visit.list()
    expect list == both or list == `{"coolant":"on"}`
    if approval.end is :status(204) { expect list != both }
    if approval.end is :status(409) { expect list == both }
    if seen.end is :status(200) and seen.json_at("restored_at") != "null" {
      expect seen.json_at("settings") == list
    }
  })
}

test "whatever fails, no setting is approved once a report has shown it put back" {
  with_server(() => {
    var visit = left()
    body = visit.mill.prepare_report(holding("100", "off"))
    (answer, _, _) = simulate(() => {
      tasks.all(
        () => visit.mill.deliver(body),
        () => visit.approve("80"),
        () => visit.approve_coolant(),
      )
    })

    was_owed = answer.end is :status(200)
      and answer.text_at("receipt") == "accepted"
      and answer.body.contains(`"feed":"100"`)

    expect not was_owed or visit.list().contains(`"feed":"100"`)
  })
}
