import tasks
import server/scenarios { kill, move_clock, start, wait }
import ./scene {
  Visit, admit, appoint, conflict, doors_open, holding, register, window_body, with_server,
}

with scenarios

test "a window's rights follow the machine's reports" {
  with_server(() => {
    var visit = scene.visit("move")
    expect visit.limited_by() == "not_confirmed"
    expect visit.mill.report(doors_open).json_at("window.rights") == `["read","settings"]`
    expect visit.limited_by() == "doors_open"

    _ = visit.mill.report(`"mode":"automatic","doors":"closed"`)
    expect visit.shown().json_at("rights") == `["read"]`
    wait(10s)
    expect visit.shown().json_at("rights") == "[]" and visit.limited_by() == "no_fresh_report"
  })
}

test "only the owner opens a window, for a technician, for up to a day" {
  with_server(() => {
    (mill, tom) = (register(admit("ann")), appoint("tom"))
    path = "/machines/{mill.id}/windows"
    expect tom.post(path, window_body("tom", "read")).status() == 404
    expect mill.owner.post(path, window_body("ann", "read")).text_at("error") == "not_a_technician"
    expect mill.owner.post(path, window_body("tom", "read", minutes: 0)).status() == 400
    expect mill.owner.post(path, window_body("tom", "read", minutes: 1441)).status() == 400
    expect mill.owner.post(path, window_body("tom", "read", minutes: 1440)).status() == 201

    expect mill.owner.get(path).int_at("items.size") == 1
    id = tom.get("/windows").text_at("items.0.id")
    tia = appoint("tia")
    expect tia.get("/windows/{id}").status() == 404
      and tia.get("/windows").int_at("items.size") == 0
  })
}

test "both parties' lists of windows come newest first, in pages of 1 to 200" {
  with_server(() => {
    var visit = scene.visit("move"), ids = List<Text>()
    for n in 1..=3 {
      if n > 1 { visit.window = visit.mill.open("tom", "move").text_at("id") }
      expect visit.close().status() == 200
      ids.push(visit.window)
    }

    (client, path) = each(
      (visit.mill.owner, "/machines/{visit.mill.id}/windows"),
      (visit.technician, Text("/windows")),
    )

    first = client.get("{path}?limit=2")
    expect first.int_at("items.size") == 2
    expect first.text_at("items.0.id") == ids[2] and first.text_at("items.1.id") == ids[1]
    last = client.get("{path}?limit=2&from={first.text_at("next")}")
    expect last.int_at("items.size") == 1 and last.text_at("items.0.id") == ids[0]
    expect last.json_at("next") == "null"

    for limit in [0, 201] { expect client.get("{path}?limit={limit}").status() == 400 }
    expect client.get("{path}?limit=200").status() == 200
  })
}

test "an owner who is her own technician still needs a confirmation, and closes as the owner" {
  with_server(() => {
    ann = admit("ann")
    expect scene.log_in("admin").put("/technicians/ann", "").status() == 204
    var mill = register(ann)
    window = mill.open("ann", "move").text_at("id")
    _ = mill.report(holding("100"))
    var visit = Visit { mill, technician: ann, window }

    visit.edit_feed("100", "80")
    expect visit.approve("80").status() == 204
    asked = visit.ask(scene.jog)
    expect asked.text_at("status") == "refused" and asked.text_at("reason") == "not_confirmed"
    expect visit.close().text_at("closed.reason") == "closed_by_owner"
    expect visit.mill.report(holding("80")).json_at("restoration") == "null"
  })
}

test "of two windows that are opened together, one is refused" {
  with_server(() => {
    (mill, _) = (register(admit("ann")), appoint("tom"))
    statuses = simulate(only: [], () => tasks.map_index(2, _ => mill.open("tom", "read").status()))
    expect statuses.has(201) and statuses.has(409)
  })
}

test "either party closes a window, and the first reason stays" {
  with_server(() => {
    var visit = scene.visit("read")
    close = "/windows/{visit.window}/close"
    expect visit.technician.post(close, "").text_at("closed.reason") == "closed_by_technician"
    expect visit.mill.owner.post(close, "").text_at("closed.reason") == "closed_by_technician"
    expect visit.limited_by() == "window_closed"
    expect visit.mill.report(doors_open).json_at("window") == "null"

    visit.window = visit.mill.open("tom", "read").text_at("id")
    expect visit.close().text_at("closed.reason") == "closed_by_owner"
  })
}

test "a window ends on time though the server was down, and stays closed if the clock is set back" {
  with_server(() => {
    visit = scene.visit("read")
    kill()
    move_clock(2h)
    start([])
    wait(5s)
    move_clock(-2h)
    shown = visit.shown()
    expect shown.text_at("closed.reason") == "expired"
    expect shown.text_at("closed.at") == shown.text_at("ends_at")
  })
}

test "a dismissed technician's windows close, and they can no longer see them" {
  with_server(() => {
    visit = scene.visit("read")
    expect scene.log_in("admin").delete("/technicians/tom").status() == 204
    expect visit.shown().text_at("closed.reason") == "technician_dismissed"
    expect visit.technician.get("/windows/{visit.window}").status() == 404
    expect visit.technician.get("/windows").status() == 403
  })
}

test "a technician who is appointed again sees their old window, and has no rights in it" {
  with_server(() => {
    var visit = scene.visit("move")
    visit.edit_feed("100", "80")
    (admin, path) = (scene.log_in("admin"), "/windows/{visit.window}")
    expect admin.delete("/technicians/tom").status() == 204
    expect visit.technician.get(path).status() == 404

    expect admin.put("/technicians/tom", "").status() == 204
    shown = visit.technician.get(path)
    expect shown.text_at("closed.reason") == "technician_dismissed"
    expect shown.json_at("rights") == "[]" and visit.mill.shown().json_at("conditions") != "null"
    asked = visit.ask(scene.read_alarms)
    expect asked.text_at("status") == "refused" and asked.text_at("reason") == "window_closed"
    expect conflict(visit.mill.open("tom", "move")) == "not_restored"
  })
}

test "whatever fails in a dismissal, a technician who's off the list has no move left to send" {
  with_server(() => {
    var visit = scene.confirmed_visit()
    (asked, admin) = (visit.ask(scene.jog), scene.log_in("admin"))
    reply = simulate(() => admin.delete("/technicians/tom"))
    if admin.get("/technicians").int_at("items.size") == 1 {
      expect reply.end is not :status(204)
      return
    }

    // Appointing them again has to wait for the window to close.
    if each(true, false) {
      is_open = visit.shown().json_at("closed") == "null"
      expect admin.put("/technicians/tom", "").status() == if is_open { 409 } else { 204 }
    }

    answer = visit.mill.report(scene.safe)
    expect answer.json_at("command") == "null" and answer.json_at("window") == "null"
    expect visit.fate(asked).text_at("status") == "canceled"
    expect visit.shown().text_at("closed.reason") == "technician_dismissed"
  })
}

test "no window outlasts a dismissal that races with an opening and an appointment" {
  with_server(() => {
    visit = scene.visit("read")
    (admin, lathe) = (scene.log_in("admin"), register(visit.mill.owner))
    (dismissal, opened, _) = simulate(only: [], () => {
      tasks.all(
        () => admin.delete("/technicians/tom"),
        () => lathe.open("tom", "read"),
        () => admin.put("/technicians/tom", ""),
      )
    })

    expect dismissal.status() == 204
    expect visit.shown().text_at("closed.reason") == "technician_dismissed"
    if opened.status() == 201 and admin.get("/technicians").int_at("items.size") == 0 {
      expect lathe.owner.get("/windows/{opened.text_at("id")}").json_at("closed") != "null"
    }
  })
}

test "a dismissed technician can't see a window by repeating a request under its idempotency key" {
  with_server(() => {
    visit = scene.visit("read")
    tom = visit.technician.with_header("idempotency-key", "k")
    (action, body) = each(("commands", scene.read_alarms), ("close", ""))
    path = "/windows/{visit.window}/{action}"
    expect tom.post(path, body).status() is 200 | 201
    expect scene.log_in("admin").delete("/technicians/tom").status() == 204
    expect tom.post(path, body).text_at("error") == "already_done"
  })
}
