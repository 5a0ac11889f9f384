import tasks
import server/scenarios
import ./scene { log_in, sign_up, with_server }

with scenarios

test "only the builder's admin appoints and dismisses technicians" {
  with_server(() => {
    (admin, tom) = (log_in("admin"), sign_up("tom"))
    expect tom.put("/technicians/tom", "").status() == 403
    expect admin.put("/technicians/nobody", "").status() == 404
    expect tom.get("/technicians").int_at("items.size") == 0

    expect admin.put("/technicians/tom", "").status() == 204
    expect tom.get("/technicians").text_at("items.0.name") == "tom"

    expect tom.delete("/technicians/tom").status() == 403
    expect admin.delete("/technicians/tom").status() == 204
    expect tom.get("/technicians").int_at("items.size") == 0
  })
}

test "a dismissal counts each time, even under an idempotency key that was used before" {
  with_server(() => {
    (admin, tom) = (log_in("admin"), sign_up("tom"))
    keyed = admin.with_header("idempotency-key", "dismiss-tom")
    for _ in 0..2 {
      expect admin.put("/technicians/tom", "").status() == 204
      expect keyed.delete("/technicians/tom").status() == 204
      expect tom.get("/windows").status() == 403
    }
  })
}

test "dismissing a member who isn't a technician is refused, and changes nothing" {
  with_server(() => {
    (visit, admin, _) = (scene.visit("read"), log_in("admin"), sign_up("tomm"))
    for name in ["tomm", "ann"] {
      refused = admin.delete("/technicians/{name}")
      expect refused.status() == 409 and refused.text_at("error") == "not_a_technician"
    }

    expect admin.delete("/technicians/nobody").status() == 404
    expect visit.shown().json_at("closed") == "null"
    expect visit.technician.delete("/technicians/tomm").status() == 403

    expect admin.delete("/technicians/tom").status() == 204
    again = admin.delete("/technicians/tom")
    expect again.status() == 409 and again.text_at("error") == "not_a_technician"
    expect admin.put("/technicians/tom", "").status() == 204
    expect admin.delete("/technicians/tom").status() == 204
  })
}

test "whatever fails in a dismissal, sending it again gets 204 exactly if it hadn't finished" {
  with_server(() => {
    (visit, admin) = (scene.visit("read"), log_in("admin"))
    first = simulate(() => admin.delete("/technicians/tom"))
    is_open = visit.shown().json_at("closed") == "null"
    expect not is_open or first.end is not :status(204)
    expect admin.delete("/technicians/tom").status() == if is_open { 204 } else { 409 }
    expect visit.shown().text_at("closed.reason") == "technician_dismissed"
  })
}

test "of two dismissals at once, one gets 204, and neither does while a window is open" {
  with_server(() => {
    (visit, admin) = (scene.visit("read"), log_in("admin"))
    statuses = simulate(only: [], () => {
      tasks.map_index(2, _ => {
        status = admin.delete("/technicians/tom").status()
        expect visit.shown().json_at("closed") != "null"
        status
      })
    })

    expect statuses.has(204) and statuses.all(status => status is 204 | 409)
  })
}
