import server/scenarios
import ./scene { appoint, log_in, sign_up, with_server }

with scenarios

const mill = `{"name":"Mill"}`

test "a member who hasn't been admitted can't register a machine" {
  with_server(() => {
    for member in [sign_up("eve"), appoint("tom"), log_in("admin")] {
      refused = member.post("/machines", each(mill, `{}`))
      expect refused.status() == 403 and refused.text_at("error") == "not_admitted"
      expect member.get("/machines").int_at("items.size") == 0
    }
  })
}

test "only the builder's admin admits an owner, and sees nothing of theirs by it" {
  with_server(() => {
    (admin, eve, visit) = (log_in("admin"), sign_up("eve"), scene.visit("move"))
    for member in [eve, visit.mill.owner, visit.technician] {
      expect member.put("/owners/{each("eve", "nobody")}", "").status() == 403
    }

    expect eve.post("/machines", mill).status() == 403
    expect admin.put("/owners/nobody", "").status() == 404
    for _ in 0..2 { expect admin.put("/owners/eve", "").status() == 204 }

    scenarios.power_loss()
    scenarios.start([])
    registered = eve.post("/machines", mill)
    expect registered.status() == 201
    expect admin.get("/machines/{registered.text_at("id")}").status() == 404
  })
}
