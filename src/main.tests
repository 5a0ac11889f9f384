// Tests of the whole server, which find each route by themselves.
import server/access_test { Customer }
import server/request_search
import server/scenarios
import ./scene { log_in, with_server }

with scenarios

// Tom serves both customers, so he's appointed before either is set up.
fn with_builder(play: fn()) {
  with_server(() => {
    _ = scene.appoint("tom")
    play()
  })
}

fn set_up_customer(name: Str) -> Customer {
  var visit = scene.visit_by(log_in("tom"), "move", owner: name)
  _ = visit.mill.confirm()
  _ = visit.ask(scene.jog)
  sent = visit.mill.report(scene.safe).text_at("command.id")
  _ = visit.mill.device.put(
    "/device/commands/{sent}/outcome",
    `{"succeeded":false,"output":"jammed"}`,
  )
  visit.edit_feed("10", "20")
  _ = visit.approve("20")
  visit.edit_feed("20", "30")

  // This second machine's window has closed.
  lathe = scene.register(visit.mill.owner)
  closed = lathe.open("tom", "read").text_at("id")
  _ = lathe.owner.post("/windows/{closed}/close", "")
  _ = lathe.owner.get("/windows/{closed}/restoration")
  _ = lathe.owner.post("/windows/{closed}/restored", "")
  _ = lathe.device.post("/device/windows/{closed}/restored", "")
  spare = log_in(name)
  Customer {
    people: [visit.mill.owner, visit.mill.device, lathe.device],
    // Technicians serve every customer. windows.tests checks that they only reach their own
    // windows.
    staff: [log_in("admin"), visit.technician],
    staff_only: ["PUT DELETE /technicians/:name", "GET /windows", "POST /windows/:id/commands"],
    leavers: [(spare, spare.new_request("POST", "/logout", ""))],
  }
}

test "each route keeps customers apart" {
  set_time_limit(5m)
  access_test.run(with_builder, set_up_customer, [
    :shared_reply("GET /technicians"),
    // This only works just after a report, and names no record. device.tests covers it.
    :untested("POST /device/confirmation"),
  ])
}

// This fails if a generated request breaks a rule in state.stet, panics or gets a 500.
test "no sequence of requests breaks a rule" (seed: request_search.Seed) {
  request_search.run(with_builder, seed, set_up_customer)
}
