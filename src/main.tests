// Tests of the whole server, which find each route by themselves.
import server/access_test { Customer }
import server/request_search
import server/scenarios
import ./scene { log_in, with_server }

with scenarios

// Each customer has a technician of their own, who is as much a stranger to the other's windows as
// its owner is.
fn set_up_customer(name: Str) -> Customer {
  technician = scene.appoint("{name}_tech")
  var visit = scene.visit_by(technician, "move", owner: name)
  _ = visit.put_scope(
    `{"settings":{"feed":{"min":"0","max":"90"}},"axes":{"X":{"min":-9000,"max":9000}}}`
  )
  _ = visit.mill.confirm()
  _ = visit.ask(scene.jog)
  sent = visit.mill.report(scene.safe).text_at("command.id")
  _ = visit.mill.device.put(
    "/device/commands/{sent}/outcome",
    `{"succeeded":false,"output":"jammed"}`,
  )
  visit.edit_feed("10", "20")
  _ = visit.approve("20")
  visit.edit_feed("20", "30")

  // This second machine's window has closed.
  lathe = scene.register(visit.mill.owner)
  closed = lathe.open(technician.name, "read").text_at("id")
  _ = lathe.owner.post("/windows/{closed}/close", "")
  _ = lathe.owner.get("/windows/{closed}/restoration")
  _ = lathe.owner.post("/windows/{closed}/restored", "")
  _ = lathe.device.post("/device/windows/{closed}/restored", "")
  (admin, spare, temp) = (log_in("admin"), log_in(name), scene.appoint("{name}_temp"))
  _ = lathe.open(temp.name, "read")
  Customer {
    people: [visit.mill.owner, technician, visit.mill.device, lathe.device],
    staff: [admin],
    staff_only: ["PUT DELETE /technicians/:name", "PUT /owners/:name"],
    leavers: [
      (spare, spare.new_request("POST", "/logout", "")),
      (temp, admin.new_request("DELETE", "/technicians/{temp.name}", "")),
    ],
  }
}

// The access test waits for minutes. On this clock the machines' reports stay fresh meanwhile, so
// it tries each route while a technician has every right, and a confirmation counts.
fn set_up_and_slow_the_clock(name: Str) -> Customer {
  scenarios.main_host().set_clock_speed(100)
  customer = set_up_customer(name)
  scenarios.main_host().set_clock_speed(1)
  customer
}

test "each route keeps customers apart" {
  set_time_limit(5m)
  access_test.run(with_server, set_up_and_slow_the_clock, [
    :shared_reply("GET /technicians"),
    // An owner may invite any of the builder's technicians.
    :shared_input("POST /machines/:id/windows", "technician"),
  ])
}

// This fails if a generated request breaks a rule in rules/, panics or gets a 500.
test "no sequence of requests breaks a rule" (seed: request_search.Seed) {
  request_search.run(with_server, seed, set_up_customer)
}
