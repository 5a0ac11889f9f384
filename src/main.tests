// Tests of the whole server, which find each route by themselves.
import server/access_test { Customer }
import server/request_search
import server/scenarios
import ./scene { log_in, sign_up, with_server }

with scenarios

fn set_up_customer(name: Str) -> Customer {
  (owner, spare) = (sign_up(name), log_in(name))
  var mill = scene.register(owner)
  _ = mill.report(scene.safe)
  Customer {
    people: [owner, mill.device, scene.appoint("{name}_technician")],
    staff: [log_in("admin")],
    staff_only: ["PUT DELETE /technicians/:name"],
    leavers: [(spare, spare.new_request("POST", "/logout", ""))],
  }
}

test "each route keeps customers apart" {
  set_time_limit(5m)
  access_test.run(with_server, set_up_customer, [:shared_reply("GET /technicians")])
}

// This fails if a generated request breaks a rule in state.stet, panics or gets a 500.
test "no sequence of requests breaks a rule" (seed: request_search.Seed) {
  request_search.run(with_server, seed, set_up_customer)
}
