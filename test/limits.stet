// Fills each quota in NOTES.md on the built server. The last that fits has to be accepted and the
// next refused, even among requests that overlap, and a full quota mustn't stop anything else.
import exec
import json
import tasks
import web
import ./built { admitted, client, Created, Registered, signed_in, start }

const most_machines = 1_000
const most_windows = 10_000
const most_commands = 10_000

const mill = `{"name":"Mill"}`
const terms = `{"technician":"tom","level":"read","minutes":60}`
const read_alarms = `{"type":"read","item":"alarms"}`

// Returns false if it's refused with `code`.
fn is_created(caller: web.Client, path: Url, body: Str, code: Str) -> Bool {
  request = web.Request { method: "POST", body: :bytes("application/json", copy body.bytes) }
  :response(response) = caller.send(path, request) else panic("there's no answer")
  if response.status == 201 { return true }
  if response.status != 409 or json.parse(response.body).at("error").text() != code {
    panic("it's refused for another reason")
  }

  false
}

// Sends more requests than there's `room` for, several at a time.
fn overfill(caller: web.Client, path: Url, body: Str, code: Str, room: Int) {
  created = tasks.map_index(room + 10, max_tasks: 8, _ => is_created(caller, path, body, code))
  if created.count(it => it) != room { panic("the quota isn't exact") }
}

fn open_window(owner: web.Client, machine: Str) -> Text {
  owner.post_json<Created>("/machines/{machine}/windows", terms).id
}

fn close_window(owner: web.Client, window: Str) {
  _ = owner.post("/windows/{window}/close", :json(`{}`))
}

fn main() {
  var server = start()
  admin = signed_in("/login", "admin")
  (ann, tom) = (admitted(admin, "ann"), admitted(admin, "tom"))
  _ = admin.request("/technicians/tom", web.Request { method: "PUT" })
  first = ann.post_json<Registered>("/machines", mill)
  second = ann.post_json<Registered>("/machines", mill)

  overfill(ann, "/machines", mill, "too_many_machines", most_machines - 2)
  _ = tom.post_json<Registered>("/machines", mill)
  replaced = ann.post_json<Registered>("/machines/{second.id}/key", `{}`)
  for key in [first.key, replaced.key] {
    _ = client(key).request("/device/confirmation", web.Request { method: "DELETE" })
  }

  // The machine has never reported, so these are all saved as refused, which counts.
  window = open_window(ann, first.id)
  overfill(tom, "/windows/{window}/commands", read_alarms, "too_many_commands", most_commands)
  close_window(ann, window)

  for _ in 1..most_windows { close_window(ann, open_window(ann, first.id)) }
  overfill(ann, "/machines/{first.id}/windows", terms, "too_many_windows", 0)
  _ = tom.post_json<Created>("/windows/{open_window(ann, second.id)}/commands", read_alarms)

  // The counts come from the saved rows.
  _ = exec.stop(server, :kill, 0s)
  server = start()
  overfill(ann, "/machines", mill, "too_many_machines", 0)
  overfill(ann, "/machines/{first.id}/windows", terms, "too_many_windows", 0)
  overfill(tom, "/windows/{window}/commands", read_alarms, "too_many_commands", 0)
  _ = exec.stop(server, :term, 10s)
}
