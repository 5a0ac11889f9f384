// Any owner may open windows for a technician. However many there are, the admin has to be able to
// dismiss them. These are more than one change could close in the server's memory.
import exec
import json { Json }
import tasks
import web
import ./built { admitted, Created, Registered, signed_in, start }

const accounts = 25
const machines_each = 1_000

data Closing is Json { reason: Text }
data Window is Json { closed: Closing? }

fn open_window(owner: web.Client) -> Text {
  machine = owner.post_json<Registered>("/machines", `{"name":"Mill"}`)
  terms = `{"technician":"tom","level":"read","minutes":1440}`
  owner.post_json<Created>("/machines/{machine.id}/windows", terms).id
}

fn main() {
  var server = start([exec.Variable { name: "STET_MEMORY", value: "64M" }])

  admin = signed_in("/login", "admin")
  (ann, _) = (admitted(admin, "ann"), signed_in("/join", "tom"))
  _ = admin.request("/technicians/tom", web.Request { method: "PUT" })
  first = open_window(ann)
  for n in 0..accounts {
    owner = admitted(admin, "owner{n}")
    _ = tasks.map_index(machines_each, max_tasks: 8, _ => open_window(owner))
  }

  last = open_window(ann)
  _ = admin.request("/technicians/tom", web.Request { method: "DELETE" })
  for id in [first, last] {
    if ann.get_json<Window>("/windows/{id}").closed?.reason != "technician_dismissed" {
      panic("a window has outlasted the dismissal")
    }
  }

  _ = exec.stop(server, :term, 10s)
}
