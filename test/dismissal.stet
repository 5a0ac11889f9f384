// Any owner may open windows for a technician. However many there are, the admin has to be able to
// dismiss them. These are more than one change could close in the server's memory.
import exec
import tasks
import web
import ./built {
  admitted, dismiss_tom, expect_dismissed, open_window, People, register, sign_up_people, start,
  terms,
}

const accounts = 25
const machines_each = 1_000

fn open_on_new_machine(owner: web.Client) -> Text {
  open_window(owner, register(owner), terms("read", minutes: 1440))
}

fn main() {
  var server = start(memory: "64M")
  People { admin, ann, .. } = sign_up_people()
  first = open_on_new_machine(ann)
  for n in 0..accounts {
    owner = admitted(admin, "owner{n}")
    _ = tasks.map_index(machines_each, max_tasks: 8, _ => open_on_new_machine(owner))
  }

  last = open_on_new_machine(ann)
  dismiss_tom(admin)
  for id in [first, last] { expect_dismissed(ann, id) }
  _ = exec.stop(server, :term, 10s)
}
