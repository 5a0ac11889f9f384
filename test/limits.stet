// Fills each quota in NOTES.md on the built server. The last that fits has to be accepted and the
// next refused, even among requests that overlap, and a full quota mustn't stop anything else.
import exec
import tasks
import web
import ./built {
  admit, close_window, Created, is_refused, new_mill, open_window, People, read_alarms, register,
  send, sign_up_people, start, terms, with_new_key,
}

const most_machines = 1_000
const most_windows = 10_000
const most_commands = 10_000

// Returns false if it's refused with `code`.
fn is_created(caller: web.Client, path: Url, body: Str, code: Str) -> Bool {
  response = send(caller, "POST", path, body)
  if response.status == 201 { return true }
  if not is_refused(response, 409, code) { panic("it's refused for another reason") }
  false
}

// Sends more requests than there's `room` for, several at a time.
fn overfill(caller: web.Client, path: Url, body: Str, code: Str, room: Int) {
  created = tasks.map_index(room + 10, max_tasks: 8, _ => is_created(caller, path, body, code))
  if created.count(it => it) != room { panic("the quota isn't exact") }
}

fn main() {
  var server = start()
  People { admin, ann, tom } = sign_up_people()
  admit(admin, "tom")
  (first, second, reading) = (register(ann), register(ann), terms("read"))

  overfill(ann, "/machines", new_mill, "too_many_machines", most_machines - 2)
  _ = register(tom)
  replaced = with_new_key(ann, second.id)
  for device in [copy first.device, copy replaced.device] {
    _ = device.request("/device/confirmation", web.Request { method: "DELETE" })
  }

  // The machine has never reported, so these are all saved as refused, which counts.
  window = open_window(ann, first, reading)
  overfill(tom, "/windows/{window}/commands", read_alarms, "too_many_commands", most_commands)
  close_window(ann, window)

  for _ in 1..most_windows { close_window(ann, open_window(ann, first, reading)) }
  overfill(ann, "/machines/{first.id}/windows", reading, "too_many_windows", 0)
  _ = tom.post_json<Created>("/windows/{open_window(ann, second, reading)}/commands", read_alarms)

  // The counts come from the saved rows.
  _ = exec.stop(server, :kill, 0s)
  server = start()
  overfill(ann, "/machines", new_mill, "too_many_machines", 0)
  overfill(ann, "/machines/{first.id}/windows", reading, "too_many_windows", 0)
  overfill(tom, "/windows/{window}/commands", read_alarms, "too_many_commands", 0)
  _ = exec.stop(server, :term, 10s)
}
