// Tries the largest scopes on the built server: on a window that has had all of its commands, in
// the longest list of windows, and in a dismissal.
import exec
import json { Json }
import tasks
import web
import ./built { admitted, client, Created, Registered, signed_in, start }

const most_commands = 10_000
const moves = 400
const longest_page = 200
const longest_move = 2_147_483_647

data Report is Json {
  sequence: Int,
  observed_at: Moment,
  mode: Text = "setup",
  doors: Text = "closed",
  operator: Text = "olga",
}

data Answer is Json { command: Created?, prompt: Int? }
data Travel is Json { low: Int, high: Int }
data Window is Json { scope: json.RawJson, travel: Map<Text, Travel> }
data Windows is Json { items: List<Window> }

// A JSON object with this many of the longest names, which all have one value.
fn many(count: Size, value: Str) -> Text {
  "\{{List.filled_by(count, n => "\"{n.zero_pad(80)}\":{value}").join(",")}}"
}

fn scope_with(settings: Str) -> Text {
  "\{\"settings\":{settings},\"axes\":{many(20, `{"min":-2147483648,"max":2147483647}`)}}"
}

fn report(device: web.Client, sequence: Int) -> Answer {
  body = json.encode(Report { sequence, observed_at: Clock.now() })
  device.post_json<Answer>("/device/reports", body)
}

fn move(axis: Int) -> Text {
  action = json.object().put("type", "move").put("axis", axis.zero_pad(80))
  action.put("micrometers", longest_move).finish()
}

fn open_window(owner: web.Client, machine: Registered, scope: Str) -> Text {
  terms = `{"technician":"tom","level":"move","minutes":60,"scope":#}`.replace("#", scope)
  owner.post_json<Created>("/machines/{machine.id}/windows", terms).id
}

fn main() {
  var server = start()
  admin = signed_in("/login", "admin")
  (ann, tom) = (admitted(admin, "ann"), signed_in("/join", "tom"))
  _ = admin.request("/technicians/tom", web.Request { method: "PUT" })
  mill = ann.post_json<Registered>("/machines", `{"name":"Mill"}`)
  (device, window) = (client(mill.key), open_window(ann, mill, "null"))

  prompt = report(device, 0).prompt else panic("there's no prompt")
  confirmation = json.object().put("operator", "olga").put("prompt", prompt).finish()
  _ = device.post("/device/confirmation", :json(confirmation))
  for n in 1..=moves {
    _ = tom.post_json<Created>("/windows/{window}/commands", move(n % 20))
    if report(device, n).command is none { panic("a move wasn't sent") }
  }

  _ = tasks.map_index(most_commands - moves, max_tasks: 8, _ => {
    tom.post_json<Created>("/windows/{window}/commands", move(0))
  })

  nines = "9".repeat(199)
  most_settings = scope_with(many(100, "\{\"min\":\"-{nines}\",\"max\":\"9{nines}\"}"))
  most_values = scope_with(many(1, "\{\"values\":{json.encode(List.filled(15_600, Text("a")))}}"))
  for scope in [most_settings, most_values] {
    put = web.Request { method: "PUT", body: :bytes("application/json", copy scope.bytes) }
    shown = json.decode<Window>(ann.request("/windows/{window}/scope", put).body)
    each_axis = Travel { low: 0, high: longest_move * (moves / 20) }
    if shown.scope.text() != scope { panic("the scope isn't shown as it was put") }
    if shown.travel.count((_, travel) => travel == each_axis) != 20 { panic("a move is lost") }
  }

  for _ in 1..longest_page {
    _ = open_window(ann, ann.post_json<Registered>("/machines", `{"name":"Mill"}`), most_values)
  }

  _ = exec.stop(server, :kill, 0s)
  server = start()
  listed = tom.get_json<Windows>("/windows?limit={longest_page}").items
  if listed.count(it => it.scope.text() == most_values) != longest_page { panic("a scope is lost") }
  _ = admin.request("/technicians/tom", web.Request { method: "DELETE" })
  _ = exec.stop(server, :term, 10s)
}
