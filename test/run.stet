// Tries the built server, for what a simulation can't show: real sockets and files, speed and
// memory.
//
// This runs in an empty folder, with the program's path in PROGRAM, a free port in PORT, and
// its address in URL.
import exec
import json { Json }
import unix
import web
import ./built { admitted, client, Created, Registered, signed_in, start }

const most_settings = 500

data Asked is Json { status: Text }
data Restoration is Json { settings: Map<Text, Text> }
data Answer is Json { receipt: Text, command: Created?, prompt: Int?, restoration: Restoration? }

data Report is Json {
  sequence: Int,
  observed_at: Moment,
  mode: Text = "setup",
  doors: Text = "closed",
  operator: Text = "olga",
  settings: Map<Text, Text>,
}

// A machine that holds as many settings as a window may change, with the longest names and values.
type Mill { device: web.Client, sequence: Int = 0, held: Map<Text, Text> }

fn longest_settings(fill: Str) -> Map<Text, Text> {
  Map.of_pairs(List.filled_by(most_settings, n => (n.zero_pad(80), fill.repeat(200))))
}

fn Mill.report(edit self) -> Answer {
  @sequence += 1
  report = Report { sequence: @sequence, observed_at: Clock.now(), settings: @held }
  @device.post_json<Answer>("/device/reports", json.encode(report))
}

fn set_each(edit mill: Mill, technician: web.Client, window: Str, wanted: Map<Text, Text>) {
  for setting, value in wanted {
    action = json.object().put("type", "set").put("setting", setting).put("value", value)
    _ = technician.post_json<Asked>("/windows/{window}/commands", action.finish())
    if mill.report().command is none { panic("a command wasn't sent") }
    mill.held[setting] = value
  }
}

// Each approval takes its own setting off the machine's list, until there's no list.
fn approve_each(edit mill: Mill, owner: web.Client, window: Str) {
  var owed = longest_settings("a")
  for setting, value in longest_settings("c") {
    if mill.report().restoration?.settings != owed { panic("the machine has another list") }
    approval = json.object().put("setting", setting).put("value", value)
    _ = owner.post("/windows/{window}/approvals", :json(approval.finish()))
    _ = owed.swap_remove(setting)
  }

  if mill.report().restoration is not none { panic("an empty list is outstanding") }
}

fn main() {
  var server = start()
  admin = signed_in("/login", "admin")
  (ann, tom) = (admitted(admin, "ann"), signed_in("/join", "tom"))
  _ = admin.request("/technicians/tom", web.Request { method: "PUT" })
  machine = ann.post_json<Registered>("/machines", `{"name":"Mill"}`)
  terms = `{"technician":"tom","level":"move","minutes":60}`
  window = ann.post_json<Created>("/machines/{machine.id}/windows", terms).id

  var mill = Mill { device: client(machine.key), held: longest_settings("a") }
  prompt = mill.report().prompt else panic("there's no prompt")
  _ = mill.device.post(
    "/device/confirmation",
    :json(json.object().put("operator", "olga").put("prompt", prompt).finish()),
  )
  _ = tom.post_json<Asked>(
    "/windows/{window}/commands",
    `{"type":"move","axis":"X","micrometers":5}`,
  )
  if mill.report().command is none { panic("the move wasn't sent") }

  set_each(edit mill, tom, window, longest_settings("b"))
  set_each(edit mill, tom, window, longest_settings("c"))

  // The originals are really on the disk.
  _ = exec.stop(server, :kill, 0s)
  server = start()
  _ = ann.post("/windows/{window}/close", :json(`{}`))
  restoration = ann.get_json<Restoration>("/windows/{window}/restoration")
  if restoration.settings != longest_settings("a") { panic("an original is lost") }
  approve_each(edit mill, ann, window)

  // On Windows, :term is a kill.
  stopped = exec.stop(server, :term, 10s)
  if stopped is not :exited(0) and Process.system() is not :windows {
    panic("the server didn't stop cleanly")
  }
}
