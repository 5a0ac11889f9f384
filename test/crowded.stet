// Helpers for the scripts in which Bob's windows fill the built server's memory.
import exec
import json { Json }
import tasks
import web
import ./built { admitted, client, Created, Registered, signed_in, start }

fn start_with(memory: Str, folder: Str) -> exec.Child {
  start([
    exec.Variable { name: "STET_MEMORY", value: memory },
    exec.Variable { name: "DATA", value: folder },
  ])
}

// A scope that lists the values "0", "1", "2" and so on for the feed rate.
pub fn listing(count: Size) -> Text {
  `{"settings":{"feed":{"values":#}}}`.replace("#", json.encode(List.filled_by(count, n => "{n}")))
}

fn register(owner: web.Client) -> Registered {
  owner.post_json<Registered>("/machines", `{"name":"Mill"}`)
}

// Returns the reply's body, or none if the service is full.
fn try_to_save(caller: web.Client, method: Str, path: Url, body: Str) -> List<u8>? {
  request = web.Request { method, body: :bytes("application/json", copy body.bytes) }
  :response(response) = caller.send(path, request) else panic("there's no answer")
  if response.status == 507 { return none }
  if response.status is not 201 | 204 { panic("a request got {response.status}") }
  response.body
}

// Opens a window for Tom, or returns none if the service is full.
fn open_window(owner: web.Client, machine: Registered, scope: Str) -> Text? {
  terms = `{"technician":"tom","level":"settings","minutes":60,"scope":#}`.replace("#", scope)
  json.decode<Created>(try try_to_save(owner, "POST", "/machines/{machine.id}/windows", terms)).id
}

fn close_window(owner: web.Client, window: Str) {
  _ = owner.post("/windows/{window}/close", :json(`{}`))
}

data Restoration is Json { settings: json.RawJson }
data Answer is Json { command: Created?, restoration: Restoration? }

// One of Ann's machines, and its window.
type Mill { device: web.Client, window: Text, sequence: Int = 0 }

fn Mill.report(edit self, feed: Str) -> Answer {
  @sequence += 1
  body = json.object()
    .put("sequence", @sequence)
    .put("observed_at", Clock.now())
    .put("mode", "setup")
    .put("doors", "closed")
    .put("operator", "olga")
    .object("settings", json.object().put("feed", feed))

  @device.post_json<Answer>("/device/reports", body.finish())
}

fn Mill.expect_list(edit self) {
  if @report("80").restoration?.settings.text() != `{"feed":"100"}` { panic("there's no list") }
}

// Ann has opened a window, in which Tom has changed the feed rate from 100 to 80.
fn edited(ann: web.Client, tom: web.Client, scope: Str) -> Mill {
  machine = register(ann)
  window = open_window(ann, machine, scope) else panic("the service is full already")
  var mill = Mill { device: client(machine.key), window }
  _ = mill.report("100")
  _ = tom.post("/windows/{window}/commands", :json(`{"type":"set","setting":"feed","value":"80"}`))
  if mill.report("100").command is none { panic("the change wasn't sent") }
  _ = mill.report("80")
  mill
}

// Opens and closes windows until one gets 507, or there are `most`.
fn fill(bob: web.Client, scope: Str, most: Int) {
  var machine = register(bob)
  for n in 1..=most {
    close_window(bob, open_window(bob, machine, scope) else return)
    if n % 10_000 == 0 { machine = register(bob) }
  }
}

// Tom's reads are sent to one of Bob's machines. Returns that machine, and their ids.
fn send_reads(bob: web.Client, tom: web.Client, count: Size) -> (Mill, List<Text>) {
  var mill = edited(bob, tom, "null"), ids = List<Text>()
  for _ in 0..count {
    _ = tom.post("/windows/{mill.window}/commands", :json(`{"type":"read","item":"alarms"}`))
    ids.push(mill.report("80").command?.id else panic("the read wasn't sent"))
  }

  (mill, ids)
}

// Gives each command the longest output, until the store itself has no room.
fn top_up(device: web.Client, ids: [Text]) {
  outcome = json.object().put("succeeded", true).put("output", "x".repeat(4_000)).finish()
  for id in ids {
    if try_to_save(device, "PUT", "/device/commands/{id}/outcome", outcome) is none { return }
  }

  if not ids.is_empty() { panic("there's still room") }
}

// Bob's windows have `scope`, and once they're refused he sends up to `late_outputs`. Ann's
// machines report again after `silence`.
pub data Trial {
  scope: Text,
  most: Int = 1 << 30,
  late_outputs: Size = 0,
  memory: Text = "128M",
  memory_at_first: Text? = none,
  silence: Duration = 13s,
}

// After Bob's windows and a restart, Ann has to be able to close hers, and her machines to get
// their lists.
pub fn fill_and_restart(folder: Str, trial: Trial) {
  var server = start_with(trial.memory_at_first else trial.memory, folder)
  admin = signed_in("/login", "admin")
  (ann, bob, tom) = (admitted(admin, "ann"), admitted(admin, "bob"), signed_in("/join", "tom"))
  _ = admin.request("/technicians/tom", web.Request { method: "PUT" })
  var lathe = edited(ann, tom, "null"), mill = edited(ann, tom, listing(9_000))
  close_window(ann, lathe.window)
  (talker, reads) = send_reads(bob, tom, trial.late_outputs)
  fill(bob, trial.scope, trial.most)

  // There's still room for a machine, and once that's gone too, for its first report.
  var drill = Mill { device: client(register(ann).key), window: "" }
  top_up(talker.device, reads)
  _ = drill.report("100")

  _ = exec.stop(server, :term, 10s)
  server = start_with(trial.memory, folder)
  close_window(ann, mill.window)
  for pause in [0s, trial.silence] {
    _ = tasks.sleep(pause)
    lathe.expect_list()
    mill.expect_list()
  }

  _ = exec.stop(server, :term, 10s)
}

data Closing is Json { reason: Text }
data Window is Json { closed: Closing? }

fn expect_dismissed(owner: web.Client, window: Str) {
  if owner.get_json<Window>("/windows/{window}").closed?.reason != "technician_dismissed" {
    panic("a window has outlasted the dismissal")
  }
}

// Bob leaves a window open for Tom on each of his machines, and Ann has one with no scope.
// Dismissing Tom has to close them all at the first try.
pub fn fill_and_dismiss(folder: Str, trial: Trial) {
  var server = start_with(trial.memory, folder)
  admin = signed_in("/login", "admin")
  (ann, bob, tom) = (admitted(admin, "ann"), admitted(admin, "bob"), signed_in("/join", "tom"))
  _ = admin.request("/technicians/tom", web.Request { method: "PUT" })
  anns = edited(ann, tom, "null").window
  (talker, reads) = send_reads(bob, tom, trial.late_outputs)
  var bobs: List<Text> = [talker.window]
  for _ in 0..min(trial.most, 999) {
    bobs.push(open_window(bob, register(bob), trial.scope) else break)
  }

  top_up(talker.device, reads)
  _ = admin.request("/technicians/tom", web.Request { method: "DELETE" })
  expect_dismissed(ann, anns)
  for window in bobs { expect_dismissed(bob, window) }
  _ = admin.request("/technicians/tom", web.Request { method: "PUT" })
  _ = exec.stop(server, :term, 10s)
}
