// Helpers for the scripts in which Bob's windows fill the built server's memory.
import exec
import json
import tasks
import web
import ./built {
  admitted, appoint_tom, close_window, dismiss_tom, expect_dismissed, Mill, open_window, People,
  read_alarms, register, send, sign_up_people, start, terms, try_to_open_window,
}

// A scope that lists the values "0", "1", "2" and so on for the feed rate.
pub fn listing(count: Size) -> Text {
  `{"settings":{"feed":{"values":#}}}`.replace("#", json.encode(List.filled_by(count, n => "{n}")))
}

data Visit { mill: Mill, window: Text }

// The owner has opened a window, in which Tom has changed the feed rate from 100 to 80.
fn edited(owner: web.Client, tom: web.Client, scope: Str) -> Visit {
  var mill = register(owner)
  window = open_window(owner, mill, terms("settings", scope))
  mill.held["feed"] = "100"
  _ = mill.report()
  mill.set(tom, window, "feed", "80")
  _ = mill.report()
  Visit { mill, window }
}

fn Visit.expect_list(edit self) {
  if json.encode(@mill.report().restoration?.settings) != `{"feed":"100"}` {
    panic("there's no list")
  }
}

// Opens and closes windows until one gets 507, or there are `most`.
fn fill(bob: web.Client, scope: Str, most: Int) {
  var mill = register(bob)
  for n in 1..=most {
    close_window(bob, try_to_open_window(bob, mill, terms("settings", scope)) else return)
    if n % 10_000 == 0 { mill = register(bob) }
  }
}

// Tom's reads are sent to one of Bob's machines. Returns that visit, and their ids.
fn send_reads(bob: web.Client, tom: web.Client, count: Size) -> (Visit, List<Text>) {
  var visit = edited(bob, tom, "null"), ids = List<Text>()
  for _ in 0..count { ids.push(visit.mill.be_sent(tom, visit.window, read_alarms)) }
  (visit, ids)
}

// Gives each command the longest output, until the store itself has no room.
fn top_up(mill: Mill, ids: [Text]) {
  outcome = json.object().put("succeeded", true).put("output", "x".repeat(4_000)).finish()
  for id in ids {
    status = send(mill.device, "PUT", "/device/commands/{id}/outcome", outcome).status
    if status == 507 { return }
    if status != 204 { panic("an outcome got {status}") }
  }

  if not ids.is_empty() { panic("there's still room") }
}

// Bob's windows have `scope`, and once they're refused he sends up to `late_outputs`. Ann's
// machines report again after `silence`.
pub data Trial {
  scope: Text,
  most: Int = 1 << 30,
  late_outputs: Size = 0,
  memory: Text = "128M",
  memory_at_first: Text? = none,
  silence: Duration = 13s,
}

// After Bob's windows and a restart, Ann has to be able to close hers, and her machines to get
// their lists.
pub fn fill_and_restart(folder: Str, trial: Trial) {
  var server = start(trial.memory_at_first else trial.memory, folder)
  People { admin, ann, tom } = sign_up_people()
  bob = admitted(admin, "bob")
  var lathe = edited(ann, tom, "null"), mill = edited(ann, tom, listing(9_000))
  close_window(ann, lathe.window)
  (talker, reads) = send_reads(bob, tom, trial.late_outputs)
  fill(bob, trial.scope, trial.most)

  // There's still room for a machine, and once that's gone too, for its first report.
  var drill = register(ann)
  top_up(talker.mill, reads)
  drill.held["feed"] = "100"
  _ = drill.report()

  _ = exec.stop(server, :term, 10s)
  server = start(trial.memory, folder)
  close_window(ann, mill.window)
  for pause in [0s, trial.silence] {
    _ = tasks.sleep(pause)
    lathe.expect_list()
    mill.expect_list()
  }

  _ = exec.stop(server, :term, 10s)
}

// Bob leaves a window open for Tom on each of his machines, and Ann has one with no scope.
// Dismissing Tom has to close them all at the first try.
pub fn fill_and_dismiss(folder: Str, trial: Trial) {
  var server = start(trial.memory, folder)
  People { admin, ann, tom } = sign_up_people()
  bob = admitted(admin, "bob")
  anns = edited(ann, tom, "null").window
  (talker, reads) = send_reads(bob, tom, trial.late_outputs)
  var bobs: List<Text> = [talker.window]
  for _ in 0..min(trial.most, 999) {
    bobs.push(try_to_open_window(bob, register(bob), terms("settings", trial.scope)) else break)
  }

  top_up(talker.mill, reads)
  dismiss_tom(admin)
  expect_dismissed(ann, anns)
  for window in bobs { expect_dismissed(bob, window) }
  appoint_tom(admin)
  _ = exec.stop(server, :term, 10s)
}
