// Helpers for the scripts in which Bob's windows fill the built server's memory.
import exec
import json
import tasks
import web
import ./built {
  admitted, appoint_tom, close_window, dismiss_tom, expect_dismissed, Mill, open_window, People,
  read_alarms, register, send, sign_up_people, start, terms, try_to_open_window,
}

// A scope that lists the values "0", "1", "2" and so on for the feed rate.
pub fn listing(count: Size) -> Text {
  `{"settings":{"feed":{"values":#}}}`.replace("#", json.encode(List.filled_by(count, n => "{n}")))
}

data Visit { mill: Mill, window: Text }

// The owner has opened a window, in which Tom has changed the feed rate from 100 to 80.
fn edited(owner: web.Client, tom: web.Client, scope: Str) -> Visit {
  var mill = register(owner)
  window = open_window(owner, mill, terms("settings", scope))
  mill.held["feed"] = "100"
  _ = mill.report()
  mill.set(tom, window, "feed", "80")
  _ = mill.report()
  Visit { mill, window }
}

fn Visit.expect_list(edit self) {
  if json.encode(@mill.report().restoration?.settings) != `{"feed":"100"}` {
    panic("there's no list")
  }
}

// Opens and closes windows until one gets 507, or there are as many as the trial says. Returns how
// many it opened.
fn fill(bob: web.Client, trial: Trial) -> Int {
  var mill = register(bob), count = 0
  while count != trial.windows {
    close_window(bob, trial.open_window(bob, mill) else break)
    count += 1
    if count % 10_000 == 0 { mill = register(bob) }
  }

  count
}

// Tom's reads are sent to one of Bob's machines. Returns that visit, and their ids.
fn send_reads(bob: web.Client, tom: web.Client, count: Size) -> (Visit, List<Text>) {
  var visit = edited(bob, tom, "null"), ids = List<Text>()
  for _ in 0..count { ids.push(visit.mill.be_sent(tom, visit.window, read_alarms)) }
  (visit, ids)
}

// Gives each command the longest output, until the store itself has no room.
fn top_up(mill: Mill, ids: [Text]) {
  outcome = json.object().put("succeeded", true).put("output", "x".repeat(4_000)).finish()
  for id in ids {
    status = send(mill.device, "PUT", "/device/commands/{id}/outcome", outcome).status
    if status == 507 { return }
    if status != 204 { panic("an outcome got {status}") }
  }

  if not ids.is_empty() { panic("there's still room") }
}

// Bob opens windows with `scope` until one is refused, or as many as `windows` says. He then sends
// up to `late_outputs`. Ann's machines report again after `silence`.
pub data Trial {
  scope: Text,
  windows: Int? = none,
  late_outputs: Size = 0,
  memory: Text = "128M",
  memory_at_first: Text? = none,
  silence: Duration = 13s,
}

// Returns none if the service is full, which a trial with a set number of windows must never be.
fn Trial.open_window(self, bob: web.Client, mill: Mill) -> Text? {
  window = try_to_open_window(bob, mill, terms("settings", @scope))
  if window is none and @windows is not none { panic("the trial's windows don't fit") }
  window
}

// After Bob's windows and a restart, Ann has to be able to close hers, and her machines to get
// their lists. Returns how many he opened.
pub fn fill_and_restart(folder: Str, trial: Trial) -> Int {
  var server = start(trial.memory_at_first else trial.memory, folder)
  People { admin, ann, tom } = sign_up_people()
  bob = admitted(admin, "bob")
  var lathe = edited(ann, tom, "null"), mill = edited(ann, tom, listing(9_000))
  close_window(ann, lathe.window)
  (talker, reads) = send_reads(bob, tom, trial.late_outputs)
  count = fill(bob, trial)

  // There's still room for a machine, and once that's gone too, for its first report.
  var drill = register(ann)
  top_up(talker.mill, reads)
  drill.held["feed"] = "100"
  _ = drill.report()

  _ = exec.stop(server, :term, 10s)
  server = start(trial.memory, folder)
  close_window(ann, mill.window)
  for pause in [0s, trial.silence] {
    _ = tasks.sleep(pause)
    lathe.expect_list()
    mill.expect_list()
  }

  _ = exec.stop(server, :term, 10s)
  count
}

// Bob leaves a window open for Tom on each of his machines, and Ann has one with no scope.
// Dismissing Tom has to close them all at the first try. Returns how many Bob opened.
pub fn fill_and_dismiss(folder: Str, trial: Trial) -> Int {
  var server = start(trial.memory, folder)
  People { admin, ann, tom } = sign_up_people()
  bob = admitted(admin, "bob")
  anns = edited(ann, tom, "null").window
  (talker, reads) = send_reads(bob, tom, trial.late_outputs)
  var bobs = List<Text>()
  for _ in 0..(trial.windows else 999) {
    bobs.push(trial.open_window(bob, register(bob)) else break)
  }

  top_up(talker.mill, reads)
  dismiss_tom(admin)
  expect_dismissed(ann, anns)
  expect_dismissed(bob, talker.window)
  for window in bobs { expect_dismissed(bob, window) }
  appoint_tom(admin)
  _ = exec.stop(server, :term, 10s)
  bobs.size
}
