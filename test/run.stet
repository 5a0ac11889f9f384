// Tries the built server, for what a simulation can't show: real sockets and files, speed and
// memory.
//
// This runs in an empty folder, with the program's path in PROGRAM, a free port in PORT, and
// its address in URL.
import exec
import unix
import web
import ./built {
  approve, close_window, Mill, open_window, People, register, Restoration, sign_up_people, start,
  terms,
}

const most_settings = 500

// As many settings as a window may change, with the longest names and values.
fn longest_settings(fill: Str) -> Map<Text, Text> {
  Map.of_pairs(List.filled_by(most_settings, n => (n.zero_pad(80), fill.repeat(200))))
}

// Each approval takes its own setting off the machine's list, until there's no list.
fn approve_each(edit mill: Mill, owner: web.Client, window: Str) {
  var owed = longest_settings("a")
  for setting, value in longest_settings("c") {
    if mill.report().restoration?.settings != owed { panic("the machine has another list") }
    approve(owner, window, setting, value)
    _ = owed.swap_remove(setting)
  }

  if mill.report().restoration is not none { panic("an empty list is outstanding") }
}

fn main() {
  var server = start()
  People { ann, tom, .. } = sign_up_people()
  var mill = Mill { ..register(ann), held: longest_settings("a") }
  window = open_window(ann, mill, terms("move"))
  mill.confirm()
  _ = mill.be_sent(tom, window, `{"type":"move","axis":"X","micrometers":5}`)
  for fill in ["b", "c"] {
    for setting, value in longest_settings(fill) { mill.set(tom, window, setting, value) }
  }

  // The originals are really on the disk.
  _ = exec.stop(server, :kill, 0s)
  server = start()
  close_window(ann, window)
  restoration = ann.get_json<Restoration>("/windows/{window}/restoration")
  if restoration.settings != longest_settings("a") { panic("an original is lost") }
  approve_each(edit mill, ann, window)

  // On Windows, :term is a kill.
  stopped = exec.stop(server, :term, 10s)
  if stopped is not :exited(0) and Process.system() is not :windows {
    panic("the server didn't stop cleanly")
  }
}
