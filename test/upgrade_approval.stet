// Starts the built server on data that the last release without late approvals wrote. On Ann's
// mill, Tom had changed `feed` from 100 to 80 and `coolant` from on to off, and closed his window.
import exec
import json
import ./built { approve, log_in, Mill, only_window_of, open_window, start_on, terms, with_new_key }

const files = embed "before_late_approvals/"

// The mill reports a feed rate of 80, and this returns the list that it's given.
fn list_for(edit mill: Mill, coolant: Str) -> Text {
  mill.held["feed"] = "80"
  mill.held["coolant"] = coolant
  json.encode(mill.report().restoration?.settings)
}

fn main() {
  var server = start_on(files)
  (ann, window) = (log_in("ann"), only_window_of(log_in("tom")))

  // The mill's old key wasn't kept.
  var mill = Mill { ..with_new_key(ann, window.machine), sequence: 6, operator: none }
  if list_for(edit mill, "off") != `{"feed":"100","coolant":"on"}` { panic("the list is lost") }

  approve(ann, window.id, "feed", "80")
  if list_for(edit mill, "on") != `{"coolant":"on"}` { panic("the list isn't shorter") }

  _ = mill.device.post("/device/windows/{window.id}/restored", :json(`{}`))
  _ = open_window(ann, mill, terms("settings"))
  _ = exec.stop(server, :term, 10s)
}
