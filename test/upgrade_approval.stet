// Starts the built server on data that the last release without late approvals wrote. On Ann's
// mill, Tom had changed `feed` from 100 to 80 and `coolant` from on to off, and closed his window.
import exec
import io
import json { Json }
import web
import ./built { client, Created, Registered, signed_in, start }

const state_0: [u8] = embed "before_late_approvals/state.0"
const state_1: [u8] = embed "before_late_approvals/state.1"

const terms = `{"technician":"tom","level":"settings","minutes":60}`

data Window is Json { id: Text, machine: Text }
data Windows is Json { items: List<Window> }
data Restoration is Json { settings: json.RawJson }
data Answer is Json { restoration: Restoration }

// The mill reports a feed rate of 80, and this returns the list that it's given.
fn report(mill: web.Client, sequence: Int, coolant: Str) -> Text {
  body = json.object()
    .put("sequence", sequence)
    .put("observed_at", Clock.now())
    .put("mode", "setup")
    .put("doors", "closed")
    .object("settings", json.object().put("feed", "80").put("coolant", coolant))

  mill.post_json<Answer>("/device/reports", body.finish()).restoration.settings.text()
}

fn main() {
  io.make_folders("data")
  io.save("data/state.0", state_0)
  io.save("data/state.1", state_1)
  var server = start()

  (ann, tom) = (signed_in("/login", "ann"), signed_in("/login", "tom"))
  [window] = tom.get_json<Windows>("/windows").items else panic("the window is lost")

  // The mill's old key wasn't kept.
  mill = client(ann.post_json<Registered>("/machines/{window.machine}/key", `{}`).key)
  if report(mill, 7, "off") != `{"feed":"100","coolant":"on"}` { panic("the list is lost") }

  _ = ann.post("/windows/{window.id}/approvals", :json(`{"setting":"feed","value":"80"}`))
  if report(mill, 8, "on") != `{"coolant":"on"}` { panic("the list isn't shorter") }

  _ = mill.post("/device/windows/{window.id}/restored", :json(`{}`))
  _ = ann.post_json<Created>("/machines/{window.machine}/windows", terms)
  _ = exec.stop(server, :term, 10s)
}
