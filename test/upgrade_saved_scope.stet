// Starts the built server on data that a release wrote before scopes were trimmed as they're
// read. Ann had opened a window for Tom with the scope below, and closed it.
import exec
import io
import json { Json }
import ./built { signed_in, start }

const state_0: [u8] = embed "before_trimmed_scopes/state.0"
const state_1: [u8] = embed "before_trimmed_scopes/state.1"

const settings = `{"feed":{"values":#},"speed":{"min":"1","max":"2.5"},"note":{}}`
const axes = `{"X":{"min":-500,"max":2000}}`

data Window is Json { scope: json.RawJson }
data Windows is Json { items: List<Window> }

fn main() {
  io.make_folders("data")
  io.save("data/state.0", state_0)
  io.save("data/state.1", state_1)
  var server = start()

  values = json.encode(List.filled_by(1_100, n => "{n}"))
  scope = "\{\"settings\":{settings.replace("#", values)},\"axes\":{axes}}"
  tom = signed_in("/login", "tom")
  [window] = tom.get_json<Windows>("/windows").items else panic("the window is lost")
  if window.scope.text() != scope { panic("a saved scope is read as another") }

  _ = exec.stop(server, :term, 10s)
}
