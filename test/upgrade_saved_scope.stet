// Starts the built server on data that a release wrote before scopes were trimmed as they're
// read. Ann had opened a window for Tom with the scope below, and closed it.
import exec
import json
import ./built { log_in, only_window_of, start_on }

const files = embed "before_trimmed_scopes/"

const settings = `{"feed":{"values":#},"speed":{"min":"1","max":"2.5"},"note":{}}`
const axes = `{"X":{"min":-500,"max":2000}}`

fn main() {
  var server = start_on(files)
  values = json.encode(List.filled_by(1_100, n => "{n}"))
  scope = "\{\"settings\":{settings.replace("#", values)},\"axes\":{axes}}"
  if only_window_of(log_in("tom")).scope.text() != scope {
    panic("a saved scope is read as another")
  }

  _ = exec.stop(server, :term, 10s)
}
