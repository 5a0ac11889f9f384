// Starts the built server on data that the last release without scopes wrote. Tom's window on Ann's
// mill had a move of X by 7 refused, one by 1500 that succeeded and one by -200 with no outcome.
// That release's limit on `minutes` was lifted, so that the window stays open until 2126.
import exec
import json { Json }
import ./built { Listing, log_in, only_window_of, put_scope, start_on }

const files = embed "before_scopes/"

data Command is Json { reason: Text? }

fn main() {
  var server = start_on(files)
  (ann, window) = (log_in("ann"), only_window_of(log_in("tom")))
  if window.scope.text() != "null" or window.travel.text() != "null" {
    panic("an old window has a scope")
  }

  commands = ann.get_json<Listing<Command>>("/windows/{window.id}/commands").items
  if commands[0].reason != "not_confirmed" { panic("an old refusal has another reason") }

  scoped = put_scope(ann, window.id, `{"settings":{},"axes":{"X":{"min":-500,"max":2000}}}`)
  if scoped.travel.text() != `{"X":{"low":1300,"high":1500}}` { panic("an old move isn't counted") }

  _ = exec.stop(server, :term, 10s)
}
