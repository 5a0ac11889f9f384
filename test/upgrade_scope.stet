// Starts the built server on data that the last release without scopes wrote. Tom's window on Ann's
// mill had a move of X by 7 refused, one by 1500 that succeeded and one by -200 with no outcome.
// That release's limit on `minutes` was lifted, so that the window stays open until 2126.
import exec
import io
import json { Json }
import web
import ./built { Created, signed_in, start }

const state_0: [u8] = embed "before_scopes/state.0"
const state_1: [u8] = embed "before_scopes/state.1"

const scope = `{"settings":{},"axes":{"X":{"min":-500,"max":2000}}}`

data Window is Json { id: Text, scope: json.RawJson, travel: json.RawJson }
data Command is Json { reason: Text? }
data Listing<T> { items: List<T> }
Listing<T: Json> is Json

fn main() {
  io.make_folders("data")
  io.save("data/state.0", state_0)
  io.save("data/state.1", state_1)
  var server = start()

  (ann, tom) = (signed_in("/login", "ann"), signed_in("/login", "tom"))
  [window] = tom.get_json<Listing<Window>>("/windows").items else panic("the window is lost")
  if window.scope.text() != "null" or window.travel.text() != "null" {
    panic("an old window has a scope")
  }

  commands = ann.get_json<Listing<Command>>("/windows/{window.id}/commands").items
  if commands[0].reason != "not_confirmed" { panic("an old refusal has another reason") }

  put = web.Request { method: "PUT", body: :bytes("application/json", copy scope.bytes) }
  scoped = json.decode<Window>(ann.request("/windows/{window.id}/scope", put).body)
  if scoped.travel.text() != `{"X":{"low":1300,"high":1500}}` { panic("an old move isn't counted") }

  _ = exec.stop(server, :term, 10s)
}
