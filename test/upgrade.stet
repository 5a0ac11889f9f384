// Starts the built server on data that the first release wrote. Ann and Bob had signed up, and the
// last report of Ann's only machine had a badge of four NULs.
import exec
import io
import json { Json }
import web
import ./built { Created, signed_in, start }

const state_0: [u8] = embed "first_release/state.0"
const state_1: [u8] = embed "first_release/state.1"

const lathe = `{"name":"Lathe"}`

data Machines is Json { items: List<Created> }

fn main() {
  io.make_folders("data")
  io.save("data/state.0", state_0)
  io.save("data/state.1", state_1)
  var server = start()

  ann = signed_in("/login", "ann")
  if ann.get_json<Machines>("/machines").items.size != 1 { panic("a machine is lost") }

  // Nobody has been admitted, but whoever owns a machine counts as if they had.
  _ = ann.post_json<Created>("/machines", lathe)
  request = web.Request { method: "POST", body: :bytes("application/json", copy lathe.bytes) }
  :response(refused) =
    signed_in("/login", "bob").send("/machines", request) else panic("there's no answer")
  if refused.status != 403 or json.parse(refused.body).at("error").text() != "not_admitted" {
    panic("a member without a machine counts as admitted")
  }

  _ = exec.stop(server, :term, 10s)
}
