// Starts the built server on data that the first release wrote. Ann and Bob had signed up, and the
// last report of Ann's only machine had a badge of four NULs.
import exec
import io
import json { Json }
import ./built { Created, signed_in, start }

const state_0: [u8] = embed "first_release/state.0"
const state_1: [u8] = embed "first_release/state.1"

data Machines is Json { items: List<Created> }

fn main() {
  io.make_folders("data")
  io.save("data/state.0", state_0)
  io.save("data/state.1", state_1)
  var server = start()

  ann = signed_in("/login", "ann")
  if ann.get_json<Machines>("/machines").items.size != 1 { panic("a machine is lost") }
  _ = exec.stop(server, :term, 10s)
}
