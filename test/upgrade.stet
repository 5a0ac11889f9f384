// Starts the built server on data that the first release wrote. Ann and Bob had signed up, and the
// last report of Ann's only machine had a badge of four NULs.
import exec
import ./built { Created, is_refused, Listing, log_in, new_mill, register, send, start_on }

const files = embed "first_release/"

fn main() {
  var server = start_on(files)
  ann = log_in("ann")
  if ann.get_json<Listing<Created>>("/machines").items.size != 1 { panic("a machine is lost") }

  // Nobody has been admitted, but whoever owns a machine counts as if they had.
  _ = register(ann)
  if not is_refused(send(log_in("bob"), "POST", "/machines", new_mill), 403, "not_admitted") {
    panic("a member without a machine counts as admitted")
  }

  _ = exec.stop(server, :term, 10s)
}
