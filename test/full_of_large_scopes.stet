// Restarts the built server when it's full of large scopes, and when it's nearly full.
import ./crowded { fill_and_restart, listing, Trial }

fn main() {
  most = fill_and_restart("full", Trial { scope: listing(9_000) })
  _ = fill_and_restart("nearly_full", Trial { scope: listing(9_000), windows: most * 9 / 10 })
}
