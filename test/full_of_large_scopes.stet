// Restarts the built server when it's full of large scopes, and when it's nearly full.
import ./crowded { fill_and_restart, listing, Trial }

fn main() {
  fill_and_restart("nearly_full", Trial { scope: listing(9_000), most: 190 })
  fill_and_restart("full", Trial { scope: listing(9_000) })
}
