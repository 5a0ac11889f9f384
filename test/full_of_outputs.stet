// Restarts the built server when outputs have taken the memory that new windows may not.
import ./crowded { fill_and_restart, listing, Trial }

fn main() {
  _ = fill_and_restart("full", Trial { scope: listing(1_000), late_outputs: 6_000 })
}
