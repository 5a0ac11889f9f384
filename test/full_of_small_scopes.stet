// Restarts the built server when it's full of scopes of 100 values.
import ./crowded { fill_and_restart, listing, Trial }

fn main() { _ = fill_and_restart("full", Trial { scope: listing(100) }) }
