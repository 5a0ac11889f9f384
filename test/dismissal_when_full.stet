// Dismisses a technician whose windows have large scopes, on the built server.
import ./crowded { fill_and_dismiss, listing, Trial }

fn main() {
  most = fill_and_dismiss("full", Trial { scope: listing(9_000) })
  _ = fill_and_dismiss("nearly_full", Trial { scope: listing(9_000), windows: most * 9 / 10 })
  _ = fill_and_dismiss("most_machines", Trial { scope: listing(1_000) })
  _ = fill_and_dismiss("little_memory", Trial { scope: listing(9_000), memory: "64M" })
  _ = fill_and_dismiss("outputs", Trial { scope: listing(9_000), late_outputs: 6_000 })
}
