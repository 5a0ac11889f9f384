// Restarts the built server when it's full of scopes of each shape. A list or a map that's just
// past a power of two takes the most spare room as it's read.
import json
import ./built { many }
import ./crowded { fill_and_restart, listing, Trial }

// A scope with this many settings, which all have one choice, and this many axes.
fn shaped(settings: Size, choice: Str, axes: Size = 0) -> Text {
  "\{\"settings\":{many(settings, choice)},\"axes\":{many(axes, `{"min":0,"max":0}`)}}"
}

fn values(count: Size, value: Text) -> Text {
  json.object().put("values", List.filled(count, value)).finish()
}

fn main() {
  longest = "9".repeat(200)
  for n, scope in [
    shaped(1, values(16_385, "")),
    shaped(1, values(257, longest)),
    shaped(100, values(129, "1")),
    shaped(65, values(1, "1"), axes: 17),
    shaped(65, `{}`, axes: 17),
    shaped(100, json.object().put("min", longest).put("max", longest).finish()),
  ] {
    _ = fill_and_restart("shape{n}", Trial { scope, memory: "64M", silence: 0s })
  }

  // This is as full as an earlier release could leave it.
  _ = fill_and_restart("fuller", Trial {
    scope: listing(9_000),
    memory_at_first: "160M",
    silence: 0s,
  })
}
