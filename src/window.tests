import ./interlock { Conditions, Report }

const noon = Moment.from_seconds(1_800_014_400)

fn window_until(ends_at: Moment, level: Level) -> Window {
  terms = Terms {
    machine: "mill",
    technician: "tom",
    technician_name: "Tom",
    level,
    opened_at: noon,
    ends_at,
  }

  Window { terms }
}

fn attended() -> Interlock {
  var interlock = Interlock.new()
  conditions = Conditions { mode: :setup, doors: :closed, operator: "olga" }
  _ = interlock.receive(Report { sequence: 1, observed_at: noon, conditions }, noon)
  interlock
}

test "a window allows its level and those below" {
  window = window_until(noon + 1h, :settings)
  expect window.refusal_of_level(attended(), each(Level.read, :settings), noon) is none
  expect window.refusal_of_level(attended(), :move, noon) == :beyond_window
  expect window_until(noon + 1h, :read).refusal_of_level(attended(), :settings, noon)
    == :beyond_window
}

test "a window allows nothing from its end, even before it's saved as closed" {
  window = window_until(noon + 1s, :move)
  expect window.refusal_of_level(attended(), :read, noon + 999ms) is none
  expect window.refusal_of_level(attended(), each(Level.all), noon + 1s) == :window_closed
}

test "a window allows nothing while it's over a minute ahead of the clock" {
  window = window_until(noon + 5m, :read)
  expect window.refusal_by_terms(:read, noon - 1m) is none
  expect window.refusal_by_terms(:read, noon - 1m - 1us) == :window_closed
}
