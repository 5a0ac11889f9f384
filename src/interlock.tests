const noon = Moment.from_seconds(1_800_014_400)
const safe = Conditions { mode: :setup, doors: :closed, operator: "olga" }
const doors_open = Conditions { ..safe, doors: :open }

fn report(sequence: Sequence, observed_at: Moment, conditions: Conditions = safe) -> Report {
  Report { sequence, observed_at, conditions }
}

// It has had its first report, at noon.
fn reporting(conditions: Conditions = safe) -> Interlock {
  var interlock = Interlock {}
  expect interlock.receive(report(1, noon, conditions), noon) == :accepted
  interlock
}

test "a machine that has never reported allows nothing" {
  expect Interlock {}.refusal(each(Level.all), noon) == :no_fresh_report
}

test "rights shrink with the conditions" {
  expect reporting().refusal(:move, noon) == :not_confirmed
  expect reporting(doors_open).refusal(:move, noon) == :doors_open
  expect reporting(doors_open).refusal(:settings, noon) is none

  alone = reporting(Conditions { ..safe, operator: none })
  expect alone.refusal(:settings, noon) == :no_operator and alone.refusal(:read, noon) is none

  running = reporting(Conditions { ..safe, mode: each(Mode.automatic, :manual) })
  expect running.refusal(:settings, noon) == :not_in_setup_mode
    and running.refusal(:read, noon) is none
}

test "a report lasts ten seconds from when it was observed, and not from when it arrived" {
  var interlock = Interlock {}
  expect interlock.receive(report(1, noon), noon + 9s) == :accepted
  expect interlock.refusal(:settings, noon + 9999ms) is none
  expect interlock.refusal(each(Level.all), noon + 10s) == :no_fresh_report
}

test "a report that's stale or ahead of the clock never counts" {
  var interlock = Interlock {}
  expect interlock.receive(report(1, noon), noon + 10s) == :stale
  expect interlock.receive(report(2, noon + 1001ms), noon) == :ahead_of_clock
  expect interlock.refusal(:read, noon + 2s) == :no_fresh_report
  expect interlock.receive(report(3, noon + 1s), noon) == :accepted
}

test "a repeated report doesn't make itself fresher" {
  var interlock = reporting()
  expect interlock.receive(report(1, noon), noon + 9s) == :out_of_order
  expect interlock.refusal(:read, noon + 9s) is none
  expect interlock.refusal(:read, noon + 10s) == :no_fresh_report
}

test "a report that disagrees takes every right away, whatever its date, until a newer one" {
  var interlock = reporting()
  observed_at = noon + each(-1h, -1s, 0s, 1h)
  expect interlock.receive(report(2, observed_at, doors_open), noon) != :accepted
  expect interlock.receive(report(1, noon), noon) == :out_of_order
  expect interlock.refusal(:read, noon) == :no_fresh_report
  expect interlock.receive(report(3, noon + 1s), noon + 1s) == :accepted
  expect interlock.refusal(:settings, noon + 1s) is none
}

test "setting the clock back doesn't revive a report" {
  var interlock = reporting()
  expect interlock.refusal(:read, noon - 1h) == :no_fresh_report
  interlock.expire(noon + 10s)
  expect interlock.refusal(:read, noon) == :no_fresh_report
}
