const noon = Moment.from_seconds(1_800_014_400)
const safe = Conditions { mode: :setup, doors: :closed, operator: "olga" }
const doors_open = Conditions { ..safe, doors: :open }

fn report(sequence: Sequence, observed_at: Moment, conditions: Conditions = safe) -> Report {
  Report { sequence, observed_at, conditions }
}

// It has had its first report, at noon.
fn reporting(conditions: Conditions = safe) -> Interlock {
  var interlock = Interlock {}
  expect interlock.receive(report(1, noon, conditions), noon) == :accepted
  interlock
}

test "a machine that has never reported allows nothing" {
  expect Interlock {}.refusal(each(Level.all), noon) == :no_fresh_report
}

test "rights shrink with the conditions" {
  expect reporting().refusal(:move, noon) == :not_confirmed
  expect reporting(doors_open).refusal(:move, noon) == :doors_open
  expect reporting(doors_open).refusal(:settings, noon) is none

  alone = reporting(Conditions { ..safe, operator: none })
  expect alone.refusal(:settings, noon) == :no_operator and alone.refusal(:read, noon) is none

  running = reporting(Conditions { ..safe, mode: each(Mode.automatic, :manual) })
  expect running.refusal(:settings, noon) == :not_in_setup_mode
    and running.refusal(:read, noon) is none
}

test "a report lasts ten seconds from when it was observed, and not from when it arrived" {
  var interlock = Interlock {}
  expect interlock.receive(report(1, noon), noon + 9s) == :accepted
  expect interlock.refusal(:settings, noon + 9999ms) is none
  expect interlock.refusal(each(Level.all), noon + 10s) == :no_fresh_report
}

test "a report that's stale or ahead of the clock never counts" {
  var interlock = Interlock {}
  expect interlock.receive(report(1, noon), noon + 10s) == :stale
  expect interlock.receive(report(2, noon + 1001ms), noon) == :ahead_of_clock
  expect interlock.refusal(:read, noon + 2s) == :no_fresh_report
  expect interlock.receive(report(3, noon + 1s), noon) == :accepted
}

test "a repeated report doesn't make itself fresher" {
  var interlock = reporting()
  expect interlock.receive(report(1, noon), noon + 9s) == :out_of_order
  expect interlock.refusal(:read, noon + 9s) is none
  expect interlock.refusal(:read, noon + 10s) == :no_fresh_report
}

test "a report that disagrees takes every right away, whatever its date, until a newer one" {
  var interlock = reporting()
  observed_at = noon + each(-1h, -1s, 0s, 1h)
  expect interlock.receive(report(2, observed_at, doors_open), noon) != :accepted
  expect interlock.receive(report(1, noon), noon) == :out_of_order
  expect interlock.refusal(:read, noon) == :no_fresh_report
  expect interlock.receive(report(3, noon + 1s), noon + 1s) == :accepted
  expect interlock.refusal(:settings, noon + 1s) is none
}

test "setting the clock back doesn't revive a report" {
  var interlock = reporting()
  expect interlock.refusal(:read, noon - 1h) == :no_fresh_report
  interlock.expire(noon + 10s)
  expect interlock.refusal(:read, noon) == :no_fresh_report
}

fn confirmed() -> Interlock {
  var interlock = reporting()
  interlock.confirm("olga", interlock.prompt, noon)
  expect interlock.refusal(:move, noon) is none
  interlock
}

test "a confirmation lasts while the reports go on unchanged" {
  var interlock = confirmed()
  for n in 1..100 {
    now = noon + 9s * n
    expect interlock.receive(report(n + 1, now), now) == :accepted
    expect interlock.refusal(:move, now) is none
  }
}

test "when the conditions come back, movement takes a new confirmation" {
  var interlock = confirmed()
  answered = interlock.prompt
  broken = each(
    doors_open,
    Conditions { ..safe, mode: :automatic },
    Conditions { ..safe, operator: none },
    Conditions { ..safe, operator: "otto" },
  )

  _ = interlock.receive(report(2, noon + 1s, broken), noon + 1s)
  expect interlock.refusal(:move, noon + 1s) is not none
  guessed = interlock.prompt

  now = noon + 2s
  _ = interlock.receive(report(3, now), now)
  expect interlock.refusal(:move, now) == :not_confirmed
  expect interlock.confirm("olga", each(answered, guessed), now) fails :old_prompt
  interlock.confirm("olga", interlock.prompt, now)
  expect interlock.refusal(:move, now) is none
}

test "a silence, a lost report or a restart of the count drops movement" {
  var interlock = confirmed()
  (sequence, silence) = each((2, 10s), (3, 1s), (1, 1s), (0, 1s))
  now = noon + silence
  expect interlock.receive(report(sequence, now), now) == :accepted
  expect interlock.refusal(:move, now) == :not_confirmed
}

test "only the attending operator confirms, and only while the conditions hold" {
  var interlock = reporting(), open = reporting(doors_open)
  expect interlock.confirm("otto", interlock.prompt, noon) fails :another_operator
  expect interlock.confirm("olga", interlock.prompt, noon + 10s) fails :refused(:no_fresh_report)
  expect open.confirm("olga", open.prompt, noon) fails :refused(:doors_open)
}

test "an empty badge that the first release saved is read as nobody" {
  saved = ConditionsV1 { mode: :setup, doors: :closed, operator: "olga" }
  expect saved.upgraded() == safe
  expect ConditionsV1 { ..saved, operator: "\u{0}\u{0}" }.upgraded()
    == Conditions { ..safe, operator: none }
}
