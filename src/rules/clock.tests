// A server's clock that reads `time`.
data StoppedClock { time: Moment }

StoppedClock is Clock {
  fn now(self) -> Moment { @time }
  fn monotonic(self) -> MonotonicTime { Clock.monotonic() }
  fn monotonic_micros(self) -> Int { Clock.monotonic_micros() }
}

test "nothing rests on a report that's ahead of the server's clock" {
  var before = attended_with(waiting)
  change_feed(edit before, "10")
  saving = "no report that's ahead of the clock is saved or confirmed"
  asking = "no command waits or leaves on a report that's ahead of the clock"
  approving = "nothing is approved on a report that's ahead of the clock"
  (time, is_in_time) = each((noon - 1_001ms, false), (noon - 999ms, true))
  with Clock = StoppedClock { time } {
    expect broken_rule(before, "key", state => report_again(edit state, "mill"))
      == unless(is_in_time, saving)
    expect broken_rule(before, "key", send) == unless(is_in_time, saving)
    expect broken_rule(before, "key", confirm) == unless(is_in_time, saving)
    expect broken_rule(before, "ann", approve_feed) == unless(is_in_time, approving)
    expect broken_rule(before, "tom", state => state.commands.put("next", waiting))
      == unless(is_in_time, asking)
    expect is_allowed(before, "key", drop_movement)
  }
}
