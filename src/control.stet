// What happens to a machine as reports arrive and time passes. These functions use no port, and
// their callers have already checked who is asking.
import ./interlock { Interlock, Receipt, Report }
import ./state { State }

// Applies whatever has lapsed by `now`.
pub fn catch_up(edit state: State, machine_id: Str, now: Moment) {
  change_interlock(edit state, machine_id, interlock => interlock.expire(now))
}

pub fn receive_report(edit state: State, machine_id: Str, report: Report, now: Moment) -> Receipt {
  change_interlock(edit state, machine_id, interlock => interlock.receive(report, now))
}

// What was reported under a key that has been replaced can't be trusted.
pub fn forget_report(edit state: State, machine_id: Str) {
  change_interlock(edit state, machine_id, interlock => interlock.forget())
}

fn change_interlock<R: Owned>(
  edit state: State,
  machine_id: Str,
  change: fn(edit Interlock) -> R,
) -> R {
  var machine = state.machine(machine_id)
  outcome = change(edit machine.interlock)
  state.machines.put(machine_id, machine)
  outcome
}
