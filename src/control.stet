// What happens to a machine as reports arrive, people act and time passes. These functions use no
// port, and their callers have already checked who is asking. Each subject has a part in control/,
// and this file has the two helpers that they share.
part control/windows, control/scopes, control/reports, control/movement, control/commands
part control/lists, control/dismissals, control/lapses, control/specs

import error
import ./clock { Times }
import ./command { Action, Command, Name, Order, Outcome, Status, Value }
import ./interlock { BadConfirmation, Interlock, Receipt, Report }
import ./rights { Level }
import ./scope { Scope, SharedScope, Travel }
import ./state { keeps_edits, Machine, SentChange, State }
import ./travel { End, end_of, stays_counted }
import ./window { Closing, Ending, Terms, Window }

// Most reports change nothing here, and then the row isn't written again.
fn change_window<E>(edit state: State, window_id: Str, change: fn(edit Window) fails E) {
  before = state.window(window_id)
  var window = copy before
  change(edit window)
  if window != before { state.windows.put(window_id, window) }
}

fn change_interlock<R: Owned, E>(
  edit state: State,
  machine_id: Str,
  now: Moment,
  change: fn(edit Interlock) -> R fails E,
) -> R {
  var machine = state.machine(machine_id)
  outcome = change(edit machine.interlock)
  state.machines.put(machine_id, machine)
  if state.current_window(machine_id) is some((id, _)) { cancel_if_refused(edit state, id, now) }
  outcome
}
