// Giving a window a scope.
part of control

// Gives an open window a scope, in place of any that it had.
pub fn set_scope(edit state: State, id: Str, scope: Scope, now: Moment) {
  claim succeeds == ((old state).windows.row(id) is some(before) and before.grants(:read, now))
  claim only_cancels(old state, state), keeps_ledgers(old state, state)
  claim same_requests(old state, state), stays_counted(old state, state)
  claim if succeeds {
    state.windows.row(id) is some(after)
      and after.scope is some(saved)
      and identical(saved.value.value, scope)
      and every axis: Name { after.travel.has(axis) == scope.axes.has(axis) }
  }

  // Nothing that the new scope refuses is left waiting.
  claim every asked: Text {
    if succeeds
        and state.commands.row(asked) is some(command)
        and command.window == id
        and command.status is :waiting {
      is_in_scope(state, asked)
    }
  }

  // The same axes and limits leave every right as it was.
  claim if (old state).windows.row(id)?.scope?.value.axes == scope.axes {
    every machine: Text {
      state.machines.row(machine) == (old state).machines.row(machine)
    }
  }

  var window = state.window(id)
  if not window.is_open(now) { fail already_closed() }
  has_same_axes = window.scope?.value.axes == scope.axes
  window.scope = SharedScope(Frozen.of(scope))
  count_travel(edit window, state, id, scope.axes.keys())
  state.windows.put(id, window)
  prove stays_counted(old state, state)

  // The scope is saved first, since its reasons for canceling a move come before `not_confirmed`.
  if has_same_axes {
    cancel_if_refused(edit state, id, now)
  } else {
    drop_movement(edit state, window.terms.machine, now)
  }
}

// Counts afresh, since an axis may have moved while no scope named it.
fn count_travel(edit window: Window, state: State, window_id: Str, axes: [Name]) {
  claim identical(window, Window { ..old window, travel: window.travel })
  claim every axis: Name { window.travel.has(axis) == axes.has(axis) }
  claim every axis: Name, end: End {
    if window.travel.get(axis) is some(counted) {
      end_of(counted, end) == travel.total(state, window_id, axis, end)
    }
  }

  window.travel = Map.of(axes, axis => (axis, Travel {}))
  ids = state.commands.all_with_key(it => it.window, window_id).keys()
  spec var left = state.commands.contents()
  for at, id in ids {
    invariant every axis: Name { window.travel.has(axis) == axes.has(axis) }
    invariant every other: Text {
      left.get(other) == if ids[..at].has(other) { none } else { state.commands.row(other) }
    }

    invariant every axis: Name, end: End {
      if window.travel.get(axis) is some(counted) {
        end_of(counted, end) + travel.total_of(left, window_id, axis, end)
          == travel.total(state, window_id, axis, end)
      }
    }

    command = state.command(id)
    window.count(command)
    proof travel.total_without(left, window_id, id, command)
    spec left = left.without(id)
  }

  proof travel.total_of_none(left, window_id)
}
