// The terms that this module's claims use. None of this runs.
part of control

// No command has changed, except by being canceled while it waited.
pub spec fn only_cancels(before: State, after: State) -> Bool {
  every id: Text {
    after.commands.row(id) == before.commands.row(id)
      or (before.commands.row(id) is some(was)
        and was.status is :waiting
        and after.commands.row(id)?.status is some(:canceled(_)))
  }
}

// A command that had stopped waiting is as it was.
spec fn keeps_settled_commands(before: State, after: State) -> Bool {
  every id: Text {
    if before.commands.row(id) is some(was) and was.status is not :waiting {
      after.commands.row(id) == was
    }
  }
}

// No command has been added, removed or made into another.
spec fn same_requests(before: State, after: State) -> Bool {
  every id: Text {
    after.commands.row(id)?.window == before.commands.row(id)?.window
      and after.commands.row(id)?.action == before.commands.row(id)?.action
  }
}

// No list has been marked, and a window that had closed is as it was.
spec fn keeps_closed_windows(before: State, after: State) -> Bool {
  every id: Text {
    after.windows.row(id)?.restored_at == before.windows.row(id)?.restored_at
      and if before.windows.row(id)?.closing is not none {
        identical(after.windows.row(id), before.windows.row(id))
      }
  }
}

// The same, except that the machine's outstanding list may have been compared with a report.
spec fn keeps_lists(before: State, after: State, machine_id: Str) -> Bool {
  every id: Text {
    after.windows.row(id)?.restored_at == before.windows.row(id)?.restored_at
      and if before.windows.row(id) is some(was) and was.closing is not none {
        after.windows.row(id) is some(now)
          and if was.terms.machine == machine_id and was.owes_settings() {
            now.ledger.has_edits_of(was.ledger) and identical(now, Window {
              ..was,
              ledger: now.ledger,
              is_upgraded_for_late_approvals: now.is_upgraded_for_late_approvals,
            })
          } else {
            identical(now, was)
          }
      }
  }
}

// The machine's open window, if it has one, has been compared with these settings.
spec fn open_window_agrees_with(state: State, machine_id: Str, settings: Map<Name, Value>) -> Bool {
  every id: Text {
    if state.windows.row(id) is some(window)
        and window.terms.machine == machine_id
        and window.closing is none {
      window.ledger.agrees_with(settings)
    }
  }
}

// The same for its outstanding list.
spec fn list_agrees_with(state: State, machine_id: Str, settings: Map<Name, Value>) -> Bool {
  every id: Text {
    if state.windows.row(id) is some(window)
        and window.terms.machine == machine_id
        and window.closing is not none
        and window.owes_settings() {
      window.ledger.agrees_with(settings) and window.is_upgraded_for_late_approvals
    }
  }
}

// Each window's ledger still has every setting that it had, and owes what it owed.
pub spec fn keeps_ledgers(before: State, after: State) -> Bool {
  every id: Text {
    if before.windows.row(id) is some(was) {
      after.windows.row(id) is some(now) and now.ledger.extends(was.ledger)
    }
  }
}

// A move that still waits in an open window was waiting before, and since then the machine has
// neither lost its confirmation nor started a new prompt. No move waits in a window that has closed
// meanwhile.
spec fn cancels_dropped_moves(before: State, after: State) -> Bool {
  every id: Text {
    if after.commands.row(id) is some(command) and command.is_waiting_move() {
      before.commands.row(id) == command
        and after.windows.row(command.window)?.terms == before.windows.row(command.window)?.terms
        and after.windows.row(command.window)?.closing
          == before.windows.row(command.window)?.closing
        and if after.windows.row(command.window) is some(window) and window.closing is none {
          was = before.machines.row(window.terms.machine)?.interlock
          now = after.machines.row(window.terms.machine)?.interlock
          now?.prompt == was?.prompt and now?.is_confirmed == was?.is_confirmed
        }
    }
  }
}

// No window has been opened or closed, or given other terms or another scope.
spec fn same_windows(before: State, after: State) -> Bool {
  every id: Text {
    after.windows.row(id)?.terms == before.windows.row(id)?.terms
      and after.windows.row(id)?.closing == before.windows.row(id)?.closing
      and identical(after.windows.row(id)?.scope, before.windows.row(id)?.scope)
  }
}

// Each window has the terms and the ledger that it had.
spec fn same_terms_and_ledgers(before: State, after: State) -> Bool {
  every id: Text {
    after.windows.row(id)?.terms == before.windows.row(id)?.terms
      and identical(after.windows.row(id)?.ledger, before.windows.row(id)?.ledger)
  }
}

spec fn same_interlocks(before: State, after: State) -> Bool {
  every id: Text {
    after.machines.row(id)?.interlock == before.machines.row(id)?.interlock
  }
}

spec fn same_owners(before: State, after: State) -> Bool {
  every id: Text {
    after.machines.row(id)?.owner == before.machines.row(id)?.owner
  }
}

// What's known of the machine's change under way is as it was.
spec fn same_sent_change(before: State, after: State, machine_id: Str) -> Bool {
  (was, now) = (before.machines.row(machine_id), after.machines.row(machine_id))
  now?.sent_change == was?.sent_change
    and now?.has_reported_since_first_release == was?.has_reported_since_first_release
}

// Each window has the scope and the travel that it had.
spec fn same_limits(before: State, after: State) -> Bool {
  every id: Text {
    identical(after.windows.row(id)?.scope, before.windows.row(id)?.scope)
      and identical(after.windows.row(id)?.travel, before.windows.row(id)?.travel)
  }
}

// Any open window on the machine is within its time, and has a technician who hasn't been
// dismissed.
pub spec fn has_no_lapsed_window(state: State, machine_id: Str, now: Moment) -> Bool {
  every id: Text {
    if state.windows.row(id) is some(window)
        and window.terms.machine == machine_id
        and window.closing is none {
      window.terms.covers(now) and state.technicians.row(window.terms.technician) is not none
    }
  }
}

spec fn has_new_report(before: State, after: State, machine_id: Str, report: Report) -> Bool {
  before.machines.row(machine_id)?.interlock.report != report
    and after.machines.row(machine_id)?.interlock.report == report
}

// The machine's saved rights take the report into account, whether or not it was accepted.
spec fn heeds(
  before: State,
  after: State,
  machine_id: Str,
  report: Report,
  receipt: Receipt,
  now: Moment,
) -> Bool {
  was = before.machines.row(machine_id)?.interlock else return false
  interlock = after.machines.row(machine_id)?.interlock else return false
  (receipt is :accepted) == was.accepts(report, now)
    and (not interlock.allows(:read, now) or interlock.report?.conditions == report.conditions)
    and (not interlock.allows(:move, now) or was.allows(:move, now))
    and (not interlock.allows(:move, now)
      or (interlock.report is some(held) and report.sequence <= held.sequence))
}

// The window in which the command was asked for.
spec fn window_of(state: State, command_id: Str) -> Window? {
  state.windows.row((try state.commands.row(command_id)).window)
}

// The command's window and that window's machine both allow it.
spec fn is_allowed(state: State, command_id: Str, at: Moment) -> Bool {
  command = state.commands.row(command_id) else return false
  window = state.windows.row(command.window) else return false
  machine = state.machines.row(window.terms.machine) else return false
  window.grants(command.action.level(), at) and machine.interlock.allows(command.action.level(), at)
}

spec fn is_in_scope(state: State, command_id: Str) -> Bool {
  command = state.commands.row(command_id) else return false
  state.windows.row(command.window) is some(window) and window.permits(command.action)
}

// The command was in scope and allowed, and is still allowed.
spec fn stays_allowed(before: State, after: State, command_id: Str, now: Moment) -> Bool {
  is_in_scope(before, command_id)
    and is_allowed(before, command_id, now)
    and is_allowed(after, command_id, now)
}

// The command waits, is allowed and is in scope. If it changes a setting, that's one of `settings`,
// which were observed during its window.
spec fn is_ready(
  state: State,
  command_id: Str,
  settings: Map<Name, Value>,
  observed_at: Moment,
  now: Moment,
) -> Bool {
  command = state.commands.row(command_id) else return false
  window = state.windows.row(command.window) else return false
  is_reported = if command.action is :set(set) {
    settings.has(set.setting) and observed_at >= window.terms.opened_at
  } else {
    true
  }

  command.status is :waiting
    and is_reported
    and is_allowed(state, command_id, now)
    and is_in_scope(state, command_id)
}

// The command has to leave with the machine's report: it was ready before that, and is still
// allowed after it.
spec fn is_due(
  before: State,
  after: State,
  machine_id: Str,
  command_id: Str,
  settings: Map<Name, Value>,
  observed_at: Moment,
  now: Moment,
) -> Bool {
  window_of(before, command_id)?.terms.machine == machine_id
    and is_ready(before, command_id, settings, observed_at, now)
    and is_allowed(after, command_id, now)
}
