// A command's life: it's asked for, is sent or canceled, and has an outcome.
part of control

// Saves the command, as waiting for the machine's next report or as refused.
pub fn request_command(
  edit state: State,
  window_id: Str,
  id: Str,
  action: Action,
  times: Times,
) -> Command {
  heed_clock(edit state, state.window(window_id).terms.machine, times)
  request_command_at(edit state, window_id, id, action, times.store)
}

fn request_command_at(
  edit state: State,
  window_id: Str,
  id: Str,
  action: Action,
  now: Moment,
) -> Command {
  claim state.commands.row(id) == result and result.window == window_id and result.action == action
  claim stays_counted(old state, state)
  claim if result.status is :waiting { is_allowed(state, id, now) and is_in_scope(state, id) }

  // An allowed command is only refused for one that's ahead of it, or for the ledger's limit.
  claim if is_allowed(state, id, now) and is_in_scope(state, id) {
    result.status is :waiting | :refused(:another_command_waiting | :too_many_settings)
  }

  catch_up(edit state, state.window(window_id).terms.machine, now)
  status: Status = if state.refusal_of_action(window_id, action, now) is some(reason) {
    :refused(reason)
  } else if state.waiting_command(window_id) is not none {
    :refused(:another_command_waiting)
  } else if action is :set(wanted)
      and not state.window(window_id).ledger.has_room_for(wanted.setting) {
    :refused(:too_many_settings)
  } else {
    :waiting
  }

  command = Command { window: window_id, action, requested_at: now, status }
  state.commands.insert(id, command)
  command
}

// Sends the window's waiting command in the answer to `report`, or cancels it. A setting's
// original, or a move's travel, is saved in the same change.
fn send_waiting_command(
  edit state: State,
  window_id: Str,
  report: Report,
  settings: Map<Name, Value>,
  now: Moment,
) -> Order? {
  claim keeps_ledgers(old state, state), same_windows(old state, state)
  claim same_requests(old state, state), stays_counted(old state, state)
  claim keeps_closed_windows(old state, state), cancels_dropped_moves(old state, state)
  claim same_interlocks(old state, state), keeps_settled_commands(old state, state)
  claim every id: Text, at: Moment { is_allowed(state, id, at) == is_allowed(old state, id, at) }

  claim every id: Text {
    (result?.id == id)
      == ((old state).commands.row(id)?.window == window_id
        and is_ready(old state, id, settings, report.observed_at, now))
  }

  claim if result is some(order) {
    state.commands.row(order.id) is some(sent)
      and sent.window == window_id
      and sent.action == order.action
      and sent.status is :sent(_)
      and state.windows.row(window_id) is some(window)
      and order.start_by == min(report.stale_at(), window.terms.ends_at)
  }

  claim every other: Text {
    result?.id == other
      or state.commands.row(other) == (old state).commands.row(other)
      or state.commands.row(other)?.status is some(:canceled(_))
  }

  // A setting that had nothing owed now owes the value that the report gave.
  claim if result is some(order) and order.action is :set(set) {
    (old state).windows.row(window_id) is some(before)
      and state.windows.row(window_id) is some(after)
      and settings.has(set.setting)
      and after.ledger.owed(set.setting)
        == (before.ledger.owed(set.setting) else settings.get(set.setting))
  }

  // That change is now under way, and nothing else about any machine is different.
  claim every id: Text {
    if result is some(order)
        and order.action is :set(_)
        and state.windows.row(window_id)?.terms.machine == id {
      (old state).machines.row(id) is some(before)
        and state.machines.row(id) == Machine {
          ..before,
          sent_change: SentChange { window: window_id, start_by: order.start_by },
        }
    } else {
      state.machines.row(id) == (old state).machines.row(id)
    }
  }

  claim if (old state).windows.row(window_id) is some(before)
      and before.ledger.agrees_with(settings) {
    state.windows.row(window_id) is some(after) and after.ledger.agrees_with(settings)
  }

  (id, command) = try state.waiting_command(window_id)
  if state.refusal_of_action(window_id, command.action, now) is some(reason) {
    state.commands.put(id, Command { ..command, status: :canceled(reason) })
    return none
  }

  terms = state.window(window_id).terms
  if command.action is :set(wanted) {
    // The last window's changes may have been restored since then.
    if report.observed_at < terms.opened_at {
      state.commands.put(id, Command { ..command, status: :canceled(:no_fresh_report) })
      return none
    }

    held = settings.get(wanted.setting) else {
      state.commands.put(id, Command { ..command, status: :canceled(:setting_not_reported) })
      return none
    }

    change_window(
      edit state,
      window_id,
      window => window.ledger.record(wanted.setting, held, wanted.value),
    )
  } else if command.action is :move(_) {
    change_window(edit state, window_id, window => window.count_sent(command.action))
  }

  state.commands.put(id, Command { ..command, status: :sent(now) })
  start_by = min(report.stale_at(), terms.ends_at)
  if command.action is :set(_) {
    note_sent_change(edit state, terms.machine, SentChange { window: window_id, start_by })
  }

  Order { id, action: command.action, start_by }
}

fn note_sent_change(edit state: State, machine_id: Str, take sent: SentChange) {
  claim stays_counted(old state, state)
  claim state.machines.row(machine_id)?.sent_change == old sent
  claim every id: Text, at: Moment { is_allowed(state, id, at) == is_allowed(old state, id, at) }

  state.machines.put(machine_id, Machine { ..state.machine(machine_id), sent_change: sent })
}

// This runs whenever rights may have shrunk, so that a later confirmation can't release a move
// that was asked for before the drop.
fn cancel_if_refused(edit state: State, window_id: Str, now: Moment) {
  claim stays_counted(old state, state)
  claim every id: Text {
    if state.commands.row(id) is some(command)
        and command.window == window_id
        and command.status is :waiting {
      is_in_scope(state, id)
    }
  }

  (id, command) = state.waiting_command(window_id) else return
  reason = state.refusal_of_action(window_id, command.action, now) else return
  state.commands.put(id, Command { ..command, status: :canceled(reason) })
}

// Repeating an outcome changes nothing.
pub fn record_outcome(edit state: State, id: Str, outcome: Outcome) {
  claim stays_counted(old state, state)

  command = state.command(id)
  if command.status is not :sent(_) {
    fail error.conflict("the command wasn't sent", code: "not_sent")
  }

  if command.outcome is some(earlier) and earlier != outcome {
    fail error.conflict("the command has another outcome", code: "outcome_differs")
  }

  if command.outcome is none and outcome.succeeded and command.action is :move(_) {
    change_window(edit state, command.window, window => window.count_success(command.action))
  }

  state.commands.put(id, Command { ..command, outcome })
}
