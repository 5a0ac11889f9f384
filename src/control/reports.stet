// Taking a machine's reports, and ceasing to rely on them.
part of control

// `order` is the command that the machine is to carry out.
pub data Answer { receipt: Receipt, order: Order? = none }

pub fn receive_report(
  edit state: State,
  machine_id: Str,
  report: Report,
  settings: Map<Name, Value>,
  times: Times,
) -> Answer {
  heed_clock(edit state, machine_id, times)
  receive_report_at(edit state, machine_id, report, settings, times.for_report(report))
}

// A command only leaves in the answer to an accepted report, so it's judged by the newest
// conditions that there are.
fn receive_report_at(
  edit state: State,
  machine_id: Str,
  report: Report,
  settings: Map<Name, Value>,
  now: Moment,
) -> Answer {
  claim keeps_ledgers(old state, state), cancels_dropped_moves(old state, state)
  claim heeds(old state, state, machine_id, report, result.receipt, now)
  claim same_requests(old state, state), keeps_lists(old state, state, machine_id)
  claim if result.receipt is not :accepted { keeps_closed_windows(old state, state) }
  claim if result.receipt is :accepted { has_new_report(old state, state, machine_id, report) }
  claim stays_counted(old state, state), keeps_settled_commands(old state, state)

  // A change stays under way on any other machine, and on this one unless its report is new.
  claim every id: Text {
    (id == machine_id and has_new_report(old state, state, id, report))
      or same_sent_change(old state, state, id)
  }

  // The rules in rules/ are about a command's status, and this ties the answer to that.
  claim if result.order is some(order) {
    (old state).commands.row(order.id) is some(asked)
      and asked.status is :waiting
      and asked.action == order.action
      and state.commands.row(order.id)?.status is some(:sent(_))
  }

  // It only goes to its own window's machine, and only if this report became that machine's newest.
  claim if result.order is some(order) {
    result.receipt is :accepted
      and window_of(state, order.id)?.terms.machine == machine_id
      and has_new_report(old state, state, machine_id, report)
  }

  // Its window's scope permits it, after the moves that were sent before it.
  claim if result.order is some(order) { is_in_scope(old state, order.id) }

  // Its technician hasn't been dismissed.
  claim if result.order is some(order) {
    window_of(state, order.id) is some(window)
      and state.technicians.row(window.terms.technician) is not none
  }

  // A waiting command does leave, if it's in scope, and allowed both before the report and after
  // it.
  claim every id: Text {
    if result.receipt is :accepted
        and is_due(old state, state, machine_id, id, settings, report.observed_at, now) {
      result.order?.id == id
    }
  }

  // No command is marked as sent but the one in the answer.
  claim every id: Text {
    if state.commands.row(id)?.status is some(:sent(_)) and result.order?.id != id {
      state.commands.row(id) == (old state).commands.row(id)
    }
  }

  // A setting that had nothing owed now owes the value that this report gave, during the window.
  claim if result.order is some(order) and order.action is :set(set) {
    window_of(old state, order.id) is some(before)
      and window_of(state, order.id) is some(after)
      and report.observed_at >= after.terms.opened_at
      and settings.has(set.setting)
      and after.ledger.owed(set.setting)
        == (before.ledger.owed(set.setting) else settings.get(set.setting))
  }

  // It may be started until this report is ten seconds old or the window ends, whichever is first.
  claim if result.order is some(order) {
    window_of(state, order.id) is some(window)
      and order.start_by.micros()
        == min(report.observed_at.micros() + 10_000_000, window.terms.ends_at.micros())
  }

  // However late the answer arrives, nothing starts on a right that time has ended.
  claim if result.order is some(order) {
    now < order.start_by and every start: Moment {
      if now <= start < order.start_by { is_allowed(state, order.id, start) }
    }
  }

  // Once a report is accepted, no change is under way but the one in its answer.
  claim state.machines.row(machine_id) is some(machine)
    and (result.receipt is not :accepted or machine.has_reported_since_first_release)
    and if result.order is some(order) and order.action is :set(_) {
      machine.sent_change is some(sent)
        and sent.window == state.commands.row(order.id)?.window
        and sent.start_by == order.start_by
    } else {
      result.receipt is not :accepted or machine.sent_change is none
    }

  // Nor is any of the open window's changes marked as in place unless this report has its value.
  claim if result.receipt is :accepted { open_window_agrees_with(state, machine_id, settings) }

  // The same goes for an outstanding list, even one from before late approvals.
  claim if result.receipt is :accepted { list_agrees_with(state, machine_id, settings) }

  receipt = save_report(edit state, machine_id, report, now)
  if receipt is not :accepted { return Answer { receipt } }
  note_accepted_report(edit state, machine_id)
  observe_outstanding_list(edit state, machine_id, settings)
  (window_id, _) = state.current_window(machine_id) else return Answer { receipt }
  observe_settings(edit state, window_id, settings)
  Answer { receipt, order: send_waiting_command(edit state, window_id, report, settings, now) }
}

fn save_report(edit state: State, machine_id: Str, report: Report, now: Moment) -> Receipt {
  claim only_cancels(old state, state), cancels_dropped_moves(old state, state)
  claim heeds(old state, state, machine_id, report, result, now), stays_counted(old state, state)
  claim has_no_lapsed_window(state, machine_id, now), same_limits(old state, state)
  claim same_requests(old state, state), keeps_closed_windows(old state, state)
  claim if result is :accepted { has_new_report(old state, state, machine_id, report) }
  claim same_terms_and_ledgers(old state, state)
  claim every id: Text { same_sent_change(old state, state, id) }

  // It cancels nothing that's in scope, and allowed throughout.
  claim every id: Text {
    if stays_allowed(old state, state, id, now) {
      state.commands.row(id) == (old state).commands.row(id)
    }
  }

  catch_up(edit state, machine_id, now)

  // This is the last claim's first half, without which its proof needs the longer search.
  prove every id: Text {
    if stays_allowed(old state, state, id, now) {
      state.commands.row(id) == (old state).commands.row(id) and is_in_scope(state, id)
    }
  }

  change_interlock(edit state, machine_id, now, interlock => interlock.receive(report, now))
}

// An accepted report ends any change that was under way, even one that the first release sent.
fn note_accepted_report(edit state: State, machine_id: Str) {
  claim stays_counted(old state, state), same_interlocks(old state, state)
  claim state.machines.row(machine_id) is some(machine)
    and machine.has_reported_since_first_release
    and machine.sent_change is none

  claim every id: Text { id == machine_id or same_sent_change(old state, state, id) }
  claim every id: Text, at: Moment { is_allowed(state, id, at) == is_allowed(old state, id, at) }

  state.machines.put(machine_id, Machine {
    ..state.machine(machine_id),
    sent_change: none,
    has_reported_since_first_release: true,
  })
}

// An approval can come after the closing, and has to rest on what the machine holds by then.
fn observe_outstanding_list(edit state: State, machine_id: Str, settings: Map<Name, Value>) {
  claim keeps_ledgers(old state, state), keeps_lists(old state, state, machine_id)
  claim same_windows(old state, state), same_limits(old state, state)
  claim stays_counted(old state, state), list_agrees_with(state, machine_id, settings)
  claim every id: Text {
    if (old state).windows.row(id)?.closing is none {
      identical(state.windows.row(id), (old state).windows.row(id))
    }
  }

  id = state.unrestored_window(machine_id) else return
  observe_settings(edit state, id, settings)
}

fn observe_settings(edit state: State, window_id: Str, settings: Map<Name, Value>) {
  claim keeps_ledgers(old state, state), same_windows(old state, state)
  claim same_limits(old state, state), stays_counted(old state, state)
  claim if (old state).windows.row(window_id)?.closing is none {
    keeps_closed_windows(old state, state)
  }

  claim (old state).windows.row(window_id) is some(before)
    and state.windows.row(window_id) is some(after)
    and after.ledger.agrees_with(settings)
    and after.ledger.has_edits_of(before.ledger)
    and identical(after, Window {
      ..before,
      ledger: after.ledger,
      is_upgraded_for_late_approvals: true,
    })
    and every name: Name { after.ledger.owed(name) == before.ledger.owed(name) }

  change_window(edit state, window_id, window => {
    window.ledger.observe(settings)
    window.is_upgraded_for_late_approvals = true
  })
}

// A report that couldn't be read may have said anything.
pub fn dispute_report(edit state: State, machine_id: Str, now: Moment) {
  claim state.machines.row(machine_id) is some(machine)
    and every level: Level, at: Moment { not machine.interlock.allows(level, at) }

  change_interlock(edit state, machine_id, now, interlock => interlock.dispute())
}

// What was reported under a key that has been replaced can't be trusted.
pub fn forget_report(edit state: State, machine_id: Str, now: Moment) {
  claim state.machines.row(machine_id) is some(machine) and machine.interlock.report is none

  change_interlock(edit state, machine_id, now, interlock => interlock.forget())
}
