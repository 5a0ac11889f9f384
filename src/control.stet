// What happens to a machine as reports arrive, people act and time passes. These functions use no
// port, and their callers have already checked who is asking.
part control_spec

import error
import ./command { Action, Command, Name, Order, Outcome, Status, Value }
import ./interlock { BadConfirmation, Interlock, Receipt, Report }
import ./rights { Level }
import ./scope { Scope, SharedScope, Travel }
import ./state { keeps_edits, Machine, SentChange, State }
import ./travel { End, end_of, stays_counted }
import ./window { Closing, Ending, Terms, Window }

// A dismissal's change ends at either of these, so that it fits in a full server's memory.
const most_closed_at_once = 100
const most_bytes_at_once = 250_000

// Applies whatever has lapsed by `now`.
pub fn catch_up(edit state: State, machine_id: Str, now: Moment) {
  claim only_cancels(old state, state), keeps_ledgers(old state, state)
  claim cancels_dropped_moves(old state, state), has_no_lapsed_window(state, machine_id, now)
  claim same_limits(old state, state), stays_counted(old state, state)
  claim same_requests(old state, state), keeps_closed_windows(old state, state)

  change_interlock(edit state, machine_id, now, interlock => interlock.expire(now))
  prove stays_counted(old state, state)  // Without this, the claim needs the longer search.
  (id, window) = state.current_window(machine_id) else return
  if not window.is_open(now) {
    close_window(edit state, id, :expired, now)
  } else if not state.technicians.has(window.terms.technician) {
    close_window(edit state, id, :technician_dismissed, now)
  }
}

// A change's time, `now`, stands still for up to a minute after the server's `clock` is set back.
// So one that relies on a report begins with this, and then only allows what both times do.
pub fn heed_clock(edit state: State, machine_id: Str, now: Moment, clock: Moment) {
  claim only_cancels(old state, state), keeps_ledgers(old state, state)
  claim cancels_dropped_moves(old state, state), stays_counted(old state, state)
  claim same_limits(old state, state), same_requests(old state, state)
  claim keeps_closed_windows(old state, state)
  claim every id: Text {
    state.windows.row(id)?.terms == (old state).windows.row(id)?.terms
      and identical(state.windows.row(id)?.ledger, (old state).windows.row(id)?.ledger)
      and state.machines.row(id)?.owner == (old state).machines.row(id)?.owner
  }

  // It forgets no report that's fresh by the clock.
  claim every id: Text {
    if (old state).machines.row(id)?.interlock.report is some(report) and report.counts_at(clock) {
      state.machines.row(id)?.interlock.report == report
    }
  }

  if clock < now { catch_up(edit state, machine_id, clock) }
}

// `order` is the command that the machine is to carry out.
pub data Answer { receipt: Receipt, order: Order? = none }

// A command only leaves in the answer to an accepted report, so it's judged by the newest
// conditions that there are.
pub fn receive_report(
  edit state: State,
  machine_id: Str,
  report: Report,
  settings: Map<Name, Value>,
  now: Moment,
) -> Answer {
  claim keeps_ledgers(old state, state), cancels_dropped_moves(old state, state)
  claim heeds(old state, state, machine_id, report, result.receipt, now)
  claim same_requests(old state, state), keeps_lists(old state, state, machine_id)
  claim if result.receipt is not :accepted { keeps_closed_windows(old state, state) }
  claim if result.receipt is :accepted { has_new_report(old state, state, machine_id, report) }
  claim stays_counted(old state, state)

  // A change stays under way on any other machine, and on this one unless its report is new.
  claim every id: Text {
    (id == machine_id and has_new_report(old state, state, id, report))
      or (state.machines.row(id)?.sent_change == (old state).machines.row(id)?.sent_change
        and state.machines.row(id)?.has_reported_since_first_release
          == (old state).machines.row(id)?.has_reported_since_first_release)
  }

  // The rules in rules/ are about a command's status, and this ties the answer to that.
  claim if result.order is some(order) {
    (old state).commands.row(order.id) is some(asked)
      and asked.status is :waiting
      and asked.action == order.action
      and state.commands.row(order.id)?.status is some(:sent(_))
  }

  // It only goes to its own window's machine, and only if this report became that machine's newest.
  claim if result.order is some(order) {
    result.receipt is :accepted
      and window_of(state, order.id)?.terms.machine == machine_id
      and has_new_report(old state, state, machine_id, report)
  }

  // Its window's scope permits it, after the moves that were sent before it.
  claim if result.order is some(order) { is_in_scope(old state, order.id) }

  // Its technician hasn't been dismissed.
  claim if result.order is some(order) {
    window_of(state, order.id) is some(window)
      and state.technicians.row(window.terms.technician) is not none
  }

  // A waiting command does leave, if it's in scope, and allowed both before the report and after
  // it.
  claim every id: Text {
    if result.receipt is :accepted
        and window_of(old state, id)?.terms.machine == machine_id
        and is_ready(old state, id, settings, report.observed_at, now)
        and is_allowed(state, id, now) {
      result.order?.id == id
    }
  }

  // No command is marked as sent but the one in the answer.
  claim every id: Text {
    if state.commands.row(id)?.status is some(:sent(_)) and result.order?.id != id {
      state.commands.row(id) == (old state).commands.row(id)
    }
  }

  // A setting that had nothing owed now owes the value that this report gave, during the window.
  claim if result.order is some(order) and order.action is :set(set) {
    window_of(old state, order.id) is some(before)
      and window_of(state, order.id) is some(after)
      and report.observed_at >= after.terms.opened_at
      and settings.has(set.setting)
      and after.ledger.owed(set.setting)
        == (before.ledger.owed(set.setting) else settings.get(set.setting))
  }

  // It may be started until this report is ten seconds old or the window ends, whichever is first.
  claim if result.order is some(order) {
    window_of(state, order.id) is some(window)
      and order.start_by.micros()
        == min(report.observed_at.micros() + 10_000_000, window.terms.ends_at.micros())
  }

  // However late the answer arrives, nothing starts on a right that time has ended.
  claim if result.order is some(order) {
    now < order.start_by and every start: Moment {
      if now <= start < order.start_by { is_allowed(state, order.id, start) }
    }
  }

  // Once a report is accepted, no change is under way but the one in its answer.
  claim state.machines.row(machine_id) is some(machine)
    and (result.receipt is not :accepted or machine.has_reported_since_first_release)
    and if result.order is some(order) and order.action is :set(_) {
      machine.sent_change is some(sent)
        and sent.window == state.commands.row(order.id)?.window
        and sent.start_by == order.start_by
    } else {
      result.receipt is not :accepted or machine.sent_change is none
    }

  // Nor is any of the open window's changes marked as in place unless this report has its value.
  claim every id: Text {
    if result.receipt is :accepted
        and state.windows.row(id) is some(window)
        and window.terms.machine == machine_id
        and window.closing is none {
      window.ledger.agrees_with(settings)
    }
  }

  // The same goes for an outstanding list, even one from before late approvals.
  claim if result.receipt is :accepted { list_agrees_with(state, machine_id, settings) }

  receipt = save_report(edit state, machine_id, report, now)
  if receipt is not :accepted { return Answer { receipt } }
  note_accepted_report(edit state, machine_id)
  observe_outstanding_list(edit state, machine_id, settings)
  spec observed = state
  prove keeps_lists(old state, state, machine_id)
  (window_id, window) = state.current_window(machine_id) else return Answer { receipt }
  observe_settings(edit state, window_id, settings)
  prove every ready: Text {
    if window_of(old state, ready)?.terms.machine == machine_id
        and is_ready(old state, ready, settings, report.observed_at, now)
        and is_allowed(state, ready, now) {
      state.commands.row(ready)?.window == window_id
        and is_ready(state, ready, settings, report.observed_at, now)
    }
  }

  sent_id = send_waiting_command(edit state, window_id, settings, report.observed_at, now)
  prove keeps_closed_windows(observed, state)
  prove keeps_lists(old state, state, machine_id)
  prove list_agrees_with(state, machine_id, settings)
  prove cancels_dropped_moves(old state, state)
  prove every ready: Text {
    if window_of(old state, ready)?.terms.machine == machine_id
        and is_ready(old state, ready, settings, report.observed_at, now)
        and is_allowed(state, ready, now) {
      sent_id == ready
    }
  }

  prove state.windows.row(window_id) is some(open) and open.ledger.agrees_with(settings)
  prove every other: Text {
    if state.windows.row(other) is some(open)
        and open.terms.machine == machine_id
        and open.closing is none {
      other == window_id
    }
  }

  prove state.machines.row(machine_id) is some(machine)
    and machine.has_reported_since_first_release
    and machine.sent_change is none
  id = sent_id else return Answer { receipt }
  prove is_allowed(state, id, now)
  prove state.commands.row(id)?.window == window_id
  prove state.machines.row(machine_id)?.interlock.report == report
  prove window_of(state, id)?.terms == window.terms
  start_by = min(report.stale_at(), window.terms.ends_at)
  action = state.command(id).action
  if action is :set(_) {
    note_sent_change(edit state, machine_id, SentChange { window: window_id, start_by })
  }

  Answer { receipt, order: Order { id, action, start_by } }
}

// An accepted report ends any change that was under way, even one that the first release sent.
fn note_accepted_report(edit state: State, machine_id: Str) {
  claim stays_counted(old state, state)
  claim state.machines.row(machine_id) is some(machine)
    and machine.has_reported_since_first_release
    and machine.sent_change is none

  claim every id: Text, at: Moment { is_allowed(state, id, at) == is_allowed(old state, id, at) }

  state.machines.put(machine_id, Machine {
    ..state.machine(machine_id),
    sent_change: none,
    has_reported_since_first_release: true,
  })
}

fn note_sent_change(edit state: State, machine_id: Str, take sent: SentChange) {
  claim stays_counted(old state, state)
  claim state.machines.row(machine_id)?.sent_change == old sent
  claim every id: Text, at: Moment { is_allowed(state, id, at) == is_allowed(old state, id, at) }

  state.machines.put(machine_id, Machine { ..state.machine(machine_id), sent_change: sent })
}

fn save_report(edit state: State, machine_id: Str, report: Report, now: Moment) -> Receipt {
  claim only_cancels(old state, state), cancels_dropped_moves(old state, state)
  claim heeds(old state, state, machine_id, report, result, now), stays_counted(old state, state)
  claim has_no_lapsed_window(state, machine_id, now), same_limits(old state, state)
  claim same_requests(old state, state), keeps_closed_windows(old state, state)
  claim if result is :accepted { has_new_report(old state, state, machine_id, report) }
  claim every id: Text {
    state.windows.row(id)?.terms == (old state).windows.row(id)?.terms
      and identical(state.windows.row(id)?.ledger, (old state).windows.row(id)?.ledger)
  }

  claim every id: Text {
    state.machines.row(id)?.sent_change == (old state).machines.row(id)?.sent_change
      and state.machines.row(id)?.has_reported_since_first_release
        == (old state).machines.row(id)?.has_reported_since_first_release
  }

  // It cancels nothing that's in scope, and allowed throughout.
  claim every id: Text {
    if is_in_scope(old state, id)
        and is_allowed(old state, id, now)
        and is_allowed(state, id, now) {
      state.commands.row(id) == (old state).commands.row(id)
    }
  }

  catch_up(edit state, machine_id, now)

  // This is the last claim's first half, without which its proof needs the longer search.
  prove every id: Text {
    if is_in_scope(old state, id)
        and is_allowed(old state, id, now)
        and is_allowed(state, id, now) {
      state.commands.row(id) == (old state).commands.row(id) and is_in_scope(state, id)
    }
  }

  change_interlock(edit state, machine_id, now, interlock => interlock.receive(report, now))
}

// An approval can come after the closing, and has to rest on what the machine holds by then.
fn observe_outstanding_list(edit state: State, machine_id: Str, settings: Map<Name, Value>) {
  claim keeps_ledgers(old state, state), keeps_lists(old state, state, machine_id)
  claim same_windows(old state, state), same_limits(old state, state)
  claim stays_counted(old state, state), list_agrees_with(state, machine_id, settings)
  claim every id: Text {
    if (old state).windows.row(id)?.closing is none {
      identical(state.windows.row(id), (old state).windows.row(id))
    }
  }

  id = state.unrestored_window(machine_id) else return
  observe_settings(edit state, id, settings)
}

fn observe_settings(edit state: State, window_id: Str, settings: Map<Name, Value>) {
  claim keeps_ledgers(old state, state),
    same_windows(old state, state),
    same_limits(old state, state)
  claim stays_counted(old state, state)
  claim (old state).windows.row(window_id) is some(before)
    and state.windows.row(window_id) is some(after)
    and after.ledger.agrees_with(settings)
    and after.ledger.has_edits_of(before.ledger)
    and identical(after, Window {
      ..before,
      ledger: after.ledger,
      is_upgraded_for_late_approvals: true,
    })
    and every name: Name { after.ledger.owed(name) == before.ledger.owed(name) }

  change_window(edit state, window_id, window => {
    window.ledger.observe(settings)
    window.is_upgraded_for_late_approvals = true
  })
}

// A setting's original, or a move's travel, is saved in the same change that sends the command.
fn send_waiting_command(
  edit state: State,
  window_id: Str,
  settings: Map<Name, Value>,
  observed_at: Moment,
  now: Moment,
) -> Text? {
  claim keeps_ledgers(old state, state), same_windows(old state, state)
  claim same_requests(old state, state), stays_counted(old state, state)
  claim keeps_closed_windows(old state, state)

  // A setting that had nothing owed now owes the value that the report gave.
  claim if result is some(sent) and state.commands.row(sent)?.action is some(:set(set)) {
    (old state).windows.row(window_id) is some(before)
      and state.windows.row(window_id) is some(after)
      and settings.has(set.setting)
      and after.ledger.owed(set.setting)
        == (before.ledger.owed(set.setting) else settings.get(set.setting))
  }

  claim every id: Text {
    (result == id)
      == ((old state).commands.row(id)?.window == window_id
        and is_ready(old state, id, settings, observed_at, now))
  }

  claim if (old state).windows.row(window_id) is some(before)
      and before.ledger.agrees_with(settings) {
    state.windows.row(window_id) is some(after) and after.ledger.agrees_with(settings)
  }

  claim if result is some(sent) { state.commands.row(sent)?.window == window_id }
  claim every other: Text {
    result == other
      or state.commands.row(other) == (old state).commands.row(other)
      or state.commands.row(other)?.status is some(:canceled(_))
  }

  (id, command) = try state.waiting_command(window_id)
  if state.refusal_of_action(window_id, command.action, now) is some(reason) {
    state.commands.put(id, Command { ..command, status: :canceled(reason) })
    return none
  }

  if command.action is :set(wanted) {
    // The last window's changes may have been restored since then.
    if observed_at < state.window(window_id).terms.opened_at {
      state.commands.put(id, Command { ..command, status: :canceled(:no_fresh_report) })
      return none
    }

    held = settings.get(wanted.setting) else {
      state.commands.put(id, Command { ..command, status: :canceled(:setting_not_reported) })
      return none
    }

    change_window(
      edit state,
      window_id,
      window => window.ledger.record(wanted.setting, held, wanted.value),
    )
  } else if command.action is :move(_) {
    change_window(edit state, window_id, window => window.count_sent(command.action))
  }

  state.commands.put(id, Command { ..command, status: :sent(now) })
  id
}

pub fn approve_change(edit state: State, window_id: Str, setting: Name, value: Value, now: Moment) {
  claim stays_counted(old state, state)

  // An approval only lets go of the setting that it names, if that's known to hold the named value.
  claim if succeeds {
    (old state).windows.row(window_id) is some(before)
      and state.windows.row(window_id) is some(after)
      and before.ledger.changes.get(setting) is some(change)
      and change.value == value
      and change.is_applied
      and after.ledger.owed(setting) is none
      and every other: Name {
        other == setting or after.ledger.owed(other) == before.ledger.owed(other)
      }
  }

  // No change is added, edited or lost.
  claim if (old state).windows.row(window_id) is some(before) {
    state.windows.row(window_id) is some(after)
      and keeps_edits(before.ledger, after.ledger, may_approve: true)
  }

  // It changes nothing else about any window, so a closed one gets no right back.
  claim every id: Text {
    if (old state).windows.row(id) is some(before) {
      state.windows.row(id) is some(after)
        and if succeeds and id == window_id {
          identical(after, Window { ..before, ledger: after.ledger })
        } else {
          identical(after, before)
        }
    }
  }

  // It's given exactly when the window is open or its list is outstanding, and the last report is
  // fresh and showed that value.
  claim succeeds
    == ((old state).windows.row(window_id) is some(window)
      and (window.grants(:read, now) or window.owes_settings())
      and (window.closing is none or window.is_upgraded_for_late_approvals)
      and (old state).machines.row(window.terms.machine) is some(machine)
      and machine.interlock.allows(:read, now)
      and machine.has_reported_since_first_release
      and window.ledger.changes.get(setting) is some(change)
      and change.value == value
      and change.is_applied)

  saved = state.window(window_id)
  if not saved.takes_approvals(now) { fail already_closed() }
  machine = state.machine(saved.terms.machine)
  is_fresh = machine.has_reported_since_first_release
    and not saved.awaits_late_approval_upgrade()
    and machine.interlock.refusal(:read, now) is none
  change_window(
    edit state,
    window_id,
    window => window.ledger.approve(setting, value, is_fresh),
  ) catch e {
    fail error.conflict("the change can't be approved", code: "{e}")
  }
}

// Most reports change nothing here, and then the row isn't written again.
fn change_window<E>(edit state: State, window_id: Str, change: fn(edit Window) fails E) {
  before = state.window(window_id)
  var window = copy before
  change(edit window)
  if window != before { state.windows.put(window_id, window) }
}

// Repeating an outcome changes nothing.
pub fn record_outcome(edit state: State, id: Str, outcome: Outcome) {
  claim stays_counted(old state, state)

  command = state.command(id)
  if command.status is not :sent(_) {
    fail error.conflict("the command wasn't sent", code: "not_sent")
  }

  if command.outcome is some(earlier) and earlier != outcome {
    fail error.conflict("the command has another outcome", code: "outcome_differs")
  }

  if command.outcome is none and outcome.succeeded and command.action is :move(_) {
    change_window(edit state, command.window, window => window.count_success(command.action))
  }

  state.commands.put(id, Command { ..command, outcome })
}

// Movement rights are only ever confirmed for an open window that grants them.
pub fn confirm_movement(
  edit state: State,
  machine_id: Str,
  operator: Str,
  prompt: Int,
  now: Moment,
) {
  claim stays_counted(old state, state)
  claim if succeeds {
    state.machines.differs_only_at(old state.machines, machine_id)
  }

  claim succeeds
    == ((old state).machines.row(machine_id) is some(machine)
      and machine.interlock.takes(operator, prompt, now)
      and any id: Text {
        (old state).windows.row(id) is some(window)
          and window.terms.machine == machine_id
          and window.grants(:move, now)
      })

  (_, window) = state.current_window(machine_id) else fail BadConfirmation.refused(:window_closed)
  if window.refusal_by_terms(:move, now) is some(reason) { fail BadConfirmation.refused(reason) }
  change_interlock(
    edit state,
    machine_id,
    now,
    interlock => interlock.confirm(operator, prompt, now),
  )
}

pub fn drop_movement(edit state: State, machine_id: Str, now: Moment) {
  claim cancels_dropped_moves(old state, state), stays_counted(old state, state)
  claim (old state).machines.row(machine_id) is some(before)
    and state.machines.row(machine_id) is some(after)
    and not after.interlock.is_confirmed
    and after.interlock.prompt > before.interlock.prompt

  change_interlock(edit state, machine_id, now, interlock => interlock.drop_movement())
}

// A report that couldn't be read may have said anything.
pub fn dispute_report(edit state: State, machine_id: Str, now: Moment) {
  claim state.machines.row(machine_id) is some(machine)
    and every level: Level, at: Moment { not machine.interlock.allows(level, at) }

  change_interlock(edit state, machine_id, now, interlock => interlock.dispute())
}

// What was reported under a key that has been replaced can't be trusted.
pub fn forget_report(edit state: State, machine_id: Str, now: Moment) {
  claim state.machines.row(machine_id) is some(machine) and machine.interlock.report is none

  change_interlock(edit state, machine_id, now, interlock => interlock.forget())
}

pub fn open_window(edit state: State, id: Str, terms: Terms, now: Moment) {
  claim if succeeds { cancels_dropped_moves(old state, state) }
  claim same_requests(old state, state), stays_counted(old state, state)

  catch_up(edit state, terms.machine, now)
  if state.current_window(terms.machine) is not none {
    fail error.conflict("the machine already has an open window", code: "window_open")
  }

  // A new window would take the last one's leftover values for originals.
  if state.unrestored_window(terms.machine) is not none {
    fail error.conflict("the last window's settings aren't restored yet", code: "not_restored")
  }

  state.windows.insert(id, Window { terms })
  drop_movement(edit state, terms.machine, now)  // A confirmation was for the last window.
}

// Gives an open window a scope, in place of any that it had.
pub fn set_scope(edit state: State, id: Str, scope: Scope, now: Moment) {
  claim succeeds == ((old state).windows.row(id) is some(before) and before.grants(:read, now))
  claim only_cancels(old state, state), keeps_ledgers(old state, state)
  claim same_requests(old state, state), stays_counted(old state, state)
  claim if succeeds {
    state.windows.row(id) is some(after)
      and after.scope is some(saved)
      and identical(saved.value.value, scope)
      and every axis: Name { after.travel.has(axis) == scope.axes.has(axis) }
  }

  // Nothing that the new scope refuses is left waiting.
  claim every asked: Text {
    if succeeds
        and state.commands.row(asked) is some(command)
        and command.window == id
        and command.status is :waiting {
      is_in_scope(state, asked)
    }
  }

  // The same axes and limits leave every right as it was.
  claim if (old state).windows.row(id)?.scope?.value.axes == scope.axes {
    every machine: Text {
      state.machines.row(machine) == (old state).machines.row(machine)
    }
  }

  var window = state.window(id)
  if not window.is_open(now) { fail already_closed() }
  has_same_axes = window.scope?.value.axes == scope.axes
  window.scope = SharedScope(Frozen.of(scope))
  count_travel(edit window, state, id, scope.axes.keys())
  state.windows.put(id, window)
  prove stays_counted(old state, state)

  // The scope is saved first, since its reasons for canceling a move come before `not_confirmed`.
  if has_same_axes {
    cancel_if_refused(edit state, id, now)
  } else {
    drop_movement(edit state, window.terms.machine, now)
  }
}

// Counts afresh, since an axis may have moved while no scope named it.
fn count_travel(edit window: Window, state: State, window_id: Str, axes: [Name]) {
  claim identical(window, Window { ..old window, travel: window.travel })
  claim every axis: Name { window.travel.has(axis) == axes.has(axis) }
  claim every axis: Name, end: End {
    if window.travel.get(axis) is some(counted) {
      end_of(counted, end) == travel.total(state, window_id, axis, end)
    }
  }

  window.travel = Map.of(axes, axis => (axis, Travel {}))
  ids = state.commands.all_with_key(it => it.window, window_id).keys()
  spec var left = state.commands.contents()
  for at, id in ids {
    invariant every axis: Name { window.travel.has(axis) == axes.has(axis) }
    invariant every other: Text {
      left.get(other) == if ids[..at].has(other) { none } else { state.commands.row(other) }
    }

    invariant every axis: Name, end: End {
      if window.travel.get(axis) is some(counted) {
        end_of(counted, end) + travel.total_of(left, window_id, axis, end)
          == travel.total(state, window_id, axis, end)
      }
    }

    command = state.command(id)
    window.count(command)
    proof travel.total_without(left, window_id, id, command)
    spec left = left.without(id)
  }

  proof travel.total_of_none(left, window_id)
}

// A window whose time had already run out is recorded as having expired then, and one that's too
// far ahead of the clock as expiring now.
pub fn close_window(edit state: State, id: Str, reason: Ending, now: Moment) {
  claim state.windows.row(id) is some(closed) and closed.closing is not none
  claim stays_counted(old state, state)

  var window = state.window(id)
  if window.closing is not none { return }
  window.closing = if window.is_open(now) {
    Closing { at: now, reason }
  } else {
    Closing { at: min(now, window.terms.ends_at), reason: :expired }
  }

  window.is_upgraded_for_late_approvals = true
  state.windows.put(id, window)
  cancel_if_refused(edit state, id, now)
}

// Saying so again changes nothing.
pub fn mark_restored(edit state: State, id: Str, now: Moment) {
  window = state.window(id)
  if window.closing is none { fail still_open() }
  if window.restored_at is none { state.windows.put(id, Window { ..window, restored_at: now }) }
}

// The machine is never sent a list that's been marked, so the owner has to wait for it.
pub fn mark_restored_as_owner(edit state: State, id: Str, now: Moment) {
  claim if succeeds { state.windows.row(id)?.restored_at is not none }
  claim if (old state).windows.row(id) is some(window)
      and (old state).machines.row(window.terms.machine) is some(machine)
      and machine.has_reported_since_first_release {
    is_under_way = machine.sent_change is some(sent) and sent.window == id and now < sent.start_by
    succeeds == (window.closing is not none and not is_under_way)
  }

  if state.window(id).closing is not none and state.has_change_under_way(id, now) {
    fail error.conflict("the machine may still make a change", code: "change_under_way")
  }

  mark_restored(edit state, id, now)
}

fn already_closed() -> error.Error {
  error.conflict("the window has closed", code: "window_closed")
}

pub fn still_open() -> error.Error {
  error.conflict("the window hasn't closed", code: "window_open")
}

// Ends a technician's access. A dismissal that was cut short may be begun again.
pub fn begin_dismissal(edit state: State, member: Str) {
  claim state.technicians.row(member) is none

  // It never looks like success when there was nothing to end.
  claim succeeds
    == ((old state).technicians.row(member) is not none or any id: Text {
      (old state).windows.row(id) is some(window)
        and window.terms.technician == member
        and window.closing is none
    })

  if not state.technicians.has(member) and state.windows.count_by(it => it.open_for, member) == 0 {
    fail error.conflict("that member isn't a technician", code: "not_a_technician")
  }

  state.technicians.remove(member)
}

// Closes some of a dismissed technician's windows, and returns true once none is left to close.
pub fn close_after_dismissal(edit state: State, member: Str, now: Moment) -> Bool {
  claim cancels_dropped_moves(old state, state), stays_counted(old state, state)
  claim if result and state.technicians.row(member) is none {
    every id: Text {
      if state.windows.row(id) is some(window) and window.terms.technician == member {
        window.closing is not none
      }
    }
  }

  if state.technicians.has(member) { return true }  // They've been appointed again.
  batch = state.windows.all_with_key(it => it.open_for, member).limit(most_closed_at_once).keys()
  var bytes = 0
  for id in batch {
    invariant only_cancels(old state, state), cancels_dropped_moves(old state, state)
    invariant stays_counted(old state, state)
    invariant every other: Text {
      state.windows.row(other)?.terms == (old state).windows.row(other)?.terms
    }

    if bytes >= most_bytes_at_once { break }
    bytes += state.window(id).rough_bytes()
    close_window(edit state, id, :technician_dismissed, now)
  }

  state.windows.count_by(it => it.open_for, member) == 0
}

// Saves the command, as waiting for the machine's next report or as refused.
pub fn request_command(
  edit state: State,
  window_id: Str,
  id: Str,
  action: Action,
  now: Moment,
) -> Command {
  claim state.commands.row(id) == result and result.window == window_id and result.action == action
  claim stays_counted(old state, state)
  claim if result.status is :waiting { is_allowed(state, id, now) and is_in_scope(state, id) }

  // An allowed command is only refused for one that's ahead of it, or for the ledger's limit.
  claim if is_allowed(state, id, now) and is_in_scope(state, id) {
    result.status is :waiting | :refused(:another_command_waiting | :too_many_settings)
  }

  catch_up(edit state, state.window(window_id).terms.machine, now)
  status: Status = if state.refusal_of_action(window_id, action, now) is some(reason) {
    :refused(reason)
  } else if state.waiting_command(window_id) is not none {
    :refused(:another_command_waiting)
  } else if action is :set(wanted)
      and not state.window(window_id).ledger.has_room_for(wanted.setting) {
    :refused(:too_many_settings)
  } else {
    :waiting
  }

  command = Command { window: window_id, action, requested_at: now, status }
  state.commands.insert(id, command)
  command
}

fn change_interlock<R: Owned, E>(
  edit state: State,
  machine_id: Str,
  now: Moment,
  change: fn(edit Interlock) -> R fails E,
) -> R {
  var machine = state.machine(machine_id)
  outcome = change(edit machine.interlock)
  state.machines.put(machine_id, machine)
  if state.current_window(machine_id) is some((id, _)) { cancel_if_refused(edit state, id, now) }
  outcome
}

// This runs whenever rights may have shrunk, so that a later confirmation can't release a move
// that was asked for before the drop.
fn cancel_if_refused(edit state: State, window_id: Str, now: Moment) {
  claim stays_counted(old state, state)
  claim every id: Text {
    if state.commands.row(id) is some(command)
        and command.window == window_id
        and command.status is :waiting {
      is_in_scope(state, id)
    }
  }

  (id, command) = state.waiting_command(window_id) else return
  reason = state.refusal_of_action(window_id, command.action, now) else return
  state.commands.put(id, Command { ..command, status: :canceled(reason) })
}
