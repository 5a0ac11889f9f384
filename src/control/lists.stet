// Approving changes, and marking a restoration list as dealt with.
part of control

pub fn approve_change(
  edit state: State,
  window_id: Str,
  setting: Name,
  value: Value,
  times: Times,
) {
  heed_clock(edit state, state.window(window_id).terms.machine, times)
  approve_change_at(edit state, window_id, setting, value, times.store)
}

fn approve_change_at(edit state: State, window_id: Str, setting: Name, value: Value, now: Moment) {
  claim stays_counted(old state, state)

  // An approval only lets go of the setting that it names, if that's known to hold the named value.
  claim if succeeds {
    (old state).windows.row(window_id) is some(before)
      and state.windows.row(window_id) is some(after)
      and before.ledger.changes.get(setting) is some(change)
      and change.value == value
      and change.is_applied
      and after.ledger.owed(setting) is none
      and every other: Name {
        other == setting or after.ledger.owed(other) == before.ledger.owed(other)
      }
  }

  // No change is added, edited or lost.
  claim if (old state).windows.row(window_id) is some(before) {
    state.windows.row(window_id) is some(after)
      and keeps_edits(before.ledger, after.ledger, may_approve: true)
  }

  // It changes nothing else about any window, so a closed one gets no right back.
  claim every id: Text {
    if (old state).windows.row(id) is some(before) {
      state.windows.row(id) is some(after)
        and if succeeds and id == window_id {
          identical(after, Window { ..before, ledger: after.ledger })
        } else {
          identical(after, before)
        }
    }
  }

  // It's given exactly when the window is open or its list is outstanding, and the last report is
  // fresh and showed that value.
  claim succeeds
    == ((old state).windows.row(window_id) is some(window)
      and (window.grants(:read, now) or window.owes_settings())
      and (window.closing is none or window.is_upgraded_for_late_approvals)
      and (old state).machines.row(window.terms.machine) is some(machine)
      and machine.interlock.allows(:read, now)
      and machine.has_reported_since_first_release
      and window.ledger.changes.get(setting) is some(change)
      and change.value == value
      and change.is_applied)

  saved = state.window(window_id)
  if not saved.takes_approvals(now) { fail already_closed() }
  machine = state.machine(saved.terms.machine)
  is_fresh = machine.has_reported_since_first_release
    and not saved.awaits_late_approval_upgrade()
    and machine.interlock.refusal(:read, now) is none
  change_window(
    edit state,
    window_id,
    window => window.ledger.approve(setting, value, is_fresh),
  ) catch e {
    fail error.conflict("the change can't be approved", code: "{e}")
  }
}

// Saying so again changes nothing.
pub fn mark_restored(edit state: State, id: Str, now: Moment) {
  window = state.window(id)
  if window.closing is none { fail still_open() }
  if window.restored_at is none { state.windows.put(id, Window { ..window, restored_at: now }) }
}

// The machine is never sent a list that's been marked, so the owner has to wait for it.
pub fn mark_restored_as_owner(edit state: State, id: Str, now: Moment) {
  claim if succeeds { state.windows.row(id)?.restored_at is not none }
  claim if (old state).windows.row(id) is some(window)
      and (old state).machines.row(window.terms.machine) is some(machine)
      and machine.has_reported_since_first_release {
    is_under_way = machine.sent_change is some(sent) and sent.window == id and now < sent.start_by
    succeeds == (window.closing is not none and not is_under_way)
  }

  if state.window(id).closing is not none and state.has_change_under_way(id, now) {
    fail error.conflict("the machine may still make a change", code: "change_under_way")
  }

  mark_restored(edit state, id, now)
}
