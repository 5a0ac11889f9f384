// What ends because time has passed.
part of control

// Applies whatever has lapsed by `now`.
pub fn catch_up(edit state: State, machine_id: Str, now: Moment) {
  claim only_cancels(old state, state), keeps_ledgers(old state, state)
  claim cancels_dropped_moves(old state, state), has_no_lapsed_window(state, machine_id, now)
  claim same_limits(old state, state), stays_counted(old state, state)
  claim same_requests(old state, state), keeps_closed_windows(old state, state)

  change_interlock(edit state, machine_id, now, interlock => interlock.expire(now))
  prove stays_counted(old state, state)  // Without this, the claim needs the longer search.
  (id, window) = state.current_window(machine_id) else return
  if not window.is_open(now) {
    close_window(edit state, id, :expired, now)
  } else if not state.technicians.has(window.terms.technician) {
    close_window(edit state, id, :technician_dismissed, now)
  }
}

// Each change that relies on a report begins with this, for the reason that clock.stet gives.
fn heed_clock(edit state: State, machine_id: Str, times: Times) {
  claim only_cancels(old state, state), keeps_ledgers(old state, state)
  claim cancels_dropped_moves(old state, state), stays_counted(old state, state)
  claim same_limits(old state, state), same_requests(old state, state)
  claim keeps_closed_windows(old state, state), same_terms_and_ledgers(old state, state)
  claim same_owners(old state, state)

  // It forgets no report that's fresh by the clock.
  claim every id: Text {
    if (old state).machines.row(id)?.interlock.report is some(report)
        and report.counts_at(times.clock) {
      state.machines.row(id)?.interlock.report == report
    }
  }

  if times.clock < times.store { catch_up(edit state, machine_id, times.clock) }
}
