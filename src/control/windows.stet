// Opening and closing windows.
part of control

pub fn open_window(edit state: State, id: Str, terms: Terms, now: Moment) {
  claim if succeeds { cancels_dropped_moves(old state, state) }
  claim same_requests(old state, state), stays_counted(old state, state)

  catch_up(edit state, terms.machine, now)
  if state.current_window(terms.machine) is not none {
    fail error.conflict("the machine already has an open window", code: "window_open")
  }

  // A new window would take the last one's leftover values for originals.
  if state.unrestored_window(terms.machine) is not none {
    fail error.conflict("the last window's settings aren't restored yet", code: "not_restored")
  }

  state.windows.insert(id, Window { terms })
  drop_movement(edit state, terms.machine, now)  // A confirmation was for the last window.
}

// A window whose time had already run out is recorded as having expired then, and one that's too
// far ahead of the clock as expiring now.
pub fn close_window(edit state: State, id: Str, reason: Ending, now: Moment) {
  claim state.windows.row(id) is some(closed) and closed.closing is not none
  claim stays_counted(old state, state)

  var window = state.window(id)
  if window.closing is not none { return }
  window.closing = if window.is_open(now) {
    Closing { at: now, reason }
  } else {
    Closing { at: min(now, window.terms.ends_at), reason: :expired }
  }

  window.is_upgraded_for_late_approvals = true
  state.windows.put(id, window)
  cancel_if_refused(edit state, id, now)
}

fn already_closed() -> error.Error {
  error.conflict("the window has closed", code: "window_closed")
}

pub fn still_open() -> error.Error {
  error.conflict("the window hasn't closed", code: "window_open")
}
