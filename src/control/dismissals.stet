// Ending a technician's access, and closing their windows.
part of control

// A dismissal's change ends at either of these, so that it fits in a full server's memory.
const most_closed_at_once = 100
const most_bytes_at_once = 250_000

// Ends a technician's access. A dismissal that was cut short may be begun again.
pub fn begin_dismissal(edit state: State, member: Str) {
  claim state.technicians.row(member) is none

  // It never looks like success when there was nothing to end.
  claim succeeds
    == ((old state).technicians.row(member) is not none or any id: Text {
      (old state).windows.row(id) is some(window)
        and window.terms.technician == member
        and window.closing is none
    })

  if not state.technicians.has(member) and state.windows.count_by(it => it.open_for, member) == 0 {
    fail error.conflict("that member isn't a technician", code: "not_a_technician")
  }

  state.technicians.remove(member)
}

// Closes some of a dismissed technician's windows, and returns true once none is left to close.
pub fn close_after_dismissal(edit state: State, member: Str, now: Moment) -> Bool {
  claim cancels_dropped_moves(old state, state), stays_counted(old state, state)
  claim if result and state.technicians.row(member) is none {
    every id: Text {
      if state.windows.row(id) is some(window) and window.terms.technician == member {
        window.closing is not none
      }
    }
  }

  if state.technicians.has(member) { return true }  // They've been appointed again.
  batch = state.windows.all_with_key(it => it.open_for, member).limit(most_closed_at_once).keys()
  var bytes = 0
  for id in batch {
    invariant only_cancels(old state, state), cancels_dropped_moves(old state, state)
    invariant stays_counted(old state, state)
    invariant every other: Text {
      state.windows.row(other)?.terms == (old state).windows.row(other)?.terms
    }

    if bytes >= most_bytes_at_once { break }
    bytes += state.window(id).rough_bytes()
    close_window(edit state, id, :technician_dismissed, now)
  }

  state.windows.count_by(it => it.open_for, member) == 0
}
