// Confirming movement rights, and dropping them.
part of control

pub fn confirm_movement(
  edit state: State,
  machine_id: Str,
  operator: Str,
  prompt: Int,
  times: Times,
) {
  heed_clock(edit state, machine_id, times)
  confirm_movement_at(edit state, machine_id, operator, prompt, times.store)
}

// Movement rights are only ever confirmed for an open window that grants them.
fn confirm_movement_at(
  edit state: State,
  machine_id: Str,
  operator: Str,
  prompt: Int,
  now: Moment,
) {
  claim stays_counted(old state, state)
  claim if succeeds {
    state.machines.differs_only_at(old state.machines, machine_id)
  }

  claim succeeds
    == ((old state).machines.row(machine_id) is some(machine)
      and machine.interlock.takes(operator, prompt, now)
      and any id: Text {
        (old state).windows.row(id) is some(window)
          and window.terms.machine == machine_id
          and window.grants(:move, now)
      })

  (_, window) = state.current_window(machine_id) else fail BadConfirmation.refused(:window_closed)
  if window.refusal_by_terms(:move, now) is some(reason) { fail BadConfirmation.refused(reason) }
  change_interlock(
    edit state,
    machine_id,
    now,
    interlock => interlock.confirm(operator, prompt, now),
  )
}

pub fn drop_movement(edit state: State, machine_id: Str, now: Moment) {
  claim cancels_dropped_moves(old state, state), stays_counted(old state, state)
  claim (old state).machines.row(machine_id) is some(before)
    and state.machines.row(machine_id) is some(after)
    and not after.interlock.is_confirmed
    and after.interlock.prompt > before.interlock.prompt

  change_interlock(edit state, machine_id, now, interlock => interlock.drop_movement())
}
