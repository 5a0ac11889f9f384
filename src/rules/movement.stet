// The store's rules about movement rights, which only a new confirmation brings back.
part of state

fn confirmation_rules(before: State, after: State, edit tx: Tx) {
  fresh_prompt = after.machines.all_changes(before.machines, (_, was, now) => {
    earlier = was?.interlock else return true
    later = now?.interlock else return false
    has_dropped = earlier.is_confirmed and not later.is_confirmed
    later.prompt > earlier.prompt or (later.prompt == earlier.prompt and not has_dropped)
  })

  kept_fresh_prompt = tx.keeps_rule("a prompt is never used again after a drop", fresh_prompt)
  proved require kept_fresh_prompt

  confirmed_anew = after.windows.all_changes(before.windows, (_, was, now) => {
    window = now else return true
    if was is not none or window.closing is not none { return true }
    awaits_new_confirmation(before, after, window.terms.machine)
  })

  kept_confirmed_anew = tx.keeps_rule("a new window needs a new confirmation", confirmed_anew)
  proved require kept_confirmed_anew

  same_axes = after.windows.all_changes(before.windows, (_, was, now) => {
    window = now else return true
    if was is none or was?.scope?.value.axes == window.scope?.value.axes { return true }
    awaits_new_confirmation(before, after, window.terms.machine)
  })

  kept_same_axes = tx.keeps_rule("new axes or limits need a new confirmation", same_axes)
  proved require kept_same_axes
}

// Whether this change leaves the machine unconfirmed, with every earlier prompt void.
fn awaits_new_confirmation(before: State, after: State, machine_id: Str) -> Bool {
  earlier = before.machines.get(machine_id)?.interlock else return false
  later = after.machines.get(machine_id)?.interlock else return false
  not later.is_confirmed and later.prompt > earlier.prompt
}

fn waiting_move_rules(before: State, after: State, edit tx: Tx) {
  canceled_at_drop = after.machines.all_changes(before.machines, (id, was, now) => {
    now?.interlock.prompt == was?.interlock.prompt or was is none or not after.has_waiting_move(id)
  })

  kept_canceled_at_drop = tx.keeps_rule("no move waits through a drop", canceled_at_drop)
  proved require kept_canceled_at_drop

  // This is only true of every route because no move ever waits without a confirmation.
  releases_nothing = after.machines.all_changes(before.machines, (id, was, now) => {
    is_confirmation = was?.interlock.is_confirmed == false and now?.interlock.is_confirmed == true
    not is_confirmation or not after.has_waiting_move(id)
  })

  tx.guard_rule("a confirmation releases no move that was already waiting", releases_nothing)
  if not tx.skips_proof {
    proved require if before.waiting_moves_are_confirmed() { after.waiting_moves_are_confirmed() }
    proved require if before.waiting_moves_are_confirmed() { releases_nothing }
  }
}

// Whether a move waits in the machine's open window.
fn State.has_waiting_move(self, machine_id: Str) -> Bool {
  claim result == any id: Text {
    @commands.row(id) is some(command)
      and command.is_waiting_move()
      and @windows.row(command.window) is some(window)
      and window.closing is none
      and window.terms.machine == machine_id
  }

  (window_id, _) = @current_window(machine_id) else return false
  (_, command) = @waiting_command(window_id) else return false
  command.action is :move(_)
}

// Every waiting move is in an open window, on a machine whose confirmation still stands.
spec fn State.waiting_moves_are_confirmed(self) -> Bool {
  every id: Text {
    if @commands.row(id) is some(command) and command.is_waiting_move() {
      @windows.row(command.window) is some(window)
        and window.closing is none
        and @machines.row(window.terms.machine)?.interlock.is_confirmed == true
    }
  }
}

pub proof fn new_state_has_no_unconfirmed_move() { claim State {}.waiting_moves_are_confirmed() }
