// The store's rules about asking for commands, and sending them.
part of state

fn request_rules(before: State, after: State, edit tx: Tx) {
  by_technician = after.commands.all_changes(before.commands, (_, was, now) => {
    now is some(command) and match was {
      some(earlier) => command.window == earlier.window and command.action == earlier.action
      none => after.windows.get(command.window)?.terms.technician == tx.user_id
    }
  })

  kept_by_technician =
    tx.keeps_rule("a command is what the window's technician asked for", by_technician)
  proved require kept_by_technician

  is_final = after.commands.all_changes(before.commands, (_, was, now) => {
    was?.status is none | some(:waiting) or now?.status == was?.status
  })

  kept_is_final = tx.keeps_rule("a command that has stopped waiting never waits again", is_final)
  proved require kept_is_final
}

fn sending_rules(before: State, after: State, edit tx: Tx) {
  sent_if_allowed = all_just_sent(before, after, command => {
    window = after.windows.get(command.window) else return false
    machine = after.machines.get(window.terms.machine) else return false
    window.refusal_of_level(machine.interlock, command.action.level(), tx.now) is none
  })

  kept_sent_if_allowed = tx.keeps_rule("a command is only sent while it's allowed", sent_if_allowed)
  proved require kept_sent_if_allowed

  // The window's travel has the move once it's sent, so this goes by the window as it was.
  sent_in_scope = all_just_sent(before, after, command => {
    window = before.windows.get(command.window) else return false
    window.refusal_by_scope(command.action) is none
      and after.windows.get(command.window)?.scope == window.scope
  })

  kept_sent_in_scope = tx.keeps_rule("no command is sent that its scope refuses", sent_in_scope)
  proved require kept_sent_in_scope

  sent_if_appointed = all_just_sent(before, after, command => {
    after.windows.get(command.window) is some(window)
      and after.technicians.has(window.terms.technician)
  })

  kept_sent_if_appointed =
    tx.keeps_rule("no command is sent for a dismissed technician", sent_if_appointed)
  proved require kept_sent_if_appointed

  with_new_report = all_just_sent(before, after, command => {
    after.windows.get(command.window) is some(window)
      and saves_new_report(before, after, window.terms.machine)
  })

  kept_with_new_report =
    tx.keeps_rule("a command is only sent as its machine's new report is saved", with_new_report)
  proved require kept_with_new_report
}
