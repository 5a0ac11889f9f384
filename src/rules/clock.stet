// The store's rules about a report that's ahead of the server's clock. ../clock.stet says why
// the others, which go by `tx.now`, aren't enough.
part of state

// These are only guarded, since a proof can't compare two readings of the clock.
fn clock_rules(before: State, after: State, edit tx: Tx) {
  clock = Clock.now()
  saved_in_time = after.machines.all_changes(before.machines, (id, was, now) => {
    later = now?.interlock else return true
    is_new = later.report != was?.interlock.report
      or (later.is_confirmed and was?.interlock.is_confirmed != true)

    not is_new or not after.has_report_ahead(id, clock)
  })

  tx.guard_rule("no report that's ahead of the clock is saved or confirmed", saved_in_time)

  asked_in_time = after.commands.all_changes(before.commands, (_, was, now) => {
    command = now else return true
    if command.status is not :waiting | :sent(_) or was?.status == command.status { return true }
    after.windows.get(command.window) is some(window)
      and not after.has_report_ahead(window.terms.machine, clock)
  })

  tx.guard_rule("no command waits or leaves on a report that's ahead of the clock", asked_in_time)

  approved_in_time = after.windows.all_changes(before.windows, (_, was, now) => {
    earlier = was else return true
    window = now else return true
    not after.has_report_ahead(window.terms.machine, clock)
      or approves_only_shown(earlier.ledger, window.ledger, is_fresh: false)
  })

  tx.guard_rule("nothing is approved on a report that's ahead of the clock", approved_in_time)
}

fn State.has_report_ahead(self, machine_id: Str, clock: Moment) -> Bool {
  @machines.get(machine_id)?.interlock.report is some(report) and report.is_ahead_of(clock)
}
