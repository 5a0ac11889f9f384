// The store's rules about who is a technician, and who owns a machine.
part of state

fn technician_rules(before: State, after: State, edit tx: Tx) {
  by_admin = after.technicians.all_changes(before.technicians, (_, _, _) => tx.role >= admin_role)
  kept_by_admin = tx.keeps_rule("only an admin says who is a technician", by_admin)
  proved require kept_by_admin

  // Anyone can open windows for a technician, so a change that closed them could be made too
  // large to save.
  stands_alone = after.technicians.all_changes(before.technicians, (_, _, now) => {
    now is not none or after.windows.all_changes(before.windows, (_, _, _) => false)
  })

  kept_stands_alone =
    tx.keeps_rule("a dismissal doesn't wait for any window to close", stands_alone)
  proved require kept_stands_alone

  revives_nothing = after.technicians.all_changes(before.technicians, (member, was, now) => {
    was is not none or now is none or after.windows.count_by(it => it.open_for, member) == 0
  })

  kept_revives_nothing = tx.keeps_rule("an appointment revives no window", revives_nothing)
  proved require kept_revives_nothing
}

fn owner_rules(before: State, after: State, edit tx: Tx) {
  admitted_for_good = after.admissions.all_changes(before.admissions, (_, _, now) => {
    now is not none and tx.role >= admin_role
  })

  kept_admitted_for_good =
    tx.keeps_rule("only an admin admits an owner, and nobody withdraws that", admitted_for_good)
  proved require kept_admitted_for_good

  by_admitted = after.machines.all_changes(before.machines, (_, was, now) => {
    machine = now else return true
    was is not none or before.is_admitted(machine.owner)
  })

  kept_by_admitted = tx.keeps_rule("only an admitted owner registers a machine", by_admitted)
  proved require kept_by_admitted

  same_owner = after.machines.all_changes(before.machines, (_, was, now) => {
    now is some(machine) and machine.owner == (was?.owner else tx.user_id)
  })

  kept_same_owner = tx.keeps_rule("a machine stays with the member who registered it", same_owner)
  proved require kept_same_owner
}
