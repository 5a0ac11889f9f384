// The store's rules about a closed window's restoration list.
part of state

fn list_rules(before: State, after: State, edit tx: Tx) {
  after_restoration = after.windows.all_changes(before.windows, (_, was, now) => {
    window = now else return true
    was is not none
      or window.closing is not none
      or after.unrestored_window(window.terms.machine) is none
  })

  kept_after_restoration =
    tx.keeps_rule("no window opens while a restoration list is outstanding", after_restoration)
  proved require kept_after_restoration

  only_shrinks = after.windows.all_changes(before.windows, (_, was, now) => {
    earlier = was else return true
    window = now else return false
    by_its_owner = after.is_owner_of(window, tx.user_id)
    earlier.closing is none or keeps_edits(earlier.ledger, window.ledger, may_approve: by_its_owner)
  })

  kept_only_shrinks =
    tx.keeps_rule("a closed window's list only loses what the owner approves", only_shrinks)
  proved require kept_only_shrinks
}

// They differ at most in which changes are in place, and by new approvals.
pub fn keeps_edits(before: Ledger, after: Ledger, may_approve: Bool) -> Bool {
  claim if after.has_edits_of(before) { result }

  // So the list loses nothing without an approval, gains nothing, and keeps its originals.
  claim every name: Name {
    if result and after.owed(name) != before.owed(name) {
      may_approve and after.changes.get(name)?.is_approved == true
    }
  }

  after.changes.all((setting, _) => before.changes.has(setting))
    and before.changes.all((setting, change) => {
      later = after.changes.get(setting) else return false
      later.original == change.original
        and later.value == change.value
        and (later.is_approved == change.is_approved or (later.is_approved and may_approve))
    })
}

fn mark_rules(before: State, after: State, edit tx: Tx) {
  marked_for_good = after.windows.all_changes(before.windows, (_, was, now) => {
    was?.closing is none
      or was?.restored_at is none
      or (now?.restored_at == was?.restored_at and now?.ledger == was?.ledger)
  })

  kept_marked_for_good =
    tx.keeps_rule("a list that has been marked as dealt with never changes", marked_for_good)
  proved require kept_marked_for_good

  // Otherwise the machine would never be sent the list, and the next window could open.
  issued_first = after.windows.all_changes(before.windows, (_, was, now) => {
    now?.restored_at == was?.restored_at or was?.closing is not none
  })

  kept_issued_first = tx.keeps_rule("a list is only dealt with after it's issued", issued_first)
  proved require kept_issued_first

  // This is only guarded, since a proof doesn't know that a machine's key is never its owner.
  marked_in_time = after.windows.all_changes(before.windows, (id, was, now) => {
    window = now else return true
    window.restored_at == was?.restored_at
      or not after.is_owner_of(window, tx.user_id)
      or not after.has_change_under_way(id, tx.now)
  })

  tx.guard_rule("an owner marks no list while one of its changes is under way", marked_in_time)
}
