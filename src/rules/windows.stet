// The store's rules about a window's terms, its scope and its closing.
part of state

fn window_rules(before: State, after: State, edit tx: Tx) {
  by_owner = after.windows.all_changes(before.windows, (_, was, now) => {
    now is some(window) and match was {
      some(earlier) => window.terms == earlier.terms
      none => after.is_owner_of(window, tx.user_id)
    }
  })

  kept_by_owner = tx.keeps_rule("a window has the terms that the machine's owner gave it", by_owner)
  proved require kept_by_owner

  scoped_by_owner = after.windows.all_changes(before.windows, (_, was, now) => {
    earlier = was else return true
    window = now else return true
    window.scope == earlier.scope
      or (window.scope is not none
        and earlier.is_open(tx.now)
        and after.is_owner_of(window, tx.user_id))
  })

  kept_scoped_by_owner =
    tx.keeps_rule("only the owner replaces an open window's scope", scoped_by_owner)
  proved require kept_scoped_by_owner

  stays_closed = after.windows.all_changes(before.windows, (_, was, now) => {
    was?.closing is none or now?.closing == was?.closing
  })

  kept_stays_closed = tx.keeps_rule("a closed window stays closed", stays_closed)
  proved require kept_stays_closed
}
