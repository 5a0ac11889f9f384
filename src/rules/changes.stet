// The store's rules about changes to settings, from when they're sent until they're approved.
part of state

fn sent_change_rules(before: State, after: State, edit tx: Tx) {
  is_recorded = all_just_sent(before, after, command => {
    :set(wanted) = command.action else return true
    window = after.windows.get(command.window) else return false
    window.ledger.changes.get(wanted.setting) is some(change) and not change.is_approved
  })

  kept_is_recorded =
    tx.keeps_rule("no setting is changed without its original on record", is_recorded)
  proved require kept_is_recorded

  // An earlier report may show what the last window left behind, and has since been restored.
  seen_in_window = all_just_sent(before, after, command => {
    if command.action is not :set(_) { return true }
    terms = after.windows.get(command.window)?.terms else return false
    report = after.machines.get(terms.machine)?.interlock.report else return false
    report.observed_at >= terms.opened_at
  })

  kept_seen_in_window =
    tx.keeps_rule("a setting is only changed on a report from its own window", seen_in_window)
  proved require kept_seen_in_window

  is_under_way = all_just_sent(before, after, command => {
    if command.action is not :set(_) { return true }
    terms = after.windows.get(command.window)?.terms else return false
    machine = after.machines.get(terms.machine) else return false
    report = machine.interlock.report else return false
    machine.has_reported_since_first_release
      and machine.sent_change is some(sent)
      and sent.window == command.window
      and sent.start_by == min(report.stale_at(), terms.ends_at)
  })

  kept_is_under_way =
    tx.keeps_rule("a change that's sent is under way until its start_by", is_under_way)
  proved require kept_is_under_way

  ends_at_report = after.machines.all_changes(before.machines, (_, was, now) => {
    has_reported = now?.interlock.report is some(report) and was?.interlock.report != report
    if has_reported { return true }
    now?.sent_change == was?.sent_change
      and (was is none
        or now?.has_reported_since_first_release == was?.has_reported_since_first_release)
  })

  kept_ends_at_report =
    tx.keeps_rule("only an accepted report ends a change under way early", ends_at_report)
  proved require kept_ends_at_report
}

fn approval_rules(before: State, after: State, edit tx: Tx) {
  same_originals = after.windows.all_changes(before.windows, (_, was, now) => {
    earlier = was else return true
    window = now else return false
    by_its_owner = after.is_owner_of(window, tx.user_id)
    keeps_originals(earlier.ledger, window.ledger, may_approve: by_its_owner)
  })

  kept_same_originals =
    tx.keeps_rule("an original is kept until the owner approves the change", same_originals)
  proved require kept_same_originals

  seen_now = after.windows.all_changes(before.windows, (_, was, now) => {
    earlier = was else return true
    window = now else return true
    is_fresh = after.machines.get(window.terms.machine) is some(machine)
      and machine.has_reported_since_first_release
      and not earlier.awaits_late_approval_upgrade()
      and machine.interlock.refusal(:read, tx.now) is none

    approves_only_shown(earlier.ledger, window.ledger, is_fresh)
  })

  kept_seen_now =
    tx.keeps_rule("a change is only approved while a fresh report shows its value", seen_now)
  proved require kept_seen_now

  upgraded_by_report = after.windows.all_changes(before.windows, (_, was, now) => {
    earlier = was else return true
    window = now else return true
    if not earlier.awaits_late_approval_upgrade() or window.awaits_late_approval_upgrade() {
      return true
    }

    saves_new_report(before, after, window.terms.machine)
  })

  kept_upgraded_by_report =
    tx.keeps_rule("only an accepted report brings an old list up to date", upgraded_by_report)
  proved require kept_upgraded_by_report
}

fn keeps_originals(before: Ledger, after: Ledger, may_approve: Bool) -> Bool {
  claim if after.extends(before) { result }

  before.changes.all((setting, change) => {
    later = after.changes.get(setting) else return false
    change.is_approved
      or (later.original == change.original and (may_approve or not later.is_approved))
  })
}

fn approves_only_shown(before: Ledger, after: Ledger, is_fresh: Bool) -> Bool {
  claim if after.extends(before) { result }

  before.changes.all((setting, change) => {
    later = after.changes.get(setting) else return true
    change.is_approved
      or not later.is_approved
      or (is_fresh and change.is_applied and later.value == change.value)
  })
}
