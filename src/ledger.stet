// The settings that were changed during a window, and what they were before.
import server/store
import ./command { Name, Value }

const max_settings = 500

// `original` is what the machine held before the first edit since any approval, and `value` is what
// it was last told to hold. `is_applied` is whether it held that in the last report with which the
// change was compared. Each accepted report is compared while the window is open or its list is
// outstanding, so `is_applied` stays as it is once the list is marked or empty.
pub data Change {
  original: Value,
  value: Value,
  is_applied: Bool = false,
  is_approved: Bool = false,
}

pub type Ledger { pub readonly changes: Map<Name, Change> = Map() }
  // However often a setting is edited, only an approval ends the duty to restore its original.
  claim every method except [approve] { @extends(old self) }

pub Ledger is store.Row, Equal

pub fn Ledger.new() -> Ledger {
  claim every name: Name { result.owed(name) is none }

  Ledger {}
}

// The value that the setting has to be restored to, if any.
pub spec fn Ledger.owed(self, name: Name) -> Value? {
  change = try @changes.get(name)
  if change.is_approved { none } else { change.original }
}

// It has every setting that `earlier` has, and owes all that `earlier` owes.
pub spec fn Ledger.extends(self, earlier: Ledger) -> Bool {
  every name: Name {
    if earlier.changes.has(name) {
      @changes.has(name) and (earlier.owed(name) is none or @owed(name) == earlier.owed(name))
    }
  }
}

// It differs from `earlier` at most in which changes are marked as in place.
pub spec fn Ledger.has_edits_of(self, earlier: Ledger) -> Bool {
  every name: Name {
    @changes.get(name)?.original == earlier.changes.get(name)?.original
      and @changes.get(name)?.value == earlier.changes.get(name)?.value
      and @changes.get(name)?.is_approved == earlier.changes.get(name)?.is_approved
  }
}

// No change is marked as in place unless `settings` has its value.
pub spec fn Ledger.agrees_with(self, settings: Map<Name, Value>) -> Bool {
  every name: Name {
    if @changes.get(name) is some(change) and change.is_applied {
      settings.get(name) == change.value
    }
  }
}

pub fn Ledger.has_room_for(self, setting: Name) -> Bool {
  @changes.size < max_settings or @changes.has(setting)
}

// Notes that the machine, which holds `held`, is being told to hold `value`. The change is owed
// from now on, since a machine that never answers may still have made it.
pub fn Ledger.record(edit self, setting: Name, held: Value, value: Value) {
  claim @owed(setting) == ((old self).owed(setting) else held)
  claim every other: Name {
    other == setting or @changes.get(other) == (old @changes).get(other)
  }

  claim @changes.get(setting) is some(change)
    and change.value == value
    and not change.is_applied
    and not change.is_approved

  original = if @changes.get(setting) is some(earlier) and not earlier.is_approved {
    copy earlier.original
  } else {
    held
  }

  @changes[setting] = Change { original, value }
}

// Notes which changes a report of the machine's settings shows to be in place.
pub fn Ledger.observe(edit self, settings: Map<Name, Value>) {
  claim @has_edits_of(old self)
  claim every name: Name { @owed(name) == (old self).owed(name) }
  claim every name: Name {
    if (old @changes).get(name) is some(was) {
      @changes.get(name) == Change { ..was, is_applied: settings.get(name) == was.value }
    }
  }

  for name, edit change in @changes { change.is_applied = settings.get(name) == change.value }
}

pub type BadApproval = not_changed | another_value | no_fresh_report | not_applied

// The owner names the value, so that they can't approve an edit that they haven't seen. It has to
// be in place, or an earlier edit that they didn't approve could be left on the machine.
// `is_fresh` is whether the last report that was observed can still be relied on.
pub fn Ledger.approve(edit self, setting: Name, value: Value, is_fresh: Bool) {
  claim succeeds
    == ((old @changes).get(setting) is some(seen)
      and seen.value == value
      and seen.is_applied
      and is_fresh)
  claim if succeeds { @owed(setting) is none } else { identical(self, old self) }
  claim every other: Name { other == setting or @owed(other) == (old self).owed(other) }

  edit change = @changes.get(setting) else fail BadApproval.not_changed
  if change.value != value { fail BadApproval.another_value }
  if not is_fresh { fail BadApproval.no_fresh_report }
  if not change.is_applied { fail BadApproval.not_applied }
  change.is_approved = true
}

// The restoration list: each setting with an unapproved change, and its original value.
pub fn Ledger.originals(self) -> Map<Name, Value> {
  claim every name: Name { result.get(name) == @owed(name) }

  var originals = Map<Name, Value>()
  for name, change in @changes {
    if not change.is_approved { originals[name] = change.original }
  }

  originals
}
