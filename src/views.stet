// What several routes send. Stored rows aren't Json, so that a new field isn't sent by accident.
import json { Json }
import ./command { Name, Value }
import ./rights { Level, Refusal }
import ./scope { Scope, Travel }
import ./state { State }
import ./window { Closing }

// `rights` is what the technician may do now, and `limited_by` says why that's less than `level`.
// Neither depends on what `scope` names.
pub data WindowView {
  id: Text,
  machine: Text,
  machine_name: Text,
  technician: Text,
  level: Level,
  opened_at: Moment,
  ends_at: Moment,
  closed: Closing?,
  rights: List<Level>,
  limited_by: Refusal?,
  scope: Frozen<Scope>?,
  travel: Map<Name, Travel>?,
}

pub WindowView is Json { writes_null = true }

pub fn window(state: State, id: Str, now: Moment) -> WindowView {
  claim result.id == id

  // A machine stops a move that's under way when `rights` loses it.
  claim state.windows.row(id) is some(stored)
    and state.machines.row(stored.terms.machine) is some(its_machine)
    and every level: Level {
      result.rights.has(level)
        == (stored.grants(level, now) and its_machine.interlock.allows(level, now))
    }

  shown = state.window(id)
  terms = shown.terms
  machine = state.machine(terms.machine)
  WindowView {
    id,
    machine: terms.machine,
    machine_name: machine.name,
    technician: terms.technician_name,
    level: terms.level,
    opened_at: terms.opened_at,
    ends_at: terms.ends_at,
    closed: shown.closing,
    rights: Level.all.filter(
      level => shown.refusal_of_level(machine.interlock, level, now) is none
    ),
    limited_by: shown.refusal_of_level(machine.interlock, terms.level, now),
    scope: shown.scope?.value,
    travel: if shown.scope is none { none } else { shown.travel },
  }
}

// `settings` has the value to put back, for each setting.
pub data RestorationList { window: Text, settings: Map<Name, Value>, restored_at: Moment? }
pub RestorationList is Json { writes_null = true }

// Returns none until the window has closed.
pub fn restoration_list(state: State, id: Str) -> RestorationList? {
  claim if state.windows.row(id) is some(stored) {
    (result is none) == (stored.closing is none)
      and if result is some(list) {
        every name: Name { list.settings.get(name) == stored.ledger.owed(name) }
      }
  }

  closed = state.window(id)
  if closed.closing is none { return none }
  RestorationList {
    window: id,
    settings: closed.ledger.originals(),
    restored_at: closed.restored_at,
  }
}
