// A window, and the one decision about what its technician may do.
import json { Json }
import ./command { Name }
import ./interlock { Interlock }
import ./ledger { Ledger }
import ./rights { Level, Refusal }

// What the owner agreed to, which never changes. `technician` is a member's id.
pub data Terms {
  machine: Text,
  technician: Text,
  technician_name: Text,
  level: Level,
  opened_at: Moment,
  ends_at: Moment,
}

pub type Ending = expired | closed_by_owner | closed_by_technician | technician_dismissed
pub data Closing { at: Moment, reason: Ending }
pub Closing is Json

// `restored_at` is when the owner or the machine said that the restoration list was dealt with.
pub data Window {
  terms: Terms,
  closing: Closing? = none,
  ledger: Ledger = Ledger.new(),
  restored_at: Moment? = none,
}

pub fn Window.awaits_restoration(self) -> Bool {
  claim result
    == (@closing is not none
      and @restored_at is none
      and any name: Name { @ledger.owed(name) is not none })

  @closing is not none and @restored_at is none and not @ledger.originals().is_empty()
}

pub fn Window.is_open(self, now: Moment) -> Bool { @closing is none and now < @terms.ends_at }

// Returns none if the technician may work at this level now.
pub fn Window.refusal(self, interlock: Interlock, level: Level, now: Moment) -> Refusal? {
  claim (result is none) == (@grants(level, now) and interlock.allows(level, now))

  @refusal_by_terms(level, now) else interlock.refusal(level, now)
}

pub fn Window.refusal_by_terms(self, level: Level, now: Moment) -> Refusal? {
  if not @is_open(now) { return :window_closed }
  if @terms.level.includes(level) { none } else { :beyond_window }
}

// The owner's half of the rule for `refusal`.
pub spec fn Window.grants(self, level: Level, now: Moment) -> Bool {
  @closing is none and now < @terms.ends_at and match level {
    :read => true
    :settings => @terms.level is :settings | :move
    :move => @terms.level is :move
  }
}
