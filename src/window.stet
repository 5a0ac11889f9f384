// A window, and the one decision about what its technician may do.
import json { Json }
import server/store
import ./command { Action, Command, Name }
import ./interlock { Interlock }
import ./ledger { Ledger }
import ./rights { Level, Refusal }
import ./scope { SharedScope, Travel }

// A window that's dated further ahead than this was opened by a clock that has since been put
// right.
pub const max_opening_lead = 1m

// What the owner agreed to, which never changes. `technician` is a member's id.
pub data Terms {
  machine: Text,
  technician: Text,
  technician_name: Text,
  level: Level,
  opened_at: Moment,
  ends_at: Moment,
}

pub type Ending = expired | closed_by_owner | closed_by_technician | technician_dismissed
pub data Closing { at: Moment, reason: Ending }
pub Closing is Json

// `restored_at` is when the owner or the machine said that the restoration list was dealt with.
// `travel` has each of the scope's axes, and counts every move since the window opened.
//
// The releases before late approvals compared no report with a closed window's ledger.
// `is_upgraded_for_late_approvals` is whether a later one closed the window, or has compared a
// report with its ledger.
pub data Window {
  terms: Terms,
  closing: Closing? = none,
  ledger: Ledger = Ledger.new(),
  restored_at: Moment? = none,
  scope: SharedScope? = none,
  travel: Map<Name, Travel> = Map(),
  is_upgraded_for_late_approvals: Bool = false,
}

pub Window is store.Row { is_upgraded_for_late_approvals as "is_tracked" }

pub fn Window.awaits_restoration(self) -> Bool {
  claim result
    == (@closing is not none
      and @restored_at is none
      and any name: Name { @ledger.owed(name) is not none })

  @closing is not none and @restored_at is none and not @ledger.originals().is_empty()
}

pub fn Window.is_open(self, now: Moment) -> Bool {
  @closing is none and @terms.opened_at <= now + max_opening_lead and now < @terms.ends_at
}

// About how much its ledger and scope add to a change that saves it.
pub fn Window.rough_bytes(self) -> Int {
  longest_change = 500
  @ledger.changes.size * longest_change + json.encode(@scope?.value).size
}

// A window whose time has run out has its list, even before it's saved as closed.
pub fn Window.takes_approvals(self, now: Moment) -> Bool {
  claim result == (@grants(:read, now) or @owes_settings())

  @is_open(now) or (@restored_at is none and not @ledger.originals().is_empty())
}

// It closed before late approvals, so its ledger may not have seen the last accepted report.
pub fn Window.awaits_late_approval_upgrade(self) -> Bool {
  @closing is not none and not @is_upgraded_for_late_approvals
}

// Returns none if the technician has this level's right now, whatever the scope names.
pub fn Window.refusal_of_level(self, interlock: Interlock, level: Level, now: Moment) -> Refusal? {
  claim (result is none) == (@grants(level, now) and interlock.allows(level, now))

  @refusal_by_terms(level, now) else interlock.refusal(level, now)
}

// Returns none if the technician may have this done now: they have its right, and it's in scope.
pub fn Window.refusal_of_action(
  self,
  interlock: Interlock,
  action: Action,
  now: Moment,
) -> Refusal? {
  claim (result is none)
    == (@grants(action.level(), now) and @permits(action) and interlock.allows(action.level(), now))

  // The scope's reasons come after the window's, and before the machine's.
  claim (result is some(:outside_scope | :outside_range))
    == (@grants(action.level(), now) and not @permits(action))

  level = action.level()
  @refusal_by_terms(level, now)
    else @refusal_by_scope(action)
    else @refusal_of_level(interlock, level, now)
}

pub fn Window.refusal_by_scope(self, action: Action) -> Refusal? {
  claim (result is none) == @permits(action)
  claim result is none | some(:outside_scope | :outside_range)

  (try @scope).value.refusal(action, @travel)
}

pub fn Window.refusal_by_terms(self, level: Level, now: Moment) -> Refusal? {
  if not @is_open(now) { return :window_closed }
  if @terms.level.includes(level) { none } else { :beyond_window }
}

// Adds a command to the travel, with whatever has become of it.
pub fn Window.count(edit self, command: Command) {
  if command.status is not :sent(_) { return }
  @count_sent(command.action)
  if command.outcome?.succeeded == true { @count_success(command.action) }
}

pub fn Window.count_sent(edit self, action: Action) {
  :move(move) = action else return
  if edit @travel.get(move.axis) is some(travel) { travel.note_sent(move.micrometers) }
}

pub fn Window.count_success(edit self, action: Action) {
  :move(move) = action else return
  if edit @travel.get(move.axis) is some(travel) { travel.note_success(move.micrometers) }
}

// The owner's half of the rule for `refusal_of_level`.
pub spec fn Window.grants(self, level: Level, now: Moment) -> Bool {
  @closing is none and @terms.covers(now) and match level {
    :read => true
    :settings => @terms.level is :settings | :move
    :move => @terms.level is :move
  }
}

// It hasn't run out, and the time that's left is at most a minute more than the owner chose.
pub spec fn Terms.covers(self, now: Moment) -> Bool {
  chosen = @ends_at.micros() - @opened_at.micros()
  0 < @ends_at.micros() - now.micros() <= chosen + 60_000_000
}

pub spec fn Window.permits(self, action: Action) -> Bool {
  if @scope is some(scope) { scope.value.permits(action, @travel) }
}

// Its list has a setting on it, and hasn't been marked as dealt with.
pub spec fn Window.owes_settings(self) -> Bool {
  @restored_at is none and any name: Name { @ledger.owed(name) is not none }
}
