// The settings, values and axis travel to which an owner has limited a window.
import json { Json }
import ./command { Action, Name, Value }
import ./decimals { is_at_most }
import ./rights { Refusal }

const max_settings = 100
const max_axes = 20

// The values that a setting may be given. With none of these fields, that's any value.
pub data Choice { min: Value? = none, max: Value? = none, values: List<Value>? = none }
  where values is none or (min is none and max is none), "can't have both values and a bound",
    values?.size != 0, "can't have an empty list of values",
    are_bounds(min, max), "needs two decimals for bounds, with min no greater than max"

// A null isn't taken for a field that was left out, since that would allow any value.
pub Choice is Json { null_is_none = false }

fn are_bounds(min: Value?, max: Value?) -> Bool {
  if min is some(low) and max is some(high) { is_at_most(low, high) } else { min == max }
}

fn Choice.includes(self, value: Value) -> Bool {
  if @values is some(listed) { return listed.has(value) }
  if @min is some(min) and @max is some(max) {
    return is_at_most(min, value) and is_at_most(value, max)
  }

  true
}

// This and Travel are in micrometers from where the axis stood when the window opened.
pub data Reach { min: i32, max: i32 } where min <= 0 <= max, "has to include 0"

type Choices = Map<Name, Choice> where it.size <= max_settings
type Reaches = Map<Name, Reach> where it.size <= max_axes

pub data Scope { settings: Choices = Map(), axes: Reaches = Map() }
pub Scope is Json

// A scope may list thousands of values, so a window's copies share it.
pub type SharedScope = distinct Frozen<Scope>

// A list that's read from the disk has up to twice the room that it needs, and the store can't trim
// what's frozen. The copy has none to spare, so a scope takes no more memory after a restart.
pub SharedScope is StandIn {
  fn stand_in(self) -> Frozen<Scope> { @value }

  fn from_stand_in(take loaded: Frozen<Scope>) -> SharedScope? {
    SharedScope(Frozen.of(copy loaded.value))
  }
}

// The axis is somewhere from `low` to `high`.
pub data Travel { low: Int = 0, high: Int = 0 }
pub Travel is Json

// Until the machine says that the move succeeded, it may have run fully, partly or not at all.
pub fn Travel.note_sent(edit self, distance: i32) {
  if distance > 0 { @high += distance } else { @low += distance }
}

// The move has run fully, so the end that `note_sent` left behind follows.
pub fn Travel.note_success(edit self, distance: i32) {
  if distance > 0 { @low += distance } else { @high += distance }
}

// An axis that's beyond one limit may still head for the other.
fn Reach.has_room_for(self, distance: i32, travel: Travel) -> Bool {
  if distance > 0 { return travel.high + distance <= @max }
  distance == 0 or travel.low + distance >= @min
}

// Returns none if the scope allows the action. `travel` has each of the scope's axes.
pub fn Scope.refusal(self, action: Action, travel: Map<Name, Travel>) -> Refusal? {
  claim (result is none) == @permits(action, travel)
  claim result is none or result == if @names(action) { :outside_range } else { :outside_scope }

  is_in_range = match action {
    :read(_) => true
    :set(wanted) => {
      choice = @settings.get(wanted.setting) else return :outside_scope
      choice.includes(wanted.value)
    }
    :move(move) => {
      reach = @axes.get(move.axis) else return :outside_scope
      so_far = travel.get(move.axis) else panic("each of a scope's axes has its travel")
      reach.has_room_for(move.micrometers, so_far)
    }
  }

  if is_in_range { none } else { :outside_range }
}

spec fn Scope.names(self, action: Action) -> Bool {
  match action {
    :read(_) => true
    :set(wanted) => @settings.has(wanted.setting)
    :move(move) => @axes.has(move.axis)
  }
}

// The rule for `refusal`. All that they share is `is_at_most`, which is only tested.
pub spec fn Scope.permits(self, action: Action, travel: Map<Name, Travel>) -> Bool {
  match action {
    :read(_) => true
    :set(wanted) => @settings.get(wanted.setting) is some(choice)
      and (if choice.values is some(listed) { listed.has(wanted.value) })
      and (if choice.min is some(min) { is_at_most(min, wanted.value) })
      and (if choice.max is some(max) { is_at_most(wanted.value, max) })
    :move(move) => @axes.get(move.axis) is some(reach)
      and travel.get(move.axis) is some(so_far)
      and (move.micrometers <= 0 or so_far.high + move.micrometers <= reach.max)
      and (move.micrometers >= 0 or so_far.low + move.micrometers >= reach.min)
  }
}
