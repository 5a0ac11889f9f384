// Proves that a window's travel says where its axes can be. None of this runs.
import ./command { Command, Move, Name }
import ./scope { Travel }
import ./state { State }

pub type End = low | high

pub spec fn end_of(travel: Travel, end: End) -> Int {
  if end is :low { travel.low } else { travel.high }
}

// The distance by which the command told this axis to move, if it was sent.
spec fn sent_distance(command: Command, axis: Name) -> Int {
  :move(move) = command.action else return 0
  if command.status is :sent(_) and move.axis == axis { move.micrometers } else { 0 }
}

// What the command adds to one end of the axis's travel.
pub spec fn share(command: Command, axis: Name, end: End) -> Int {
  distance = sent_distance(command, axis)
  if command.outcome?.succeeded == true { return distance }
  if end is :low { min(distance, 0) } else { max(distance, 0) }
}

spec fn share_in(command: Command, window_id: Str, axis: Name, end: End) -> Int {
  if command.window == window_id { share(command, axis, end) } else { 0 }
}

// What the window's commands add up to.
pub spec fn total(state: State, window_id: Str, axis: Name, end: End) -> Int {
  state.commands.sum(command => share_in(command, window_id, axis, end))
}

// The travel that's saved with each window is what its commands add up to.
pub spec fn is_counted(state: State) -> Bool {
  opaque
  has_no_early_outcome(state) and every id: Text, axis: Name, end: End {
    if state.windows.row(id) is some(window) and window.travel.get(axis) is some(travel) {
      end_of(travel, end) == total(state, id, axis, end)
    }
  }
}

// Only a command that was sent has an outcome.
spec fn has_no_early_outcome(state: State) -> Bool {
  every id: Text {
    if state.commands.row(id) is some(command) {
      command.outcome is none or command.status is :sent(_)
    }
  }
}

pub spec fn stays_counted(before: State, after: State) -> Bool {
  if is_counted(before) { is_counted(after) }
}

// That's true of a new store, and of one from before scopes. `State.rules` keeps it true.
pub proof fn starts_counted(state: State) {
  require has_no_early_outcome(state)
  require every id: Text {
    if state.windows.row(id) is some(window) { window.travel.is_empty() }
  }

  claim is_counted(state)
}

// The command may really have carried the axis this far.
spec fn may_have_run(command: Command, axis: Name, run: Int) -> Bool {
  distance = sent_distance(command, axis)
  if command.outcome?.succeeded == true { run == distance } else { is_part_of(run, distance) }
}

spec fn is_part_of(run: Int, distance: Int) -> Bool { 0 <= run <= distance or distance <= run <= 0 }

// However far each of the window's moves really ran, no part of one that its scope permits carries
// the axis past the limit that it's heading for. `runs` has those distances, by command.
pub proof fn no_move_overruns(
  state: State,
  window_id: Text,
  move: Move,
  runs: SpecMap<Text, Int>,
  part: Int,
) {
  spec rows = state.commands.contents().entry_list()

  require is_counted(state), is_part_of(part, move.micrometers)
  require every row in rows {
    run = runs.get(row.key) else 0
    if row.value.window == window_id { may_have_run(row.value, move.axis, run) } else { run == 0 }
  }

  spec reached = rows.sum(row => runs.get(row.key) else 0) + part
  claim if state.windows.row(window_id) is some(window)
      and window.scope is some(scope)
      and window.permits(:move(move)) {
    scope.value.axes.get(move.axis) is some(reach)
      and (move.micrometers <= 0 or reached <= reach.max)
      and (move.micrometers >= 0 or reached >= reach.min)
  }

  sum_le(
    rows,
    row => share_in(row.value, window_id, move.axis, :low),
    row => runs.get(row.key) else 0,
  )
  sum_le(
    rows,
    row => runs.get(row.key) else 0,
    row => share_in(row.value, window_id, move.axis, :high),
  )
}

// This and its lemmas let a loop add up one window's commands, by taking each out of `rows`.
pub spec fn total_of(rows: SpecMap<Text, Command>, window_id: Str, axis: Name, end: End) -> Int {
  rows.entry_list().sum(row => share_in(row.value, window_id, axis, end))
}

pub proof fn total_without(
  rows: SpecMap<Text, Command>,
  window_id: Str,
  id: Text,
  command: Command,
) {
  require rows.get(id) == command and command.window == window_id
  claim every axis: Name, end: End {
    total_of(rows.without(id), window_id, axis, end)
      == total_of(rows, window_id, axis, end) - share(command, axis, end)
  }
}

pub proof fn total_of_none(rows: SpecMap<Text, Command>, window_id: Str) {
  require every id: Text { rows.get(id)?.window != window_id }
  claim every axis: Name, end: End { total_of(rows, window_id, axis, end) == 0 }
}
