// Proves that reading a record gives nothing away about one that the viewer may not see, even that
// it exists. Nothing calls this code. A proof can't compare two walks of an index, so each list
// that has pages claims instead that its items are the viewer's.
import error
import ./access { may_see_window }
import ./changes { Changes }
import ./command { Command }
import ./commands { CommandView }
import ./machines { MachineView }
import ./state { Machine, State }
import ./views { RestorationList, WindowView }
import ./window { Window }
import ./windows

// Every GET route that shows one record. Add a case for each new one.
pub type Get = machine | window | command | changes | restoration

pub data Asked { viewer: Text, get: Get, id: Text, now: Moment }

type Outcome =
  | machine(MachineView)
  | window(WindowView)
  | command(CommandView)
  | changes(Changes)
  | restoration(RestorationList)
  | refused(error.Error)

fn reply_to(state: State, asked: Asked) -> Outcome {
  Asked { viewer, get, id, now } = asked
  match get {
    :machine => :machine(machines.shown_to(state, viewer, id, now))
    :window => :window(windows.shown_to(state, viewer, id, now))
    :command => :command(commands.shown_to(state, viewer, id))
    :changes => :changes(changes.shown_to(state, viewer, id))
    :restoration => :restoration(changes.restoration_shown_to(state, viewer, id))
  }
}

fn outcome_of(state: State, asked: Asked) -> Outcome {
  reply_to(state, asked) catch refusal { :refused(refusal) }
}

// Adding or changing someone else's machine makes no difference. A technician who once had a window
// on it still sees its name, but nothing of its conditions.
pub fn machine_is_hidden(
  edit state: State,
  asked: Asked,
  id: Str,
  other: Machine,
) -> ProofOnly<Bool> fails nothing {
  claim result

  spec is_hidden = state.machines.row(id)?.owner != asked.viewer
    and other.owner != asked.viewer
    and every window_id: Text {
      if state.windows.row(window_id) is some(window)
          and window.terms.machine == id
          and window.terms.technician == asked.viewer {
        window.closing is not none and state.machines.row(id)?.name == other.name
      }
    }

  before = outcome_of(state, asked)
  state.machines.put(id, other)
  after = outcome_of(state, asked)
  proof_only(not is_hidden or identical(before, after))
}

// Nor does adding or changing a window that the viewer is no party to.
pub fn window_is_hidden(edit state: State, asked: Asked, id: Str, other: Window) -> ProofOnly<Bool>
    fails nothing {
  claim result

  spec was_seen = may_see_window(state, asked.viewer, id)
  before = outcome_of(state, asked)
  state.windows.put(id, other)
  after = outcome_of(state, asked)
  proof_only(was_seen or may_see_window(state, asked.viewer, id) or identical(before, after))
}

// Nor does adding or changing a command in such a window.
pub fn command_is_hidden(
  edit state: State,
  asked: Asked,
  id: Str,
  other: Command,
) -> ProofOnly<Bool> fails nothing {
  claim result

  spec was_seen =
    state.commands.row(id) is some(was) and may_see_window(state, asked.viewer, was.window)
  before = outcome_of(state, asked)
  state.commands.put(id, other)
  after = outcome_of(state, asked)
  proof_only(
    was_seen or may_see_window(state, asked.viewer, other.window) or identical(before, after)
  )
}
