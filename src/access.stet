// Who may do what. Handlers find rows through these functions, and don't test the caller
// themselves. Someone else's row gets 404, as if it didn't exist.
import error
import server/api_keys
import server/http { SignedIn }
import server/saved_state { Tx }
import ./state { Machine, State }

pub fn own_machine(state: State, member: Str, id: Str) -> Machine {
  claim if succeeds { state.machines.row(id) == result and result.owner == member }

  machine = error.found(state.machines.get(id))
  if machine.owner != member { fail error.not_found() }
  machine
}

// The id of the machine whose key the caller sent.
pub fn calling_machine(tx: Tx, caller: SignedIn<Text>) -> Text {
  api_keys.team_of(tx.members, caller) else fail error.forbidden()
}
