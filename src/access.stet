// Who may do what. Handlers find rows through these functions, and don't test the caller
// themselves. Someone else's row gets 404, as if it didn't exist.
import error
import server/api_keys
import server/http { SignedIn }
import server/saved_state { Tx }
import ./state { Machine, State }

pub fn require_admitted(state: State, member: Str) {
  if not state.is_admitted(member) {
    fail error.forbidden("the builder hasn't admitted you as an owner", code: "not_admitted")
  }
}

pub fn own_machine(state: State, member: Str, id: Str) -> Machine {
  claim if succeeds { state.machines.row(id) == result and result.owner == member }

  machine = error.found(state.machines.get(id))
  if machine.owner != member { fail error.not_found() }
  machine
}

// The id of the machine whose key the caller sent.
pub fn calling_machine(tx: Tx, caller: SignedIn<Text>) -> Text {
  api_keys.team_of(tx.members, caller) else fail error.forbidden()
}

pub fn require_technician(state: State, member: Str) {
  if not state.technicians.has(member) {
    fail error.forbidden("you aren't one of the builder's technicians", code: "not_a_technician")
  }
}

// The rule about who sees a window, its commands and its changes.
pub spec fn may_see_window(state: State, member: Str, window_id: Str) -> Bool {
  terms = state.windows.row(window_id)?.terms else return false
  state.machines.row(terms.machine)?.owner == member
    or (terms.technician == member and state.technicians.row(member) is not none)
}

// What a member is to a window. They may be both.
pub data Party { is_owner: Bool, is_technician: Bool }

// Fails unless the member owns the window's machine, or is its technician and hasn't been
// dismissed.
pub fn party_to(state: State, member: Str, window_id: Str) -> Party {
  claim succeeds == may_see_window(state, member, window_id)
  claim if succeeds {
    (result.is_owner or result.is_technician)
      and state.windows.row(window_id) is some(window)
      and result.is_owner == (state.machines.row(window.terms.machine)?.owner == member)
      and result.is_technician
        == (window.terms.technician == member and state.technicians.row(member) is not none)
  }

  terms = error.found(state.windows.get(window_id)).terms
  is_owner = state.machine(terms.machine).owner == member
  is_technician = terms.technician == member and state.technicians.has(member)
  if not is_owner and not is_technician { fail error.not_found() }
  Party { is_owner, is_technician }
}

// Fails unless the window was opened on this machine.
pub fn require_window_on(state: State, machine_id: Str, window_id: Str) {
  if state.windows.get(window_id)?.terms.machine != machine_id { fail error.not_found() }
}

pub fn require_owner_of(state: State, member: Str, window_id: Str) {
  if not party_to(state, member, window_id).is_owner {
    fail error.forbidden("only the machine's owner can do that")
  }
}
