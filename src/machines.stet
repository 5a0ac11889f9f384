// The routes by which an owner registers machines and looks at them.
import error
import json { Json }
import client/new_token { NewToken }
import server/api_keys
import server/auth
import server/http { Created, Reply, Request, Response, SignedIn }
import server/saved_state { Tx }
import server/verbs { Verbs }
import ./access
import ./control
import ./interlock { Conditions }
import ./paging { Listing, Wanted }
import ./state { database, Machine, MachineName, State }

const max_machines_per_owner = 1_000

pub fn add_routes(edit router: http.Router<Text>) {
  router.write("POST /machines", register)
  router.read("GET /machines", list)
  router.read("GET /machines/:id", show)
  router.write("POST /machines/:id/key", replace_key)
}

data NewMachine is Json { name: MachineName }
data MachineSummary is Json { id: Text, name: Text }

fn register(caller: SignedIn<Text>, request: Request, body: http.Later<NewMachine>) -> Response {
  database.write(request, caller, (state, tx) => {
    access.require_admitted(state, tx.user_id)
    new = body.read()
    if state.machines.count_by(it => it.owner, tx.user_id) >= max_machines_per_owner {
      fail error.conflict("you have too many machines", code: "too_many_machines")
    }

    id = tx.new_id()
    state.machines.insert(id, Machine { owner: tx.user_id, name: new.name })
    Created(MachineSummary { id, name: new.name })
      .respond()
      .with_token("key", issue_key(edit tx, caller, id))
  })
}

// Gives the machine a key, in place of any that it had.
fn issue_key(edit tx: Tx, caller: SignedIn<Text>, machine_id: Str) -> NewToken {
  api_keys.revoke_team_keys(edit tx, machine_id)
  token = auth.new_token()
  _ = api_keys.add(edit tx, caller, "machine", token, rights: :team(machine_id))
  token
}

fn list(caller: SignedIn<Text>, request: Request, wanted: Wanted) -> Listing<MachineSummary> {
  database.read(request, state => owned_by(state, caller.id, wanted))
}

fn owned_by(state: State, viewer: Str, wanted: Wanted) -> Listing<MachineSummary> {
  claim every item in result.items {
    state.machines.row(item.id) is some(machine)
      and machine.owner == viewer
      and machine.name == item.name
  }

  rows = state.machines.all_with_key(it => it.owner, viewer)
  page =
    rows.page(wanted.from, wanted.limit, (id, machine) => MachineSummary { id, name: machine.name })

  paging.listing(page)
}

pub data MachineView { id: Text, name: Text, conditions: Conditions? }
MachineView is Json { writes_null = true }

fn show(caller: SignedIn<Text>, request: Request, id: Str) -> MachineView {
  now = Clock.now()
  database.read(request, state => shown_to(state, caller.id, id, now))
}

pub fn shown_to(state: State, viewer: Str, id: Str, now: Moment) -> MachineView {
  machine = access.own_machine(state, viewer, id)
  MachineView { id, name: machine.name, conditions: machine.interlock.conditions(now) }
}

fn replace_key(caller: SignedIn<Text>, request: Request, id: Str) -> Response {
  database.write(request, caller, (state, tx) => {
    machine = access.own_machine(state, tx.user_id, id)
    tx.allow_when_full()
    control.forget_report(edit state, id, tx.now)
    Created(MachineSummary { id, name: machine.name })
      .respond()
      .with_token("key", issue_key(edit tx, caller, id))
  })
}
