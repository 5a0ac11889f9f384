// The routes by which an owner registers machines and looks at them.
import error
import json { Json }
import server/http { Created, Reply, Request, Response, SignedIn }
import server/verbs { Verbs }
import ./state { database, Machine, MachineName }

const max_machines_per_owner = 1_000

pub fn add_routes(edit router: http.Router<Text>) { router.write("POST /machines", register) }

data NewMachine is Json { name: MachineName }
data MachineSummary is Json { id: Text, name: Text }

fn register(caller: SignedIn<Text>, request: Request, new: NewMachine) -> Response {
  database.write(request, caller, (state, tx) => {
    if state.machines.count_by(it => it.owner, tx.user_id) >= max_machines_per_owner {
      fail error.conflict("you have too many machines", code: "too_many_machines")
    }

    id = tx.new_id()
    state.machines.insert(id, Machine { owner: tx.user_id, name: new.name })
    Created(MachineSummary { id, name: new.name }).respond()
  })
}
