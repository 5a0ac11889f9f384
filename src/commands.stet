// The routes by which a technician asks for commands, and both parties see what became of them.
import error
import json { Json }
import server/http { Created, Reply, Request, Response, SignedIn }
import server/verbs { Verbs }
import ./access
import ./clock
import ./command { Action, Command, Outcome }
import ./control
import ./paging { Listing, Wanted }
import ./rights { Refusal }
import ./room
import ./state { database, State }

const max_commands_per_window = 10_000

pub fn add_routes(edit router: http.Router<Text>) {
  router.write("POST /windows/:id/commands", request_command)
  router.read("GET /windows/:id/commands", list)
  router.read("GET /commands/:id", show)
}

pub data CommandView {
  id: Text,
  action: Action,
  requested_at: Moment,
  status: Text,
  reason: Refusal? = none,
  sent_at: Moment? = none,
  outcome: Outcome?,
}

CommandView is Json { writes_null = true }

fn view(id: Str, command: Command) -> CommandView {
  plain = CommandView {
    id,
    action: command.action,
    requested_at: command.requested_at,
    status: "waiting",
    outcome: command.outcome,
  }

  match command.status {
    :waiting => plain
    :refused(reason) => CommandView { ..plain, status: "refused", reason }
    :canceled(reason) => CommandView { ..plain, status: "canceled", reason }
    :sent(at) => CommandView { ..plain, status: "sent", sent_at: at }
  }
}

// A refused command gets 201 too, since it's saved for the owner to see.
fn request_command(caller: SignedIn<Text>, request: Request, id: Str, action: Action) -> Response {
  memory = room.measure()
  database.write(request, caller, (state, tx) => {
    if not access.party_to(state, tx.user_id, id).is_technician {
      fail error.forbidden("only the window's technician can send commands")
    }

    if state.commands.count_by(it => it.window, id) >= max_commands_per_window {
      fail error.conflict("the window has had too many commands", code: "too_many_commands")
    }

    command_id = tx.new_id()
    command = control.request_command(edit state, id, command_id, action, clock.times(tx))
    memory.require_for_new_work()
    Created(view(command_id, command)).respond()
  })
}

fn list(caller: SignedIn<Text>, request: Request, id: Str, wanted: Wanted) -> Listing<CommandView> {
  database.read(request, state => in_window(state, caller.id, id, wanted))
}

fn in_window(state: State, viewer: Str, window_id: Str, wanted: Wanted) -> Listing<CommandView> {
  claim if succeeds {
    access.may_see_window(state, viewer, window_id)
      and every item in result.items { state.commands.row(item.id)?.window == window_id }
  }

  _ = access.party_to(state, viewer, window_id)
  rows = state.commands.all_with_key(it => it.window, window_id)
  paging.listing(rows.page(wanted.from, wanted.limit, (id, command) => view(id, command)))
}

fn show(caller: SignedIn<Text>, request: Request, id: Str) -> CommandView {
  database.read(request, state => shown_to(state, caller.id, id))
}

pub fn shown_to(state: State, viewer: Str, id: Str) -> CommandView {
  command = error.found(state.commands.get(id))
  _ = access.party_to(state, viewer, command.window)
  view(id, command)
}
