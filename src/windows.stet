// The routes that open, show, limit and close windows.
import error
import json { Json }
import server/http { Created, Reply, Request, Response, SignedIn }
import server/store
import server/verbs { Verbs }
import ./access
import ./control
import ./paging { Listing, Wanted }
import ./rights { Level }
import ./room
import ./scope { Scope }
import ./state { database, State }
import ./views { WindowView }
import ./window { Terms }

const max_windows_per_machine = 10_000

pub fn add_routes(edit router: http.Router<Text>) {
  router.write("POST /machines/:id/windows", open)
  router.read("GET /machines/:id/windows", list_for_machine)
  router.read("GET /windows", list_for_technician)
  router.read("GET /windows/:id", show)
  router.write("PUT /windows/:id/scope", set_scope)
  router.write("POST /windows/:id/close", close)
}

type Minutes = Int where 1 <= it <= 24 * 60
data NewWindow is Json { technician: Text, level: Level, minutes: Minutes, scope: Scope? }

fn open(caller: SignedIn<Text>, request: Request, id: Str, new: NewWindow) -> Response {
  memory = room.measure()
  database.write(request, caller, (state, tx) => {
    _ = access.own_machine(state, tx.user_id, id)
    member = tx.members.by_name(new.technician) else fail not_a_technician()
    technician = state.technicians.get(member.id) else fail not_a_technician()
    if state.windows.count_by(it => it.machine, id) >= max_windows_per_machine {
      fail error.conflict("the machine has had too many windows", code: "too_many_windows")
    }

    terms = Terms {
      machine: id,
      technician: member.id,
      technician_name: technician.name,
      level: new.level,
      opened_at: tx.now,
      ends_at: tx.now + 1m * new.minutes,
    }

    window_id = tx.new_id()
    control.open_window(edit state, window_id, terms, tx.now)
    if new.scope is some(scope) { control.set_scope(edit state, window_id, scope, tx.now) }
    memory.require_for_new_work()
    Created(views.window(state, window_id, Clock.now())).respond()
  })
}

fn not_a_technician() -> error.Error {
  error.bad_request("none of the builder's technicians has that name", code: "not_a_technician")
}

fn list_for_machine(
  caller: SignedIn<Text>,
  request: Request,
  id: Str,
  wanted: Wanted,
) -> Listing<WindowView> {
  now = Clock.now()
  database.read(request, state => on_machine(state, caller.id, id, wanted, now))
}

fn on_machine(
  state: State,
  viewer: Str,
  machine_id: Str,
  wanted: Wanted,
  now: Moment,
) -> Listing<WindowView> {
  claim if succeeds {
    every item in result.items { access.may_see_window(state, viewer, item.id) }
  }

  _ = access.own_machine(state, viewer, machine_id)
  rows = state.windows.all_with_key(it => it.machine, machine_id).reversed()
  listing(state, rows.page(wanted.from, wanted.limit, (id, _) => id), now)
}

fn list_for_technician(
  caller: SignedIn<Text>,
  request: Request,
  wanted: Wanted,
) -> Listing<WindowView> {
  now = Clock.now()
  database.read(request, state => opened_for(state, caller.id, wanted, now))
}

fn opened_for(state: State, viewer: Str, wanted: Wanted, now: Moment) -> Listing<WindowView> {
  claim if succeeds {
    every item in result.items { access.may_see_window(state, viewer, item.id) }
  }

  access.require_technician(state, viewer)
  rows = state.windows.all_with_key(it => it.technician, viewer).reversed()
  listing(state, rows.page(wanted.from, wanted.limit, (id, _) => id), now)
}

fn listing(state: State, ids: store.Page<Text>, now: Moment) -> Listing<WindowView> {
  Listing { items: ids.items.map(id => views.window(state, id, now)), next: ids.next }
}

fn show(caller: SignedIn<Text>, request: Request, id: Str) -> WindowView {
  now = Clock.now()
  database.read(request, state => shown_to(state, caller.id, id, now))
}

pub fn shown_to(state: State, viewer: Str, id: Str, now: Moment) -> WindowView {
  _ = access.party_to(state, viewer, id)
  views.window(state, id, now)
}

fn set_scope(caller: SignedIn<Text>, request: Request, id: Str, scope: Scope) -> Response {
  memory = room.measure()
  database.write(request, caller, (state, tx) => {
    access.require_owner_of(state, tx.user_id, id)
    control.set_scope(edit state, id, scope, tx.now)
    memory.require_for_new_work()
    http.json_of(200, views.window(state, id, Clock.now()))
  })
}

// Closing a window that's already closed changes nothing.
fn close(caller: SignedIn<Text>, request: Request, id: Str) -> Response {
  database.write(request, caller, (state, tx) => {
    party = access.party_to(state, tx.user_id, id)
    tx.allow_when_full()
    control.close_window(
      edit state,
      id,
      if party.is_owner { :closed_by_owner } else { :closed_by_technician },
      tx.now,
    )
    http.json_of(200, views.window(state, id, Clock.now()))
  })
}
