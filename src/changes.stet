// The routes about a window's changes to settings, and their restoration.
import json { Json }
import server/http { Request, Response, SignedIn }
import server/verbs { Verbs }
import ./access
import ./clock
import ./command { Name, Value }
import ./control
import ./state { database, State }
import ./views { RestorationList }

pub fn add_routes(edit router: http.Router<Text>) {
  router.read("GET /windows/:id/changes", list)
  router.write("POST /windows/:id/approvals", approve)
  router.read("GET /windows/:id/restoration", show_restoration)
  router.write("POST /windows/:id/restored", mark_restored)
}

pub data ChangeView { setting: Text, original: Text, value: Text, applied: Bool, approved: Bool }
pub data Changes is Json { items: List<ChangeView> }

fn list(caller: SignedIn<Text>, request: Request, id: Str) -> Changes {
  database.read(request, state => shown_to(state, caller.id, id))
}

pub fn shown_to(state: State, viewer: Str, window_id: Str) -> Changes {
  _ = access.party_to(state, viewer, window_id)
  items = state.window(window_id).ledger.changes.map((setting, change) => ChangeView {
    setting,
    original: change.original,
    value: change.value,
    applied: change.is_applied,
    approved: change.is_approved,
  })

  Changes { items }
}

data Approval is Json { setting: Name, value: Value }

fn approve(caller: SignedIn<Text>, request: Request, id: Str, approval: Approval) -> Response {
  database.write(request, caller, (state, tx) => {
    access.require_owner_of(state, tx.user_id, id)
    control.approve_change(edit state, id, approval.setting, approval.value, clock.times(tx))
    http.empty(204)
  })
}

fn show_restoration(caller: SignedIn<Text>, request: Request, id: Str) -> RestorationList {
  database.read(request, state => restoration_shown_to(state, caller.id, id))
}

pub fn restoration_shown_to(state: State, viewer: Str, window_id: Str) -> RestorationList {
  _ = access.party_to(state, viewer, window_id)
  views.restoration_list(state, window_id) else fail control.still_open()
}

fn mark_restored(caller: SignedIn<Text>, request: Request, id: Str) -> Response {
  database.write(request, caller, (state, tx) => {
    access.require_owner_of(state, tx.user_id, id)
    control.mark_restored_as_owner(edit state, id, tx.now)
    http.empty(204)
  })
}
