// The routes by which the builder's admin says who its technicians are. Anyone may sign up under
// any name, so an owner can only open a window for someone on this list.
import error
import json { Json }
import server/http { Request, Response, SignedIn, Staff }
import server/verbs { Verbs }
import ./control
import ./paging { Listing, Wanted }
import ./state { database, Technician }

pub fn add_routes(edit router: http.Router<Text>) {
  router.read("GET /technicians", list)
  router.write("PUT /technicians/:name", appoint)
  router.write("DELETE /technicians/:name", dismiss)
}

data TechnicianView is Json { name: Text }

fn list(_: SignedIn<Text>, request: Request, wanted: Wanted) -> Listing<TechnicianView> {
  database.read(request, state => {
    rows = state.technicians.all()
    paging.listing(rows.page(wanted.from, wanted.limit, (_, row) => TechnicianView {
      name: row.name,
    }))
  })
}

fn appoint(admin: Staff<Text>, request: Request, name: Str) -> Response {
  database.write(request, admin, (state, tx) => {
    member = error.found(tx.members.by_name(name))
    if not state.technicians.has(member.id)
        and state.windows.count_by(it => it.open_for, member.id) != 0 {
      fail error.conflict(
        "their dismissal hasn't finished, so send it again",
        code: "still_dismissing",
      )
    }

    state.technicians.put(member.id, Technician { name: member.name })
    http.empty(204)
  })
}

// This runs even if its idempotency key was used before. The first change ends the technician's
// access, and the rest close their windows, of which there may be any number.
fn dismiss(admin: Staff<Text>, name: Str) -> Response {
  member_id = database.change(admin, (state, tx) => {
    id = error.found(tx.members.by_name(name)).id
    control.begin_dismissal(edit state, id)
    tx.withhold_stored_responses(id)
    id
  })

  loop {
    is_done = database.change(admin, (state, tx) => {
      tx.allow_when_full()
      control.close_after_dismissal(edit state, member_id, tx.now)
    })

    if is_done { return http.empty(204) }
  }
}
