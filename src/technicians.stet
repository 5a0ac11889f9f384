// The routes by which the builder's admin says who its technicians are. Anyone may sign up under
// any name, so an owner can only open a window for someone on this list.
import error
import json { Json }
import server/http { Request, Response, SignedIn, Staff }
import server/verbs { Verbs }
import ./control
import ./paging { Listing, Wanted }
import ./state { database, Technician }

pub fn add_routes(edit router: http.Router<Text>) {
  router.read("GET /technicians", list)
  router.write("PUT /technicians/:name", appoint)
  router.write("DELETE /technicians/:name", dismiss)
}

data TechnicianView is Json { name: Text }

fn list(_: SignedIn<Text>, request: Request, wanted: Wanted) -> Listing<TechnicianView> {
  database.read(request, state => {
    rows = state.technicians.all()
    paging.listing(rows.page(wanted.from, wanted.limit, (_, row) => TechnicianView {
      name: row.name,
    }))
  })
}

fn appoint(admin: Staff<Text>, request: Request, name: Str) -> Response {
  database.write(request, admin, (state, tx) => {
    member = error.found(tx.members.by_name(name))
    state.technicians.put(member.id, Technician { name: member.name })
    http.empty(204)
  })
}

// This runs even if its idempotency key was used before.
fn dismiss(admin: Staff<Text>, name: Str) -> Response {
  database.change(admin, (state, tx) => {
    member = error.found(tx.members.by_name(name))
    control.dismiss_technician(edit state, member.id, tx.now)
    http.empty(204)
  })
}
