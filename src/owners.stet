// The route by which the builder's admin says who its customers are. Anyone may sign up, but only
// an admitted member can register a machine.
import error
import server/http { Request, Response, SignedIn, Staff }
import server/verbs { Verbs }
import ./state { Admission, database }

pub fn add_routes(edit router: http.Router<Text>) { router.write("PUT /owners/:name", admit) }

fn admit(admin: Staff<Text>, request: Request, name: Str) -> Response {
  database.write(request, admin, (state, tx) => {
    member = error.found(tx.members.by_name(name))
    state.admissions.put(member.id, Admission {})
    http.empty(204)
  })
}
