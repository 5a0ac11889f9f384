import server/scenarios { anonymous }
import ./scene { sign_up, with_server }

with scenarios

test "a member registers a machine" {
  with_server(() => {
    ann = sign_up("ann")
    expect ann.post("/machines", `{"name":"Mill"}`).text_at("name") == "Mill"
    expect ann.post("/machines", `{"name":""}`).status() == 400
    expect anonymous().post("/machines", `{"name":"Mill"}`).status() == 401
  })
}
