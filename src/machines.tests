import server/scenarios { anonymous }
import ./scene { admit, with_server }

with scenarios

test "an owner registers a machine" {
  with_server(() => {
    ann = admit("ann")
    expect ann.post("/machines", `{"name":"Mill"}`).text_at("name") == "Mill"
    expect ann.post("/machines", `{"name":""}`).status() == 400
    expect anonymous().post("/machines", `{"name":"Mill"}`).status() == 401
  })
}

test "an owner lists their own machines, a page at a time" {
  with_server(() => {
    (ann, bo) = (admit("ann"), admit("bo"))
    ids = [scene.register(ann).id, scene.register(ann).id]
    first = ann.get("/machines?limit=1")
    second = ann.get("/machines?limit=1&from={first.text_at("next")}")
    expect [first.text_at("items.0.id"), second.text_at("items.0.id")] == ids
    expect bo.get("/machines").int_at("items.size") == 0
    expect bo.get("/machines/{ids[0]}").status() == 404
    expect bo.post("/machines/{ids[0]}/key", "").status() == 404
  })
}
