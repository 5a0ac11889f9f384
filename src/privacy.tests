// Each of these plays a scene with a secret and without it. Its outsiders then try every route,
// including any that's added later, and have to get the same replies both times.
import server/scenarios { TestClient, anonymous }
import server/two_worlds
import ./scene { Visit, doors_open, jog, log_in, safe, with_server }

with scenarios

// Tia works on Bo's machine, and has had a window on Ann's, which has closed.
data Cast { ann: Visit, tom: TestClient, outsiders: List<TestClient> }

fn cast() -> Cast {
  tia = scene.appoint("tia")
  ann = scene.visit_by(tia, "move", "ann")
  _ = ann.close()
  var bo = scene.visit_by(tia, "move", "bo")
  bo.edit_feed("10", "20")
  _ = bo.approve("20")
  outsiders = [tia, bo.mill.owner, bo.mill.device, log_in("admin"), anonymous()]
  Cast { ann, tom: scene.appoint("tom"), outsiders }
}

test "nobody else can tell that an owner has registered a machine" {
  set_time_limit(120s)
  two_worlds.run(with_server, worlds => {
    Cast { ann, tom, outsiders } = cast()
    owner = ann.mill.owner
    _ = worlds.secretly(owner, outsiders + [tom], () => owner.post("/machines", `{"name":"Lathe"}`))
  })
}

test "a machine's last technician can't tell what it reports now" {
  set_time_limit(120s)
  two_worlds.run(with_server, worlds => {
    Cast { ann, outsiders, .. } = cast()
    var mill = copy ann.mill, twin = copy ann.mill
    _ = worlds.secretly_either(
      ann.mill.owner,
      outsiders,
      () => mill.report(safe),
      () => twin.report(doors_open),
    )
  })
}

test "no other technician or customer can tell that a window is open, or what's done in it" {
  set_time_limit(120s)
  two_worlds.run(with_server, worlds => {
    Cast { ann, tom, outsiders } = cast()
    window =
      worlds.secretly(ann.mill.owner, outsiders, () => ann.mill.open("tom", "move")).text_at("id")
    var visit = Visit { ..ann, technician: tom, window }
    command = worlds.secretly(tom, outsiders, () => {
      _ = visit.put_scope(`{"settings":{"feed":{}},"axes":{"X":{"min":-500,"max":0}}}`)
      _ = visit.mill.confirm()
      visit.edit_feed("10", "20")
      visit.ask(jog)
    })

    worlds.also_get(["/commands/{command.text_at("id")}"])
  })
}
