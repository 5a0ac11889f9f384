// What still works when the server's memory is full, whatever has filled it.
import runtime
import server/scenarios { kill, start, wait }
import ./scene { Visit, holding, with_server }

with scenarios

// Each way in which a window ends.
type Ending = by_owner | by_technician | expiry | dismissal

fn Visit.end(self, ending: Ending) {
  match ending {
    :by_owner => { expect @close().status() == 200 }
    :by_technician => {
      expect @technician.post("/windows/{@window}/close", "").status() == 200
    }
    :expiry => wait(61m)
    :dismissal => {
      expect scene.log_in("admin").delete("/technicians/tom").status() == 204
    }
  }
}

test "with memory full, a window still ends, and its machine reports and is given its list" {
  with_server(() => {
    var visit = scene.visit("settings")
    visit.edit_feed("100", "80")
    if each(false, true) {
      kill()
      start([])
    }

    runtime.simulate_memory_shortage(true)
    expect visit.ask(scene.read_alarms).status() == 507
    visit.end(each(Ending.all))
    expect visit.restoration().json_at("settings") == `{"feed":"100"}`
    for silence in [0s, 13s] {
      wait(silence)
      expect visit.mill.report(holding("80")).json_at("restoration.settings") == `{"feed":"100"}`
    }

    expect visit.mill.device.post("/device/windows/{visit.window}/restored", "").status() == 204
    expect visit.mill.report(holding("100")).json_at("restoration") == "null"
  })
}

test "with memory full, a report still sends the command that was waiting, and takes rights away" {
  with_server(() => {
    var visit = scene.visit("move")
    _ = visit.mill.confirm()
    _ = visit.ask(scene.set_feed("80"))
    runtime.simulate_memory_shortage(true)
    expect visit.mill.report(holding("100")).json_at("command.action") == scene.set_feed("80")
    expect visit.mill.report(scene.doors_open).json_at("window.rights") == `["read","settings"]`
    expect visit.mill.device.delete("/device/confirmation").status() == 204
    expect visit.mill.owner.post("/machines/{visit.mill.id}/key", "").status() == 201
  })
}
