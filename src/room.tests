// What still works when the server's memory is full, whatever has filled it. A scene's shortage is
// 79% of the limit, where no row may grow, so the scripts in test/ try reports after a silence.
import runtime
import server/scenarios { kill, start, wait }
import ./scene { Visit, holding, with_server }

with scenarios

// Each way in which a window ends.
type Ending = by_owner | by_technician | expiry | dismissal

fn Visit.end(self, ending: Ending) {
  match ending {
    :by_owner => { expect @close().status() == 200 }
    :by_technician => {
      expect @technician.post("/windows/{@window}/close", "").status() == 200
    }
    :expiry => wait(61m)
    :dismissal => {
      expect scene.log_in("admin").delete("/technicians/tom").status() == 204
    }
  }
}

test "with memory full, a window still ends, and its machine reports and is given its list" {
  with_server(() => {
    var visit = scene.visit("settings")
    visit.edit_feed("100", "80")
    if each(false, true) {
      kill()
      start([])
    }

    runtime.simulate_memory_shortage(true)
    ending = each(Ending.all)
    visit.end(ending)
    expect visit.restoration().json_at("settings") == `{"feed":"100"}`
    if ending is not :expiry {
      expect visit.mill.report(holding("80")).json_at("restoration.settings") == `{"feed":"100"}`
    }

    expect visit.mark_as_machine().status() == 204
  })
}

test "with memory full, rights can still be taken away" {
  with_server(() => {
    var visit = scene.confirmed_visit()
    asked = visit.ask(scene.jog)
    runtime.simulate_memory_shortage(true)
    expect visit.mill.report(scene.doors_open).json_at("window.rights") == `["read","settings"]`
    expect visit.fate(asked).text_at("reason") == "doors_open"
    expect visit.mill.device.delete("/device/confirmation").status() == 204
    expect visit.mill.owner.post("/machines/{visit.mill.id}/key", "").status() == 201
  })
}

test "a full service refuses new windows, scopes and commands, after its other refusals" {
  with_server(() => {
    visit = scene.visit("read")
    lathe = scene.register(visit.mill.owner)
    runtime.simulate_memory_shortage(true)
    for reply in [lathe.open("tom", "read"), visit.put_scope(`{}`), visit.ask(scene.read_alarms)] {
      expect reply.status() == 507 and reply.text_at("error") == "memory"
    }

    expect visit.mill.open("tom", "read").text_at("error") == "window_open"
    expect visit.technician.put("/windows/{visit.window}/scope", `{}`).status() == 403
  })
}
