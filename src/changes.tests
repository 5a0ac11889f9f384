import server/scenarios
import ./scene { holding, safe, set_feed, with_server }

with scenarios

test "a setting's original comes from the report that the first edit answers" {
  with_server(() => {
    var visit = scene.visit("settings")
    _ = visit.mill.report(holding("5"))
    visit.edit_feed("10", "20")
    visit.edit_feed("20", "30")
    expect visit.technician.get("/windows/{visit.window}/changes").json_at("items")
      == `[{"setting":"feed","original":"10","value":"30","applied":true,"approved":false}]`
  })
}

test "a setting isn't changed unless the report gives its value" {
  with_server(() => {
    var visit = scene.visit("settings")
    asked = visit.ask(set_feed("20"))
    expect visit.mill.report(safe).json_at("command") == "null"
    expect visit.fate(asked).text_at("reason") == "setting_not_reported"
    expect visit.technician.get("/windows/{visit.window}/changes").int_at("items.size") == 0
  })
}

test "only the owner approves a change, by its value, while the window is open" {
  with_server(() => {
    var visit = scene.visit("settings")
    visit.edit_feed("10", "20")
    expect visit.technician.post(
      "/windows/{visit.window}/approvals",
      `{"setting":"feed","value":"20"}`,
    ).status() == 403
    expect visit.approve("10").text_at("error") == "another_value"
    expect visit.approve("20").status() == 204

    visit.edit_feed("20", "30")
    _ = visit.close()
    expect visit.approve("30").text_at("error") == "window_closed"
  })
}

test "a report that isn't accepted doesn't show that a change is in place" {
  with_server(() => {
    var visit = scene.visit("settings")
    _ = visit.ask(set_feed("20"))
    _ = visit.mill.report(holding("10"))
    _ = visit.mill.report(holding("20"), age: 5s)
    expect visit.approve("20").text_at("error") == "not_applied"
  })
}
