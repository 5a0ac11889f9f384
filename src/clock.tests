// The whole server, with its clock set back. A scene's machines date their reports by that clock.
import server/scenarios { move_clock, wait }
import ./scene { jog, safe, with_server }

with scenarios

test "nothing rests on a silent machine's report after the clock is set back" {
  with_server(() => {
    var visit = scene.visit("move")
    _ = visit.mill.confirm()
    visit.edit_feed("100", "80")
    move_clock(-50s)
    wait(20s)

    approval = visit.approve("80")
    expect approval.status() == 409 and approval.text_at("error") == "no_fresh_report"
    asked = visit.ask(jog)
    expect asked.text_at("status") == "refused" and asked.text_at("reason") == "no_fresh_report"
    expect visit.close().status() == 200
    expect visit.restoration().json_at("settings") == `{"feed":"100"}`
  })
}

test "a report from before the clock was set back sends no move, which needs a new confirmation" {
  with_server(() => {
    var visit = scene.visit("move")
    _ = visit.mill.confirm()
    asked = visit.ask(jog)
    wait(10ms)
    visit.mill.sequence += 1
    delayed = visit.mill.report_body(safe)
    move_clock(-50s)
    wait(20s)

    answer = visit.mill.device.post("/device/reports", delayed)
    expect answer.text_at("receipt") == "ahead_of_clock" and answer.json_at("command") == "null"
    expect visit.fate(asked).text_at("status") == "canceled"

    wait(41s)
    next = visit.mill.report(safe)
    expect next.text_at("receipt") == "accepted" and next.json_at("command") == "null"
    expect visit.ask(jog).text_at("reason") == "not_confirmed"
    _ = visit.mill.confirm()
    expect visit.ask(jog).text_at("status") == "waiting"
  })
}
