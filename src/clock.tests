// The whole server, with its clock set back. A scene's machines date their reports by that clock.
import json
import server/scenarios { Reply, kill, move_clock, start, wait }
import ./scene { Visit, holding, jog, read_alarms, safe, with_server }

with scenarios

test "nothing rests on a silent machine's report after the clock is set back" {
  with_server(() => {
    var visit = scene.confirmed_visit()
    visit.edit_feed("100", "80")
    move_clock(-50s)
    wait(20s)

    approval = visit.approve("80")
    expect approval.status() == 409 and approval.text_at("error") == "no_fresh_report"
    asked = visit.ask(jog)
    expect asked.text_at("status") == "refused" and asked.text_at("reason") == "no_fresh_report"
    expect visit.close().status() == 200
    expect visit.restoration().json_at("settings") == `{"feed":"100"}`
  })
}

test "a report from before the clock was set back sends no move, which needs a new confirmation" {
  with_server(() => {
    var visit = scene.confirmed_visit()
    asked = visit.ask(jog)
    delayed = visit.mill.prepare_report(safe)
    move_clock(-50s)
    wait(20s)

    answer = visit.mill.deliver(delayed)
    expect answer.text_at("receipt") == "ahead_of_clock" and answer.json_at("command") == "null"
    expect visit.fate(asked).text_at("status") == "canceled"

    wait(41s)
    next = visit.mill.report(safe)
    expect next.text_at("receipt") == "accepted" and next.json_at("command") == "null"
    expect visit.ask(jog).text_at("reason") == "not_confirmed"
    _ = visit.mill.confirm()
    expect visit.ask(jog).text_at("status") == "waiting"
  })
}

fn is_taken(reply: Reply) -> Bool {
  expect reply.status() is 200 | 204 | 409
  reply.status() != 409
}

// Each way in which a route relies on a report.
type Use = show | ask | approve | confirm | put_scope | reopen | receive

// Whether the server takes the mill's last report for fresh, or for `receive` the one in `next`.
fn Visit.relies(self, use: Use, prompt: Int, next: Str) -> Bool {
  match use {
    :show => @shown().json_at("rights") != "[]" or @mill.shown().json_at("conditions") != "null"
    :ask => @ask(read_alarms).text_at("status") != "refused"
    :approve => is_taken(@approve("80"))
    :confirm => is_taken(@mill.answer(prompt))
    :put_scope => {
      reply = @put_scope(`{}`)
      is_taken(reply) and reply.json_at("rights") != "[]"
    }
    :reopen => {
      _ = @close()
      expect @mark_restored().status() == 204
      @mill.open("tom", "read").json_at("rights") != "[]"
    }
    :receive => {
      answer = @mill.deliver(next)
      answer.text_at("receipt") == "accepted" or answer.contains(`"rights":["read"`)
    }
  }
}

type Seconds = Int where 0 <= it <= 90

// The mill falls silent, the clock is moved by `step`, and then `later` passes.
fn use_report(use: Use, step: Duration, later: Duration) {
  with_server(() => {
    var visit = scene.visit("move")
    visit.edit_feed("100", "80")
    prompt = visit.mill.report(holding("80")).int_at("prompt")
    next = visit.mill.prepare_report(holding("80"))

    // The half second keeps the time that requests take from deciding anything.
    move_clock(step + 500ms)
    wait(later)
    age = step + 500ms + later
    relies = visit.relies(use, prompt, next)
    if age < -1s or age >= 10s { expect not relies }
    if step >= -1s and age < 10s { expect relies }
  })
}

test "no route relies on a report that isn't fresh by the clock, whichever way that's been set" (
  use: Use,
  step: Seconds,
  is_back: Bool,
  later: Seconds,
) {
  use_report(use, if is_back { -1s * step } else { 1s * step }, 1s * later)
}

test "each route goes by the clock as soon as it's been set" {
  use_report(each(Use.all), each(-2h, -61s, -59s, -5s, -2s, -1s, 0s, 9s, 10s), 0s)
}

test "a window that was opened under a fast clock ends once that's put right, for good" {
  with_server(() => {
    move_clock(2h)
    var visit = scene.confirmed_visit(minutes: 5)
    visit.edit_feed("100", "80")
    move_clock(-2h)

    answer = visit.mill.report(holding("80"))
    expect answer.text_at("receipt") == "accepted"
    expect answer.json_at("window") == "null" and answer.json_at("command") == "null"
    expect answer.json_at("restoration.settings") == `{"feed":"100"}`
    for later in [0s, 2h] {
      move_clock(later)
      _ = visit.mill.report(holding("80"))
      expect visit.shown().text_at("closed.reason") == "expired"
      expect visit.ask(jog).text_at("reason") == "window_closed"
    }
  })
}

test "a window that's closed just as a fast clock is put right has expired, before it opened" {
  with_server(() => {
    move_clock(2h)
    visit = scene.visit("move", minutes: 5)
    move_clock(-2h)

    closed = visit.close()
    expect closed.status() == 200 and closed.text_at("closed.reason") == "expired"
    shown = json.parse(closed.body)
    lead = shown.at("opened_at").decode<Moment>() - shown.at("closed").at("at").decode<Moment>()
    expect 2h - 1s < lead <= 2h
  })
}

test "a window outlasts a small step back, with the same end" {
  with_server(() => {
    var visit = scene.confirmed_visit(minutes: 5)
    ends_at = visit.shown().text_at("ends_at")
    move_clock(-30s)
    wait(61s)
    answer = visit.mill.report(safe)
    expect answer.text_at("receipt") == "accepted" and answer.json_at("window.closed") == "null"
    expect answer.text_at("window.ends_at") == ends_at
  })
}

// The store's time doesn't follow the last step, so only the clock shows how far ahead the window
// is.
test "a window ends when a small step back leaves it over a minute ahead" {
  with_server(() => {
    var visit = scene.confirmed_visit(minutes: 5)
    move_clock(-65s)
    _ = scene.sign_up("bo")
    move_clock(10s)
    _ = visit.mill.report(safe)
    move_clock(-8s)
    expect visit.mill.report(safe).json_at("window") == "null"
    expect visit.shown().text_at("closed.reason") == "expired"
  })
}

test "a silent machine's report doesn't count again when the clock catches up with it" {
  with_server(() => {
    var visit = scene.confirmed_visit()
    visit.edit_feed("100", "80")
    step = each(3s, 50s, 90s)
    move_clock(-step)
    wait(step)
    expect visit.mill.shown().json_at("conditions") == "null"
    expect visit.approve("80").text_at("error") == "no_fresh_report"
    _ = visit.mill.report(safe)
    expect visit.limited_by() == if step > 1m { "window_closed" } else { "not_confirmed" }
  })
}

test "a window that's ahead of the clock ends though its machine is silent until that catches up" {
  with_server(() => {
    var visit = scene.confirmed_visit(minutes: 5)
    wait(11s)
    is_down = each(false, true)
    if is_down { kill() }
    move_clock(-2h)
    if is_down { start([]) }
    wait(2s)
    move_clock(2h)
    expect visit.mill.report(safe).json_at("window") == "null"
    expect visit.shown().text_at("closed.reason") == "expired"
  })
}
