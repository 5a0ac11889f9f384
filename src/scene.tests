// Helpers for the tests that run the real server on a simulated network, disk and clock.
import json
import time
import server/scenarios { Reply, TestClient, anonymous, as_user, checkpoint, wait }
import ./main

pub fn with_server(scene: fn()) {
  scenarios.run(main.main, settings: ["ADMIN_NAME=admin", "ADMIN_PASSWORD=admin password"], scene)
}

pub fn sign_up(name: Str) -> TestClient {
  as_user(name).with_login(anonymous().post("/join", "name={name}&password={name}+password", :form))
}

pub fn log_in(name: Str) -> TestClient {
  as_user(name)
    .with_login(anonymous().post("/login", "name={name}&password={name}+password", :form))
}

pub fn admit(name: Str) -> TestClient {
  owner = sign_up(name)
  expect log_in("admin").put("/owners/{name}", "").status() == 204
  owner
}

// The code of a reply that has to be a 409.
pub fn conflict(reply: Reply) -> Text {
  expect reply.status() == 409
  reply.text_at("error")
}

pub const safe = `"mode":"setup","doors":"closed","operator":"olga"`
pub const doors_open = `"mode":"setup","doors":"open","operator":"olga"`

// A registered machine, with the clients of its owner and of its own controller.
pub data Mill { id: Text, owner: TestClient, device: TestClient, sequence: Int = 0 }

pub fn register(owner: TestClient) -> Mill {
  reply = owner.post("/machines", json.object().put("name", "{owner.name} mill").finish())
  Mill { id: reply.text_at("id"), owner, device: device_with(reply) }
}

pub fn device_with(reply: Reply) -> TestClient {
  as_user("device").with_header("authorization", "Bearer {reply.text_at("key")}")
}

pub fn Mill.replace_key(edit self) {
  @device = device_with(@owner.post("/machines/{@id}/key", ""))
}

pub fn Mill.shown(self) -> Reply { @owner.get("/machines/{@id}") }

pub fn Mill.report_body(self, fields: Str, age: Duration = 0s) -> Text {
  observed_at = time.format(Moment.from_ms(checkpoint().at) - age)
  "\{\"sequence\":{@sequence},\"observed_at\":\"{observed_at}\",{fields}}"
}

// The body of the next report, which is observed a moment after the last. A test can deliver it
// late, twice or in a race.
pub fn Mill.prepare_report(edit self, fields: Str, age: Duration = 0s) -> Text {
  wait(10ms)
  @sequence += 1
  @report_body(fields, age)
}

pub fn Mill.deliver(self, body: Str) -> Reply { @device.post("/device/reports", body) }

pub fn Mill.report(edit self, fields: Str, age: Duration = 0s) -> Reply {
  body = @prepare_report(fields, age)
  @deliver(body)
}

pub fn appoint(name: Str) -> TestClient {
  technician = sign_up(name)
  expect log_in("admin").put("/technicians/{name}", "").status() == 204
  technician
}

// `scope` is JSON.
pub fn window_body(technician: Str, level: Str, minutes: Int = 60, scope: Str? = none) -> Text {
  terms = json.object().put("technician", technician).put("level", level).put("minutes", minutes)
  body = terms.finish()
  if scope is some(text) { "{body.trim_suffix("}")},\"scope\":{text}}" } else { body }
}

pub fn Mill.open(
  self,
  technician: Str,
  level: Str,
  minutes: Int = 60,
  scope: Str? = none,
) -> Reply {
  @owner.post("/machines/{@id}/windows", window_body(technician, level, minutes, scope))
}

pub data Visit { mill: Mill, technician: TestClient, window: Text }

// The owner has opened a window, and the machine has reported safe conditions.
pub fn visit_by(
  technician: TestClient,
  level: Str,
  owner: Str,
  minutes: Int = 60,
  scope: Str? = none,
) -> Visit {
  var mill = register(admit(owner))
  window = mill.open(technician.name, level, minutes, scope).text_at("id")
  _ = mill.report(safe)
  Visit { mill, technician, window }
}

// The same, with Tom as the technician and Ann as the owner.
pub fn visit(level: Str, minutes: Int = 60, scope: Str? = none) -> Visit {
  visit_by(appoint("tom"), level, "ann", minutes, scope)
}

// Their window is for moving, and Olga has confirmed.
pub fn confirmed_visit(minutes: Int = 60, scope: Str? = none) -> Visit {
  var confirmed = visit("move", minutes, scope)
  _ = confirmed.mill.confirm()
  confirmed
}

pub fn Visit.shown(self) -> Reply { @mill.owner.get("/windows/{@window}") }
pub fn Visit.limited_by(self) -> Text { @shown().text_at("limited_by") }
pub fn Visit.close(self) -> Reply { @mill.owner.post("/windows/{@window}/close", "") }

pub fn Visit.put_scope(self, scope: Str) -> Reply {
  @mill.owner.put("/windows/{@window}/scope", scope)
}

pub fn Mill.answer(self, prompt: Int, operator: Str = "olga") -> Reply {
  @device.post(
    "/device/confirmation",
    json.object().put("operator", operator).put("prompt", prompt).finish(),
  )
}

// The machine reports safe conditions, and its operator answers the prompt, which this returns.
pub fn Mill.confirm(edit self) -> Int {
  prompt = @report(safe).int_at("prompt")
  expect @answer(prompt).status() == 204
  prompt
}

pub const read_alarms = `{"type":"read","item":"alarms"}`
pub const jog = `{"type":"move","axis":"X","micrometers":-500}`

pub fn Visit.ask(self, action: Str) -> Reply {
  @technician.post("/windows/{@window}/commands", action)
}

// What has become of the command that `ask` returned.
pub fn Visit.fate(self, asked: Reply) -> Reply {
  @mill.owner.get("/commands/{asked.text_at("id")}")
}

pub fn set_feed(value: Str) -> Text {
  json.object().put("type", "set").put("setting", "feed").put("value", value).finish()
}

// A report of safe conditions and these settings.
pub fn holding(feed: Str, coolant: Str? = none) -> Text {
  var settings = json.object().put("feed", feed)
  if coolant is some(value) { settings = settings.put("coolant", value) }
  "{safe},\"settings\":{settings.finish()}"
}

// The technician changes the feed rate, and the machine does as it's told.
pub fn Visit.edit_feed(edit self, held: Str, value: Str) {
  _ = @ask(set_feed(value))
  expect @mill.report(holding(held)).json_at("command.action") == set_feed(value)
  _ = @mill.report(holding(value))
}

pub fn Visit.approve_as(self, caller: TestClient, setting: Str, value: Str) -> Reply {
  body = json.object().put("setting", setting).put("value", value).finish()
  caller.post("/windows/{@window}/approvals", body)
}

pub fn Visit.approve(self, feed: Str) -> Reply { @approve_as(@mill.owner, "feed", feed) }

pub fn Visit.restoration(self) -> Reply { @mill.owner.get("/windows/{@window}/restoration") }

pub fn Visit.mark_restored(self) -> Reply { @mill.owner.post("/windows/{@window}/restored", "") }

pub fn Visit.mark_as_machine(self) -> Reply {
  @mill.device.post("/device/windows/{@window}/restored", "")
}
