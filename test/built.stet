// Helpers for the scripts, which run the built server.
import exec
import io
import json { Json }
import settings
import web

// Starts the server, and waits until it says that it's ready.
pub fn start(memory: Str? = none, folder: Str = "data") -> exec.Child {
  program = settings.program("PROGRAM") else panic("PROGRAM isn't set")
  var env: List<exec.Variable> = [
    exec.Variable { name: "ADMIN_NAME", value: "admin" },
    exec.Variable { name: "ADMIN_PASSWORD", value: "a long password" },
    exec.Variable { name: "DATA", value: folder },
  ]
  if memory is some(value) { env.push(exec.Variable { name: "STET_MEMORY", value }) }
  options = exec.Start { output: :pipe, env, overrides: exec.any_environment() }
  :started(server) = exec.start(program, options) else panic("the server didn't start")
  if Exec.stream(server, :output)?.next() is none { panic("the server didn't start") }
  server
}

// Starts it on the embedded files of an earlier release's data folder.
pub fn start_on(files: [(Str, [u8])]) -> exec.Child {
  io.make_folders("data")
  for (name, bytes) in files { io.save("data/{name}", bytes) }
  start()
}

pub fn client(take token: Text?) -> web.Client {
  url = settings.url("URL") else panic("URL isn't set")
  auth = if take token is some(secret) { some(web.bearer_from_secret(secret, url)) } else { none }
  web.Client { site: web.site(url), auth }
}

// Returns the response, whatever its status.
pub fn send(caller: web.Client, method: Str, path: Url, body: Str) -> web.Response {
  request = web.Request { method, body: :bytes("application/json", copy body.bytes) }
  :response(response) = caller.send(path, request) else panic("there's no answer")
  response
}

pub fn is_refused(response: web.Response, status: Int, code: Str) -> Bool {
  response.status == status and json.parse(response.body).at("error").text() == code
}

data Login is Json { name: Text, password: Text }
data Joined is Json { token: Text }

fn signed_in(path: Url, name: Str) -> web.Client {
  login = json.encode(Login { name, password: "a long password" })
  client(client(none).post_json<Joined>(path, login).token)
}

pub fn log_in(name: Str) -> web.Client { signed_in("/login", name) }

// Ann is an admitted owner, and Tom is a technician.
pub data People { admin: web.Client, ann: web.Client, tom: web.Client }

pub fn sign_up_people() -> People {
  admin = log_in("admin")
  (ann, tom) = (admitted(admin, "ann"), signed_in("/join", "tom"))
  appoint_tom(admin)
  People { admin, ann, tom }
}

// Signs a member up, and has the admin admit them as an owner.
pub fn admitted(admin: web.Client, name: Str) -> web.Client {
  owner = signed_in("/join", name)
  admit(admin, name)
  owner
}

pub fn admit(admin: web.Client, name: Str) {
  _ = admin.request("/owners/{name}", web.Request { method: "PUT" })
}

pub fn appoint_tom(admin: web.Client) {
  _ = admin.request("/technicians/tom", web.Request { method: "PUT" })
}

pub fn dismiss_tom(admin: web.Client) {
  _ = admin.request("/technicians/tom", web.Request { method: "DELETE" })
}

pub data Created is Json { id: Text }
data Registered is Json { id: Text, key: Text }

pub data Listing<T> { items: List<T> }
pub Listing<T: Json> is Json

// A registered machine, which is in setup mode with its doors closed. `held` is its settings.
pub data Mill {
  id: Text,
  device: web.Client,
  sequence: Int = 0,
  operator: Text? = "olga",
  held: Map<Text, Text> = Map(),
}

pub const new_mill = `{"name":"Mill"}`

pub fn register(owner: web.Client) -> Mill {
  machine = owner.post_json<Registered>("/machines", new_mill)
  Mill { id: machine.id, device: client(machine.key) }
}

pub fn with_new_key(owner: web.Client, id: Str) -> Mill {
  Mill { id, device: client(owner.post_json<Registered>("/machines/{id}/key", `{}`).key) }
}

data Report is Json {
  sequence: Int,
  observed_at: Moment,
  mode: Text = "setup",
  doors: Text = "closed",
  operator: Text?,
  settings: Map<Text, Text>,
}

pub data Restoration is Json { settings: Map<Text, Text> }
pub data Answer is Json { command: Created?, prompt: Int?, restoration: Restoration? }

pub fn Mill.report(edit self) -> Answer {
  @sequence += 1
  report = Report {
    sequence: @sequence,
    observed_at: Clock.now(),
    operator: @operator,
    settings: @held,
  }

  @device.post_json<Answer>("/device/reports", json.encode(report))
}

// The machine reports, and Olga answers the prompt.
pub fn Mill.confirm(edit self) {
  prompt = @report().prompt else panic("there's no prompt")
  confirmation = json.object().put("operator", "olga").put("prompt", prompt)
  _ = @device.post("/device/confirmation", :json(confirmation.finish()))
}

// The technician asks for a command, which has to leave with the next report. Returns its id.
pub fn Mill.be_sent(edit self, technician: web.Client, window: Str, action: Str) -> Text {
  _ = technician.post_json<Created>("/windows/{window}/commands", action)
  @report().command?.id else panic("a command wasn't sent")
}

// The technician changes a setting, and the machine does as it's told.
pub fn Mill.set(edit self, technician: web.Client, window: Str, setting: Str, value: Str) {
  action = json.object().put("type", "set").put("setting", setting).put("value", value)
  _ = @be_sent(technician, window, action.finish())
  @held[setting] = value
}

pub const read_alarms = `{"type":"read","item":"alarms"}`

// The terms of a window for Tom. `scope` is JSON.
pub fn terms(level: Str, scope: Str = "null", minutes: Int = 60) -> Text {
  "\{\"technician\":\"tom\",\"level\":\"{level}\",\"minutes\":{minutes},\"scope\":{scope}}"
}

// Returns the window's id, or none if the service is full.
pub fn try_to_open_window(owner: web.Client, mill: Mill, body: Str) -> Text? {
  response = send(owner, "POST", "/machines/{mill.id}/windows", body)
  if response.status == 507 { return none }
  if response.status != 201 { panic("an opening got {response.status}") }
  json.decode<Created>(response.body).id
}

pub fn open_window(owner: web.Client, mill: Mill, body: Str) -> Text {
  try_to_open_window(owner, mill, body) else panic("the service is full")
}

pub fn close_window(owner: web.Client, window: Str) {
  _ = owner.post("/windows/{window}/close", :json(`{}`))
}

pub fn approve(owner: web.Client, window: Str, setting: Str, value: Str) {
  approval = json.object().put("setting", setting).put("value", value)
  _ = owner.post("/windows/{window}/approvals", :json(approval.finish()))
}

pub data Closing is Json { reason: Text }

pub data Window is Json {
  id: Text,
  machine: Text,
  closed: Closing?,
  scope: json.RawJson,
  travel: json.RawJson,
}

pub fn put_scope(owner: web.Client, window: Str, scope: Str) -> Window {
  response = send(owner, "PUT", "/windows/{window}/scope", scope)
  if response.status != 200 { panic("a scope got {response.status}") }
  json.decode<Window>(response.body)
}

pub fn only_window_of(technician: web.Client) -> Window {
  [window] = technician.get_json<Listing<Window>>("/windows").items else panic("the window is lost")
  window
}

pub fn expect_dismissed(owner: web.Client, window: Str) {
  if owner.get_json<Window>("/windows/{window}").closed?.reason != "technician_dismissed" {
    panic("a window has outlasted the dismissal")
  }
}

// A JSON object with this many members, which all have one value. Their names are numbers.
pub fn many(count: Size, value: Str, name_size: Size = 1) -> Text {
  "\{{List.filled_by(count, n => "\"{n.zero_pad(name_size)}\":{value}").join(",")}}"
}
