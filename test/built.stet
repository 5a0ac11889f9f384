// Helpers for the scripts, which run the built server.
import exec
import json { Json }
import settings
import web

data Login is Json { name: Text, password: Text }
data Joined is Json { token: Text }
pub data Registered is Json { id: Text, key: Text }
pub data Created is Json { id: Text }

// Starts the server, and waits until it says that it's ready.
pub fn start(more_env: [exec.Variable] = []) -> exec.Child {
  program = settings.program("PROGRAM") else panic("PROGRAM isn't set")
  var env: List<exec.Variable> = [
    exec.Variable { name: "ADMIN_NAME", value: "admin" },
    exec.Variable { name: "ADMIN_PASSWORD", value: "a long password" },
  ]
  env.extend(more_env)
  options = exec.Start { output: :pipe, env, overrides: exec.any_environment() }
  :started(server) = exec.start(program, options) else panic("the server didn't start")
  if Exec.stream(server, :output)?.next() is none { panic("the server didn't start") }
  server
}

pub fn client(take token: Text?) -> web.Client {
  url = settings.url("URL") else panic("URL isn't set")
  auth = if take token is some(secret) { some(web.bearer_from_secret(secret, url)) } else { none }
  web.Client { site: web.site(url), auth }
}

pub fn signed_in(path: Url, name: Str) -> web.Client {
  client(
    client(none).post_json<Joined>(path, json.encode(Login {
      name,
      password: "a long password",
    })).token
  )
}

// Signs a member up, and has the admin admit them as an owner.
pub fn admitted(admin: web.Client, name: Str) -> web.Client {
  owner = signed_in("/join", name)
  _ = admin.request("/owners/{name}", web.Request { method: "PUT" })
  owner
}
