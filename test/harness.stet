// Starts and stops the built server, signs its users in and calls it, for the scripts here and in
// slow/.
import exec
import json { Json }
import settings
import web

const password = "a long password"

data Session is Json { token: Text }

pub fn start() -> exec.Child {
  program = settings.program("PROGRAM") else panic("PROGRAM isn't set")
  options = exec.Start {
    output: :pipe,
    overrides: exec.any_environment(),
    env: [
      exec.Variable { name: "ADMIN_NAME", value: "admin" },
      exec.Variable { name: "ADMIN_PASSWORD", value: password },
    ],
  }

  :started(server) = exec.start(program, options) else panic("the server didn't start")
  if Exec.stream(server, :output)?.next() is none { panic("the server didn't start") }
  server
}

pub fn stop(server: exec.Child) {
  if exec.stop(server, :term, 10s) is not :exited(0) { panic("the server didn't stop cleanly") }
}

pub fn kill_and_restart(edit server: exec.Child) {
  _ = exec.stop(server, :kill, 0s)
  server = start()
}

pub fn log_in(name: Str) -> web.Client {
  url = settings.url("URL") else panic("URL isn't set")
  var api = web.Client { site: web.site(url), timeout: 120s }
  login = json.object().put("name", name).put("password", password).finish()
  api.auth = web.bearer_from_secret(api.post_json<Session>("/login", login).token, url)
  api
}

pub fn hire(admin: web.Client, role: Str, own_name: Str? = none) -> web.Client {
  name = own_name else role
  user = json.object().put("name", name).put("password", password).put("role", role).finish()
  _ = admin.post("/users", :json(user))
  log_in(name)
}

// Fails unless the status is 2xx.
pub fn put(api: web.Client, path: Url, body: Str) {
  _ = api.request(path, web.Request { method: "PUT", body: :json(body) })
}

// Sends an idempotency key, since the store keeps more for such a write. Fails unless the status is
// 2xx.
pub fn call_with_key(api: web.Client, method: Str, path: Url, body: Str? = none) -> web.Response {
  key = "{Random.below(1 << 62)}"
  api.request(path, web.Request {
    method,
    headers: [("idempotency-key", key)],
    body: if body is some(text) { :json(text) } else { :empty },
    max_body: 128 << 20,
  })
}
