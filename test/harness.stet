// Starts the built server and signs its users in, for the scripts in this folder.
import exec
import json { Json }
import settings
import web

const password = "a long password"

data Session is Json { token: Text }

pub fn start() -> exec.Child {
  program = settings.program("PROGRAM") else panic("PROGRAM isn't set")
  options = exec.Start {
    output: :pipe,
    overrides: exec.any_environment(),
    env: [
      exec.Variable { name: "ADMIN_NAME", value: "admin" },
      exec.Variable { name: "ADMIN_PASSWORD", value: password },
    ],
  }

  :started(server) = exec.start(program, options) else panic("the server didn't start")
  if Exec.stream(server, :output)?.next() is none { panic("the server didn't start") }
  server
}

pub fn log_in(name: Str) -> web.Client {
  url = settings.url("URL") else panic("URL isn't set")
  var api = web.Client { site: web.site(url), timeout: 120s }
  login = json.object().put("name", name).put("password", password).finish()
  api.auth = web.bearer_from_secret(api.post_json<Session>("/login", login).token, url)
  api
}

pub fn hire(admin: web.Client, role: Str, own_name: Str? = none) -> web.Client {
  name = own_name else role
  user = json.object().put("name", name).put("password", password).put("role", role).finish()
  _ = admin.post("/users", :json(user))
  log_in(name)
}
