// A check of the built server, for what a simulation can't show: real sockets and files.
import exec
import json { Json }
import settings
import web

data Login is Json { name: Text, password: Text }
data Session is Json { token: Text }

const password = "a long password"

// Starts the server, and waits until it says that it's ready.
fn start() -> exec.Child {
  program = settings.program("PROGRAM") else panic("PROGRAM isn't set")
  options = exec.Start {
    output: :pipe,
    error: :inherit,
    env: [
      exec.Variable { name: "ADMIN_NAME", value: "admin" },
      exec.Variable { name: "ADMIN_PASSWORD", value: password },
    ],
    overrides: exec.any_environment(),
  }

  :started(server) = exec.start(program, options) else panic("the server didn't start")
  if Exec.stream(server, :output)?.next() is none { panic("the server didn't start") }
  server
}

fn log_in(name: Str) -> web.Client {
  url = settings.url("URL") else panic("URL isn't set")
  var api = web.Client { site: web.site(url), timeout: 60s }
  token = api.post_json<Session>("/login", json.encode(Login { name, password })).token
  api.auth = web.bearer_from_secret(token, url)
  api
}

fn put(api: web.Client, path: Url, body: Str) {
  _ = api.request(path, web.Request { method: "PUT", body: :bytes("application/json", body) })
}

fn main() {
  var server = start()
  admin = log_in("admin")
  put(admin, "/floods/may", `{"name":"May"}`)

  _ = exec.stop(server, :kill, 0s)
  server = start()
  if admin.get_json<json.Tree>("/floods").at("floods").items().count() != 1 {
    panic("the flood is lost")
  }

  if exec.stop(server, :term, 10s) is not :exited(0) { panic("the server didn't stop cleanly") }
}
