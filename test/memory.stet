// Gives the built server more hunts than its memory could hold. Every call has to succeed.
//
// It runs in an empty folder, with the program's path in PROGRAM and its address in URL.
import exec
import json { Json }
import settings
import tasks
import web

data Joined is Json { token: Text }
data Hunt is Json { id: Text }

// Starts the server, and waits until it says that it's ready.
fn start() -> exec.Child {
  program = settings.program("PROGRAM") else panic("PROGRAM isn't set")
  options = exec.Start {
    output: :pipe,
    settings: [exec.EnvVar { name: "STET_MEMORY", value: "64M" }],
    overrides: exec.any_environment(),
  }

  :started(server) = exec.start(program, options) else panic("the server didn't start")
  if Exec.stream(server, :output)?.next() is none { panic("the server didn't start") }
  server
}

fn sign_up(name: Str) -> web.Client {
  url = settings.url("URL") else panic("URL isn't set")
  var client = web.Client { site: web.site(url) }
  login = json.object().put("name", name).put("password", "a long password").finish()
  client.auth = web.bearer_from_secret(client.post_json<Joined>("/join", login).token, url)
  client
}

fn host_100_hunts(host: web.Client) -> List<Hunt> {
  List.filled_by(100, seed => {
    host.post_json<Hunt>("/hunts", json.object().put("title", "Clay").put("seed", seed).finish())
  })
}

fn main() {
  server = start()
  hosts = List.filled_by(16, i => sign_up("host{i}"))
  _ = tasks.map_index(hosts.size, i => host_100_hunts(hosts[i]))
  _ = sign_up("latecomer")

  if exec.stop(server, :term, 30s) is not :exited(0) { panic("the server didn't stop cleanly") }
}
