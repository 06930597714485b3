// Gives the built server more than its memory could hold of each thing that's large and piles up:
// puzzles, requests, and the replies that are kept for retries. Every call has to succeed.
//
// It runs in an empty folder, with the program's path in PROGRAM and its address in URL.
import exec
import json { Json }
import settings
import tasks
import uuid
import web

data Joined is Json { token: Text }
data Hunt is Json { id: Text }

// Starts the server, and waits until it says that it's ready.
fn start() -> exec.Child {
  program = settings.program("PROGRAM") else panic("PROGRAM isn't set")
  options = exec.Start {
    output: :pipe,
    settings: [exec.EnvVar { name: "STET_MEMORY", value: "64M" }],
    overrides: exec.any_environment(),
  }

  :started(server) = exec.start(program, options) else panic("the server didn't start")
  if Exec.stream(server, :output)?.next() is none { panic("the server didn't start") }
  server
}

fn sign_up(name: Str) -> web.Client {
  url = settings.url("URL") else panic("URL isn't set")
  var client = web.Client { site: web.site(url) }
  login = json.object().put("name", name).put("password", "a long password").finish()
  client.auth = web.bearer_from_secret(client.post_json<Joined>("/join", login).token, url)
  client
}

fn host_100_hunts(host: web.Client) -> List<Hunt> {
  List.filled_by(100, seed => {
    host.post_json<Hunt>("/hunts", json.object().put("title", "Clay").put("seed", seed).finish())
  })
}

// The keeper's report repeats a word that he doesn't know, so this text takes the most room.
fn play_first_day(player: web.Client, team: Str, hunt: Hunt) {
  _ = player.post("/hunts/{hunt.id}/teams", :json(json.object().put("name", team).finish()))
  body = json.object().put("text", "\"".repeat(1_000)).finish()
  for number in 1..=3 {
    key = "{uuid.v4(Random.bytes(16))}"
    call = web.Request { method: "PUT", headers: [("idempotency-key", key)], body: :json(body) }
    _ = player.request("/hunts/{hunt.id}/challenges/{number}/request", call)
  }
}

fn main() {
  server = start()
  hosts = List.filled_by(16, i => sign_up("host{i}"))
  hunts = tasks.map_index(hosts.size, i => host_100_hunts(hosts[i]))

  players = List.filled_by(100, i => sign_up("player{i}"))
  _ = tasks.map_index(players.size, max_tasks: 16, i => {
    for hunt in hunts[i % hunts.size] { play_first_day(players[i], "team {i}", hunt) }
  })

  _ = sign_up("latecomer")

  if exec.stop(server, :term, 30s) is not :exited(0) { panic("the server didn't stop cleanly") }
}
