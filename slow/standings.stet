// Fills a hunt on the built server: 500 teams each leave the longest wrong request for every open
// challenge on every night, and a reading of every fragment. Each morning they all ask for the
// standings at once. At the end, and again after a restart, they do that with every page that a
// team reads. Everyone has to be answered within five seconds.
//
// It runs in an empty folder, with the program's path in PROGRAM and its address in URL.
import exec
import json { Json }
import settings
import tasks
import web

data Joined is Json { token: Text }
data Hunt is Json { id: Text, day: Int? }
data Standings is Json { standings: List<json.RawJson> }

const teams = 500

// Starts the server, and waits until it says that it's ready.
fn start() -> exec.Child {
  program = settings.program("PROGRAM") else panic("PROGRAM isn't set")
  options = exec.Start { output: :pipe, overrides: exec.any_environment() }
  :started(server) = exec.start(program, options) else panic("the server didn't start")
  if Exec.stream(server, :output)?.next() is none { panic("the server didn't start") }
  server
}

fn sign_up(name: Str) -> web.Client {
  url = settings.url("URL") else panic("URL isn't set")
  var client = web.Client { site: web.site(url) }
  login = json.object().put("name", name).put("password", "a long password").finish()
  client.auth = web.bearer_from_secret(client.post_json<Joined>("/join", login).token, url)
  client
}

fn put(player: web.Client, hunt: Str, kind: Str, number: Int, item: Str, body: Str) {
  call = web.Request { method: "PUT", body: :json(body) }
  _ = player.request("/hunts/{hunt}/{kind}/{number}/{item}", call)
}

// The keeper's report repeats a word that he doesn't know, so one long word takes the most room.
fn play(player: web.Client, hunt: Str, day: Int) {
  body = json.object().put("text", "x".repeat(1_000)).finish()
  for number in max(day * 3 - 8, 1)..=day * 3 {
    put(player, hunt, "challenges", number, "request", body)
  }

  jar = `{"noun":"jar","count":"one"}`
  reading = "\{\"events\":[\{\"agent\":{jar},\"action\":\"watch\",\"object\":{jar}\}]\}"
  if day >= 5 { put(player, hunt, "fragments", day, "reading", reading) }
}

fn wait_for_dawn(client: web.Client, hunt: Str, day: Int) {
  for _ in 0..1_000 {
    if client.get_json<Hunt>("/hunts/{hunt}").day != day { return }
    _ = tasks.sleep(50ms)
  }

  panic("day {day} didn't end")
}

fn ask_at_once(players: [web.Client], hunt: Str, page: Str) {
  began = Clock.monotonic()
  _ = tasks.map_index(teams, max_tasks: teams, i => {
    _ = players[i].get("/hunts/{hunt}/{page}?q=.")
  })

  took = Clock.monotonic() - began
  Console.print("{page}: the last team waited {took}")
  if took > 5s { panic("that's too long") }
}

fn read_every_page(players: [web.Client], hunt: Str) {
  for page in ["standings", "team", "tablets", "challenges", "fragments", "search", "solution"] {
    ask_at_once(players, hunt, page)
  }

  listed = players[0].get_json<Standings>("/hunts/{hunt}/standings").standings
  if listed.size != teams { panic("a team is missing from the standings") }
}

fn main() {
  var server = start()
  host = sign_up("host")
  players = List.filled_by(teams, i => sign_up("player{i}"))
  hunt = host.post_json<Hunt>("/hunts", `{"title":"Clay","seed":1,"day_seconds":8}`).id
  _ = tasks.map_index(teams, max_tasks: 64, i => {
    players[i].post("/hunts/{hunt}/teams", :json(json.object().put("name", "team {i}").finish()))
  })

  for day in 1..=30 {
    ask_at_once(players, hunt, "standings")
    _ = tasks.map_index(teams, max_tasks: 64, i => play(players[i], hunt, day))
    wait_for_dawn(host, hunt, day)
  }

  read_every_page(players, hunt)
  _ = exec.stop(server, :kill, 0s)
  server = start()
  read_every_page(players, hunt)

  if exec.stop(server, :term, 30s) is not :exited(0) { panic("the server didn't stop cleanly") }
}
