// Plays against the built server, with real sockets, files and time. The host rehearses a hunt in
// 30 seconds to get its answers, and a team then sends them in a second hunt with the same seed.
//
// It runs in an empty folder, with the program's path in PROGRAM and its address in URL.
import exec
import json { Json }
import settings
import tasks
import web

data Joined is Json { token: Text }
data Hunt is Json { id: Text, day: Int? }
data Team is Json { code: Text, members: List<Text> }
data Answer { number: Int, text: Text }
data Solution is Json { answers: List<Answer> }
data Scene is Json { events: List<json.RawJson> }
data Fragment is Json { scene: Scene }
data Matches is Json { inscriptions: List<json.RawJson>, fragments: List<json.RawJson> }
data Sent is Json { worth_tonight: Int }
data Standing { points: Int, solved: Int, read: Int }
data Standings is Json { standings: List<Standing> }

const longest_name = 200
const longest_request = 1_000
const longest_search = 100
const most_kept = 50

// Starts the server, and waits until it says that it's ready.
fn start() -> exec.Child {
  program = settings.program("PROGRAM") else panic("PROGRAM isn't set")
  options = exec.Start { output: :pipe, error: :inherit, overrides: exec.any_environment() }
  :started(server) = exec.start(program, options) else panic("the server didn't start")
  if Exec.stream(server, :output)?.next() is none { panic("the server didn't start") }
  server
}

fn sign_up(name: Str) -> web.Client {
  url = settings.url("URL") else panic("URL isn't set")
  var client = web.Client { site: web.site(url) }
  login = json.object().put("name", name).put("password", "a long password").finish()
  client.auth = web.bearer_from_secret(client.post_json<Joined>("/join", login).token, url)
  client
}

fn host_hunt(host: web.Client, day_seconds: Int) -> Text {
  body = json.object()
    .put("title", "t".repeat(longest_name))
    .put("seed", Int.max_value())
    .put("day_seconds", day_seconds)
    .finish()
  host.post_json<Hunt>("/hunts", body).id
}

fn day_of(client: web.Client, hunt: Str) -> Int? { client.get_json<Hunt>("/hunts/{hunt}").day }

fn wait_until<E>(is_done: fn() -> Bool fails E) {
  for _ in 0..240 {
    if is_done() { return }
    _ = tasks.sleep(250ms)
  }

  panic("the days didn't pass")
}

// Sends the answer as the longest request that's allowed, and returns what it's said to be worth.
fn send(player: web.Client, hunt: Str, answer: Answer) -> Int {
  text = answer.text.repeat(longest_request / answer.text.size).pad_end(longest_request)
  call = web.Request { method: "PUT", body: :json(json.object().put("text", text).finish()) }
  reply = player.request("/hunts/{hunt}/challenges/{answer.number}/request", call)
  json.decode<Sent>(reply.body).worth_tonight
}

// Sends the first fragment's event as the longest reading that's allowed, and returns its worth.
fn send_reading(player: web.Client, hunt: Str, scene: Scene) -> Int {
  body = json.encode(Scene { events: List.filled(3, scene.events[0]) })
  call = web.Request { method: "PUT", body: :json(body) }
  json.decode<Sent>(player.request("/hunts/{hunt}/fragments/5/reading", call).body).worth_tonight
}

// Asks for the largest reply, and sends the longest search, in a hunt that's over.
fn check_searches(client: web.Client, hunt: Str) {
  all = client.get_json<Matches>("/hunts/{hunt}/search?q=.")
  if all.inscriptions.size < 180 or all.fragments.size != 26 { panic("a search missed some texts") }

  found = client.get_json<Matches>("/hunts/{hunt}/search?q={"a".repeat(longest_search)}")
  if found.inscriptions.size + found.fragments.size > 0 { panic("a search listed too much") }
}

fn main() {
  var server = start()
  (hal, ann, eve) = (sign_up("hal"), sign_up("ann"), sign_up("eve"))
  rehearsal = host_hunt(hal, day_seconds: 1)
  wait_until(() => day_of(hal, rehearsal) is none)
  answers = hal.get_json<Solution>("/hunts/{rehearsal}/solution").answers
  check_searches(hal, rehearsal)

  hunt = host_hunt(hal, day_seconds: 5)
  team = json.object().put("name", "n".repeat(longest_name)).finish()
  code = ann.post_json<Team>("/hunts/{hunt}/teams", team).code
  var points = 0
  for answer in answers[..3] { points += send(ann, hunt, answer) }
  scene = hal.get_json<Fragment>("/hunts/{rehearsal}/fragments/5").scene
  wait_until(() => day_of(ann, hunt) is some(day) and day >= 5)
  points += send_reading(ann, hunt, scene)
  sent_by = day_of(ann, hunt)

  _ = eve.post_json<Team>("/hunts/{hunt}/join", json.object().put("code", code).finish())
  kept = json.object().put("all_but", List<Text>.filled(most_kept, "eve")).finish()
  with_eve = ann.post_json<Team>("/hunts/{hunt}/team/remove", kept)
  if with_eve.members != ["ann", "eve"] or with_eve.code == code { panic("Eve wasn't kept") }
  without_eve = ann.post_json<Team>("/hunts/{hunt}/team/remove", `{"name":"eve"}`)
  if without_eve.members != ["ann"] or [code, with_eve.code].has(without_eve.code) {
    panic("Eve wasn't shut out")
  }

  // The requests, the reading and the removal are really on the disk.
  _ = exec.stop(server, :kill, 0s)
  server = start()
  if ann.get_json<Team>("/hunts/{hunt}/team") != without_eve { panic("the team has changed") }
  wait_until(() => day_of(ann, hunt) != sent_by)
  standings = ann.get_json<Standings>("/hunts/{hunt}/standings").standings
  if standings != [Standing { points, solved: 3, read: 1 }] {
    panic("the standings are {standings}")
  }

  if exec.stop(server, :term, 10s) is not :exited(0) { panic("the server didn't stop cleanly") }
}
