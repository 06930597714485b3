// Steps that the tests of the routes share. They run the real server on a simulated network, disk
// and clock.
import json
import server/scenarios { Reply, TestClient, anonymous, as_user, day, move_clock, wait }
import ./main
import ./puzzle { Puzzle }
import ./scenes { Event, Group }
import ./standings { Standings, Totals }

pub fn with_server(scenario: fn()) { scenarios.run(main.main, scenario) }

// A test of two worlds sends thousands of requests and waits out each 429, so under the usual limit
// days would pass, and its secrets would come out.
pub const many_sends = "SEND_BURST=1000000"

pub fn with_many_sends(scenario: fn()) {
  scenarios.run(main.main, settings: [many_sends], scenario)
}

pub fn sign_up(name: Str) -> TestClient { enter("/join", name) }

pub fn log_in(name: Str) -> TestClient { enter("/login", name) }

pub fn id_of(name: Str) -> Text { post_password("/login", name).text_at("id") }

fn enter(path: Str, name: Str) -> TestClient { as_user(name).with_login(post_password(path, name)) }

fn post_password(path: Str, name: Str) -> Reply {
  anonymous().post(path, "name={name}&password={name}+password", :form)
}

// Starts a hunt now, and returns its path.
pub fn host_hunt(host: TestClient, seed: Int = 1) -> Text {
  body = json.object().put("title", "Clay").put("seed", seed).finish()
  "/hunts/{host.post("/hunts", body).text_at("id")}"
}

// Tomorrow is the day after a scene begins.
pub fn host_hunt_tomorrow(host: TestClient) -> Text {
  body = `{"title":"Clay","seed":1,"starts_at":"2027-03-02T00:00:00Z"}`
  "/hunts/{host.post("/hunts", body).text_at("id")}"
}

// Runs a hunt to its end in a minute, and returns its path.
pub fn rehearse(host: TestClient, seed: Int = 1) -> Text {
  body = json.object().put("title", "Rehearsal").put("seed", seed).put("day_seconds", 1).finish()
  id = host.post("/hunts", body).text_at("id")
  move_clock(1m)
  wait(3s)
  "/hunts/{id}"
}

pub fn pass_nights(count: Int) {
  move_clock(day * count)
  wait(3s)  // A job takes up to two seconds to notice that the clock has jumped.
}

pub fn found_team(player: TestClient, hunt: Str, name: Str) -> Reply {
  player.post("{hunt}/teams", json.object().put("name", name).finish())
}

pub fn join_team(player: TestClient, hunt: Str, code: Str) -> Reply {
  player.post("{hunt}/join", json.object().put("code", code).finish())
}

pub fn code_of(player: TestClient, hunt: Str) -> Text { player.get("{hunt}/team").text_at("code") }

// Signs someone up, and has them join the inviter's team.
pub fn invite(inviter: TestClient, hunt: Str, name: Str) -> TestClient {
  newcomer = sign_up(name)
  expect join_team(newcomer, hunt, code_of(inviter, hunt)).status() == 200
  newcomer
}

// Returns Cy, who has signed up and founded the Larks.
pub fn found_larks(hunt: Str) -> TestClient {
  cy = sign_up("cy")
  expect found_team(cy, hunt, "Larks").status() == 201
  cy
}

pub fn new_code(player: TestClient, hunt: Str) -> Reply { player.post("{hunt}/team/code", "") }

pub fn remove_teammate(player: TestClient, hunt: Str, name: Str) -> Reply {
  player.post("{hunt}/team/remove", json.object().put("name", name).finish())
}

pub fn remove_all_but(player: TestClient, hunt: Str, names: [Text]) -> Reply {
  player.post("{hunt}/team/remove", "\{\"all_but\":{json.encode(names)}\}")
}

pub fn refusal(reply: Reply) -> Text { "{reply.status()} {reply.text_at("error")}" }

// Returns Hal, who hosts a hunt, Ann, who has founded the Owls in it, and its path.
pub fn start_game() -> (TestClient, TestClient, Text) {
  (hal, ann) = (sign_up("hal"), sign_up("ann"))
  hunt = host_hunt(hal)
  expect found_team(ann, hunt, "Owls").status() == 201
  (hal, ann, hunt)
}

// A right request for each challenge of that hunt, worked out from Hal's id and seed.
pub fn answers() -> List<Text> {
  puzzle = Puzzle(id_of("hal"), 1)
  language = puzzle.revealed_language(31) else panic("it's over by then")
  puzzle.challenges_by_number(31).map((_, challenge) => challenge.answer_in(language))
}

pub fn send(player: TestClient, hunt: Str, number: Int, text: Str) -> Reply {
  player.put("{hunt}/challenges/{number}/request", json.object().put("text", text).finish())
}

// No fragment has this, since goods never act.
pub const silly_event = Event {
  agent: Group { noun: :jar, count: :one },
  action: :watch,
  object: Group { noun: :fig, count: :one },
}

// The events of each fragment of that hunt, by its day.
pub fn right_readings() -> Map<Int, List<Event>> {
  found = Puzzle(id_of("hal"), 1).fragments_by_day(31)
  Map.of(found.keys(), key => (key, found[key].scene().events))
}

pub fn send_reading(player: TestClient, hunt: Str, fragment: Int, events: [Event]) -> Reply {
  player.put("{hunt}/fragments/{fragment}/reading", "\{\"events\":{json.encode(events)}\}")
}

pub fn take_back(player: TestClient, hunt: Str, fragment: Int) -> Reply {
  player.delete("{hunt}/fragments/{fragment}/reading")
}

pub fn search_for(client: TestClient, hunt: Str, phrase: Str) -> Reply {
  client.get("{hunt}/search?q={phrase.percent_encode()}")
}

pub fn standings_for(client: TestClient, hunt: Str) -> List<Text> {
  standings_in(client.get("{hunt}/standings"))
}

// A line for each team in a reply from the standings, in order.
pub fn standings_in(reply: Reply) -> List<Text> {
  shown = json.decode<Standings>(reply.body).standings
  shown.map(standing => {
    Totals { points, solved, read } = standing.totals.value
    "{standing.team}: {points} points, {read} read, {solved} solved"
  })
}

pub fn fill_disk(player: TestClient, hunt: Str) {
  // `set_disk_fault(:full)` would also fail the writes to the store's reserve.
  scenarios.main_host().edit_disk(disk => { disk.free_bytes = 0 })
  expect List.filled_by(900, i => send(player, hunt, 1, "{i}".pad_end(1_000)).status()).last()
    == 507
}
