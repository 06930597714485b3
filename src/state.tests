// These tests break each rule in `State.rules` on purpose. The routes never do, so nothing else
// would notice if a rule were weakened or removed.
import ./challenges { Challenge }
import ./scenes { Scene }

// Returns whether the rules let `user_id` make this edit to `before`, as the second day begins.
fn is_allowed(before: State, user_id: Str, make_edit: fn(edit State)) -> Bool {
  var after = copy before, tx = saved_state.fake_tx(user_id, dawn_of(2))
  make_edit(edit after)
  saved_state.run_rules(before, after, edit tx)
  tx.broken_rule is none
}

fn dawn_of(day: Int) -> Moment { Moment.epoch() + 24h * day }

fn on_day(day: Int) -> Calendar { Calendar(dawn_of(1), 86_400).advanced_to(dawn_of(day)) }

fn add_hunt(edit state: State, id: Str) {
  state.hunts.put(id, Hunt { host: "hal", title: "Clay", calendar: on_day(1) })
}

test "a hunt's host is the member who made it" {
  expect is_allowed(State {}, "hal", state => add_hunt(edit state, "h"))
  expect not is_allowed(State {}, "ann", state => add_hunt(edit state, "h"))
}

test "a member hosts at most 100 hunts" {
  expect is_allowed(State {}, "hal", state => for i in 0..100 { add_hunt(edit state, "{i}") })
  expect not is_allowed(State {}, "hal", state => for i in 0..101 { add_hunt(edit state, "{i}") })
}

fn set_day(edit state: State, day: Int) {
  expect state.hunts.update("h", hunt => { hunt.calendar = on_day(day) })
}

test "a hunt only changes as its days pass" {
  var before = State {}
  add_hunt(edit before, "h")
  expect is_allowed(before, "", state => set_day(edit state, 2))
  expect not is_allowed(before, "hal", state => set_day(edit state, each(0, 3)))
  expect not is_allowed(before, "hal", state => state.hunts.remove("h"))
}

test "a puzzle never changes" {
  var before = State {}
  before.puzzles.put("h", Puzzle("hal", 1))
  expect not is_allowed(before, "hal", state => state.puzzles.put("h", Puzzle("hal", 2)))
}

fn add_team(edit state: State, id: Str) {
  state.teams.put(("h", id), Team { name: "Team {id}", code: Private(id, "code {id}") })
}

fn with_ann_on_owls() -> State {
  var state = State {}
  add_hunt(edit state, "h")
  add_team(edit state, "owls")
  state.players.put(("ann", "h"), "owls")
  state
}

test "a team never changes" {
  expect not is_allowed(with_ann_on_owls(), "ann", state => state.teams.remove(("h", "owls")))
}

test "a member picks their own team, and never switches" {
  before = with_ann_on_owls()
  expect is_allowed(before, "bo", state => state.players.put(("bo", "h"), "owls"))
  expect not is_allowed(before, "ann", state => state.players.put(("bo", "h"), "owls"))
  expect not is_allowed(before, "ann", state => state.players.put(("ann", "h"), "larks"))
}

test "teams, their members and a member's hunts have quotas" {
  extra = each(0, 1)
  fits = extra == 0
  expect fits == is_allowed(State {}, "bo", state => {
    for i in 0..500 + extra { add_team(edit state, "{i}") }
  })

  expect fits == is_allowed(State {}, "bo", state => {
    for i in 0..100 + extra { state.players.put(("bo", "{i}"), "owls") }
  })

  var before = State {}
  for i in 0..49 + extra { before.players.put(("{i}", "h"), "owls") }
  expect fits == is_allowed(before, "bo", state => state.players.put(("bo", "h"), "owls"))
}

// Replaces what the Owls have sent for the first challenge with one request on this day.
fn put_request(edit state: State, day: Today) {
  var sent = Attempts()
  expect sent.send(Challenge { day: 1, answer: [] }, day, "a", :other_scene(Scene { events: [] }))
  state.attempts.put(("h", "owls", 1), Private("owls", sent))
}

test "only a team's members change its requests" {
  expect is_allowed(with_ann_on_owls(), "ann", state => put_request(edit state, 1))
  expect not is_allowed(
    with_ann_on_owls(),
    each("bo", "hal", ""),
    state => put_request(edit state, 1),
  )
}

test "a past night never changes" {
  var before = with_ann_on_owls()
  set_day(edit before, 2)
  expect is_allowed(before, "ann", state => put_request(edit state, 2))
  expect not is_allowed(before, "ann", state => put_request(edit state, 1))

  put_request(edit before, 1)
  expect not is_allowed(before, "ann", state => put_request(edit state, 2))
}
