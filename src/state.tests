// These tests break each rule in `State.rules` on purpose. The routes never do, so nothing else
// would notice if a rule were weakened or removed.
import ./keeper { Outcome }

// Returns whether the rules let `user_id` make this edit to `before`, as the first day begins.
fn is_allowed(before: State, user_id: Str, make_edit: fn(edit State)) -> Bool {
  is_allowed_at(dawn_of(1), before, user_id, make_edit)
}

fn is_allowed_at(now: Moment, before: State, user_id: Str, make_edit: fn(edit State)) -> Bool {
  var after = copy before, tx = saved_state.fake_tx(user_id, now)
  make_edit(edit after)
  saved_state.run_rules(before, after, edit tx)
  tx.broken_rule is none
}

fn dawn_of(day: Int) -> Moment { Moment.epoch() + 24h * day }

fn on_day(day: Int) -> Calendar { Calendar(dawn_of(1), 86_400).advanced_to(dawn_of(day)) }

fn add_hunt(edit state: State, id: Str) {
  state.hunts.put(id, Hunt { host: "hal", title: "Clay", calendar: on_day(1) })
}

test "a hunt's host is the member who made it" {
  expect is_allowed(State {}, "hal", state => add_hunt(edit state, "h"))
  expect not is_allowed(State {}, "ann", state => add_hunt(edit state, "h"))
}

test "a member hosts at most 100 hunts" {
  expect is_allowed(State {}, "hal", state => for i in 0..100 { add_hunt(edit state, "{i}") })
  expect not is_allowed(State {}, "hal", state => for i in 0..101 { add_hunt(edit state, "{i}") })
}

fn set_day(edit state: State, day: Int) {
  expect state.hunts.update("h", hunt => { hunt.calendar = on_day(day) })
}

test "a hunt only changes as its days pass" {
  var before = State {}
  add_hunt(edit before, "h")
  expect is_allowed_at(dawn_of(2), before, "", state => set_day(edit state, 2))
  expect not is_allowed_at(dawn_of(2), before, "hal", state => set_day(edit state, each(0, 3)))
  expect not is_allowed(before, "hal", state => state.hunts.remove("h"))
}

test "a puzzle never changes" {
  var before = State {}
  before.puzzles.put("h", Puzzle("hal", 1))
  expect not is_allowed(before, "hal", state => state.puzzles.put("h", Puzzle("hal", 2)))
}

fn add_team(edit state: State, id: Str) {
  state.teams.put(("h", id), Team { name: "Team {id}", code: Private(id, "code {id}") })
}

fn owl(arrival: Int) -> Place { Place { team: "owls", arrival } }

fn with_ann_on_owls() -> State {
  var state = State {}
  add_hunt(edit state, "h")
  state.puzzles.put("h", Puzzle("hal", 1))
  add_team(edit state, "owls")
  state.players.put(("ann", "h"), owl(1))
  state
}

test "only a team's code changes, and only by a member" {
  expect not is_allowed(with_ann_on_owls(), "ann", state => state.teams.remove(("h", "owls")))

  (member, name, owner, is_fine) = each(
    ("ann", "Team owls", "owls", true),
    ("ann", "Hawks", "owls", false),
    ("ann", "Team owls", "larks", false),
    ("hal", "Team owls", "owls", false),
  )
  expect is_fine == is_allowed(with_ann_on_owls(), member, state => {
    state.teams.put(("h", "owls"), Team { name, code: Private(owner, "new code") })
  })
}

test "a new title or name is legible" {
  (name, is_fine) = each(("Larks", true), ("a\nb", false), ("\u{3164}", false))
  expect is_fine == is_allowed(State {}, "ann", state => add_team_called(edit state, "h", name))
  expect is_fine == is_allowed(State {}, "hal", state => {
    state.hunts.put("h", Hunt { host: "hal", title: name, calendar: on_day(1) })
  })
}

fn add_team_called(edit state: State, hunt: Str, name: Str) {
  state.teams.put((hunt, "new"), Team { name, code: Private("new", "code") })
}

test "a new team can't pass for another" {
  (hunt, name, is_fine) = each(
    ("h", "Teamowls", true),
    ("h", "TEAM  owls\u{200b}", false),
    ("another", "Team owls", true),
  )
  expect is_fine
    == is_allowed(with_ann_on_owls(), "bob", state => add_team_called(edit state, hunt, name))
}

test "a member picks their own team, and never switches" {
  before = with_ann_on_owls()
  expect is_allowed(before, "bob", state => state.players.put(("bob", "h"), owl(2)))
  expect not is_allowed(before, "ann", state => state.players.put(("bob", "h"), owl(2)))
  expect not is_allowed(before, "ann", state => state.players.put(("ann", "h"), Place {
    team: "larks",
    arrival: 1,
  }))
}

test "nobody enters their own hunt, or one that's over" {
  (member, now, may_enter) = each(
    ("bob", dawn_of(0), true),
    ("bob", dawn_of(31) - 1ms, true),
    ("bob", dawn_of(31), false),
    ("hal", dawn_of(1), false),
  )
  expect may_enter == is_allowed_at(now, with_ann_on_owls(), member, state => {
    state.players.put((member, "h"), owl(2))
  })
}

test "whoever joins a team is its newest member" {
  arrival = each(0, 1, 2)
  expect (arrival == 2)
    == is_allowed(with_ann_on_owls(), "bob", state => state.players.put(("bob", "h"), owl(arrival)))
}

// Takes Bob off the Owls.
fn remove_bob(edit state: State, code: Str = "new code", recorded_team: Str = "owls") {
  state.players.remove(("bob", "h"))
  state.removals.put(("bob", "h"), recorded_team)
  expect state.teams.update(("h", "owls"), team => { team.code = Private("owls", code) })
}

test "only an earlier teammate removes a member" {
  var before = with_ann_on_owls()
  arrival = each(0, 1, 2)
  before.players.put(("bob", "h"), owl(arrival))
  before.players.put(("cy", "h"), Place { team: "larks", arrival: 0 })
  expect is_allowed(before, "ann", state => remove_bob(edit state)) == (arrival == 2)
  expect not is_allowed(before, each("cy", "hal", ""), state => remove_bob(edit state))
}

test "whoever goes, the code changes, and a removal is recorded" {
  var before = with_ann_on_owls()
  before.players.put(("bob", "h"), owl(2))
  expect not is_allowed(before, "ann", state => remove_bob(edit state, code: "code owls"))
  expect not is_allowed(before, "ann", state => remove_bob(edit state, recorded_team: "larks"))
}

test "the code changes even if a member goes by themselves" {
  var before = with_ann_on_owls()
  before.players.put(("bob", "h"), owl(2))
  code = each("new code", "code owls")
  expect is_allowed(before, "bob", state => remove_bob(edit state, code)) == (code == "new code")
}

test "a removed member can only go back to the same team" {
  var before = with_ann_on_owls()
  former = each("owls", "larks")
  before.removals.put(("bob", "h"), former)
  expect (former == "owls")
    == is_allowed(before, "bob", state => state.players.put(("bob", "h"), owl(2)))
}

test "teams, their members and a member's hunts have quotas" {
  extra = each(0, 1)
  fits = extra == 0
  expect fits == is_allowed(State {}, "bob", state => {
    for i in 0..500 + extra { add_team(edit state, "{i}") }
  })

  var before = State {}
  for i in 0..100 + extra { add_hunt(edit before, "{i}") }
  expect fits == is_allowed(before, "bob", state => {
    for i in 0..100 + extra { state.players.put(("bob", "{i}"), owl(2)) }
  })

  add_hunt(edit before, "h")
  for i in 0..49 + extra { before.players.put(("{i}", "h"), owl(1)) }
  expect fits == is_allowed(before, "bob", state => state.players.put(("bob", "h"), owl(2)))
}

fn challenge_number(number: Int) -> Challenge {
  copy Puzzle("hal", 1).challenges_by_number(31)[number]
}

const misunderstood = Outcome.not_understood(keeper.Confusion { sentence: 1, unknown_word: "a" })

// Replaces what the Owls have sent for a challenge with the request "a" on this day. It's judged
// as if it were for `judged_as`, if that's given.
fn put_request(
  edit state: State,
  day: Today,
  number: Int = 1,
  judged_as: Challenge? = none,
  outcome: Outcome = misunderstood,
) {
  var sent = Attempts()
  expect sent.send(judged_as else challenge_number(number), day, "a", outcome)
  state.attempts.put(("h", "owls", number), Private("owls", sent))
}

test "only a team's members change its requests" {
  expect is_allowed(with_ann_on_owls(), "ann", state => put_request(edit state, 1))
  expect not is_allowed(
    with_ann_on_owls(),
    each("bob", "hal", ""),
    state => put_request(edit state, 1),
  )
}

test "a past night never changes" {
  var before = with_ann_on_owls()
  set_day(edit before, 2)
  expect is_allowed(before, "ann", state => put_request(edit state, 2))
  expect not is_allowed(before, "ann", state => put_request(edit state, 1))

  put_request(edit before, 1)
  expect not is_allowed(before, "ann", state => put_request(edit state, 2))
}

test "a request has the keeper's verdict, and is worth what its challenge is" {
  (before, first) = (with_ann_on_owls(), challenge_number(1))
  expect is_allowed(before, "ann", state => put_request(edit state, 1))

  outcome = each(Outcome.as_requested(first.goal()), Outcome.other_scene(first.goal()))
  expect not is_allowed(before, "ann", state => put_request(edit state, 1, outcome: outcome))

  doubled = Challenge { ..first, answer: first.answer + first.answer }
  expect not is_allowed(before, "ann", state => put_request(edit state, 1, judged_as: doubled))
}

test "a request is for tonight, and for a challenge that's open" {
  var before = State {}
  before.hunts.put("h", Hunt { host: "hal", title: "Clay", calendar: on_day(4) })
  before.puzzles.put("h", Puzzle("hal", 1))
  before.players.put(("ann", "h"), owl(1))

  // Challenges 4 to 12 are those of days 2 to 4.
  number = each(0, 3, 4, 12, 13, 91)
  challenge = challenge_number(number.clamp(4, 12))
  expect (4 <= number <= 12)
    == is_allowed(before, "ann", state => put_request(edit state, 4, number, challenge))

  last = challenge_number(12)
  expect not is_allowed(before, "ann", state => put_request(edit state, 5, 12, last))
}

fn with_ann_on_day(day: Int) -> State {
  var state = with_ann_on_owls()
  set_day(edit state, day)
  state
}

fn put_reading(edit state: State, fragment: Int, night: Int, owner: Str = "owls") {
  reading = Reading { day: night, events: challenge_number(1).goal().events }
  state.readings.put(("h", "owls", fragment), Private(owner, reading))
}

fn take_back(edit state: State) { state.readings.remove(("h", "owls", 5)) }

test "only a team's members change its readings" {
  var before = with_ann_on_day(5)
  before.players.put(("bob", "h"), Place { team: "larks", arrival: 1 })
  expect not is_allowed(before, "ann", state => put_reading(edit state, 5, 5, owner: "larks"))

  member = each("ann", "bob", "hal", "")
  expect is_allowed(before, member, state => put_reading(edit state, 5, 5)) == (member == "ann")
  put_reading(edit before, 5, 5)
  expect is_allowed(before, member, take_back) == (member == "ann")
}

test "a reading is final once its dawn has come, even before the day is saved" {
  var before = with_ann_on_day(5)
  put_reading(edit before, 5, 5)
  expect is_allowed_at(dawn_of(6) - 1ms, before, "ann", take_back)
  expect not is_allowed_at(dawn_of(6), before, "ann", take_back)

  set_day(edit before, 6)
  expect not is_allowed(before, "ann", take_back)
  expect not is_allowed(before, "ann", state => put_reading(edit state, 5, 6))
}

test "a reading is for tonight, and an open fragment" {
  (before, fragment, night) = (with_ann_on_day(8), each(4, 5, 6, 8, 9), each(7, 8, 9))
  expect is_allowed(before, "ann", state => put_reading(edit state, fragment, night))
    == (night == 8 and 6 <= fragment <= 8)
  expect not is_allowed_at(dawn_of(9), before, "ann", state => put_reading(edit state, fragment, 8))
}

test "a request or a reading waits until today is saved" {
  before = with_ann_on_owls()
  expect is_allowed_at(dawn_of(2) - 1ms, before, "ann", state => put_request(edit state, 1))
  expect not is_allowed_at(dawn_of(2), before, "ann", state => put_request(edit state, 1))

  fifth = with_ann_on_day(5)
  expect is_allowed_at(dawn_of(6) - 1ms, fifth, "ann", state => put_reading(edit state, 5, 5))
  expect not is_allowed_at(dawn_of(6), fifth, "ann", state => put_reading(edit state, 5, 6))
}

test "the change that turns the day leaves no request or reading" {
  (saved_day, is_reading) = (each(4, 5), each(false, true))
  expect (saved_day == 5) == is_allowed_at(dawn_of(5), with_ann_on_day(saved_day), "ann", state => {
    set_day(edit state, 5)
    if is_reading { put_reading(edit state, 5, 5) } else { put_request(edit state, 5, 13) }
  })
}
