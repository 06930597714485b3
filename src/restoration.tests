import tasks
import server/scenarios { TestClient, kill, start }
import server/two_worlds
import ./banned { banned_in }
import ./playing {
  found_team, invite, join_team, pass_nights, refusal, rehearse, remove_teammate, right_readings,
  send_reading, sign_up, silly_event, standings_for, start_game, take_back, with_many_sends,
  with_server,
}
import ./scenes { Event }
import ./student { Student }

fn has_field(reply: scenarios.Reply, name: Str) -> Bool { reply.body.contains("\"{name}\":") }

fn status_line(fragment: scenarios.Reply) -> Text {
  var text = "{fragment.text_at("status")}, {fragment.int_at("points")} points"
  if has_field(fragment, "worth_tonight") { text.add(", worth {fragment.int_at("worth_tonight")}") }
  text
}

fn expect_shut_out(client: TestClient, hunt: Str, day: Int) {
  for reply in [
    client.get("{hunt}/fragments"),
    client.get("{hunt}/fragments/{day}"),
    send_reading(client, hunt, day, [silly_event]),
    take_back(client, hunt, day),
  ] {
    expect refusal(reply) == "403 no_team"
  }
}

test "the first fragment is found on day 5, and restored on day 8" with scenarios {
  with_server(() => {
    (hal, ann, hunt) = start_game()
    pass_nights(3)
    expect ann.get("{hunt}/fragments").body == `{"fragments":[]}`
    expect ann.get("{hunt}/fragments/5").status() == 404
    expect send_reading(ann, hunt, 5, [silly_event]).status() == 404

    pass_nights(1)
    found = ann.get("{hunt}/fragments/5")
    expect found.text_at("text").count(".") == 1 and found.int_at("last_day") == 7
    expect status_line(found) == "open, 0 points, worth 3"
    expect refusal(send_reading(hal, hunt, 5, [silly_event])) == "403 no_team"
    expect hal.get("{hunt}/fragments").json_at("fragments") == "[{found.body}]"
    for day in [-1, 0, 4, 6, 31] { expect ann.get("{hunt}/fragments/{day}").status() == 404 }

    outsider = sign_up("cy")
    for day in [5, 31] { expect_shut_out(outsider, hunt, day) }

    for today in 5..=8 {
      for client in [ann, hal] {
        shown = client.get("{hunt}/fragments/5")
        for field in ["restored", "scene"] { expect has_field(shown, field) == (today == 8) }
      }

      pass_nights(1)
    }
  })
}

// Hal hosts, Ann and Bob are the Owls, and Eve is the Larks.
data Game {
  hunt: Text,
  hal: TestClient,
  ann: TestClient,
  bob: TestClient,
  eve: TestClient,
  right: Map<Int, List<Event>>,
}

fn game_on_day_five() -> Game {
  (hal, ann, hunt) = start_game()
  (bob, eve) = (invite(ann, hunt, "bob"), sign_up("eve"))
  _ = found_team(eve, hunt, "Larks")
  pass_nights(4)
  Game { hunt, hal, ann, bob, eve, right: right_readings() }
}

fn Game.fragment(self, client: TestClient, day: Int) -> scenarios.Reply {
  client.get("{@hunt}/fragments/{day}")
}

test "two teams read fragments for a month" with scenarios {
  with_server(() => {
    game = game_on_day_five()
    game.judge_the_last_reading_at_dawn()
    pass_nights(4)
    game.take_a_reading_back_and_restart()
    game.refuse_bad_and_late_readings()
    pass_nights(12)
    game.remove_the_last_reader()
  })
}

// Days 5 to 8.
fn Game.judge_the_last_reading_at_dawn(self) {
  var miscounted = copy @right[5]
  miscounted[0].object.count = if miscounted[0].object.count is :one { :many } else { :one }
  for (player, events) in [(@ann, @right[6]), (@bob, @right[5]), (@eve, miscounted)] {
    expect status_line(send_reading(player, @hunt, 5, events)) == "open, 0 points, worth 3"
  }

  for (player, events) in [(@ann, @right[5]), (@eve, miscounted)] {
    expect status_line(@fragment(player, 5)) == "open, 0 points, worth 3"
    expect @fragment(player, 5).json_at("reading.events") == json.encode(events)
  }

  expect standings_for(@hal, @hunt)
    == ["Larks: 0 points, 0 read, 0 solved", "Owls: 0 points, 0 read, 0 solved"]

  pass_nights(1)
  expect standings_for(@hal, @hunt)
    == ["Owls: 3 points, 1 read, 0 solved", "Larks: 0 points, 0 read, 0 solved"]
  expect status_line(@fragment(@ann, 5)) == "read, 3 points"
  expect status_line(@fragment(@eve, 5)) == "misread, 0 points"
  expect refusal(send_reading(@eve, @hunt, 5, @right[5])) == "409 misread"
  expect refusal(take_back(@ann, @hunt, 5)) == "409 read"

  for today in 7..=8 {
    pass_nights(1)
    for client in [@ann, @eve, @hal] {
      shown = @fragment(client, 5)
      for field in ["restored", "scene"] { expect has_field(shown, field) == (today == 8) }
    }
  }
}

// Days 12 to 14.
fn Game.take_a_reading_back_and_restart(self) {
  expect send_reading(@ann, @hunt, 12, [silly_event]).status() == 200
  for _ in 0..2 {
    expect status_line(take_back(@bob, @hunt, 12)) == "open, 0 points, worth 6"
  }

  pass_nights(1)
  expect status_line(@fragment(@ann, 12)) == "open, 0 points, worth 4"
  expect not has_field(@fragment(@ann, 12), "reading")
  [first, second] = @right[12] else panic("it has two sentences")
  expect send_reading(@ann, @hunt, 12, [second, first, second]).int_at("reading.events.size") == 2
  expect send_reading(@eve, @hunt, 12, [first]).status() == 200
  kill()
  start([])

  pass_nights(1)
  expect status_line(@fragment(@bob, 12)) == "read, 4 points"
  expect status_line(@fragment(@eve, 12)) == "misread, 0 points"
  expect standings_for(@hal, @hunt)
    == ["Owls: 7 points, 2 read, 0 solved", "Larks: 0 points, 0 read, 0 solved"]
}

// Days 14 to 18.
fn Game.refuse_bad_and_late_readings(self) {
  waiting = send_reading(@ann, @hunt, 14, @right[14]).body
  silly = json.encode(silly_event)
  for events in [
    "",
    List.filled(4, silly).join(","),
    silly.replace("jar", "dragon"),
    silly.replace("watch", "give"),
    silly.replace(`"action"`, `"recipient":{"noun":"queen","count":"one"},"action"`),
    silly.replace("watch", "follow"),
    silly.replace(`"action"`, `"mood":"glad","action"`),
  ] {
    expect @ann.put("{@hunt}/fragments/14/reading", "\{\"events\":[{events}]\}").status() == 400
    expect @fragment(@ann, 14).body == waiting
  }

  expect send_reading(@ann, @hunt, 14, [silly_event]).text_at("reading.caption")
    == "one jar watches one fig"

  pass_nights(4)
  expect status_line(@fragment(@ann, 15)) == "closed, 0 points"
  expect refusal(send_reading(@ann, @hunt, 15, @right[15])) == "409 closed"
  expect refusal(take_back(@ann, @hunt, 15)) == "409 closed"
}

// Day 30, and the end.
fn Game.remove_the_last_reader(self) {
  last = @fragment(@bob, 30)
  expect last.text_at("text").count(".") == 3 and last.text_at("text").count(" ") == 2
  expect last.int_at("last_day") == 30 and status_line(last) == "open, 0 points, worth 9"

  retrying = @bob.with_header("idempotency-key", "bob-sends-this-again")
  expect send_reading(retrying, @hunt, 30, @right[30]).status() == 200
  expect remove_teammate(@ann, @hunt, "bob").status() == 200
  expect_shut_out(@bob, @hunt, 30)
  expect refusal(send_reading(retrying, @hunt, 30, @right[30])) == "403 no_team"

  pass_nights(1)
  expect status_line(@fragment(@ann, 30)) == "read, 9 points"
  expect standings_for(@hal, @hunt)[0] == "Owls: 16 points, 3 read, 0 solved"
}

test "a reading's refusal says which actions have a recipient" with scenarios {
  with_server(() => {
    Game { hunt, ann, .. } = game_on_day_five()
    for action in [`"give"`, `"watch","recipient":{"noun":"queen","count":"one"}`] {
      event = json.encode(silly_event).replace(`"watch"`, action)
      reply = ann.put("{hunt}/fragments/5/reading", "\{\"events\":[{event}]\}")
      expect refusal(reply) == "400 bad_request"
      for word in ["recipient", "give", "sell", "lend", "show"] {
        expect reply.text_at("message").contains(word)
      }
    }
  })
}

// Before dawn, the Owls' other reading is the right one. After it, they've left none.
test "others can't tell a wrong reading from a right one until dawn, or ever from none"
    with scenarios {
  set_time_limit(5m)
  nights = each(0, 3)
  two_worlds.run(with_many_sends, worlds => {
    Game { hunt, hal, ann, eve, right, .. } = game_on_day_five()
    _ = worlds.secretly_either(
      owner: ann,
      outsiders: [eve, hal],
      () => send_reading(ann, hunt, 5, [silly_event]),
      () => if nights == 0 {
        send_reading(ann, hunt, 5, right[5])
      } else {
        take_back(ann, hunt, 5)
      },
    )

    pass_nights(nights)
    worlds.also_get(["{hunt}/search?q=."])
    for outsider in [eve, hal] {
      _ = take_back(outsider, hunt, 5 + nights)
      _ = send_reading(outsider, hunt, 5 + nights, right[5])
      _ = join_team(outsider, hunt, "a guess")
      _ = remove_teammate(outsider, hunt, "nobody")
    }
  })
}

test "teammates who act at once leave one reading or none, and don't touch a rival's"
    with scenarios {
  with_server(() => {
    game = game_on_day_five()
    Game { hunt, ann, bob, eve, right, .. } = game
    replies = simulate(only: [], () => tasks.map_index(4, i => match i {
      0 => send_reading(ann, hunt, 5, right[5])
      1 => send_reading(bob, hunt, 5, [silly_event])
      2 => take_back(bob, hunt, 5)
      else => send_reading(eve, hunt, 5, right[5])
    }))

    expect replies.all(reply => reply.status() == 200)
    waiting = game.fragment(ann, 5).body
    last =
      replies[..3].find_where(reply => reply.body == waiting) else panic("one of them was last")

    pass_nights(1)
    expect game.fragment(ann, 5).text_at("status") == ["read", "misread", "open"][last]
    expect status_line(game.fragment(eve, 5)) == "read, 3 points"
  })
}

test "whatever fails, a reading stays left or taken back once that's acknowledged" with scenarios {
  with_server(() => {
    game = game_on_day_five()
    Game { hunt, ann, eve, right, .. } = game
    _ = send_reading(eve, hunt, 5, [silly_event])
    replies = simulate(() => tasks.map_index(2, i => {
      if i == 0 { send_reading(ann, hunt, 5, right[5]) } else { take_back(eve, hunt, 5) }
    }))

    pass_nights(1)
    if replies[0].end is :status(200) {
      expect status_line(game.fragment(ann, 5)) == "read, 3 points"
    }

    if replies[1].end is :status(200) {
      expect status_line(game.fragment(eve, 5)) == "open, 0 points, worth 2"
    }
  })
}

data Restored { day: Int, text: Text, restored: Text, scene: student.Scene }
data RestoredList is Json { fragments: List<Restored> }

fn sentences_in(text: Str) -> List<Str> {
  expect text.ends_with(".")
  text.trim_suffix(".").split_text(". ").list()
}

test "by the solution alone, each worn sentence has just one meaning" with scenarios {
  set_time_limit(5m)
  with_server(() => {
    hal = sign_up("hal")
    for seed in 0..50 {
      hunt = rehearse(hal, seed)
      reader = json.decode<Student>(hal.get("{hunt}/solution").body)
      fragments = json.decode<RestoredList>(hal.get("{hunt}/fragments").body).fragments
      expect fragments.map(it => it.day) == List.filled_by(26, at => at + 5)
      expect fragments.sum(it => it.scene.events.size) == 58

      for Restored { day, text, restored, scene } in fragments {
        (worn, whole) = (sentences_in(text), sentences_in(restored))
        expect worn.size == scene.events.size and whole.size == worn.size
        expect banned_in(text) == []

        separator = if day < 20 { " " } else { "" }
        for at, event in scene.events {
          expect reader.ways_to_say(event).has(whole[at])
          expect student.fits(worn[at], whole[at].replace(" ", separator))
          expect worn[at].count("?") == whole[at].replace(" ", "").size / 3
          expect reader.meanings_of(worn[at], separator) == [event]
        }
      }
    }
  })
}
