import tasks as racing
import server/scenarios
import ./student { Student }
import ./playing {
  answers, found_team, host_hunt, pass_nights, rehearse, right_readings, send, send_reading,
  sign_up, standings_for, standings_in, start_game, with_server,
}

test "teams with equal points share a rank" {
  scores = [("d", 0), ("c", 5), ("a", 3), ("b", 5)].map(((team, points)) => access.Score {
    team,
    points,
    solved: 1,
  })

  expect rank(scores).map(it => "{it.rank}{it.team}") == ["1b", "1c", "3a", "4d"]
  expect rank([]).is_empty()
}

test "teams that share a rank are listed by the bytes of their names" with scenarios {
  with_server(() => {
    (_, ann, hunt) = start_game()
    _ = found_team(sign_up("bob"), hunt, "Éiders")
    _ = found_team(sign_up("cy"), hunt, "larks")
    listed = json.decode<Standings>(ann.get("{hunt}/standings").body).standings
    expect listed.map(it => "{it.rank} {it.team}") == ["1 Owls", "1 larks", "1 Éiders"]
  })
}

test "points reach the standings in the morning" with scenarios {
  with_server(() => {
    (hal, ann, hunt) = start_game()
    bob = sign_up("bob")
    expect bob.get("{hunt}/standings").status() == 403
    _ = found_team(bob, hunt, "Larks")
    _ = send(ann, hunt, 1, answers()[0])
    _ = send(bob, hunt, 1, "wrong")
    expect hal.get("{hunt}/standings").int_at("standings.0.points") == 0

    pass_nights(1)
    standings = bob.get("{hunt}/standings")
    expect standings.json_at("standings.0")
      == `{"rank":1,"team":"Owls","points":3,"solved":1,"read":0}`
    expect standings.json_at("standings.1")
      == `{"rank":2,"team":"Larks","points":0,"solved":0,"read":0}`
  })
}

test "a day's tally hides no new team, and reaches no outsider, other hunt or other day"
    with scenarios {
  with_server(() => {
    (hal, ann, hunt) = start_game()
    (bob, other_hunt, right) = (sign_up("bob"), host_hunt(hal), answers())
    _ = found_team(ann, other_hunt, "Owls")
    _ = send(ann, hunt, 1, right[0])
    pass_nights(1)
    expect standings_for(ann, hunt) == ["Owls: 3 points, 0 read, 1 solved"]
    expect standings_for(ann, other_hunt) == ["Owls: 0 points, 0 read, 0 solved"]
    expect bob.get("{hunt}/standings").status() == 403

    _ = found_team(bob, hunt, "Larks")
    for number in [4, 5] { _ = send(bob, hunt, number, right[number - 1]) }
    expect standings_for(ann, hunt)
      == ["Owls: 3 points, 0 read, 1 solved", "Larks: 0 points, 0 read, 0 solved"]

    // This dawn comes well before the tally would expire.
    scenarios.move_clock(24h)
    _ = send(ann, hunt, 4, "guess")
    expect standings_for(ann, hunt)
      == ["Larks: 6 points, 0 read, 2 solved", "Owls: 3 points, 0 read, 1 solved"]
  })
}

test "those who ask for the standings at once each get their own answer" with scenarios {
  with_server(() => {
    (hal, ann, hunt) = start_game()
    clients = [sign_up("bob"), ann, hal]
    _ = send(ann, hunt, 1, answers()[0])
    pass_nights(1)
    replies = simulate(only: [], () => racing.map_index(3, i => clients[i].get("{hunt}/standings")))
    expect replies[0].status() == 403
    for reply in replies[1..] {
      expect standings_in(reply) == ["Owls: 3 points, 0 read, 1 solved"]
    }
  })
}

test "a perfect month earns every point, and then the solution comes out" with scenarios {
  with_server(() => {
    (hal, ann, hunt) = start_game()
    (right, readings) = (answers(), right_readings())
    for day in 0..30 {
      if readings.get(day + 1) is some(events) {
        expect send_reading(ann, hunt, day + 1, events).status() == 200
      }

      for at in day * 3..day * 3 + 3 { expect send(ann, hunt, at + 1, right[at]).status() == 200 }
      for client in [ann, hal] {
        expect client.get("{hunt}/solution").text_at("error") == "not_over"
      }

      pass_nights(1)
    }

    // The challenges have 9 days of 3 events, 10 of 5, and 11 of 6, and the fragments 58 events.
    expect ann.get("{hunt}/standings").int_at("standings.0.points") == 603
    expect ann.get("{hunt}/standings").int_at("standings.0.solved") == 90
    expect ann.get("{hunt}/standings").int_at("standings.0.read") == 26

    solution = json.decode<Solution>(ann.get("{hunt}/solution").body)
    expect solution.answers.map(answer => copy answer.text) == right
    expect (solution.nouns.size, solution.verbs.size, solution.endings.size) == (30, 15, 16)
  })
}

test "the solution can't be used to score" with scenarios {
  with_server(() => {
    (_, ann, hunt) = start_game()
    pass_nights(30)
    answer = ann.get("{hunt}/solution").text_at("answers.89.text")
    expect send(ann, hunt, 90, answer).text_at("error") == "closed"
  })
}

data Tablet { text: Text, scene: student.Scene }
data TabletDay { inscriptions: List<Tablet> }
data Tablets is Json { days: List<TabletDay> }
data Task { number: Int, scene: student.Scene }
data Tasks is Json { challenges: List<Task> }

// Whether the text has a sentence for each of the scene's events, in their order.
fn Student.agrees_with(self, text: Str, scene: student.Scene) -> Bool {
  sentences = (text.strip_suffix(".") else return false).split_text(". ").list()
  sentences.size == scene.events.size
    and every at, event in scene.events { @ways_to_say(event).has(sentences[at]) }
}

test "the solution is enough to write every tablet and every answer" with scenarios {
  set_time_limit(120s)
  with_server(() => {
    hal = sign_up("hal")

    // This goes on until it has met six word orders, two places for the partner, and two orders of
    // endings.
    var features = Set<Text>()
    for seed in 0..100 {
      if features.size == 10 { break }
      hunt = rehearse(hal, seed)
      solution = hal.get("{hunt}/solution")
      reader = json.decode<Student>(solution.body)
      for day in json.decode<Tablets>(hal.get("{hunt}/tablets").body).days {
        for tablet in day.inscriptions { expect reader.agrees_with(tablet.text, tablet.scene) }
      }

      tasks = json.decode<Tasks>(hal.get("{hunt}/challenges").body).challenges
      given = json.decode<Solution>(solution.body).answers
      expect given.map(it => it.number) == tasks.map(it => it.number)
      for at, task in tasks { expect reader.agrees_with(given[at].text, task.scene) }

      features.extend([reader.grammar.word_order, reader.grammar.partner, reader.grammar.endings])
    }

    expect features.size == 10
  })
}

test "requests written from the solution win every challenge, with either verb" with scenarios {
  set_time_limit(120s)
  with_server(() => {
    (hal, ann, bob) = (sign_up("hal"), sign_up("ann"), sign_up("bob"))
    rehearsal = rehearse(hal)
    writer = json.decode<Student>(hal.get("{rehearsal}/solution").body)
    tasks = json.decode<Tasks>(hal.get("{rehearsal}/challenges").body).challenges

    hunt = host_hunt(hal)
    _ = found_team(ann, hunt, "Plain")
    _ = found_team(bob, hunt, "Converse")
    for today in tasks.chunks(3) {
      for task in today {
        ways = task.scene.events.map(event => writer.ways_to_say(event))
        _ = send(ann, hunt, task.number, ways.map(it => copy it[0]).join("."))
        _ = send(bob, hunt, task.number, ways.map(it => copy it[it.size - 1]).reversed().join("."))
      }

      pass_nights(1)
    }

    standings = json.decode<Standings>(hal.get("{hunt}/standings").body).standings
    expect standings.map(standing => standing.solved) == [90, 90]
  })
}
