import server/scenarios
import ./standings { Standings }
import ./student { Student }
import ./playing {
  answers, found_team, host_hunt, pass_nights, rehearse, right_readings, send, send_reading,
  sign_up, start_game, with_server,
}

test "a perfect month earns every point, and then the solution comes out" with scenarios {
  with_server(() => {
    (hal, ann, hunt) = start_game()
    (right, readings) = (answers(), right_readings())
    for day in 0..30 {
      if readings.get(day + 1) is some(events) {
        expect send_reading(ann, hunt, day + 1, events).status() == 200
      }

      for at in day * 3..day * 3 + 3 { expect send(ann, hunt, at + 1, right[at]).status() == 200 }
      for client in [ann, hal] {
        expect client.get("{hunt}/solution").text_at("error") == "not_over"
      }

      pass_nights(1)
    }

    // The challenges have 9 days of 3 events, 10 of 5, and 11 of 6, and the fragments 58 events.
    expect ann.get("{hunt}/standings").int_at("standings.0.points") == 603
    expect ann.get("{hunt}/standings").int_at("standings.0.solved") == 90
    expect ann.get("{hunt}/standings").int_at("standings.0.read") == 26

    solution = json.decode<Solution>(ann.get("{hunt}/solution").body)
    expect solution.answers.map(answer => copy answer.text) == right
    expect (solution.nouns.size, solution.verbs.size, solution.endings.size) == (30, 15, 16)
  })
}

test "the solution can't be used to score" with scenarios {
  with_server(() => {
    (_, ann, hunt) = start_game()
    pass_nights(30)
    answer = ann.get("{hunt}/solution").text_at("answers.89.text")
    expect send(ann, hunt, 90, answer).text_at("error") == "closed"
  })
}

data Tablet { text: Text, scene: student.Scene }
data TabletDay { inscriptions: List<Tablet> }
data Tablets is Json { days: List<TabletDay> }
data Task { number: Int, scene: student.Scene }
data Tasks is Json { challenges: List<Task> }

// Whether the text has a sentence for each of the scene's events, in their order.
fn Student.agrees_with(self, text: Str, scene: student.Scene) -> Bool {
  sentences = (text.strip_suffix(".") else return false).split_text(". ").list()
  sentences.size == scene.events.size
    and every at, event in scene.events { @ways_to_say(event).has(sentences[at]) }
}

test "the solution is enough to write every tablet and every answer" with scenarios {
  set_time_limit(120s)
  with_server(() => {
    hal = sign_up("hal")

    // This goes on until it has met six word orders, two places for the partner, and two orders of
    // endings.
    var features = Set<Text>()
    for seed in 0..100 {
      if features.size == 10 { break }
      hunt = rehearse(hal, seed)
      solution = hal.get("{hunt}/solution")
      reader = json.decode<Student>(solution.body)
      for day in json.decode<Tablets>(hal.get("{hunt}/tablets").body).days {
        for tablet in day.inscriptions { expect reader.agrees_with(tablet.text, tablet.scene) }
      }

      tasks = json.decode<Tasks>(hal.get("{hunt}/challenges").body).challenges
      given = json.decode<Solution>(solution.body).answers
      expect given.map(it => it.number) == tasks.map(it => it.number)
      for at, task in tasks { expect reader.agrees_with(given[at].text, task.scene) }

      features.extend([reader.grammar.word_order, reader.grammar.partner, reader.grammar.endings])
    }

    expect features.size == 10
  })
}

test "requests written from the solution win every challenge, with either verb" with scenarios {
  set_time_limit(120s)
  with_server(() => {
    (hal, ann, bob) = (sign_up("hal"), sign_up("ann"), sign_up("bob"))
    rehearsal = rehearse(hal)
    writer = json.decode<Student>(hal.get("{rehearsal}/solution").body)
    tasks = json.decode<Tasks>(hal.get("{rehearsal}/challenges").body).challenges

    hunt = host_hunt(hal)
    _ = found_team(ann, hunt, "Plain")
    _ = found_team(bob, hunt, "Converse")
    for today in tasks.chunks(3) {
      for task in today {
        ways = task.scene.events.map(event => writer.ways_to_say(event))
        _ = send(ann, hunt, task.number, ways.map(it => copy it[0]).join("."))
        _ = send(bob, hunt, task.number, ways.map(it => copy it[it.size - 1]).reversed().join("."))
      }

      pass_nights(1)
    }

    standings = json.decode<Standings>(hal.get("{hunt}/standings").body).standings
    expect standings.map(standing => standing.totals.value.solved) == [90, 90]
  })
}
