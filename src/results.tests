import server/scenarios
import ./playing { answers, found_team, pass_nights, send, sign_up, start_game, with_server }

test "teams with equal points share a rank" {
  scores = [("d", 0), ("c", 5), ("a", 3), ("b", 5)].map(((team, points)) => access.Score {
    team,
    points,
    solved: 1,
  })

  expect rank(scores).map(it => "{it.rank}{it.team}") == ["1b", "1c", "3a", "4d"]
  expect rank([]).is_empty()
}

test "points reach the standings in the morning" with scenarios {
  with_server(() => {
    (hal, ann, hunt) = start_game()
    bo = sign_up("bo")
    expect bo.get("{hunt}/standings").status() == 403
    _ = found_team(bo, hunt, "Larks")
    _ = send(ann, hunt, 1, answers()[0])
    _ = send(bo, hunt, 1, "wrong")
    expect hal.get("{hunt}/standings").int_at("standings.0.points") == 0

    pass_nights(1)
    standings = bo.get("{hunt}/standings")
    expect standings.json_at("standings.0") == `{"rank":1,"team":"Owls","points":3,"solved":1}`
    expect standings.json_at("standings.1") == `{"rank":2,"team":"Larks","points":0,"solved":0}`
  })
}

test "a perfect month earns every point, and then the solution comes out" with scenarios {
  with_server(() => {
    (hal, ann, hunt) = start_game()
    right = answers()
    for day in 0..30 {
      for at in day * 3..day * 3 + 3 { expect send(ann, hunt, at + 1, right[at]).status() == 200 }
      for client in [ann, hal] {
        expect client.get("{hunt}/solution").text_at("error") == "not_over"
      }

      pass_nights(1)
    }

    // There are 9 days of 3 events, 10 of 5, and 11 of 6.
    expect ann.get("{hunt}/standings").int_at("standings.0.points") == 3 * 143
    expect ann.get("{hunt}/standings").int_at("standings.0.solved") == 90

    solution = json.decode<Solution>(ann.get("{hunt}/solution").body)
    expect solution.answers.map(answer => copy answer.text) == right
    expect (solution.nouns.size, solution.verbs.size, solution.endings.size) == (30, 15, 16)
  })
}

test "the solution can't be used to score" with scenarios {
  with_server(() => {
    (_, ann, hunt) = start_game()
    pass_nights(30)
    answer = ann.get("{hunt}/solution").text_at("answers.89.text")
    expect send(ann, hunt, 90, answer).text_at("error") == "closed"
  })
}
