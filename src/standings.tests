import tasks
import server/scenarios
import ./playing {
  answers, found_team, host_hunt, pass_nights, send, sign_up, standings_for, standings_in,
  start_game, with_server,
}

test "teams with equal points share a rank" {
  scores = [("d", 0), ("c", 5), ("a", 3), ("b", 5)].map(((team, points)) => Score {
    team,
    totals: Totals { points, solved: 1, read: 0 },
  })

  expect rank(scores).map(it => "{it.rank}{it.team}") == ["1b", "1c", "3a", "4d"]
  expect rank([]).is_empty()
}

test "teams that share a rank are listed by the bytes of their names" with scenarios {
  with_server(() => {
    (_, ann, hunt) = start_game()
    _ = found_team(sign_up("bob"), hunt, "Éiders")
    _ = found_team(sign_up("cy"), hunt, "larks")
    listed = json.decode<Standings>(ann.get("{hunt}/standings").body).standings
    expect listed.map(it => "{it.rank} {it.team}") == ["1 Owls", "1 larks", "1 Éiders"]
  })
}

test "points reach the standings in the morning" with scenarios {
  with_server(() => {
    (hal, ann, hunt) = start_game()
    bob = sign_up("bob")
    expect bob.get("{hunt}/standings").status() == 403
    _ = found_team(bob, hunt, "Larks")
    _ = send(ann, hunt, 1, answers()[0])
    _ = send(bob, hunt, 1, "wrong")
    expect hal.get("{hunt}/standings").int_at("standings.0.points") == 0

    pass_nights(1)
    standings = bob.get("{hunt}/standings")
    expect standings.json_at("standings.0")
      == `{"rank":1,"team":"Owls","points":3,"solved":1,"read":0}`
    expect standings.json_at("standings.1")
      == `{"rank":2,"team":"Larks","points":0,"solved":0,"read":0}`
  })
}

test "a day's tally hides no new team, and reaches no outsider, other hunt or other day"
    with scenarios {
  with_server(() => {
    (hal, ann, hunt) = start_game()
    (bob, other_hunt, right) = (sign_up("bob"), host_hunt(hal), answers())
    _ = found_team(ann, other_hunt, "Owls")
    _ = send(ann, hunt, 1, right[0])
    pass_nights(1)
    expect standings_for(ann, hunt) == ["Owls: 3 points, 0 read, 1 solved"]
    expect standings_for(ann, other_hunt) == ["Owls: 0 points, 0 read, 0 solved"]
    expect bob.get("{hunt}/standings").status() == 403

    _ = found_team(bob, hunt, "Larks")
    for number in [4, 5] { _ = send(bob, hunt, number, right[number - 1]) }
    expect standings_for(ann, hunt)
      == ["Owls: 3 points, 0 read, 1 solved", "Larks: 0 points, 0 read, 0 solved"]

    // This dawn comes well before the tally would expire.
    scenarios.move_clock(24h)
    _ = send(ann, hunt, 4, "guess")
    expect standings_for(ann, hunt)
      == ["Larks: 6 points, 0 read, 2 solved", "Owls: 3 points, 0 read, 1 solved"]
  })
}

test "those who ask for the standings at once each get their own answer" with scenarios {
  with_server(() => {
    (hal, ann, hunt) = start_game()
    clients = [sign_up("bob"), ann, hal]
    _ = send(ann, hunt, 1, answers()[0])
    pass_nights(1)
    replies = simulate(only: [], () => tasks.map_index(3, i => clients[i].get("{hunt}/standings")))
    expect replies[0].status() == 403
    for reply in replies[1..] {
      expect standings_in(reply) == ["Owls: 3 points, 0 read, 1 solved"]
    }
  })
}
