import tasks
import server/scenarios { wait }
import ./playing { answers, found_larks, invite, pass_nights, send, start_game, with_server }

test "the keeper acts overnight, and a team learns from what he did" with scenarios {
  with_server(() => {
    (_, ann, hunt) = start_game()
    right = answers()
    challenge = "{hunt}/challenges/1"
    expect send(ann, hunt, 1, "Xyzzy").text_at("waiting") == "Xyzzy"
    expect ann.get(challenge).int_at("reports.size") == 0

    pass_nights(1)
    expect ann.get(challenge).json_at("reports.0.confusion")
      == `{"sentence":1,"unknown_word":"xyzzy"}`
    expect send(ann, hunt, 1, right[1]).int_at("worth_tonight") == 2

    pass_nights(1)
    expect ann.get(challenge).text_at("reports.1.verdict") == "other_scene"
    expect ann.get(challenge).json_at("reports.1.arranged")
      == ann.get("{hunt}/challenges/2").json_at("scene")
    expect send(ann, hunt, 1, right[0]).int_at("points") == 0

    pass_nights(1)
    expect ann.get(challenge).text_at("reports.2.verdict") == "as_requested"
    expect ann.get(challenge).int_at("points") == 1
    expect send(ann, hunt, 1, right[0]).text_at("error") == "solved"
    expect send(ann, hunt, 2, right[1]).text_at("error") == "closed"
  })
}

test "a right request that was pasted with no-break spaces scores" with scenarios {
  with_server(() => {
    (_, ann, hunt) = start_game()
    pasted = answers()[0].replace(" ", "\u{a0}")
    expect send(ann, hunt, 1, pasted).text_at("waiting") == pasted

    pass_nights(1)
    expect ann.get("{hunt}/challenges/1").int_at("points") == 3
  })
}

test "a request of nothing but full stops arranges an empty yard" with scenarios {
  with_server(() => {
    (_, ann, hunt) = start_game()
    _ = send(ann, hunt, 1, " . . ")
    pass_nights(1)
    shown = ann.get("{hunt}/challenges/1")
    expect shown.json_at("reports")
      == `[{"day":1,"text":" . . ","verdict":"other_scene","arranged":{"caption":"","events":[]}}]`
    expect shown.text_at("status") == "open" and shown.int_at("worth_tonight") == 2
    expect not shown.contains("waiting")
  })
}

test "only a team can send a request, and only for a challenge that has come" with scenarios {
  with_server(() => {
    (hal, ann, hunt) = start_game()
    expect hal.get("{hunt}/challenges").int_at("challenges.size") == 3
    expect send(hal, hunt, 1, "a").status() == 403
    expect ann.get("{hunt}/challenges/4").status() == 404
      and send(ann, hunt, 4, "a").status() == 404
    expect send(ann, hunt, 1, "").status() == 400
    expect send(ann, hunt, 1, "a".repeat(1_001)).status() == 400
  })
}

test "a member can send all that they could use in a day, but can't send without end"
    with scenarios {
  set_time_limit(120s)
  with_server(() => {
    (_, ann, hunt) = start_game()
    bob = invite(ann, hunt, "bob")
    statuses = List.filled_by(1_010, _ => send(ann, hunt, 1, "guess").status())
    expect statuses.count(it => it == 200) == 1_000 and statuses.last() == 429
    expect send(bob, hunt, 1, "guess").status() == 200

    // The busiest player has nine open challenges in each of 100 hunts.
    wait(24h)
    for _ in 0..900 { expect send(ann, hunt, 1, "guess").status() == 200 }
  })
}

test "teammates who send at once leave one request, which rivals don't see" with scenarios {
  with_server(() => {
    (hal, ann, hunt) = start_game()
    players = [ann, invite(ann, hunt, "bob"), found_larks(hunt)]
    replies =
      simulate(only: [], () => tasks.map_index(3, i => send(players[i], hunt, 1, "try {i}")))
    expect replies.all(reply => reply.status() == 200)

    waiting = players.map(player => player.get("{hunt}/challenges/1").text_at("waiting"))
    expect waiting[0] is "try 0" | "try 1"
    expect waiting[1] == waiting[0] and waiting[2] == "try 2"
    expect not hal.get("{hunt}/challenges").contains("try ")
  })
}

test "whatever fails, a request that was acknowledged is carried out" with scenarios {
  with_server(() => {
    (_, ann, hunt) = start_game()
    right = answers()
    replies = simulate(() => tasks.map_index(2, i => send(ann, hunt, i + 1, right[i])))

    pass_nights(1)
    for i, reply in replies {
      if reply.end is :status(200) {
        expect ann.get("{hunt}/challenges/{i + 1}").int_at("points") == 3
      }
    }
  })
}
