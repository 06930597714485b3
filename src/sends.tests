import server/scenarios
import ./main
import ./playing {
  code_of, found_team, host_hunt, join_team, new_code, pass_nights, remove_all_but, remove_teammate,
  search_for, send, send_reading, sign_up, silly_event, start_game, take_back,
}

fn with_three_sends(scene: fn()) { scenarios.run(main.main, settings: ["SEND_BURST=3"], scene) }

test "guessing a code, joining and asking for a new code all use up sends" with scenarios {
  with_three_sends(() => {
    (_, ann, hunt) = start_game()
    (bob, code) = (sign_up("bob"), code_of(ann, hunt))
    expect join_team(bob, hunt, "guess").status() == 404
    expect join_team(bob, hunt, code).status() == 200
    changed = new_code(bob, hunt)
    expect changed.status() == 200

    expect send(bob, hunt, 1, "guess").status() == 429 and new_code(bob, hunt).status() == 429
    expect ann.get("{hunt}/team").body == changed.body
    expect join_team(bob, hunt, remove_teammate(ann, hunt, "bob").text_at("code")).status() == 429
  })
}

test "readings share the limit, and a removal needs no send" with scenarios {
  is_taken_back = each(false, true)
  with_three_sends(() => {
    (hunt, ann) = (host_hunt(sign_up("hal")), sign_up("ann"))
    pass_nights(4)
    _ = join_team(sign_up("bob"), hunt, found_team(ann, hunt, "Owls").text_at("code"))
    expect send(ann, hunt, 13, "guess").status() == 200
    reply = if is_taken_back {
      take_back(ann, hunt, 5)
    } else {
      send_reading(ann, hunt, 5, [silly_event])
    }

    expect reply.status() == 200 and new_code(ann, hunt).status() == 200

    expect send_reading(ann, hunt, 5, [silly_event]).status() == 429
    expect take_back(ann, hunt, 5).status() == 429 and new_code(ann, hunt).status() == 429
    expect remove_all_but(ann, hunt, ["bob"]).status() == 200
    expect remove_teammate(ann, hunt, "bob").status() == 200
  })
}

test "a search takes no send, and needs none" with scenarios {
  scenarios.run(main.main, settings: ["SEND_BURST=1"], () => {
    (_, ann, hunt) = start_game()
    for _ in 0..5 { expect search_for(ann, hunt, ".").status() == 200 }
    expect send(ann, hunt, 1, "guess").status() == 200
    expect send(ann, hunt, 1, "guess").status() == 429
    expect search_for(ann, hunt, ".").status() == 200
  })
}
