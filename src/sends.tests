import server/scenarios
import ./main
import ./playing { join_team, new_code, remove_teammate, send, sign_up, start_game }

fn with_three_sends(scene: fn()) { scenarios.run(main.main, settings: ["SEND_BURST=3"], scene) }

test "guessing a code, joining and asking for a new code all use up sends" with scenarios {
  with_three_sends(() => {
    (_, ann, hunt) = start_game()
    (bob, code) = (sign_up("bob"), ann.get("{hunt}/team").text_at("code"))
    expect join_team(bob, hunt, "guess").status() == 404
    expect join_team(bob, hunt, code).status() == 200
    changed = new_code(bob, hunt)
    expect changed.status() == 200

    expect send(bob, hunt, 1, "guess").status() == 429 and new_code(bob, hunt).status() == 429
    expect ann.get("{hunt}/team").body == changed.body
    expect join_team(bob, hunt, remove_teammate(ann, hunt, "bob").text_at("code")).status() == 429
  })
}
