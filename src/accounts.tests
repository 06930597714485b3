// Deleting an account, and what that does to its teams.
import server/scenarios { day, kill, start, wait }
import ./playing {
  answers, code_of, fill_disk, found_larks, found_team, host_hunt, invite, join_team, new_code,
  pass_nights, refusal, send, sign_up, start_game, with_server,
}

test "an old session needs the password to delete the account" with scenarios {
  with_server(() => {
    ann = sign_up("ann")
    wait(day)
    expect ann.delete("/me").status() == 403
    expect ann.call("DELETE", "/me", `{"password":"ann password"}`).status() == 204
  })
}

test "a deleted account frees its place in a full team" with scenarios {
  with_server(() => {
    (hunt, ann, bob) = (host_hunt(sign_up("hal")), sign_up("ann"), sign_up("bob"))
    code = found_team(ann, hunt, "Owls").text_at("code")
    for i in 0..49 {
      expect join_team(sign_up("friend{i}"), hunt, code).status() == 200
    }

    expect join_team(bob, hunt, code).text_at("message") == "This team already has 50 members."

    expect ann.delete("/me").status() == 204
    wait(10s)
    expect join_team(bob, hunt, code_of(playing.log_in("friend0"), hunt)).int_at("members.size")
      == 50
  })
}

test "a rival who deletes his account is left with no code that works" with scenarios {
  (pause, is_killed) = each((0s, false), (1m, false), (0s, true))
  with_server(() => {
    (hal, ann, hunt) = start_game()
    other_hunt = host_hunt(hal)
    (mal, cy) = (invite(ann, hunt, "mal"), found_larks(hunt))
    _ = join_team(mal, other_hunt, found_team(cy, other_hunt, "Rooks").text_at("code"))
    _ = new_code(ann, hunt)
    (owls, rooks, larks) = (code_of(mal, hunt), code_of(mal, other_hunt), code_of(cy, hunt))
    expect mal.delete("/me").status() == 204
    if is_killed {
      kill()
      start([])
    }

    wait(pause)
    again = sign_up("mal")
    expect join_team(again, hunt, owls).status() == 404
    expect join_team(again, other_hunt, rooks).status() == 404

    wait(1m)
    team = ann.get("{hunt}/team")
    expect team.json_at("members") == `["ann"]` and team.text_at("code") != owls
    _ = invite(ann, hunt, "bob")
    expect code_of(cy, hunt) == larks
  })
}

test "whatever fails, a code stops working as soon as the list stops showing its reader"
    with scenarios {
  with_server(() => {
    (_, ann, hunt) = start_game()
    (mal, twin) = (invite(ann, hunt, "mal"), sign_up("twin"))
    known = code_of(mal, hunt)
    (team, joined) = simulate(() => {
      _ = mal.delete("/me")
      (ann.get("{hunt}/team"), join_team(twin, hunt, known))
    })

    if team.end is :status(200) and team.json_at("members") == `["ann"]` {
      expect joined.end is not :status(200) and join_team(twin, hunt, known).status() == 404
      expect scenarios.becomes_true(1m, () => code_of(ann, hunt) != known)
    }
  })
}

test "a deleted account's code is replaced while the disk is full" with scenarios {
  with_server(() => {
    (_, ann, hunt) = start_game()
    mal = invite(ann, hunt, "mal")
    known = code_of(mal, hunt)
    fill_disk(ann, hunt)
    expect mal.delete("/me").status() == 204
    wait(10s)
    expect code_of(ann, hunt) != known
  })
}

test "a team with nobody left keeps its standing, and can't be joined" with scenarios {
  with_server(() => {
    (hal, ann, hunt) = start_game()
    known = code_of(ann, hunt)
    _ = send(ann, hunt, 1, answers()[0])
    expect ann.delete("/me").status() == 204
    pass_nights(1)
    expect join_team(sign_up("ann"), hunt, known).status() == 404
    expect hal.get("{hunt}/standings").json_at("standings")
      == `[{"rank":1,"team":"Owls","points":3,"solved":1,"read":0}]`
  })
}

test "whoever takes a deleted host's name gets none of their hunts" with scenarios {
  with_server(() => {
    (hal, ann, hunt) = start_game()
    pass_nights(30)
    expect hal.call("DELETE", "/me", `{"password":"hal password"}`).status() == 204

    newcomer = sign_up("hal")
    expect newcomer.get("/hunts").body == `{"hosting":[],"playing":[]}`
    expect refusal(newcomer.get("{hunt}/solution")) == "403 no_team"
    expect ann.get("{hunt}/solution").status() == 200
  })
}
