// Founding a team, joining one and changing its code. See also names.tests, removal.tests,
// accounts.tests and team_model.tests.
import tasks
import server/scenarios { day, move_clock, wait }
import ./playing {
  code_of, found_team, host_hunt, host_hunt_tomorrow, invite, join_team, new_code, pass_nights,
  refusal, remove_teammate, sign_up, start_game, with_server,
}

test "a team's code lets a friend join it, until they delete their account" with scenarios {
  with_server(() => {
    (hal, ann, bob) = (sign_up("hal"), sign_up("ann"), sign_up("bob"))
    (hunt, other_hunt) = (host_hunt(hal), host_hunt(hal))
    code = found_team(ann, hunt, "Owls").text_at("code")
    expect bob.get("{hunt}/team").text_at("error") == "no_team"
    expect join_team(bob, hunt, "guess").status() == 404
    expect join_team(bob, other_hunt, code).status() == 404

    expect join_team(bob, hunt, code).text_at("name") == "Owls"
    expect ann.get("{hunt}/team").json_at("members") == `["ann","bob"]`
    expect "/hunts/{bob.get("/hunts").text_at("playing.0.id")}" == hunt

    expect ann.delete("/me").status() == 204 and hal.delete("/me").status() == 204
    wait(10s)
    expect bob.get("{hunt}/team").json_at("members") == `["bob"]`
  })
}

test "nobody plays in their own hunt, on two teams, or after the end" with scenarios {
  with_server(() => {
    (hal, ann, bob) = (sign_up("hal"), sign_up("ann"), sign_up("bob"))
    hunt = host_hunt(hal)
    code = found_team(ann, hunt, "Owls").text_at("code")
    expect found_team(hal, hunt, "Hosts").text_at("error") == "host_cannot_play"
    expect join_team(hal, hunt, code).text_at("error") == "host_cannot_play"

    expect found_team(bob, hunt, " OWLS").text_at("error") == "name_taken"
    expect found_team(bob, hunt, "Larks").status() == 201
    expect join_team(bob, hunt, code).text_at("error") == "already_playing"

    pass_nights(30)
    expect join_team(sign_up("cy"), hunt, code).text_at("error") == "hunt_over"
  })
}

test "who the caller is counts before the code or the name that they send" with scenarios {
  with_server(() => {
    (hal, ann, hunt) = start_game()
    bob = invite(ann, hunt, "bob")
    expect refusal(join_team(bob, hunt, "guess")) == "409 already_playing"
    expect refusal(join_team(hal, hunt, "guess")) == "403 host_cannot_play"

    _ = remove_teammate(ann, hunt, "bob")
    expect refusal(found_team(bob, hunt, "Owls")) == "409 already_playing"
    expect refusal(join_team(bob, hunt, "guess")) == "404 not_found"
  })
}

test "after the end, only an outsider is told that the hunt is over" with scenarios {
  with_server(() => {
    (hal, ann, hunt) = start_game()
    pass_nights(30)
    expect refusal(found_team(hal, hunt, "Hosts")) == "403 host_cannot_play"
    expect refusal(join_team(ann, hunt, code_of(ann, hunt))) == "409 already_playing"

    cy = sign_up("cy")
    expect refusal(found_team(cy, hunt, "Owls")) == "409 hunt_over"
    expect refusal(join_team(cy, hunt, "guess")) == "409 hunt_over"
  })
}

test "nobody enters after the last dawn, even before the job has ended the hunt" with scenarios {
  is_founder = each(true, false)
  with_server(() => {
    (hunt, bob) = (host_hunt(sign_up("hal")), sign_up("bob"))
    code = found_team(sign_up("ann"), hunt, "Owls").text_at("code")
    move_clock(day * 30)
    reply = if is_founder { found_team(bob, hunt, "Larks") } else { join_team(bob, hunt, code) }
    expect reply.status() == 409 and reply.text_at("error") == "hunt_over"
  })
}

test "when a member founds two teams at once, only one is made" with scenarios {
  with_server(() => {
    (hunt, ann) = (host_hunt(sign_up("hal")), sign_up("ann"))
    statuses =
      simulate(only: [], () => tasks.map_index(2, i => found_team(ann, hunt, "Team {i}").status()))
    expect statuses.sorted() == [201, 409]
  })
}

test "any member can take back a code, before, during or after the hunt" with scenarios {
  (nights, phase) = each((0, "upcoming"), (1, "running"), (31, "over"))
  with_server(() => {
    (hal, ann, bob, eve) = (sign_up("hal"), sign_up("ann"), sign_up("bob"), sign_up("eve"))
    hunt = host_hunt_tomorrow(hal)
    leaked = found_team(ann, hunt, "Owls").text_at("code")
    _ = join_team(bob, hunt, leaked)
    pass_nights(nights)
    expect hal.get(hunt).text_at("phase") == phase

    changed = new_code(bob, hunt)
    expect changed.status() == 200 and changed.json_at("members") == `["ann","bob"]`
    expect changed.text_at("code") != leaked
    for outsider in [hal, eve] { expect refusal(new_code(outsider, hunt)) == "403 no_team" }
    expect ann.get("{hunt}/team").body == changed.body

    if phase != "over" {
      expect join_team(eve, hunt, leaked).status() == 404
      expect join_team(eve, hunt, changed.text_at("code")).status() == 200
    }
  })
}
