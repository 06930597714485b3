// Removing teammates, by `name` or by `all_but`.
import tasks
import server/scenarios { kill, move_clock, start }
import ./playing {
  answers, code_of, fill_disk, found_larks, found_team, host_hunt_tomorrow, invite, join_team,
  new_code, pass_nights, refusal, remove_all_but, remove_teammate, send, sign_up, start_game,
  with_server,
}

test "only a later teammate can be removed, and a refusal changes nothing" with scenarios {
  with_server(() => {
    (hal, ann, hunt) = start_game()
    eve = invite(ann, hunt, "eve")
    _ = invite(found_larks(hunt), hunt, "di")
    before = ann.get("{hunt}/team").body

    expect refusal(remove_teammate(hal, hunt, "eve")) == "403 no_team"
    for name in ["ann", "eve"] {
      expect refusal(remove_teammate(eve, hunt, name)) == "403 not_senior"
    }

    for name in ["di", "hal", "nobody", "", "x".repeat(60_000)] {
      expect refusal(remove_teammate(ann, hunt, name)) == "404 not_found"
    }

    expect ann.get("{hunt}/team").body == before
  })
}

test "a removed member is an outsider who can't switch, and the team keeps their work"
    with scenarios {
  is_restarted = each(false, true)
  with_server(() => {
    (_, ann, hunt) = start_game()
    (bob, eve) = (invite(ann, hunt, "bob"), invite(ann, hunt, "eve"))
    (known, right) = (code_of(eve, hunt), answers()[0])
    _ = send(eve, hunt, 1, right)

    removed = remove_teammate(bob, hunt, "eve")
    expect removed.status() == 200 and removed.json_at("members") == `["ann","bob"]`
    expect removed.text_at("code") != known
    if is_restarted {
      kill()
      start([])
    }

    expect ann.get("{hunt}/team").body == removed.body
    for page in ["team", "tablets", "challenges", "standings", "solution"] {
      expect refusal(eve.get("{hunt}/{page}")) == "403 no_team"
    }

    for reply in [send(eve, hunt, 1, "a"), new_code(eve, hunt), remove_teammate(eve, hunt, "bob")] {
      expect refusal(reply) == "403 no_team"
    }

    expect eve.get("/hunts").int_at("playing.size") == 0
    expect join_team(eve, hunt, known).status() == 404
    expect refusal(found_team(eve, hunt, "Larks")) == "409 already_playing"
    expect refusal(join_team(eve, hunt, code_of(found_larks(hunt), hunt))) == "409 already_playing"

    expect ann.get("{hunt}/challenges/1").text_at("waiting") == right
    pass_nights(1)
    expect ann.get("{hunt}/challenges/1").int_at("points") == 3
  })
}

test "a removed member comes back as the newest, even if the clock is set back" with scenarios {
  with_server(() => {
    (_, ann, hunt) = start_game()
    eve = invite(ann, hunt, "eve")
    code = remove_teammate(ann, hunt, "eve").text_at("code")
    dan = invite(ann, hunt, "dan")
    move_clock(-1h)
    expect join_team(eve, hunt, code).status() == 200
    expect refusal(remove_teammate(eve, hunt, "dan")) == "403 not_senior"
    expect remove_teammate(dan, hunt, "eve").json_at("members") == `["ann","dan"]`
  })
}

test "a member can be removed in any phase, even one named like an email address" with scenarios {
  nights = each(0, 1, 31)
  with_server(() => {
    (hunt, ann) = (host_hunt_tomorrow(sign_up("hal")), sign_up("ann"))
    _ = found_team(ann, hunt, "Owls")
    _ = invite(ann, hunt, "Eve@example.com")
    pass_nights(nights)
    expect remove_teammate(ann, hunt, "eve@example.com").json_at("members") == `["ann"]`
  })
}

test "a removed member can't see the team's reports by repeating a request" with scenarios {
  with_server(() => {
    (_, ann, hunt) = start_game()
    eve = invite(ann, hunt, "eve").with_header("idempotency-key", "eve-sends-this-again")
    first = send(eve, hunt, 1, "guess")
    expect first.status() == 200 and send(eve, hunt, 1, "guess").body == first.body

    _ = remove_teammate(ann, hunt, "eve")
    expect refusal(send(eve, hunt, 1, "guess")) == "403 no_team"
  })
}

test "a member can be removed while the disk is full" with scenarios {
  with_server(() => {
    (_, ann, hunt) = start_game()
    eve = invite(ann, hunt, "eve")
    fill_disk(ann, hunt)
    expect remove_teammate(ann, hunt, "eve").status() == 200
    expect refusal(eve.get("{hunt}/challenges")) == "403 no_team"
  })
}

test "a member who races their removal is left with no code that works" with scenarios {
  with_server(() => {
    (_, ann, hunt) = start_game()
    eve = invite(ann, hunt, "eve")
    known = code_of(eve, hunt)
    replies = simulate(only: [], () => tasks.map_index(4, i => match i {
      0 => remove_teammate(ann, hunt, "eve")
      1 => new_code(eve, hunt)
      2 => eve.get("{hunt}/team")
      else => join_team(eve, hunt, known)
    }))

    expect replies[0].status() == 200 and replies[3].status() is 404 | 409
    for reply in replies[1..].filter(reply => reply.status() == 200) {
      expect join_team(eve, hunt, reply.text_at("code")).status() == 404
    }

    expect ann.get("{hunt}/team").body == replies[0].body
  })
}

test "whatever fails, a member is removed just if the code changes" with scenarios {
  with_server(() => {
    (_, ann, hunt) = start_game()
    known = code_of(invite(ann, hunt, "eve"), hunt)
    reply = simulate(() => remove_teammate(ann, hunt, "eve"))

    team = ann.get("{hunt}/team")
    is_removed = team.json_at("members") == `["ann"]`
    expect is_removed == (team.text_at("code") != known)
    if reply.end is :status(200) { expect is_removed }
  })
}

test "all but the listed teammates are removed at once, even on a full disk" with scenarios {
  is_full = each(false, true)
  with_server(() => {
    (_, ann, hunt) = start_game()
    joiners = ["m1", "bob", "m2"].map(name => invite(ann, hunt, name))
    known = [code_of(ann, hunt), new_code(ann, hunt).text_at("code")]
    if is_full { fill_disk(ann, hunt) }

    reply = remove_all_but(ann, hunt, ["BOB"])
    expect reply.status() == 200 and reply.json_at("members") == `["ann","bob"]`
    expect not known.has(reply.text_at("code"))
    for rival in [joiners[0], joiners[2]] {
      for page in ["team", "challenges"] {
        expect refusal(rival.get("{hunt}/{page}")) == "403 no_team"
      }

      for code in known { expect join_team(rival, hunt, code).status() == 404 }
      expect refusal(found_team(rival, hunt, "Larks")) == "409 already_playing"
    }
  })
}

test "removing all but some spares seniors, and a refusal changes nothing" with scenarios {
  with_server(() => {
    (hal, ann, hunt) = start_game()
    joiners = ["m1", "bob", "m2"].map(name => invite(ann, hunt, name))
    _ = found_larks(hunt)
    before = ann.get("{hunt}/team").body
    for name in ["bbo", "cy", "hal", ""] {
      expect refusal(remove_all_but(ann, hunt, ["bob", name])) == "404 not_found"
    }

    for body in [
      `{}`,
      `{"name":"m1","all_but":[]}`,
      `{"name":null,"all_but":[]}`,
      `{"name":"m1","all_but":null}`,
      `{"all_but":null}`,
    ] {
      expect refusal(ann.post("{hunt}/team/remove", body)) == "400 bad_request"
    }

    expect refusal(remove_all_but(ann, hunt, List<Text>.filled(51, "bob"))) == "400 bad_request"
    expect refusal(remove_all_but(hal, hunt, [])) == "403 no_team"
    expect ann.get("{hunt}/team").body == before

    var codes = Set.of([code_of(ann, hunt)])
    lists: List<List<Text>> = [[], [], ["ann", "bob"], List<Text>.filled(50, "m1")]
    for names in lists {
      reply = remove_all_but(joiners[1], hunt, names)
      expect reply.json_at("members") == `["ann","bob","m1"]` and codes.add(reply.text_at("code"))
    }
  })
}

test "two accounts that race their removal can't bring each other back" with scenarios {
  with_server(() => {
    (_, ann, hunt) = start_game()
    twins = ["m1", "m2"].map(name => invite(ann, hunt, name))
    replies = simulate(only: [], () => tasks.map_index(3, i => {
      if i == 2 { return remove_all_but(ann, hunt, []) }
      seen = twins[i].get("{hunt}/team")
      if seen.status() == 200 { _ = join_team(twins[1 - i], hunt, seen.text_at("code")) }
      seen
    }))

    for seen in replies[..2].filter(reply => reply.status() == 200) {
      expect join_team(twins[0], hunt, seen.text_at("code")).status() == 404
    }

    expect ann.get("{hunt}/team").json_at("members") == `["ann"]`
  })
}
