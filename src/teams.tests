import json
import tasks
import server/scenarios { TestClient, day, kill, move_clock, start, wait }
import ./playing {
  answers, code_of, fill_disk, found_larks, found_team, host_hunt, host_hunt_tomorrow, invite,
  join_team, log_in, new_code, pass_nights, refusal, remove_all_but, remove_teammate, send, sign_up,
  start_game, with_server,
}

test "a team's code lets a friend join it, until they delete their account" with scenarios {
  with_server(() => {
    (hal, ann, bob) = (sign_up("hal"), sign_up("ann"), sign_up("bob"))
    (hunt, other_hunt) = (host_hunt(hal), host_hunt(hal))
    code = found_team(ann, hunt, "Owls").text_at("code")
    expect bob.get("{hunt}/team").text_at("error") == "no_team"
    expect join_team(bob, hunt, "guess").status() == 404
    expect join_team(bob, other_hunt, code).status() == 404

    expect join_team(bob, hunt, code).text_at("name") == "Owls"
    expect ann.get("{hunt}/team").json_at("members") == `["ann","bob"]`
    expect "/hunts/{bob.get("/hunts").text_at("playing.0.id")}" == hunt

    expect ann.delete("/me").status() == 204 and hal.delete("/me").status() == 204
    wait(10s)
    expect bob.get("{hunt}/team").json_at("members") == `["bob"]`
  })
}

test "a deleted account frees its place in a full team" with scenarios {
  with_server(() => {
    (hunt, ann, bob) = (host_hunt(sign_up("hal")), sign_up("ann"), sign_up("bob"))
    code = found_team(ann, hunt, "Owls").text_at("code")
    for i in 0..49 {
      expect join_team(sign_up("friend{i}"), hunt, code).status() == 200
    }

    expect join_team(bob, hunt, code).text_at("message") == "This team already has 50 members."

    expect ann.delete("/me").status() == 204
    wait(10s)
    expect join_team(bob, hunt, code_of(log_in("friend0"), hunt)).int_at("members.size") == 50
  })
}

test "nobody plays in their own hunt, on two teams, or after the end" with scenarios {
  with_server(() => {
    (hal, ann, bob) = (sign_up("hal"), sign_up("ann"), sign_up("bob"))
    hunt = host_hunt(hal)
    code = found_team(ann, hunt, "Owls").text_at("code")
    expect found_team(hal, hunt, "Hosts").text_at("error") == "host_cannot_play"
    expect join_team(hal, hunt, code).text_at("error") == "host_cannot_play"

    expect found_team(bob, hunt, " OWLS").text_at("error") == "name_taken"
    expect found_team(bob, hunt, "Larks").status() == 201
    expect join_team(bob, hunt, code).text_at("error") == "already_playing"

    pass_nights(30)
    expect join_team(sign_up("cy"), hunt, code).text_at("error") == "hunt_over"
  })
}

test "nobody enters after the last dawn, even before the job has ended the hunt" with scenarios {
  is_founder = each(true, false)
  with_server(() => {
    (hunt, bob) = (host_hunt(sign_up("hal")), sign_up("bob"))
    code = found_team(sign_up("ann"), hunt, "Owls").text_at("code")
    move_clock(day * 30)
    reply = if is_founder { found_team(bob, hunt, "Larks") } else { join_team(bob, hunt, code) }
    expect reply.status() == 409 and reply.text_at("error") == "hunt_over"
  })
}

test "when a member founds two teams at once, only one is made" with scenarios {
  with_server(() => {
    (hunt, ann) = (host_hunt(sign_up("hal")), sign_up("ann"))
    statuses =
      simulate(only: [], () => tasks.map_index(2, i => found_team(ann, hunt, "Team {i}").status()))
    expect statuses.sorted() == [201, 409]
  })
}

test "a team can't pass for another by its spacing or invisible characters" with scenarios {
  with_server(() => {
    (hal, _, hunt) = start_game()
    (bob, cy, scientist) = (sign_up("bob"), sign_up("cy"), "\u{1f469}\u{200d}\u{1f52c}")
    expect found_team(sign_up("di"), hunt, "Night Owls").status() == 201
    for name in ["Owls\u{200b}", "Ow\u{ad}ls", "Night  Owls", "night\u{a0}owls"] {
      reply = found_team(bob, hunt, name)
      expect reply.status() == 409 and reply.text_at("error") == "name_taken"
    }

    expect found_team(bob, hunt, "NightOwls").status() == 201
    expect found_team(cy, hunt, scientist).status() == 201
    expect hal.get("{hunt}/standings").text_at("standings.3.team") == scientist
  })
}

test "the blank Braille pattern counts as a space in a team's name" with scenarios {
  with_server(() => {
    (_, _, hunt) = start_game()
    (bob, braille) = (sign_up("bob"), "\u{2815}\u{2800}\u{283a}")
    _ = found_team(sign_up("di"), hunt, "Night Owls")
    for name in ["Owls\u{2800}", "Night\u{2800}Owls"] {
      reply = found_team(bob, hunt, name)
      expect reply.status() == 409 and reply.text_at("error") == "name_taken"
    }

    founded = found_team(bob, hunt, braille)
    expect founded.status() == 201 and founded.text_at("name") == braille
  })
}

test "a name or a title that has controls, or shows nothing, is refused" with scenarios {
  with_server(() => {
    (hunt, ann) = (host_hunt(sign_up("hal")), sign_up("ann"))
    for name in [
      "a\nb\u{1b}[2J",
      "\u{202e}slwO",
      "\u{3164}",
      " ",
      "\u{2800}",
      " \u{2800}\u{200b}",
    ] {
      hosting = ann.post("/hunts", json.object().put("title", name).put("seed", 1).finish())
      for (field, reply) in [("name", found_team(ann, hunt, name)), ("title", hosting)] {
        expect reply.status() == 400 and reply.text_at("error") == "bad_request"
        expect reply.text_at("field") == field
      }
    }
  })
}

test "any member can take back a code, before, during or after the hunt" with scenarios {
  (nights, phase) = each((0, "upcoming"), (1, "running"), (31, "over"))
  with_server(() => {
    (hal, ann, bob, eve) = (sign_up("hal"), sign_up("ann"), sign_up("bob"), sign_up("eve"))
    hunt = host_hunt_tomorrow(hal)
    leaked = found_team(ann, hunt, "Owls").text_at("code")
    _ = join_team(bob, hunt, leaked)
    pass_nights(nights)
    expect hal.get(hunt).text_at("phase") == phase

    changed = new_code(bob, hunt)
    expect changed.status() == 200 and changed.json_at("members") == `["ann","bob"]`
    expect changed.text_at("code") != leaked
    for outsider in [hal, eve] { expect refusal(new_code(outsider, hunt)) == "403 no_team" }
    expect ann.get("{hunt}/team").body == changed.body

    if phase != "over" {
      expect join_team(eve, hunt, leaked).status() == 404
      expect join_team(eve, hunt, changed.text_at("code")).status() == 200
    }
  })
}

test "only a later teammate can be removed, and a refusal changes nothing" with scenarios {
  with_server(() => {
    (hal, ann, hunt) = start_game()
    eve = invite(ann, hunt, "eve")
    _ = invite(found_larks(hunt), hunt, "di")
    before = ann.get("{hunt}/team").body

    expect refusal(remove_teammate(hal, hunt, "eve")) == "403 no_team"
    for name in ["ann", "eve"] {
      expect refusal(remove_teammate(eve, hunt, name)) == "403 not_senior"
    }

    for name in ["di", "hal", "nobody", "", "x".repeat(60_000)] {
      expect refusal(remove_teammate(ann, hunt, name)) == "404 not_found"
    }

    expect ann.get("{hunt}/team").body == before
  })
}

test "a removed member is an outsider who can't switch, and the team keeps their work"
    with scenarios {
  is_restarted = each(false, true)
  with_server(() => {
    (_, ann, hunt) = start_game()
    (bob, eve) = (invite(ann, hunt, "bob"), invite(ann, hunt, "eve"))
    (known, right) = (code_of(eve, hunt), answers()[0])
    _ = send(eve, hunt, 1, right)

    removed = remove_teammate(bob, hunt, "eve")
    expect removed.status() == 200 and removed.json_at("members") == `["ann","bob"]`
    expect removed.text_at("code") != known
    if is_restarted {
      kill()
      start([])
    }

    expect ann.get("{hunt}/team").body == removed.body
    for page in ["team", "tablets", "challenges", "standings", "solution"] {
      expect refusal(eve.get("{hunt}/{page}")) == "403 no_team"
    }

    for reply in [send(eve, hunt, 1, "a"), new_code(eve, hunt), remove_teammate(eve, hunt, "bob")] {
      expect refusal(reply) == "403 no_team"
    }

    expect eve.get("/hunts").int_at("playing.size") == 0
    expect join_team(eve, hunt, known).status() == 404
    expect refusal(found_team(eve, hunt, "Larks")) == "409 already_playing"
    expect refusal(join_team(eve, hunt, code_of(found_larks(hunt), hunt))) == "409 already_playing"

    expect ann.get("{hunt}/challenges/1").text_at("waiting") == right
    pass_nights(1)
    expect ann.get("{hunt}/challenges/1").int_at("points") == 3
  })
}

test "a removed member comes back as the newest, even if the clock is set back" with scenarios {
  with_server(() => {
    (_, ann, hunt) = start_game()
    eve = invite(ann, hunt, "eve")
    code = remove_teammate(ann, hunt, "eve").text_at("code")
    dan = invite(ann, hunt, "dan")
    move_clock(-1h)
    expect join_team(eve, hunt, code).status() == 200
    expect refusal(remove_teammate(eve, hunt, "dan")) == "403 not_senior"
    expect remove_teammate(dan, hunt, "eve").json_at("members") == `["ann","dan"]`
  })
}

test "a member can be removed in any phase, even one named like an email address" with scenarios {
  nights = each(0, 1, 31)
  with_server(() => {
    (hunt, ann) = (host_hunt_tomorrow(sign_up("hal")), sign_up("ann"))
    _ = found_team(ann, hunt, "Owls")
    _ = invite(ann, hunt, "Eve@example.com")
    pass_nights(nights)
    expect remove_teammate(ann, hunt, "eve@example.com").json_at("members") == `["ann"]`
  })
}

test "a removed member can't see the team's reports by repeating a request" with scenarios {
  with_server(() => {
    (_, ann, hunt) = start_game()
    eve = invite(ann, hunt, "eve").with_header("idempotency-key", "eve-sends-this-again")
    first = send(eve, hunt, 1, "guess")
    expect first.status() == 200 and send(eve, hunt, 1, "guess").body == first.body

    _ = remove_teammate(ann, hunt, "eve")
    expect refusal(send(eve, hunt, 1, "guess")) == "403 no_team"
  })
}

test "a member can be removed while the disk is full" with scenarios {
  with_server(() => {
    (_, ann, hunt) = start_game()
    eve = invite(ann, hunt, "eve")
    fill_disk(ann, hunt)
    expect remove_teammate(ann, hunt, "eve").status() == 200
    expect refusal(eve.get("{hunt}/challenges")) == "403 no_team"
  })
}

test "a member who races their removal is left with no code that works" with scenarios {
  with_server(() => {
    (_, ann, hunt) = start_game()
    eve = invite(ann, hunt, "eve")
    known = code_of(eve, hunt)
    replies = simulate(only: [], () => tasks.map_index(4, i => match i {
      0 => remove_teammate(ann, hunt, "eve")
      1 => new_code(eve, hunt)
      2 => eve.get("{hunt}/team")
      else => join_team(eve, hunt, known)
    }))

    expect replies[0].status() == 200 and replies[3].status() is 404 | 409
    for reply in replies[1..].filter(reply => reply.status() == 200) {
      expect join_team(eve, hunt, reply.text_at("code")).status() == 404
    }

    expect ann.get("{hunt}/team").body == replies[0].body
  })
}

test "whatever fails, a member is removed just if the code changes" with scenarios {
  with_server(() => {
    (_, ann, hunt) = start_game()
    known = code_of(invite(ann, hunt, "eve"), hunt)
    reply = simulate(() => remove_teammate(ann, hunt, "eve"))

    team = ann.get("{hunt}/team")
    is_removed = team.json_at("members") == `["ann"]`
    expect is_removed == (team.text_at("code") != known)
    if reply.end is :status(200) { expect is_removed }
  })
}

test "all but the listed teammates are removed at once, even on a full disk" with scenarios {
  is_full = each(false, true)
  with_server(() => {
    (_, ann, hunt) = start_game()
    joiners = ["m1", "bob", "m2"].map(name => invite(ann, hunt, name))
    known = [code_of(ann, hunt), new_code(ann, hunt).text_at("code")]
    if is_full { fill_disk(ann, hunt) }

    reply = remove_all_but(ann, hunt, ["BOB"])
    expect reply.status() == 200 and reply.json_at("members") == `["ann","bob"]`
    expect not known.has(reply.text_at("code"))
    for rival in [joiners[0], joiners[2]] {
      for page in ["team", "challenges"] {
        expect refusal(rival.get("{hunt}/{page}")) == "403 no_team"
      }

      for code in known { expect join_team(rival, hunt, code).status() == 404 }
      expect refusal(found_team(rival, hunt, "Larks")) == "409 already_playing"
    }
  })
}

test "removing all but some spares seniors, and a refusal changes nothing" with scenarios {
  with_server(() => {
    (hal, ann, hunt) = start_game()
    joiners = ["m1", "bob", "m2"].map(name => invite(ann, hunt, name))
    _ = found_larks(hunt)
    before = ann.get("{hunt}/team").body
    for name in ["bbo", "cy", "hal", ""] {
      expect refusal(remove_all_but(ann, hunt, ["bob", name])) == "404 not_found"
    }

    for body in [
      `{}`,
      `{"name":"m1","all_but":[]}`,
      `{"name":null,"all_but":[]}`,
      `{"name":"m1","all_but":null}`,
      `{"all_but":null}`,
    ] {
      expect refusal(ann.post("{hunt}/team/remove", body)) == "400 bad_request"
    }

    expect refusal(remove_all_but(ann, hunt, List<Text>.filled(51, "bob"))) == "400 bad_request"
    expect refusal(remove_all_but(hal, hunt, [])) == "403 no_team"
    expect ann.get("{hunt}/team").body == before

    var codes = Set.of([code_of(ann, hunt)])
    lists: List<List<Text>> = [[], [], ["ann", "bob"], List<Text>.filled(50, "m1")]
    for names in lists {
      reply = remove_all_but(joiners[1], hunt, names)
      expect reply.json_at("members") == `["ann","bob","m1"]` and codes.add(reply.text_at("code"))
    }
  })
}

test "two accounts that race their removal can't bring each other back" with scenarios {
  with_server(() => {
    (_, ann, hunt) = start_game()
    twins = ["m1", "m2"].map(name => invite(ann, hunt, name))
    replies = simulate(only: [], () => tasks.map_index(3, i => {
      if i == 2 { return remove_all_but(ann, hunt, []) }
      seen = twins[i].get("{hunt}/team")
      if seen.status() == 200 { _ = join_team(twins[1 - i], hunt, seen.text_at("code")) }
      seen
    }))

    for seen in replies[..2].filter(reply => reply.status() == 200) {
      expect join_team(twins[0], hunt, seen.text_at("code")).status() == 404
    }

    expect ann.get("{hunt}/team").json_at("members") == `["ann"]`
  })
}

test "a rival who deletes his account is left with no code that works" with scenarios {
  (pause, is_killed) = each((0s, false), (1m, false), (0s, true))
  with_server(() => {
    (hal, ann, hunt) = start_game()
    other_hunt = host_hunt(hal)
    (mal, cy) = (invite(ann, hunt, "mal"), found_larks(hunt))
    _ = join_team(mal, other_hunt, found_team(cy, other_hunt, "Rooks").text_at("code"))
    _ = new_code(ann, hunt)
    (owls, rooks, larks) = (code_of(mal, hunt), code_of(mal, other_hunt), code_of(cy, hunt))
    expect mal.delete("/me").status() == 204
    if is_killed {
      kill()
      start([])
    }

    wait(pause)
    again = sign_up("mal")
    expect join_team(again, hunt, owls).status() == 404
    expect join_team(again, other_hunt, rooks).status() == 404

    wait(1m)
    team = ann.get("{hunt}/team")
    expect team.json_at("members") == `["ann"]` and team.text_at("code") != owls
    _ = invite(ann, hunt, "bob")
    expect code_of(cy, hunt) == larks
  })
}

test "whatever fails, a code stops working as soon as the list stops showing its reader"
    with scenarios {
  with_server(() => {
    (_, ann, hunt) = start_game()
    (mal, twin) = (invite(ann, hunt, "mal"), sign_up("twin"))
    known = code_of(mal, hunt)
    (team, joined) = simulate(() => {
      _ = mal.delete("/me")
      (ann.get("{hunt}/team"), join_team(twin, hunt, known))
    })

    if team.end is :status(200) and team.json_at("members") == `["ann"]` {
      expect joined.end is not :status(200) and join_team(twin, hunt, known).status() == 404
      expect scenarios.becomes_true(1m, () => code_of(ann, hunt) != known)
    }
  })
}

test "a deleted account's code is replaced while the disk is full" with scenarios {
  with_server(() => {
    (_, ann, hunt) = start_game()
    mal = invite(ann, hunt, "mal")
    known = code_of(mal, hunt)
    fill_disk(ann, hunt)
    expect mal.delete("/me").status() == 204
    wait(10s)
    expect code_of(ann, hunt) != known
  })
}

test "a team with nobody left keeps its standing, and can't be joined" with scenarios {
  with_server(() => {
    (hal, ann, hunt) = start_game()
    known = code_of(ann, hunt)
    _ = send(ann, hunt, 1, answers()[0])
    expect ann.delete("/me").status() == 204
    pass_nights(1)
    expect join_team(sign_up("ann"), hunt, known).status() == 404
    expect hal.get("{hunt}/standings").json_at("standings")
      == `[{"rank":1,"team":"Owls","points":3,"solved":1,"read":0}]`
  })
}

type Person = ann | bob | eve

// A member joins by the code of another's team, or by the last code that they were shown. To
// start afresh, they delete their account and sign up again.
type Move =
  | found
  | join_with(Person)
  | join_by_last_code
  | new_code
  | remove(Person)
  | remove_all_but(Kept)
  | start_afresh

type Kept = List<Person> where it.size <= 3
type Moves = List<(Person, Move)> where it.size <= 20

// The members are in the order that they joined.
data ModelTeam { code: Text, members: List<Person>, ever_in: List<Person> }

// Makes the move as the rules say, and returns the status that it should get. A new code is left
// empty, for the server's reply to fill in.
fn play_in_model(edit teams: List<ModelTeam>, person: Person, move: Move, code: Str) -> Int {
  own = teams.find_where(team => team.members.has(person))
  first = teams.find_where(team => team.ever_in.has(person))
  match move {
    :found => {
      if first is not none { return 409 }
      teams.push(ModelTeam { code: "", members: [person], ever_in: [person] })
      return 201
    }
    :join_with(_) | :join_by_last_code => {
      if own is not none { return 409 }
      at = teams.find_where(team => team.code == code) else return 404
      if first is some(other) and other != at { return 409 }
      teams[at].members.push(person)
      teams[at].ever_in.push(person)
    }
    :new_code => teams[own else return 403].code = ""
    :remove(other) => {
      edit team = teams[own else return 403]
      at = team.members.find(other) else return 404
      if not team.members[..at].has(person) { return 403 }
      team.members.remove(at)
      team.code = ""
    }
    :remove_all_but(kept) => {
      edit team = teams[own else return 403]
      if not kept.all(other => team.members.has(other)) { return 404 }
      at = team.members.find(person) else panic("it's their team")
      juniors = team.members.split_off(at + 1)
      team.members += juniors.filter(junior => kept.has(junior))
      team.code = ""
    }
    :start_afresh => {
      for edit team in teams {
        team.members.retain(member => member != person)
        team.ever_in.retain(member => member != person)
      }

      // Nobody can learn an empty team's code.
      if own is some(at) {
        teams[at].code = if teams[at].members.is_empty() { "lost" } else { "" }
      }

      return 204
    }
  }

  200
}

test "teams agree with a plain list of their members" (moves: Moves) with scenarios {
  set_time_limit(120s)
  opening: List<(Person, Move)> = [(:ann, :found), (:bob, :join_with(:ann))]
  with_server(() => {
    hunt = host_hunt(sign_up("hal"))
    var clients = Person.all.map(person => sign_up(person.name))
    var teams = List<ModelTeam>(), codes = Set<Text>(), last_codes = Map<Person, Text>()
    for (person, move) in opening + moves {
      client = clients[Int(person)]
      code: Text = match move {
        :join_with(other) => teams.first_where(team => team.members.has(other))?.code else "guess"
        else => last_codes.get(person) else "guess"
      }

      reply = match move {
        :found => found_team(client, hunt, "Team {teams.size}")
        :join_with(_) | :join_by_last_code => join_team(client, hunt, code)
        :new_code => new_code(client, hunt)
        :remove(other) => remove_teammate(client, hunt, other.name)
        :remove_all_but(kept) => remove_all_but(client, hunt, kept.map(it => copy it.name))
        :start_afresh => client.delete("/me")
      }

      expect reply.status() == play_in_model(edit teams, person, move, code)
      if move is :start_afresh {
        clients[Int(person)] = sign_up(person.name)
        wait(5s)
      }

      if edit teams.first_where(team => team.code == "") is some(team) {
        team.code = if move is :start_afresh {
          code_of(clients[Int(team.members[0])], hunt)
        } else {
          reply.text_at("code")
        }

        expect codes.add(team.code)
      }

      for viewer in Person.all {
        shown = clients[Int(viewer)].get("{hunt}/team")
        if teams.first_where(team => team.members.has(viewer)) is some(team) {
          expect shown.text_at("code") == team.code
          expect shown.json_at("members")
            == json.encode(team.members.map(it => copy it.name).sorted())
          last_codes[viewer] = team.code
        } else {
          expect refusal(shown) == "403 no_team"
        }
      }
    }
  })
}
