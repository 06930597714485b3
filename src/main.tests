// Tests of the whole server, which find each route by themselves.
import json
import server/access_test { Customer }
import server/request_search
import server/scenarios { TestClient, day, move_clock }
import server/two_worlds
import ./playing {
  answers, code_of, found_team, host_hunt, join_team, log_in, pass_nights, refusal, rehearse,
  remove_all_but, remove_teammate, search_for, send, send_reading, sign_up, silly_event, start_game,
  with_many_sends, with_server,
}
import ./scenes

// A customer here is a host and a team that plays in their hunt.
fn set_up_customer(name: Str) -> Customer {
  (founder, friend, host) = (sign_up(name), sign_up("{name}friend"), sign_up("{name}host"))

  // The hunt has to reach its first fragment, without another customer's moving on.
  move_clock(day * -4)
  hunt = host_hunt(host)
  _ = join_team(friend, hunt, found_team(founder, hunt, "{name}team").text_at("code"))
  _ = send(founder, hunt, 1, "{name}request")
  pass_nights(4)
  _ = send(founder, hunt, 13, "{name}request")

  // The test can't make up an event with a recipient, and would search for minutes.
  gift = scenes.Event { ..silly_event, action: :give, recipient: silly_event.agent }
  for event in [silly_event, gift] { _ = send_reading(founder, hunt, 5, [event]) }
  _ = search_for(founder, hunt, ".")

  expect remove_all_but(founder, hunt, ["{name}friend"]).status() == 200

  // The test copies this removal, so the guest comes back, and someone else is the leaver.
  (guest, spy) = (sign_up("{name}guest"), sign_up("{name}spy"))
  _ = join_team(guest, hunt, code_of(founder, hunt))
  code = remove_teammate(founder, hunt, "{name}guest").text_at("code")
  for newcomer in [guest, spy] { _ = join_team(newcomer, hunt, code) }
  removal = json.object().put("name", "{name}spy").finish()

  // Only a hunt that's over has a solution to show.
  _ = host.get("{rehearse(host, 2)}/solution")

  spare = log_in(name)
  Customer {
    people: [founder, friend, host],
    leavers: [
      (spare, spare.new_request("POST", "/logout", "")),
      (spy, founder.new_request("POST", "{hunt}/team/remove", removal)),
    ],
  }
}

test "each route keeps customers apart" with scenarios {
  set_time_limit(5m)
  access_test.run(with_server, set_up_customer, [
    // A hunt's id is its invitation, so these are for whoever has it.
    :shared_input("GET /hunts/:hunt", "hunt"),
    :shared_input("POST /hunts/:hunt/teams", "hunt"),
    :shared_input("POST /hunts/:hunt/join", "hunt"),
    :outlives_removal("GET /hunts/:hunt"),
    // So is a team's code.
    :shared_input("POST /hunts/:hunt/join", "code"),
  ])
}

// This sends thousands of generated requests, and fails if one breaks one of the store's rules,
// causes a panic or gets a 500.
test "no sequence of requests breaks a rule" (seed: request_search.Seed) with scenarios {
  set_time_limit(5m)
  request_search.run(with_server, seed, set_up_customer)
}

// This runs in two worlds, and fails if any route sends the outsiders something different.
test "until morning, nobody else can tell a team's right request from a wrong one" with scenarios {
  set_time_limit(120s)
  two_worlds.run(with_many_sends, worlds => {
    (hal, ann, hunt) = start_game()
    (bob, right) = (sign_up("bob"), answers())
    _ = found_team(bob, hunt, "Larks")
    _ = worlds.secretly_either(
      owner: ann,
      outsiders: [bob, hal, scenarios.anonymous()],
      () => send(ann, hunt, 1, right[0]),
      () => send(ann, hunt, 1, right[1]),
    )
    worlds.also_get(["{hunt}/search?q=."])
    for outsider in [bob, hal] {
      _ = join_team(outsider, hunt, "a guess")
      _ = remove_teammate(outsider, hunt, "nobody")
    }
  })
}

// Each world earns 3 points for one challenge, but they differ in which one, in its words, and in
// what else was tried.
test "after the morning, others learn nothing of a team's requests but its totals" with scenarios {
  set_time_limit(10m)

  // After a month, a run has room for only one outsider's calls.
  (nights, watcher) = (each(1, 30), each(0..3))
  two_worlds.run(with_many_sends, worlds => {
    (hal, ann, hunt) = start_game()
    (bob, right) = (sign_up("bob"), answers())
    _ = found_team(bob, hunt, "Larks")
    _ = send(bob, hunt, 1, right[0])
    outsiders = [bob, hal, scenarios.anonymous()]
    _ = worlds.secretly_either(
      owner: ann,
      outsiders: [outsiders[watcher]],
      () => send(ann, hunt, 1, right[0]),
      () => {
        _ = send(ann, hunt, 1, right[2])
        _ = send(ann, hunt, 3, "xyzzy")
        send(ann, hunt, 2, right[1].upper_ascii().repeat(2))
      },
    )

    pass_nights(nights)
    expect bob.get("{hunt}/standings").int_at("standings.1.points") == 3
    worlds.also_get(["{hunt}/challenges/1", "{hunt}/challenges/2", "{hunt}/challenges/3"])
    worlds.also_get(["{hunt}/search?q=."])
    for outsider in [bob, hal] {
      _ = join_team(outsider, hunt, "a guess")

      // After a month, a run has no room for this route's calls either, so the next test has them.
      if nights == 1 { _ = remove_teammate(outsider, hunt, "nobody") }
    }
  })
}

// All but the date that a caller is sent, when they try to remove each of these names, or to keep
// only that one.
fn removal_replies(caller: TestClient, hunt: Str, names: [Text]) -> List<(Int, List<Text>, Text)> {
  replies = names.flat_map(name => {
    [remove_teammate(caller, hunt, name), remove_all_but(caller, hunt, [name])]
  })

  replies.map(reply => {
    headers = reply.header_text.lines().filter(line => not line.starts_with("date:"))
    (reply.status(), headers.map(line => copy line), copy reply.body)
  })
}

// Each reply is compared with the one from before Ann sent anything, so it's the same in all
// worlds.
test "after a month, the removal route tells others nothing of a team's requests" with scenarios {
  world = each(0..3)
  with_server(() => {
    (hal, ann, hunt) = start_game()
    (bob, right) = (sign_up("bob"), answers())
    _ = found_team(bob, hunt, "Larks")
    _ = send(bob, hunt, 1, right[0])
    outsiders = [bob, hal, scenarios.anonymous()]
    worlds: List<List<(Int, Text)>> = [
      [(1, right[0])],
      [(1, right[2]), (3, "xyzzy"), (2, right[1].upper_ascii().repeat(2))],
      [(1, "xyzzy")],
    ]

    var names: List<Text> = ["ann", "hal", "nobody", "Owls"]
    for requests in worlds { names += requests.map(((_, text)) => copy text) }
    before = outsiders.map(outsider => removal_replies(outsider, hunt, names))
    for (number, text) in worlds[world] { expect send(ann, hunt, number, text).status() == 200 }
    owls = ann.get("{hunt}/team").body

    pass_nights(30)
    expect ann.get(hunt).text_at("phase") == "over"
    expect outsiders.map(outsider => removal_replies(outsider, hunt, names)) == before
    for (outsider, expected) in [(bob, "404 not_found"), (hal, "403 no_team")] {
      expect refusal(remove_teammate(outsider, hunt, "ann")) == expected
      expect refusal(remove_all_but(outsider, hunt, ["ann"])) == expected
    }

    // The one removal that Bob may make shows him just his own team.
    larks = remove_all_but(bob, hunt, [])
    expect larks.body
      == `{"name":"Larks","code":"CODE","members":["bob"]}`.replace("CODE", code_of(bob, hunt))
    expect ann.get("{hunt}/team").body == owls
  })
}
