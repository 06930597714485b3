import server/scenarios { anonymous, day, kill, move_clock, start, wait }
import ./playing {
  found_team, host_hunt, host_hunt_tomorrow, id_of, join_team, pass_nights, refusal, send, sign_up,
  start_game, take_back, with_server,
}

test "a member can host a hunt, which is listed only for them" with scenarios {
  with_server(() => {
    hal = sign_up("hal")
    id = hal.post("/hunts", `{"seed":1,"title":"Clay"}`).text_at("id")
    expect hal.get("/hunts").text_at("hosting.0.id") == id

    ann = sign_up("ann")
    expect ann.get("/hunts").int_at("hosting.size") == 0
    expect ann.get("/hunts/{id}").text_at("title") == "Clay"
    expect ann.get("/hunts/{id}").int_at("day") == 1
    expect ann.get("/hunts/nowhere").status() == 404
    expect anonymous().post("/hunts", `{"seed":1,"title":"Clay"}`).status() == 401

    _ = ann.post("/logout", "")
    expect ann.get("/hunts/{id}").status() == 401
  })
}

test "a hunt with a blank title or an impossible calendar is refused" with scenarios {
  with_server(() => {
    hal = sign_up("hal")
    for body in [
      `{"seed":1,"title":" "}`,
      `{"seed":1,"title":"Clay","day_seconds":0}`,
      `{"seed":1,"title":"Clay","starts_at":"2027-02-28T00:00:00Z"}`,
      `{"seed":1,"title":"Clay","starts_at":"9999-12-31T00:00:00Z"}`,
    ] {
      expect hal.post("/hunts", body).status() == 400
    }
  })
}

test "a hunt that starts tomorrow has teams, and nothing else yet" with scenarios {
  with_server(() => {
    (hunt, ann) = (host_hunt_tomorrow(sign_up("hal")), sign_up("ann"))
    _ = found_team(ann, hunt, "Owls")
    shown = ann.get(hunt)
    expect shown.text_at("phase") == "upcoming" and shown.json_at("day") == "null"
    expect shown.text_at("next_dawn") == shown.text_at("starts_at")

    expect ann.get("{hunt}/tablets").body == `{"days":[]}`
    expect ann.get("{hunt}/challenges").body == `{"challenges":[]}`
    expect ann.get("{hunt}/fragments").body == `{"fragments":[]}`
    expect ann.get("{hunt}/standings").body
      == `{"standings":[{"rank":1,"team":"Owls","points":0,"solved":0,"read":0}]}`
    expect refusal(send(ann, hunt, 1, "guess")) == "404 not_found"
    expect refusal(ann.get("{hunt}/solution")) == "403 not_over"
  })
}

test "once a hunt is over, its last challenges and fragment are closed" with scenarios {
  with_server(() => {
    (_, ann, hunt) = start_game()
    pass_nights(30)
    shown = ann.get(hunt)
    expect shown.text_at("phase") == "over"
    expect shown.json_at("day") == "null" and shown.json_at("next_dawn") == "null"
    for (number, last_day) in [(81, 29), (82, 30), (85, 30), (90, 30)] {
      expect ann.get("{hunt}/challenges/{number}").int_at("last_day") == last_day
    }

    (request, reading) = (send(ann, hunt, 90, "guess"), take_back(ann, hunt, 30))
    expect refusal(request) == "409 closed" and refusal(reading) == "409 closed"
    expect request.text_at("message") == "This challenge is already closed."
    expect reading.text_at("message") == "This fragment is already closed."
  })
}

test "days pass while the server is down, and never go back" with scenarios {
  with_server(() => {
    hal = sign_up("hal")
    created = hal.post("/hunts", `{"seed":1,"title":"Clay","starts_at":"2027-03-02T00:00:00Z"}`)
    hunt = "/hunts/{created.text_at("id")}"
    expect created.text_at("phase") == "upcoming"

    move_clock(day)
    wait(3s)
    expect hal.get(hunt).int_at("day") == 1

    kill()
    move_clock(day * 3)
    start([])
    wait(3s)
    expect hal.get(hunt).int_at("day") == 4

    move_clock(-48h)
    wait(3s)
    expect hal.get(hunt).int_at("day") == 4
    expect hal.get(hunt).text_at("next_dawn") == "2027-03-06T00:00:00.000Z"
  })
}

// With these two and this program, a player could work out the whole puzzle.
test "no route shows a player the seed or the host's id" with scenarios {
  with_server(() => {
    (hal, ann) = (sign_up("hal"), sign_up("ann"))
    (seed, host) = (918_273_645, id_of("hal"))
    hunt = host_hunt(hal, seed)
    var replies: List<scenarios.Reply> = [found_team(ann, hunt, "Owls"), send(ann, hunt, 1, "a")]

    // They also meet as teammates, in someone else's hunt.
    other = host_hunt(sign_up("bob"))
    _ = join_team(hal, other, found_team(ann, other, "Owls").text_at("code"))

    for nights in [1, 29] {
      pass_nights(nights)
      for (method, pattern) in scenarios.served_routes() {
        if method != "GET" { continue }
        for each_hunt in [hunt, other] {
          paths = scenarios.fill_in_path(pattern.replace("/hunts/:hunt", each_hunt), ["1"])
          for path in paths { replies.push(ann.get(path)) }
        }
      }
    }

    expect replies.any(reply => reply.contains("word_order"))
    expect not replies.any(reply => reply.contains("{seed}") or reply.contains(host))
  })
}
