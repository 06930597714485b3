import server/scenarios { Reply, TestClient, anonymous }
import ./playing {
  found_team, host_hunt_tomorrow, invite, pass_nights, refusal, rehearse, remove_teammate,
  right_readings, search_for, send_reading, sign_up, start_game, with_server,
}

const no_matches = `{"inscriptions":[],"fragments":[]}`

fn matches_in(reply: Reply) -> Matches {
  expect reply.status() == 200
  json.decode_strict<Matches>(reply.body)
}

// What a team would find by going through the tablets by hand.
fn comb_tablets(client: TestClient, hunt: Str, phrase: Str) -> List<DatedInscription> {
  var found = List<DatedInscription>()
  for shown in json.decode<tablets.DayList>(client.get("{hunt}/tablets").body).days {
    for tablets.InscriptionView { text, scene } in shown.inscriptions {
      if text.contains(phrase) { found.push(DatedInscription { day: shown.day, text, scene }) }
    }
  }

  found
}

test "a full stop finds every inscription so far, once each and in order" with scenarios {
  with_server(() => {
    (hal, ann) = (sign_up("hal"), sign_up("ann"))
    hunt = host_hunt_tomorrow(hal)
    _ = found_team(ann, hunt, "Owls")
    early = search_for(ann, hunt, ".")
    expect early.status() == 200 and early.body == no_matches

    pass_nights(3)
    reply = search_for(ann, hunt, ".")
    expect matches_in(reply) == Matches { inscriptions: comb_tablets(ann, hunt, ""), fragments: [] }
    expect matches_in(reply).inscriptions.last()?.day == 3
    expect search_for(hal, hunt, ".").body == reply.body
  })
}

test "a search ignores capitals, but not spaces" with scenarios {
  with_server(() => {
    (_, ann, hunt) = start_game()
    pass_nights(2)
    first = comb_tablets(ann, hunt, "")[0]
    [word, next, ..] = first.text.words().list() else panic("a sentence has three words or more")

    found = matches_in(search_for(ann, hunt, word))
    expect found.inscriptions == comb_tablets(ann, hunt, word) and found.inscriptions[0] == first
    expect matches_in(search_for(ann, hunt, word.upper_ascii())) == found
    expect matches_in(search_for(ann, hunt, "{word} {next}")).inscriptions[0] == first
    expect matches_in(ann.get("{hunt}/search?q={word}+{next}")).inscriptions[0] == first
    expect search_for(ann, hunt, "{word}  {next}").body == no_matches

    for phrase in [" ", " {word}", "{word} ", "{word}.", copy word[1..]] {
      expect matches_in(search_for(ann, hunt, phrase)).inscriptions
        == comb_tablets(ann, hunt, phrase)
    }
  })
}

test "a search has no wildcards, skips captions, and takes 1 to 100 bytes" with scenarios {
  with_server(() => {
    (_, ann, hunt) = start_game()
    pass_nights(2)
    caption = ann.get("{hunt}/tablets/1").text_at("inscriptions.0.scene.caption")
    for phrase in [
      "?",
      "*",
      "%",
      "é",
      "\u{0}",
      "\u{a0}",
      "one soldier watches",
      caption,
      "a".repeat(100),
      "é".repeat(50),
    ] {
      reply = search_for(ann, hunt, phrase)
      expect reply.status() == 200 and reply.body == no_matches
    }

    for phrase in ["a".repeat(101), "é".repeat(51), ""] {
      expect search_for(ann, hunt, phrase).status() == 400
    }

    for query in ["", "?", "?q", "?word=a"] {
      expect ann.get("{hunt}/search{query}").status() == 400
    }

    for query in ["?q=?", "?q=%FF", "?word=.&q=*"] {
      expect ann.get("{hunt}/search{query}").body == no_matches
    }
  })
}

test "only players and the host can search" with scenarios {
  with_server(() => {
    (_, ann, hunt) = start_game()
    (bob, cy) = (invite(ann, hunt, "bob"), sign_up("cy"))
    expect search_for(bob, hunt, ".").status() == 200

    _ = remove_teammate(ann, hunt, "bob")
    for outsider in [bob, cy] {
      expect refusal(search_for(outsider, hunt, ".")) == "403 no_team"
    }

    expect search_for(cy, hunt, "").status() == 400
    expect search_for(anonymous(), hunt, ".").status() == 401
    expect search_for(ann, "/hunts/nowhere", ".").status() == 404
  })
}

fn days_found(reply: Reply) -> List<Int> { matches_in(reply).fragments.map(it => it.day) }

test "each team finds a restored fragment as its own route shows it to them" with scenarios {
  with_server(() => {
    (hal, ann, hunt) = start_game()
    eve = sign_up("eve")
    _ = found_team(eve, hunt, "Larks")
    pass_nights(4)
    right = right_readings()[5]
    _ = send_reading(ann, hunt, 5, right)
    pass_nights(3)

    restored = ann.get("{hunt}/fragments/5").text_at("restored")
    outlines = [ann, eve, hal].map(client => {
      reply = search_for(client, hunt, restored)
      expect reply.json_at("fragments") == "[{client.get("{hunt}/fragments/5").body}]"
      found = matches_in(reply).fragments[0]
      (found.status, found.points, copy found.reading?.events)
    })

    expect outlines == [(:read, 3, right), (:closed, 0, none), (:closed, 0, none)]
  })
}

test "once the hunt is over, lost letters and spaces hide nothing" with scenarios {
  with_server(() => {
    (_, ann, hunt) = start_game()
    pass_nights(30)
    reply = search_for(ann, hunt, ".")
    expect matches_in(reply).inscriptions == comb_tablets(ann, hunt, "")
    expect days_found(reply) == List.filled_by(26, at => at + 5)
    expect reply.json_at("fragments") == ann.get("{hunt}/fragments").json_at("fragments")

    fragment = ann.get("{hunt}/fragments/20")
    opening = fragment.text_at("restored").words().list()[..2].join(" ")
    expect not fragment.text_at("text").contains(opening)
    for phrase in [opening, opening.upper_ascii()] {
      expect days_found(search_for(ann, hunt, phrase)).has(20)
    }

    for phrase in ["?", opening.replace(" ", "")] {
      expect search_for(ann, hunt, phrase).body == no_matches
    }
  })
}

// Hal's rehearsal has the same fragments, so the test can search for every short piece of one.
test "until its last night has passed, a search finds only what's left of a fragment"
    with scenarios {
  day = each(5, 20, 30)
  with_server(() => {
    (hal, ann, hunt) = start_game()
    rehearsed = hal.get("{rehearse(hal)}/fragments/{day}")
    (worn, restored) = (rehearsed.text_at("text"), rehearsed.text_at("restored"))
    pieces = List.filled_by(restored.size, at => copy restored[at..].first_bytes(3))
    expect pieces.any(piece => worn.contains(piece))
      and pieces.any(piece => not worn.contains(piece))

    pass_nights(day - 1)
    expect send_reading(ann, hunt, day, right_readings()[day]).status() == 200
    for _ in day..=rehearsed.int_at("last_day") {
      for client in [ann, hal] {
        for piece in pieces {
          expect days_found(search_for(client, hunt, piece)).has(day) == worn.contains(piece)
        }

        for phrase in ["?", worn.first_bytes(100), restored.first_bytes(100)] {
          expect days_found(search_for(client, hunt, phrase)) == []
        }
      }

      pass_nights(1)
    }

    for piece in pieces { expect days_found(search_for(ann, hunt, piece)).has(day) }
  })
}
