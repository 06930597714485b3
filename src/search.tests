import server/scenarios { Reply, TestClient, anonymous }
import ./playing {
  found_team, host_hunt_tomorrow, join_team, pass_nights, refusal, remove_teammate, search_for,
  sign_up, start_game, with_server,
}

const no_matches = `{"inscriptions":[]}`

fn matches_in(reply: Reply) -> Matches {
  expect reply.status() == 200
  json.decode_strict<Matches>(reply.body)
}

// What a team would find by going through the tablets by hand.
fn comb_tablets(client: TestClient, hunt: Str, phrase: Str) -> List<DatedInscription> {
  var found = List<DatedInscription>()
  for shown in json.decode<tablets.DayList>(client.get("{hunt}/tablets").body).days {
    for tablets.InscriptionView { text, scene } in shown.inscriptions {
      if text.contains(phrase) { found.push(DatedInscription { day: shown.day, text, scene }) }
    }
  }

  found
}

test "a full stop finds every inscription so far, once each and in order" with scenarios {
  with_server(() => {
    (hal, ann) = (sign_up("hal"), sign_up("ann"))
    hunt = host_hunt_tomorrow(hal)
    _ = found_team(ann, hunt, "Owls")
    early = search_for(ann, hunt, ".")
    expect early.status() == 200 and early.body == no_matches

    pass_nights(3)
    reply = search_for(ann, hunt, ".")
    expect matches_in(reply) == Matches { inscriptions: comb_tablets(ann, hunt, "") }
    expect matches_in(reply).inscriptions.last()?.day == 3
    expect search_for(hal, hunt, ".").body == reply.body
  })
}

test "a search ignores capitals, but not spaces" with scenarios {
  with_server(() => {
    (_, ann, hunt) = start_game()
    pass_nights(2)
    first = comb_tablets(ann, hunt, "")[0]
    [word, next, ..] = first.text.words().list() else panic("a sentence has three words or more")

    found = matches_in(search_for(ann, hunt, word))
    expect found.inscriptions == comb_tablets(ann, hunt, word) and found.inscriptions[0] == first
    expect matches_in(search_for(ann, hunt, word.upper_ascii())) == found
    expect matches_in(search_for(ann, hunt, "{word} {next}")).inscriptions[0] == first
    expect matches_in(ann.get("{hunt}/search?q={word}+{next}")).inscriptions[0] == first
    expect search_for(ann, hunt, "{word}  {next}").body == no_matches

    for phrase in [" ", " {word}", "{word} ", "{word}.", copy word[1..]] {
      expect matches_in(search_for(ann, hunt, phrase)).inscriptions
        == comb_tablets(ann, hunt, phrase)
    }
  })
}

test "a search has no wildcards, skips captions, and takes 1 to 100 bytes" with scenarios {
  with_server(() => {
    (_, ann, hunt) = start_game()
    pass_nights(2)
    caption = ann.get("{hunt}/tablets/1").text_at("inscriptions.0.scene.caption")
    for phrase in [
      "?",
      "*",
      "%",
      "é",
      "\u{0}",
      "\u{a0}",
      "one soldier watches",
      caption,
      "a".repeat(100),
      "é".repeat(50),
    ] {
      reply = search_for(ann, hunt, phrase)
      expect reply.status() == 200 and reply.body == no_matches
    }

    for phrase in ["a".repeat(101), "é".repeat(51), ""] {
      expect search_for(ann, hunt, phrase).status() == 400
    }

    for query in ["", "?", "?q", "?word=a"] {
      expect ann.get("{hunt}/search{query}").status() == 400
    }

    for query in ["?q=?", "?q=%FF", "?word=.&q=*"] {
      expect ann.get("{hunt}/search{query}").body == no_matches
    }
  })
}

test "only players and the host can search" with scenarios {
  with_server(() => {
    (_, ann, hunt) = start_game()
    (bob, cy) = (sign_up("bob"), sign_up("cy"))
    _ = join_team(bob, hunt, ann.get("{hunt}/team").text_at("code"))
    expect search_for(bob, hunt, ".").status() == 200

    _ = remove_teammate(ann, hunt, "bob")
    for outsider in [bob, cy] {
      expect refusal(search_for(outsider, hunt, ".")) == "403 no_team"
    }

    expect search_for(cy, hunt, "").status() == 400
    expect search_for(anonymous(), hunt, ".").status() == 401
    expect search_for(ann, "/hunts/nowhere", ".").status() == 404
  })
}
