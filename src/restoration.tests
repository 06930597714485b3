import server/scenarios
import ./banned { banned_in }
import ./playing { pass_nights, refusal, rehearse, sign_up, start_game, with_server }
import ./student { Student }

fn has_field(reply: scenarios.Reply, name: Str) -> Bool { reply.body.contains("\"{name}\":") }

test "the first fragment is found on day 5, and restored on day 8" with scenarios {
  with_server(() => {
    (hal, ann, hunt) = start_game()
    pass_nights(3)
    expect ann.get("{hunt}/fragments").body == `{"fragments":[]}`
    expect ann.get("{hunt}/fragments/5").status() == 404

    pass_nights(1)
    found = ann.get("{hunt}/fragments/5")
    expect found.text_at("text").count(".") == 1 and found.int_at("last_day") == 7
    expect hal.get("{hunt}/fragments").json_at("fragments") == "[{found.body}]"
    for day in [-1, 0, 4, 6, 31] { expect ann.get("{hunt}/fragments/{day}").status() == 404 }

    outsider = sign_up("cy")
    for page in ["fragments", "fragments/5", "fragments/31"] {
      expect refusal(outsider.get("{hunt}/{page}")) == "403 no_team"
    }

    for today in 5..=8 {
      for client in [ann, hal] {
        shown = client.get("{hunt}/fragments/5")
        for field in ["restored", "scene"] { expect has_field(shown, field) == (today == 8) }
      }

      pass_nights(1)
    }
  })
}

data Restored { day: Int, text: Text, restored: Text, scene: student.Scene }
data RestoredList is Json { fragments: List<Restored> }

fn sentences_in(text: Str) -> List<Str> {
  expect text.ends_with(".")
  text.trim_suffix(".").split_text(". ").list()
}

test "by the solution alone, each worn sentence has just one meaning" with scenarios {
  set_time_limit(5m)
  with_server(() => {
    hal = sign_up("hal")
    for seed in 0..50 {
      hunt = rehearse(hal, seed)
      reader = json.decode<Student>(hal.get("{hunt}/solution").body)
      fragments = json.decode<RestoredList>(hal.get("{hunt}/fragments").body).fragments
      expect fragments.map(it => it.day) == List.filled_by(26, at => at + 5)
      expect fragments.sum(it => it.scene.events.size) == 58

      for Restored { day, text, restored, scene } in fragments {
        (worn, whole) = (sentences_in(text), sentences_in(restored))
        expect worn.size == scene.events.size and whole.size == worn.size
        expect banned_in(text) == []

        separator = if day < 20 { " " } else { "" }
        for at, event in scene.events {
          expect reader.ways_to_say(event).has(whole[at])
          expect student.fits(worn[at], whole[at].replace(" ", separator))
          expect worn[at].count("?") == whole[at].replace(" ", "").size / 3
          expect reader.meanings_of(worn[at], separator) == [event]
        }
      }
    }
  })
}
