// old_release/data is the data folder of a scene that ran on an earlier release, which took any
// language and any name, and kept no order of joining. old_release/replies is what that release
// last showed Ann.
//
// Hal's hunt is on its second day, and has a banned string on a tablet. Ann and Bob are the "Owls",
// who have points, reports and a request waiting. Cy is on "Owls\u{200b}", and Di on "a\nb".
//
// old_release/braille is from a later release, which took U+2800 for a visible character. Ann, Bob
// and Cy are on "Owls", "Owls\u{2800}" and "\u{2800}".
import json
import server/scenarios
import ./banned { banned_in }
import ./main
import ./playing {
  found_team, invite, log_in, new_code, pass_nights, refusal, remove_all_but, remove_teammate,
  search_for, send_reading, sign_up, silly_event,
}
import ./search { Matches }
import ./tablets { DayList }

const saved_files = embed "old_release/data/"
const old_replies = embed "old_release/replies/"
const hunt = "/hunts/0668a13e0a1f10fa944092d33d0a52ff"

fn with_old_data(scene: fn()) { with_data(saved_files, scene) }

fn with_data(files: [(Str, [u8])], scene: fn()) {
  scenarios.run(main.main, autostart: false, () => {
    for (name, contents) in files { scenarios.write_file("data/{name}", contents) }
    scenarios.move_clock(25h)
    scenarios.start([])
    scene()
  })
}

test "a saved hunt keeps its tablets, teams, reports and points" with scenarios {
  with_old_data(() => {
    ann = log_in("ann")
    for (name, reply) in old_replies {
      // Each standing has since gained a count of fragments.
      shown = ann.get("{hunt}/{name.trim_suffix(".json")}").body
      expect shown.replace(`,"read":0`, "").bytes == reply
    }

    expect banned_in(ann.get("{hunt}/tablets").body).has("shit")
  })
}

test "saved names that clash stop a new team only if it's like them" with scenarios {
  with_old_data(() => {
    flo = sign_up("flo")
    for name in ["Ow\u{ad}ls", "a b"] {
      expect found_team(flo, hunt, name).text_at("error") == "name_taken"
    }

    expect found_team(flo, hunt, "Larks").status() == 201
  })
}

test "saved members can't remove each other, but can remove a newcomer" with scenarios {
  (senior, peer) = each(("ann", "bob"), ("bob", "ann"))
  with_old_data(() => {
    player = log_in(senior)
    expect refusal(remove_teammate(player, hunt, peer)) == "403 not_senior"
    _ = invite(player, hunt, "eve")
    expect remove_teammate(player, hunt, "eve").json_at("members") == `["ann","bob"]`
    expect remove_all_but(player, hunt, []).json_at("members") == `["ann","bob"]`
  })
}

test "a saved team can change its code, though its name would now be refused" with scenarios {
  with_old_data(() => {
    for name in ["cy", "di"] { expect new_code(log_in(name), hunt).status() == 200 }
  })
}

const braille_files = embed "old_release/braille/data/"
const braille_standings: [u8] = embed "old_release/braille/standings.json"

test "teams saved with a blank Braille pattern keep their standings, and can change their codes"
    with scenarios {
  with_data(braille_files, () => {
    for name in ["ann", "bob", "cy"] {
      player = log_in(name)
      path = "/hunts/{player.get("/hunts").text_at("playing.0.id")}"
      expect player.get("{path}/standings").body.bytes == braille_standings
      expect new_code(player, path).status() == 200
    }
  })
}

test "a saved hunt never has a fragment" with scenarios {
  with_old_data(() => {
    ann = log_in("ann")
    for nights in [3, 26] {
      pass_nights(nights)
      expect ann.get("{hunt}/fragments").body == `{"fragments":[]}`
      expect ann.get("{hunt}/fragments/5").status() == 404
      expect send_reading(ann, hunt, 5, [silly_event]).status() == 404
      expect ann.get("{hunt}/standings").body.count(`"read":0`) == 3
    }
  })
}

test "a saved hunt's inscriptions can be searched" with scenarios {
  with_old_data(() => {
    ann = log_in("ann")
    for nights in [0, 6, 23] {
      pass_nights(nights)
      days = json.decode<DayList>(ann.get("{hunt}/tablets").body).days
      found = json.decode<Matches>(search_for(ann, hunt, ".").body)
      expect found.inscriptions.map(it => (it.day, it.text, it.scene))
        == days.flat_map(shown => shown.inscriptions.map(it => (shown.day, it.text, it.scene)))
      expect found.fragments == []
    }
  })
}
