import json
import server/scenarios
import ./playing { found_team, host_hunt, sign_up, start_game, with_server }

test is_legible {
  "Owls\u{200b}"               => true
  "\u{1f469}\u{200d}\u{1f52c}" => true
  "\u{5d9}\u{5e0}\u{200f}"     => true
  ""                           => false
  "\u{3164}"                   => false
  "\u{ad}\u{3000}\u{e0041} "   => false
}

test "just the listed characters spoil a name" {
  for code in 0..0x3000 {
    c = Char.of(u32(code)) else panic("it's below the surrogates")
    is_listed = code is 0..=0x1f | 0x7f..=0x9f | 0x2028..=0x202e | 0x2066..=0x2069
    expect is_legible("a{c}b") == not is_listed
  }
}

const invisibles = "\u{ad}\u{34f}\u{61c}\u{115f}\u{180e}\u{200b}\u{200d}\u{200e}\u{2060}\u{3164}"
  + "\u{fe0f}\u{feff}\u{ffa0}\u{1d173}\u{e0041}\u{e0100}"

const spaces = " \u{a0}\u{1680}\u{2000}\u{2009}\u{202f}\u{205f}\u{2800}\u{3000}"

// Each puts a character at a place in the name. A space only goes at an end, or beside another.
type Disguise = invisible(at: u8, kind: u8) | space(at: u8, kind: u8)

test "no disguise changes a name's key" (disguises: List<Disguise>) {
  var name = each("Café Owls", "CAFE\u{301}\u{a0}owls").char_list()
  for disguise in disguises {
    match disguise {
      :invisible(at, kind) =>
        name.insert(Int(at) % (name.size + 1), choose(invisibles.char_list(), kind))
      :space(at, kind) => {
        gap = name.find_last_where(c => c.is_space()) else panic("it has two words")
        name.insert(choose([0, gap, name.size], at), choose(spaces.char_list(), kind))
      }
    }
  }

  expect key(name.map(c => "{c}").join("")) == key("Café Owls")
}

test "no mix of spaces and invisible characters is legible" (picks: List<u8>) {
  blanks = (spaces + invisibles).char_list()
  expect not is_legible(picks.map(pick => "{choose(blanks, pick)}").join(""))
}

fn choose<T: Copy>(choices: [T], pick: u8) -> T { choices[Int(pick) % choices.size] }

test "names that look different have different keys" {
  different = ["Night Owls", "NightOwls", "Nigh tOwls", "Night Öwls", "Night-Owls"]
  expect Set.of(different.map(name => key(name))).size == different.size
}

test "a team can't pass for another by its spacing or invisible characters" with scenarios {
  with_server(() => {
    (hal, _, hunt) = start_game()
    (bob, cy, scientist) = (sign_up("bob"), sign_up("cy"), "\u{1f469}\u{200d}\u{1f52c}")
    expect found_team(sign_up("di"), hunt, "Night Owls").status() == 201
    for name in ["Owls\u{200b}", "Ow\u{ad}ls", "Night  Owls", "night\u{a0}owls"] {
      reply = found_team(bob, hunt, name)
      expect reply.status() == 409 and reply.text_at("error") == "name_taken"
    }

    expect found_team(bob, hunt, "NightOwls").status() == 201
    expect found_team(cy, hunt, scientist).status() == 201
    expect hal.get("{hunt}/standings").text_at("standings.3.team") == scientist
  })
}

test "the blank Braille pattern counts as a space in a team's name" with scenarios {
  with_server(() => {
    (_, _, hunt) = start_game()
    (bob, braille) = (sign_up("bob"), "\u{2815}\u{2800}\u{283a}")
    _ = found_team(sign_up("di"), hunt, "Night Owls")
    for name in ["Owls\u{2800}", "Night\u{2800}Owls"] {
      reply = found_team(bob, hunt, name)
      expect reply.status() == 409 and reply.text_at("error") == "name_taken"
    }

    founded = found_team(bob, hunt, braille)
    expect founded.status() == 201 and founded.text_at("name") == braille
  })
}

test "a name or a title that has controls, or shows nothing, is refused" with scenarios {
  with_server(() => {
    (hunt, ann) = (host_hunt(sign_up("hal")), sign_up("ann"))
    for name in [
      "a\nb\u{1b}[2J",
      "\u{202e}slwO",
      "\u{3164}",
      " ",
      "\u{2800}",
      " \u{2800}\u{200b}",
    ] {
      hosting = ann.post("/hunts", json.object().put("title", name).put("seed", 1).finish())
      for (field, reply) in [("name", found_team(ann, hunt, name)), ("title", hosting)] {
        expect reply.status() == 400 and reply.text_at("error") == "bad_request"
        expect reply.text_at("field") == field
      }
    }
  })
}
