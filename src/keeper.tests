import ./pidgin { plain_language }
import ./scenes { Event, Group }

const child = Group { noun: :child, count: :one }
const goats = Group { noun: :goat, count: :many }
const queens = Group { noun: :queen, count: :two }
const leading = Event { agent: child, action: :lead, object: goats }
const gift = Event { agent: queens, action: :give, object: goats, recipient: child }

fn ask(request: Str) -> Outcome {
  carry_out(plain_language(), request, Scene { events: [leading, gift] })
}

test "any way of putting the scene is accepted" {
  first = each("child lead goatsum", "goats followen childum")
  second = each("queendu giveed goatsum childto", "child receive goatsum queendufro")
  request = each(
    "{first}. {second}.",
    "{second}.{first}",
    "{first}. {second}. {first}.",
    " {first.upper_ascii()} ...\n{second} . ",
  )
  expect ask(request) is :as_requested(_)
}

// Unicode's White_Space characters.
const spaces = "\t\n\u{b}\u{c}\r \u{85}\u{a0}\u{1680}\u{2028}\u{2029}\u{202f}\u{205f}\u{3000}"
  + "\u{2000}\u{2001}\u{2002}\u{2003}\u{2004}\u{2005}\u{2006}\u{2007}\u{2008}\u{2009}\u{200a}"

test "no spacing changes what the keeper does" (picks: List<u8>) {
  request = each(
    " child lead goatsum . . queendu giveed goatsum childto . ",
    " child follow goatsum ",
    " child lead goatsum . lead child goatsum ",
    " child lead pléase ",
  )

  kinds = spaces.char_list()
  run = picks.map(pick => "{kinds[Int(pick) % kinds.size]}").join("")
  for space in kinds {
    expect ask(request.replace(" ", "{space}{run}")) == ask(request)
  }
}

test "too little, too much or the wrong way round makes another scene" {
  expect ask("child lead goatsum.") == :other_scene(Scene { events: [leading] })
  expect ask(".") == :other_scene(Scene { events: [] })

  first = each("child follow goatsum", "child lead goatduum", "child lead goatsum. jar wash catum")
  expect ask("{first}. queendu giveed goatsum childto") is :other_scene(_)
}

test "the keeper does nothing if one sentence is beyond him, and says which" {
  right = "child lead goatsum. queendu giveed goatsum childto."
  expect ask("{right} Pléase") == :not_understood(Confusion { sentence: 3, unknown_word: "pléase" })
  expect ask("lead child goatsum. {right}") == :not_understood(Confusion { sentence: 1 })
}

test "an inscription is a sentence with its scene" {
  expect inscribe(plain_language(), Sentence { verb: :follow, event: leading })
    == Inscription { text: "goats followen childum.", scene: Scene { events: [leading] } }
}

test "each verb arranges what it means in English" {
  meanings = [
    ("child watch catum", "one child watches one cat"),
    ("child lead catum", "one child leads one cat"),
    ("child follow catum", "one cat leads one child"),
    ("child chase catum", "one child chases one cat"),
    ("child flee catum", "one cat chases one child"),
    ("child carry catum", "one child carries one cat"),
    ("child wash catum", "one child washes one cat"),
    ("child hide catum", "one child hides one cat"),
    ("child give catum queento", "one child gives one cat to one queen"),
    ("child receive catum queenfro", "one queen gives one cat to one child"),
    ("child sell catum queento", "one child sells one cat to one queen"),
    ("child buy catum queenfro", "one queen sells one cat to one child"),
    ("child lend catum queento", "one child lends one cat to one queen"),
    ("child borrow catum queenfro", "one queen lends one cat to one child"),
    ("child show catum queento", "one child shows one cat to one queen"),
  ]
  expect meanings.size == grammar.Verb.all.size
  for (request, caption) in meanings {
    :other_scene(scene) = ask(request) else panic("the keeper didn't arrange {request}")
    expect scene.view().caption == caption
  }
}
