import ./pidgin { plain_draft, plain_language }
import ./scenes { Group }

const queen = Group { noun: :queen, count: :one }
const washing = Event { agent: queen, action: :wash, object: Group { noun: :pig, count: :two } }

test "a gap can't hide what tells an event from another, even from a silly one" {
  var draft = plain_draft()
  draft.sounds[:number(:animal, :many)] = "di"
  language = Language.of(draft) else panic("it isn't ambiguous")
  (worn, is_clear) = each(
    ("q???n w??h p???u??", true),
    ("queen wash pigd?um", false),
    ("queen wash ?igduum", false),
    ("???e? wash pigduum", false),
  )
  expect can_only_say(language, worn, " ", washing) == is_clear
}

test "a filling that isn't grammatical doesn't count" {
  // The gaps could each be "um" or "to", but a sentence needs a subject and an object.
  event = Event { ..washing, agent: Group { noun: :queen, count: :two } }
  expect fillings(plain_language(), "queen??washedpigdu??", "").size > 1
  expect can_only_say(plain_language(), "queen??washedpigdu??", "", event)
}

test "without spaces, a text may be split in another way" {
  // "queen watch igduum" fits once the spaces have gone.
  var draft = plain_draft()
  draft.sounds[:noun(:ox)] = "ig"
  draft.sounds[:noun(:fig)] = "date"
  language = Language.of(draft) else panic("it isn't ambiguous")
  expect can_only_say(language, "queen wa?? ?igduum", " ", washing)
  expect not can_only_say(language, "queenwa???igduum", "", washing)
}

test "a third of the letters are lost, in places that vary" {
  (separator, whole) = each((" ", "queen wash pigduum"), ("", "queenwashpigduum"))
  var rng = random.new(1), ever_lost = Set<Int>()
  for _ in 0..50 {
    sentence = Sentence { verb: :wash, event: washing }
    worn = wear_down(edit rng, plain_language(), sentence, separator) else panic("it can be worn")
    expect worn.size == whole.size and worn.count("?") == 5
    for at, byte in worn.bytes {
      if byte == whole[at] { continue }
      expect byte == '?' and whole[at] != ' '
      ever_lost.add(at)
    }
  }

  // Only the letter that tells "pig" from "fig" always stays.
  expect ever_lost.size == 15 and not ever_lost.any(at => whole[at] == 'p')
}
