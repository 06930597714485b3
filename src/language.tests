import ./banned { banned }
import ./pidgin { plain_draft, plain_language }
import ./scenes { Event }

const purchase = Sentence {
  verb: :buy,
  event: Event {
    agent: Group { noun: :potter, count: :one },
    action: :sell,
    object: Group { noun: :jar, count: :many },
    recipient: Group { noun: :queen, count: :two },
  },
}

test "a sentence is written as stems with their endings" {
  expect plain_language().write(purchase) == "queendu buyed jarsum potterfro"
}

test "reading tells a sentence from an unknown word and from bad grammar" {
  language = plain_language()
  expect language.read_sentence(" queendu\tbuyed  jarsum\npotterfro ") == :sentence(purchase)
  expect language.read_sentence("queendu buyed jarums potterfro") == :unknown_word("jarums")
  expect language.read_sentence("queendu buy jarsum potterfro") == :ungrammatical
  expect language.read_sentence("") == :ungrammatical
}

test "a draft is refused if two words are alike, or one is empty or not all letters" {
  var draft = plain_draft()
  draft.sounds[:noun(:cat)] = each("dog", "dogs", "wash", "", "c t", "c.t", "Cat")
  expect Language.of(draft) is none
}

test "a banned string is found in a stem or across endings, but only if some word spells it" {
  (morpheme, sound, is_banned) = each(
    (Morpheme.noun(:queen), "kinazim", true),
    (Morpheme.noun(:cat), "kora", true),
    (Morpheme.noun(:queen), "kora", false),
    (Morpheme.role(:to), "dot", true),
  )

  var draft = plain_draft()
  draft.sounds[:noun(:rope)] = "cord"  // So only the ending has "pe".
  draft.sounds[:number(:animal, :two)] = "pe"
  draft.sounds[morpheme] = sound
  expect Language.of(draft)?.has_banned_word() == is_banned
}

test "each string on the owner's list is banned" {
  for part in banned.words() {
    var draft = plain_draft()
    draft.sounds[:verb(:wash)] = "a{part}a"
    expect Language.of(draft)?.has_banned_word() == true
  }
}

test "a banned string shows across words and sentences, but not across a gap" {
  expect shows_banned_string(each("k?rapemu.", "k?ra pemu.", "k?ra. pemu."))
  expect not shows_banned_string(each("kor?pemu.", "kora?pemu.", ""))
}
