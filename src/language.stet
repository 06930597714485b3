// A grammar with sounds for its stems and endings, so that it can be written and read.
part proofs/language

import ./grammar { Grammar, Morpheme, Role, Sentence, Verb, Word }
import ./scenes { Count, Group, Noun }

// A language that may be ambiguous. An ending with no entry in `sounds` is silent, as the singular
// is in English.
pub data Draft { grammar: Grammar, sounds: Map<Morpheme, Text> }

pub fn Draft.sound(self, morpheme: Morpheme) -> Str { @sounds.get(morpheme) else "" }

pub spec fn Draft.spelling(self, word: Word) -> [u8] {
  opaque
  @grammar.morphemes(word).flat_map(morpheme => @sound(morpheme).bytes)
}

pub spec fn Draft.joined(self, words: [Word], separator: [u8]) -> [u8] {
  words.map(word => @spelling(word)).join(separator)
}

fn Draft.spell(self, word: Word) -> Text {
  claim result == @spelling(word)

  var text = ""
  for morpheme in @grammar.morphemes(word) { text.add(@sound(morpheme)) }
  text
}

spec fn is_letters(text: [u8]) -> Bool {
  text.size > 0 and every byte in text { byte is 'a'..='z' }
}

// A language in which every word has a spelling of its own, in lower-case letters.
pub type Language { pub readonly draft: Draft, dictionary: Map<Text, Word> }
  claim every text, word in @dictionary { text == @draft.spelling(word) and is_letters(text) }
  claim every word: Word {
    any _, listed in @dictionary { listed == word }
  }

// Only the draft is saved.
pub Language is StandIn {
  fn stand_in(self) -> Draft { @draft }
  fn from_stand_in(take draft: Draft) -> Language? { Language.of(draft) }
}

pub Language is Equal

pub fn Language.of(take draft: Draft) -> Language? {
  var dictionary = Map<Text, Word>()
  words = all_words()
  for word in words {
    text = draft.spell(word)
    if text.is_empty() or not text.bytes.all(byte => byte is 'a'..='z') { return none }
    if dictionary.has(text) { return none }
    dictionary[text] = word
  }

  Language { draft, dictionary }
}

pub fn Language.words_by_spelling(self) -> read Map<Text, Word> { @dictionary }

// Adding to this list changes the hunts that some seeds give.
const banned_strings: List<Text> = [
  "shit", "nazi", "rape", "nigg", "niga", "niger", "negro", "kike", "paki", "dago", "pedo", "penis",
  "dildo", "retard",
]

// Whether no word, with any of its endings, contains a banned string. This isn't a claim of the
// type, since a hunt that was saved before the list has to go on loading.
pub spec fn Language.is_decent(self) -> Bool {
  every word: Word {
    every banned in banned_strings { not @draft.spelling(word).contains(banned) }
  }
}

pub fn Language.has_banned_word(self) -> Bool {
  claim result == not @is_decent()

  @dictionary.any((text, _) => banned_strings.any(banned => text.contains(banned)))
}

// Whether the text has a banned string, even across a space or a full stop.
pub fn shows_banned_string(text: Str) -> Bool {
  run_together = text.bytes.filter(byte => byte is not ' ' | '.')
  banned_strings.any(banned => run_together.contains(banned))
}

fn all_words() -> List<Word> {
  claim every word: Word { result.has(word) }

  groups = pairs(Noun.all, Count.all).map(((noun, count)) => Group { noun, count })
  nouns = pairs(groups, Role.all).map(((group, role)) => Word.noun(group, role))
  verbs = pairs(Verb.all, Count.all).map(((verb, count)) => Word.verb(verb, count))
  prove every group: Group { groups.has(group) } by {
    prove pairs(Noun.all, Count.all).has((group.noun, group.count))
  }

  prove every group: Group {
    every role: Role {
      pairs(groups, Role.all).has((group, role)) and nouns.has(:noun(group, role))
    }
  }

  prove every verb: Verb {
    every count: Count {
      pairs(Verb.all, Count.all).has((verb, count)) and verbs.has(:verb(verb, count))
    }
  }

  prove every word: Word {
    match word {
      :noun(group, role) => nouns.has(:noun(group, role))
      :verb(verb, count) => verbs.has(:verb(verb, count))
    }
  }

  nouns + verbs
}

fn pairs<A: Equal + Copy, B: Equal + Copy>(firsts: [A], seconds: [B]) -> List<(A, B)> {
  claim every first in firsts {
    every second in seconds { result.has((first, second)) }
  }

  firsts.flat_map(first => seconds.map(second => (first, second)))
}

// Whether the text has just the sentence's words, with any white space around them.
pub spec fn Language.spells(self, text: [u8], sentence: Sentence) -> Bool {
  (spellings, words) = (text.word_list(), @draft.grammar.words(sentence))
  spellings.size == words.size and every i, word in words { spellings[i] == @draft.spelling(word) }
}

pub fn Language.write(self, sentence: Sentence) -> Text {
  claim @spells(result, sentence)
  claim every byte in result.bytes { byte is 'a'..='z' | ' ' }

  spellings = @spellings(sentence)
  proof spaces_split_what_they_joined(spellings)
  spellings.join(" ")
}

// The same, with any text between the words, or none.
pub fn Language.write_with(self, sentence: Sentence, separator: Str) -> Text {
  claim result == @draft.joined(@draft.grammar.words(sentence), separator)

  @spellings(sentence).join(separator)
}

fn Language.spellings(self, sentence: Sentence) -> List<Text> {
  @draft.grammar.words(sentence).map(word => @draft.spell(word))
}

pub type ParseResult = sentence(Sentence) | unknown_word(Text) | ungrammatical

pub fn Language.read_sentence(self, text: Str) -> ParseResult {
  claim if result is :sentence(sentence) { @spells(text, sentence) }
  claim every sentence: Sentence {
    if @spells(text, sentence) { result == :sentence(sentence) }
  }

  spellings = text.words().list()
  var words = List<Word>()
  for at, spelling in spellings {
    invariant words.size == at
    invariant every i in 0..at { @dictionary.get(spellings[i]) == words[i] }

    words.push(@dictionary.get(spelling) else return :unknown_word(spelling))
  }

  prove every sentence: Sentence {
    if @spells(text, sentence) { @draft.grammar.parse(words) == sentence }
  } by {
    prove words == @draft.grammar.words(sentence)
    grammar.every_sentence_parses(@draft.grammar, sentence)
  }

  :sentence(@draft.grammar.parse(words) else return :ungrammatical)
}
