// Wears letters off a sentence, but never so that it could be taken for another.
part proofs/wear

import random { Rng }
import ./grammar { Sentence, Word }
import ./language { Language }
import ./scenes { Event }

const gap: u8 = '?'

// Whether some way of filling the gaps gives this text.
spec fn could_be(worn: [u8], text: [u8]) -> Bool {
  worn.size == text.size and every at, byte in worn { byte == '?' or byte == text[at] }
}

spec fn text_of(language: Language, sentence: Sentence, separator: [u8]) -> [u8] {
  language.draft.joined(language.draft.grammar.words(sentence), separator)
}

// This covers every grammatical sentence, however silly, and whether or not its words are known.
spec fn has_one_meaning(language: Language, worn: [u8], separator: [u8], event: Event) -> Bool {
  every other: Sentence {
    if could_be(worn, text_of(language, other, separator)) { other.event == event }
  }
}

// Whether the text is this sentence with a third of its letters lost, and can say nothing else.
pub spec fn is_fairly_worn(
  language: Language,
  worn: [u8],
  separator: [u8],
  sentence: Sentence,
) -> Bool {
  opaque
  whole = text_of(language, sentence, separator)
  could_be(worn, whole)
    and worn.count(byte => byte == '?') == whole.count(byte => byte != ' ') / 3
    and has_one_meaning(language, worn, separator, sentence.event)
}

// Returns the sentence with a gap for a third of its letters, and `separator` between its words.
// The letters are tried in a random order, and one stays if the meaning has come to depend on it.
// Returns none if too many have to stay.
pub fn wear_down(edit rng: Rng, language: Language, sentence: Sentence, separator: Str) -> Text? {
  claim if result is some(worn) { is_fairly_worn(language, worn, separator, sentence) }

  whole = language.write_with(sentence, separator)
  gap_count = whole.bytes.count(byte => byte != ' ') / 3
  var places = List.filled_by(whole.size, at => at).filter(at => whole[at] != ' ')
  rng.shuffle(edit places)

  var worn = copy whole.bytes
  for at in places {
    invariant could_be(worn, whole)

    worn[at] = gap
    if not can_only_say(language, worn, separator, sentence.event) {
      worn[at] = whole[at]
    } else if worn.count(byte => byte == gap) == gap_count {
      return worn.into_text()
    }
  }

  none
}

fn can_only_say(language: Language, worn: [u8], separator: Str, event: Event) -> Bool {
  claim if result { has_one_meaning(language, worn, separator, event) }

  prove every other: Sentence {
    language.draft.grammar.parse(language.draft.grammar.words(other)) == other
  } by {
    grammar.every_sentence_parses(language.draft.grammar, other)
  }

  prove every other: Sentence {
    words = language.draft.grammar.words(other)
    if could_be(worn, text_of(language, other, separator)) {
      splits_into(language, worn, separator, words)
    }
  } by {
    worn_text_splits_into_its_words(language, worn, separator, language.draft.grammar.words(other))
  }

  fillings(language, worn, separator).all(words => {
    sentence = language.draft.grammar.parse(words) else return true
    sentence.event == event
  })
}

// Every list of words that the text could have been, whether or not it's grammatical.
// allow(deep-input): there's one call for each word of a sentence that the server wrote
fn fillings(language: Language, worn: [u8], separator: Str) -> List<List<Word>> {
  claim terminates
  claim every words: List<Word> {
    if splits_into(language, worn, separator, words) { result.has(words) }
  }

  var found = List<List<Word>>()
  dictionary = language.words_by_spelling()
  for spelling, word in dictionary {
    invariant every text, first in dictionary {
      _rest.has(text) or every words: List<Word> {
        if splits_into(language, worn, separator, words) and words.first() == first {
          found.has(words)
        }
      }
    }

    rest = skip_over(worn, spelling) else continue
    if rest.is_empty() {
      found.push([word])
    } else if skip_over(rest, separator) is some(later) {
      longer = fillings(language, later, separator).map(words => [word] + words)
      prove every words: List<Word> {
        if splits_into(language, worn, separator, words) and words.first() == word {
          longer.has(words)
        }
      } by {
        prove splits_into(language, later, separator, words[1..])
      }

      found.append(longer)
    }
  }

  found
}

// The rest of the text, if it could have begun with `start`.
fn skip_over(worn: [u8], start: [u8]) -> [u8]? {
  claim (result is not none) == could_start_with(worn, start)
  claim if result is some(rest) { rest == worn[start.size..] }

  if start.size > worn.size { return none }
  for at, byte in start {
    if worn[at] != byte and worn[at] != gap { return none }
  }

  worn[start.size..]
}
