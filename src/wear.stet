// Wears letters off a sentence, but never so that it could be taken for another.
import random { Rng }
import ./grammar { Sentence, Word }
import ./language { Language }
import ./scenes { Event }

const gap: u8 = '?'

// Returns the sentence with a gap for a third of its letters, and `separator` between its words.
// The letters are tried in a random order, and one stays if the meaning has come to depend on it.
// Returns none if too many have to stay.
pub fn wear_down(edit rng: Rng, language: Language, sentence: Sentence, separator: Str) -> Text? {
  whole = language.write_with(sentence, separator)
  var places = List.filled_by(whole.size, at => at).filter(at => whole[at] != ' ')
  rng.shuffle(edit places)

  var worn = copy whole.bytes
  for at in places {
    worn[at] = gap
    if not can_only_say(language, worn, separator, sentence.event) {
      worn[at] = whole[at]
    } else if worn.count(byte => byte == gap) == places.size / 3 {
      return worn.into_text()
    }
  }

  none
}

fn can_only_say(language: Language, worn: [u8], separator: Str, event: Event) -> Bool {
  fillings(language, worn, separator).all(words => {
    sentence = language.draft.grammar.parse(words) else return true
    sentence.event == event
  })
}

// Every list of words that the text could have been, whether or not it's grammatical.
// allow(deep-input): there's one call for each word of a sentence that the server wrote
fn fillings(language: Language, worn: [u8], separator: Str) -> List<List<Word>> {
  claim terminates

  var found = List<List<Word>>()
  for spelling, word in language.words_by_spelling() {
    rest = skip_over(worn, spelling) else continue
    if rest.is_empty() {
      found.push([word])
    } else if skip_over(rest, separator) is some(later) {
      for words in fillings(language, later, separator) { found.push([word] + words) }
    }
  }

  found
}

// The rest of the text, if it could have begun with `start`.
fn skip_over(worn: [u8], start: [u8]) -> [u8]? {
  if start.size > worn.size { return none }
  for at, byte in start {
    if worn[at] != byte and worn[at] != gap { return none }
  }

  worn[start.size..]
}
