// Makes up a language at random.
import random { Rng }
import ./draws { NothingFits, max_draws, pick }
import ./grammar { EndingOrder, Grammar, Morpheme, PartnerPlace, Verb, WordOrder, all_endings }
import ./language { Draft, Language }
import ./scenes { Noun }

const all_consonants: List<Text> = [
  "p", "t", "k", "b", "d", "g", "m", "n", "l", "r", "s", "z", "v", "sh", "th", "kh",
]

const all_vowels: List<Text> = ["a", "e", "i", "o", "u"]

// About three languages in ten have a banned word, and are drawn again whole. Avoiding such words
// during the draw could change the hunts of the seeds that never had one.
pub fn invent_language(edit rng: Rng) -> Language {
  claim if succeeds { result.is_decent() }

  for _ in 0..max_draws {
    language = draw_language(edit rng)
    if not language.has_banned_word() { return language }
  }

  fail NothingFits {}
}

// No stem begins with another, and every ending is a different syllable, so a word can only be
// taken apart in one way.
fn draw_language(edit rng: Rng) -> Language {
  grammar = Grammar {
    word_order: pick(edit rng, WordOrder.all),
    partner: pick(edit rng, PartnerPlace.all),
    endings: pick(edit rng, EndingOrder.all),
  }

  // Each language uses only some of the sounds, which gives it a look of its own.
  consonants = rng.sample(all_consonants, 10)
  vowels = rng.sample(all_vowels, 4)
  syllables = consonants.flat_map(consonant => vowels.map(vowel => consonant + vowel))

  var sounds = Map<Morpheme, Text>()
  stems = Noun.all.map(noun => Morpheme.noun(noun)) + Verb.all.map(verb => Morpheme.verb(verb))
  for stem in stems {
    sounds[stem] = draw_new_stem(edit rng, syllables, consonants, sounds.values())
  }

  endings = spoken_endings(marks_singular: rng.below(2) == 0)
  for at, sound in rng.sample(syllables, endings.size) { sounds[endings[at]] = sound }
  Language.of(Draft { grammar, sounds }) else panic("an invented language isn't ambiguous")
}

fn draw_new_stem(edit rng: Rng, syllables: [Text], consonants: [Text], taken: [Text]) -> Text {
  for _ in 0..max_draws {
    sound = draw_stem(edit rng, syllables, consonants)
    if not taken.any(other => other.starts_with(sound) or sound.starts_with(other)) { return sound }
  }

  fail NothingFits {}
}

fn draw_stem(edit rng: Rng, syllables: [Text], consonants: [Text]) -> Text {
  start = pick(edit rng, syllables)
  match rng.below(4) {
    0 => start + pick(edit rng, consonants)
    1 => start + pick(edit rng, syllables) + pick(edit rng, consonants)
    else => start + pick(edit rng, syllables)
  }
}

fn spoken_endings(marks_singular: Bool) -> List<Morpheme> {
  all_endings()
    .filter(ending => marks_singular or not (ending is :number(_, :one) | :agreement(:one)))
}
