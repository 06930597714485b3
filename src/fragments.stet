// Makes the worn texts that teams have to read.
import random { Rng }
import ./calendar { Day, Today, days_in_hunt }
import ./challenges { Challenge, is_taught, morphemes_on }
import ./draws { NothingFits, max_draws }
import ./grammar { Grammar, Morpheme, Sentence, Verb, scene_of }
import ./language { Language, shows_banned_string }
import ./lessons { draw_sentence }
import ./scenes { Event, Scene }
import ./wear { is_fairly_worn, wear_down }
import ./window

const first_day = 5
const first_day_with_two_sentences = 10
const first_day_with_converse = 18
const first_day_with_three_sentences = 20
const first_day_without_spaces = 20

// A sentence, and what's left of its text.
pub data Line { sentence: Sentence, worn: Text }

// The sentences are kept secret until the fragment's last night has passed.
pub data Fragment { day: Day, lines: List<Line> }

pub fn Fragment.text(self) -> Text { @lines.map(line => "{line.worn}.").join(" ") }

pub fn Fragment.restored_in(self, language: Language) -> Text {
  @lines.map(line => "{language.write(line.sentence)}.").join(" ")
}

pub fn Fragment.scene(self) -> Scene { Scene { events: @lines.map(line => line.sentence.event) } }

// What a right reading earns if it's left on this night, which is one of the fragment's three.
pub fn Fragment.worth(self, night: Today) -> Int {
  claim if @day <= night <= @day + 2 { result == @lines.size * [3, 2, 1][night - @day] }

  window.worth(@lines.size, @day, night)
}

// Whether it has its day's number of sentences, and from day 18 one with a converse verb, and
// they're fairly worn and show no banned string.
pub spec fn Fragment.is_well_made(self, language: Language) -> Bool {
  @lines.size == (if @day < 10 { 1 } else if @day < 20 { 2 } else { 3 })
    and (@day < 18 or any line in @lines { line.sentence.verb.is_converse })
    and (every line in @lines { line.is_worn_for(@day, language) })
    and not shows_banned_string(@text())
}

spec fn Line.is_worn_for(self, day: Day, language: Language) -> Bool {
  is_fairly_worn(language, @worn, if day < 20 { " " } else { "" }, @sentence)
}

// `tablets` has the sentences of each day.
pub fn make_fragments(
  edit rng: Rng,
  language: Language,
  tablets: [List<Sentence>],
  challenges: [Challenge],
) -> List<Fragment> {
  require tablets.size == days_in_hunt
  claim if succeeds {
    result.size == 26 and every at, fragment in result {
      fragment.day == at + 5 and fragment.is_well_made(language)
    }
  }

  claim if succeeds {
    every fragment in result {
      every line in fragment.lines {
        is_taught(language.draft.grammar, tablets[..fragment.day], line.sentence)
      }
    }
  }

  var fragments = List<Fragment>()
  var taken = tablets.flat_map(found => scene_of(found).events)
    + challenges.flat_map(challenge => challenge.goal().events)

  for day in first_day..=days_in_hunt {
    invariant every earlier in fragments {
      every line in earlier.lines {
        is_taught(language.draft.grammar, tablets[..earlier.day], line.sentence)
      }
    }

    known = morphemes_on(language.draft.grammar, tablets[..day])
    fragment = draw_fragment(edit rng, language, day, known, taken)
    prove every line in fragment.lines {
      is_taught(language.draft.grammar, tablets[..day], line.sentence)
    }

    taken.extend(fragment.scene().events)
    fragments.push(fragment)
  }

  fragments
}

// A gap is enough to break up a banned string. In a few languages, every sentence with "follow" or
// "receive" has one across its words, so refusing those would leave day 18 with no fragment.
fn draw_fragment(
  edit rng: Rng,
  language: Language,
  day: Day,
  known: [Morpheme],
  taken: [Event],
) -> Fragment {
  claim if succeeds { result.day == day and result.is_well_made(language) }
  claim if succeeds {
    every line in result.lines { has_only(language.draft.grammar, line.sentence, known) }
  }

  for _ in 0..max_draws {
    sentences = draw_sentences(edit rng, language.draft.grammar, day, known, taken)
    fragment = wear_into_fragment(edit rng, language, day, sentences) else continue
    if not shows_banned_string(fragment.text()) { return fragment }
  }

  fail NothingFits {}
}

spec fn has_only(grammar: Grammar, sentence: Sentence, known: [Morpheme]) -> Bool {
  every word in grammar.words(sentence) {
    every morpheme in grammar.morphemes(word) { known.has(morpheme) }
  }
}

fn draw_sentences(
  edit rng: Rng,
  grammar: Grammar,
  day: Day,
  known: [Morpheme],
  taken: [Event],
) -> List<Sentence> {
  claim if succeeds {
    result.size == min(1 + day / 10, 3)
      and (day < 18 or any sentence in result { sentence.verb.is_converse })
      and every sentence in result { has_only(grammar, sentence, known) }
  }

  count = sentence_count(day)
  converses = Verb.all.filter(verb => verb.is_converse).map(verb => Morpheme.verb(verb))
  converse_at = rng.below(count)  // A fixed place would be a hint.

  var sentences = List<Sentence>(), told = copy taken
  for at in 0..count {
    invariant sentences.size == at
    invariant day < 18 or at <= converse_at or sentences[converse_at].verb.is_converse

    wanted = if day >= first_day_with_converse and at == converse_at { converses[..] } else { [] }
    sentence = draw_sentence(edit rng, grammar, known, wanted, told)
    told.push(sentence.event)
    sentences.push(sentence)
  }

  sentences
}

fn sentence_count(day: Day) -> Int {
  if day >= first_day_with_three_sentences { return 3 }
  if day >= first_day_with_two_sentences { 2 } else { 1 }
}

fn wear_into_fragment(
  edit rng: Rng,
  language: Language,
  day: Day,
  sentences: [Sentence],
) -> Fragment? {
  claim if result is some(fragment) {
    fragment.day == day
      and fragment.lines.size == sentences.size
      and every at, line in fragment.lines {
        line.sentence == sentences[at] and line.is_worn_for(day, language)
      }
  }

  separator = if day < first_day_without_spaces { " " } else { "" }
  var lines = List<Line>()
  for sentence in sentences {
    lines.push(Line { sentence, worn: try wear_down(edit rng, language, sentence, separator) })
  }

  Fragment { day, lines }
}
