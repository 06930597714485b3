// Makes the worn texts that teams have to read.
import random { Rng }
import ./calendar { Day, Today, days_in_hunt }
import ./challenges { Challenge, morphemes_on, nights_open }
import ./grammar { Grammar, Morpheme, Sentence, Verb, scene_of }
import ./invention { NothingFits, max_draws }
import ./language { Language, shows_banned_string }
import ./lessons { draw_sentence }
import ./scenes { Event, Scene }
import ./wear { wear_down }

const first_day = 5
const first_day_with_converse = 18
const first_day_without_spaces = 20

// A sentence, and what's left of its text.
pub data Line { sentence: Sentence, worn: Text }

// The sentences are kept secret until the fragment's last night has passed.
pub data Fragment { day: Day, lines: List<Line> }

pub fn Fragment.text(self) -> Text { @lines.map(line => "{line.worn}.").join(" ") }

pub fn Fragment.restored_in(self, language: Language) -> Text {
  @lines.map(line => "{language.write(line.sentence)}.").join(" ")
}

pub fn Fragment.scene(self) -> Scene { Scene { events: @lines.map(line => line.sentence.event) } }

pub fn Fragment.last_day(self) -> Day {
  claim result == min(@day + 2, 30)

  min(@day + nights_open - 1, days_in_hunt)
}

// What a right reading earns if it's left on this night, which is one of the fragment's three.
pub fn Fragment.worth(self, night: Today) -> Int {
  claim if @day <= night <= @day + 2 { result == @lines.size * [3, 2, 1][night - @day] }

  @lines.size * (nights_open - (night - @day))
}

// `tablets` has the sentences of each day.
pub fn make_fragments(
  edit rng: Rng,
  language: Language,
  tablets: [List<Sentence>],
  challenges: [Challenge],
) -> List<Fragment> {
  require tablets.size == days_in_hunt

  var fragments = List<Fragment>()
  var taken = tablets.flat_map(found => scene_of(found).events)
    + challenges.flat_map(challenge => challenge.goal().events)

  for day in first_day..=days_in_hunt {
    known = morphemes_on(language.draft.grammar, tablets[..day])
    fragment = draw_fragment(edit rng, language, day, known, taken)
    taken.extend(fragment.scene().events)
    fragments.push(fragment)
  }

  fragments
}

// A gap is enough to break up a banned string. In a few languages, every sentence with "follow" or
// "receive" has one across its words, so refusing those would leave day 18 with no fragment.
fn draw_fragment(
  edit rng: Rng,
  language: Language,
  day: Day,
  known: [Morpheme],
  taken: [Event],
) -> Fragment {
  for _ in 0..max_draws {
    sentences = draw_sentences(edit rng, language.draft.grammar, day, known, taken)
    fragment = wear_into_fragment(edit rng, language, day, sentences) else continue
    if not shows_banned_string(fragment.text()) { return fragment }
  }

  fail NothingFits {}
}

fn draw_sentences(
  edit rng: Rng,
  grammar: Grammar,
  day: Day,
  known: [Morpheme],
  taken: [Event],
) -> List<Sentence> {
  count = min(1 + day / 10, 3)
  converses = Verb.all.filter(verb => verb.is_converse).map(verb => Morpheme.verb(verb))
  converse_at = rng.below(count)  // A fixed place would be a hint.

  var sentences = List<Sentence>(), told = copy taken
  for at in 0..count {
    wanted = if day >= first_day_with_converse and at == converse_at { converses[..] } else { [] }
    sentence = draw_sentence(edit rng, grammar, known, wanted, told)
    told.push(sentence.event)
    sentences.push(sentence)
  }

  sentences
}

fn wear_into_fragment(
  edit rng: Rng,
  language: Language,
  day: Day,
  sentences: [Sentence],
) -> Fragment? {
  separator = if day < first_day_without_spaces { " " } else { "" }
  var lines = List<Line>()
  for sentence in sentences {
    lines.push(Line { sentence, worn: try wear_down(edit rng, language, sentence, separator) })
  }

  Fragment { day, lines }
}
